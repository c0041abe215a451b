// What each citation means at present, and how a decision about one carries on to later ones.
import ./commentary { Commentary }
import ./library { Passage }
import ./ranking { Basis, Candidate, Cited }
import ./references

pub type Status =
  // Nobody has decided, so its target is the best candidate.
  | open
  // It was confirmed, and then what it follows changed. It keeps the basis that the editor chose.
  | reopened(was: Passage)
  | confirmed
  // It cites something that isn't in the texts, so a back reference to it has no target either.
  | outside
  // It isn't a citation, so back references pass over it.
  | dismissed

pub data Entry { status: Status = :open, basis: Basis = :nothing, target: Passage? = none }

pub type Decision = confirm(Basis) | mark_outside | dismiss | reset

pub data NoSuchPassage {}

// There's an entry for each citation.
pub type Review { pub readonly work: Frozen<Commentary>, pub readonly entries: List<Entry> }

pub fn Review.new(work: Frozen<Commentary>) -> Review {
  Review.resume(work, List.filled(work.citations.size, Entry {}))
}

// Carries on from earlier entries. Any that were confirmed and now resolve differently are
// reopened.
pub fn Review.resume(work: Frozen<Commentary>, earlier: [Entry]) -> Review {
  require earlier.size == work.citations.size

  var entries = List<Entry>()
  for at, entry in earlier {
    entries.push(revised(work.value, entries, at, entry, is_context_new: true))
  }

  Review { work, entries }
}

pub fn Review.decide(edit self, at: Size, decision: Decision) {
  require at < @entries.size

  entry = decided(@work.value, @entries, at, decision) else fail NoSuchPassage {}
  @entries[at] = entry

  // Ranking is the slow part, so it's only done again while a change is still within the context.
  var since_change = 0
  for later in at + 1..@entries.size {
    next = revised(
      @work.value,
      @entries,
      later,
      @entries[later],
      is_context_new: since_change < ranking.context_size,
    )
    if next.target != @entries[later].target {
      since_change = 0
    } else if next.status is not :dismissed {
      since_change += 1
    }

    @entries[later] = next
  }
}

fn decided(work: Commentary, entries: [Entry], at: Size, decision: Decision) -> Entry? {
  match decision {
    :confirm(basis) => Entry {
      status: :confirmed,
      basis,
      target: try resolve(work, entries, at, basis),
    }
    :mark_outside => Entry { status: :outside }
    :dismiss => Entry { status: :dismissed }
    :reset => revised(work, entries, at, Entry {}, is_context_new: true)
  }
}

// Brings an entry up to date. Like the functions below, it reads only the entries before `at`.
fn revised(
  work: Commentary,
  entries: [Entry],
  at: Size,
  entry: Entry,
  is_context_new: Bool,
) -> Entry {
  basis = if entry.status is :open and is_context_new {
    ranking.proposal(ranking.rank(work, at, context(entries, at)))
  } else {
    entry.basis
  }

  target = resolve(work, entries, at, basis)
  if entry.link() is some(was) and target != was {
    return Entry { status: :reopened(was), basis, target }
  }

  Entry { status: entry.status, basis, target }
}

fn resolve(work: Commentary, entries: [Entry], at: Size, basis: Basis) -> Passage? {
  if basis is :fixed(passage) {
    return if work.texts.has(passage) { passage } else { none }
  }

  :back(step) = work.citations[at].reference else return none
  cited = try entries[try antecedent(entries, at, basis)].target
  references.follow(work.texts, cited, step)
}

// The citation that a back reference follows.
pub fn antecedent(entries: [Entry], at: Size, basis: Basis) -> Size? {
  match basis {
    :nothing | :fixed(_) => none
    :previous => entries[..at].find_last_where(entry => entry.status is not :dismissed)
    :earlier(position) => if position < at { position } else { none }
  }
}

fn context(entries: [Entry], at: Size) -> List<Cited> {
  var recent = List<Cited>()
  for earlier in reverse 0..at {
    if recent.size == ranking.context_size { break }
    if entries[earlier].status is :dismissed { continue }
    recent.push(Cited { at: earlier, target: entries[earlier].target })
  }

  recent
}

pub fn Review.candidates(self, at: Size) -> List<Candidate> {
  ranking.rank(@work.value, at, context(@entries, at))
}

// Only a confirmed target is a link.
pub fn Entry.link(self) -> Passage? {
  if @status is :confirmed { @target } else { none }
}

pub fn Entry.is_waiting(self) -> Bool { @status is :open | :reopened(_) }
