// What each citation means at present, and how a decision about one carries on to later ones.
import ./commentary { Commentary }
import ./library { Library, Passage, is_supplied }
import ./marks { Mark, Splice, moved }
import ./ranking { Basis, Candidate, Cited }
import ./references
import ./tokens { Span }

pub type Status =
  // Nobody has decided, so its target is the best candidate.
  | open
  // It was confirmed, and then what it follows changed. It keeps the basis that the editor chose.
  // If it was outside the texts, `was` is none, and it follows the nearest citation.
  | reopened(was: Passage?)
  | confirmed
  // It cites something that isn't in the texts, so a back reference to it has no target either.
  | outside
  // It isn't a citation, so back references pass over it.
  | dismissed

pub data Entry { status: Status = :open, basis: Basis = :nothing, target: Passage? = none }

pub type Decision = confirm(Basis) | set_outside | dismiss | reset

pub data NoSuchPassage {}

pub type Review { pub readonly work: Frozen<Commentary>, pub readonly entries: List<Entry> }
  claim @entries.size == @work.citations.size
  // Every link, and every proposal, points to a passage that exists.
  claim every entry in @entries { is_sound(@work.texts, entry) }
  // No target is out of date with the citations before it.
  claim every at in 0..@entries.size {
    @entries[at].target == resolve(@work.value, @entries[..at], @entries[at].basis)
  }

spec fn is_sound(texts: Library, entry: Entry) -> Bool {
  if entry.target is some(passage) {
    is_supplied(texts, passage)
  } else {
    entry.status is not :confirmed
  }
}

// A citation is reopened if it was confirmed and now resolves differently, or was outside the texts
// and has been given a passage. No other status changes.
spec fn is_reopened_exactly(before: Entry, after: Entry, is_given_passage: Bool) -> Bool {
  if before.status is :confirmed and before.target is some(was) and after.target != was {
    after.status == :reopened(was)
  } else if before.status is :outside and is_given_passage {
    after.status == :reopened(none) and after.basis is :previous
  } else {
    after.status == before.status
  }
}

// Whether a change has made a back reference come to a passage that it didn't before. `origin` is
// where the citation was then.
spec fn has_new_passage(before: Review, origin: Size, after: Review, at: Size) -> Bool {
  after.meaning(at, :previous) is some(passage) and before.meaning(origin, :previous) != passage
}

// Whether a change to other citations has left this one as it was, or reopened it as it should.
spec fn is_kept_or_reopened(before: Review, origin: Size, after: Review, at: Size) -> Bool {
  is_reopened_exactly(
    before.entries[origin],
    after.entries[at],
    has_new_passage(before, origin, after, at),
  )
}

// Only an undecided citation, or one that's no longer outside the texts, can be given another
// basis.
spec fn keeps_choice(before: Entry, after: Entry) -> Bool {
  before.status is :open
    or (before.status is :outside and after.status is :reopened(_))
    or after.basis == before.basis
}

pub fn Review.new(work: Frozen<Commentary>) -> Review {
  claim every entry in result.entries { entry.status is :open }

  Review.resume(work, List.filled(work.citations.size, Entry {}))
}

// Carries on from entries that may be out of date. Those outside the texts stay there.
pub fn Review.resume(work: Frozen<Commentary>, earlier: [Entry]) -> Review {
  require earlier.size == work.citations.size
  require earlier.all(entry => entry.status is not :confirmed or entry.target is not none)
  claim identical(result.work, work) and result.entries.size == earlier.size
  claim every at in 0..earlier.size {
    is_reopened_exactly(earlier[at], result.entries[at], is_given_passage: false)
  }

  var entries = List<Entry>()
  for entry in earlier {
    entries.push(brought_up_to_date(work.value, entries, entry, is_context_new: true))
  }

  Review { work, entries }
}

pub fn Review.decide(edit self, at: Size, decision: Decision) {
  require at < @entries.size
  claim identical(@work, old @work)
  claim fails
    == (decision is :confirm(basis) and resolve(@work.value, (old @entries)[..at], basis) is none)
  claim if fails { @entries == old @entries }
  claim if succeeds {
    match decision {
      :confirm(_) => @entries[at].status is :confirmed
      :set_outside => @entries[at].status is :outside and @entries[at].target is none
      :dismiss => @entries[at].status is :dismissed and @entries[at].target is none
      :reset => @entries[at].status is :open
    }
  }

  claim if succeeds and decision is :confirm(basis) {
    @entries[at].basis == basis and @entries[at].target == (old self).meaning(at, basis)
  }

  claim every other in 0..at { @entries[other] == (old @entries)[other] }
  claim every other in at + 1..@entries.size {
    is_kept_or_reopened(old self, other, self, other)
      and keeps_choice((old @entries)[other], @entries[other])
  }

  // No link appears or moves behind the editor's back.
  claim every other in 0..@entries.size {
    if other != at and @entries[other].status is :confirmed {
      @entries[other] == (old @entries)[other]
    }
  }

  // Nobody has to confirm a link again unless the passage that it follows has changed.
  claim every other in at + 1..@entries.size {
    if @entries[other].status != (old @entries)[other].status {
      followed(@entries[..other], @entries[other].basis)
        != followed((old @entries)[..other], @entries[other].basis)
    }
  }

  // No link is lost by staying outside the texts once it has a passage.
  claim every other in at + 1..@entries.size {
    if @entries[other].status is :outside { not has_new_passage(old self, other, self, other) }
  }

  entry = decided(@work.value, @entries[..at], decision) else fail NoSuchPassage {}
  var settled = copy @entries[..at]
  settled.push(entry)
  self = carry_down(@work, settled, @entries, @outside_meanings(), later => later == at + 1)
}

// Whether dismissing the citation at `at` with its repeats takes this one.
pub spec fn goes_with(queue: Review, at: Size, other: Size) -> Bool {
  other == at
    or (queue.entries[other].status is :open
      and queue.work.citations[other].reading is none
      and queue.work.wording_key(other) == queue.work.wording_key(at))
}

// Dismisses a citation, and each undecided one that was found with the same wording. They all go at
// once, since one at a time could reopen a link that ends up resolving as it did before.
pub fn Review.dismiss_alike(edit self, at: Size) {
  require at < @entries.size
  claim identical(@work, old @work)
  claim every other in 0..@entries.size {
    if goes_with(old self, at, other) {
      @entries[other].status is :dismissed and @entries[other].target is none
    } else {
      is_kept_or_reopened(old self, other, self, other)
        and keeps_choice((old @entries)[other], @entries[other])
    }
  }

  // A citation with other wording is never dismissed.
  claim every other in 0..@entries.size {
    if @entries[other].status is :dismissed and (old @entries)[other].status is not :dismissed {
      @work.wording_key(other) == @work.wording_key(at)
    }
  }

  // No link appears or moves behind the editor's back.
  claim every other in 0..@entries.size {
    if @entries[other].status is :confirmed { @entries[other] == (old @entries)[other] }
  }

  // No other decision has to be made again, unless the passage that it follows has changed.
  claim every other, was in old @entries {
    if other != at and was.status is not :open and @entries[other].status != was.status {
      followed(@entries[..other], @entries[other].basis)
        != followed((old @entries)[..other], @entries[other].basis)
    }
  }

  key = @work.wording_key(at)
  chosen = List.filled_by(@entries.size, other => other == at or @is_repeat(other, key))
  entries = List.filled_by(@entries.size, other => {
    if chosen[other] { Entry { status: :dismissed } } else { @entries[other] }
  })

  self = carry_down(@work, [], entries, @outside_meanings(), other => chosen[other])
}

fn Review.is_repeat(self, at: Size, key: Str) -> Bool {
  @entries[at].status is :open
    and not @work.citations[at].is_mark()
    and @work.wording_key(at) == key
}

// Whether the citations that a splice left are as they were, apart from exactly those that now
// resolve differently, and the ones that it added are undecided.
spec fn is_carried_across(before: Review, after: Review, splice: Splice) -> Bool {
  marks.is_spliced(before.work.citations, after.work.citations, splice)
    and (every at in splice.from..splice.end { after.entries[at].status is :open })
    and every at in 0..before.entries.size {
      splice.from <= at < splice.old_end
        or is_kept_or_reopened(before, at, after, moved(splice, at))
    }
}

// Whether every link was there before, on the same words and to the same passage.
pub spec fn has_no_new_link(before: Review, after: Review) -> Bool {
  every at in 0..after.entries.size {
    after.entries[at].status is not :confirmed or any origin in 0..before.entries.size {
      before.entries[origin].status is :confirmed
        and before.entries[origin].target == after.entries[at].target
        and before.work.citations[origin].span == after.work.citations[at].span
    }
  }
}

pub fn Review.mark(edit self, mark: Mark) -> Splice {
  claim is_carried_across(old self, self, result)
  claim has_no_new_link(old self, self)
  claim @work.has_inputs_of(old @work)
  claim result.mark is some(at) and @work.has_mark(at, mark) and @entries[at].status is :open

  // It replaces just what it overlaps.
  claim if marks.is_in_order((old @work).found) {
    every at in 0..old @entries.size {
      (result.from <= at < result.old_end)
        == marks.overlaps((old @work).citations[at].span, mark.span)
    }
  }

  (work, splice) = @work.with_mark(mark)
  self = @after_splice(splice, Frozen.of(work), @work.paragraph_at(mark.span.start))
  splice
}

pub fn Review.remove_mark(edit self, at: Size) -> ignorable Splice {
  require at < @entries.size and @work.citations[at].is_mark()
  claim is_carried_across(old self, self, result)
  claim has_no_new_link(old self, self)
  claim @work.has_inputs_of(old @work)
  claim result.from == at and result.old_end == at + 1

  (work, splice) = @work.without_mark(at)
  self = @after_splice(splice, Frozen.of(work), @work.paragraph_at(@work.citations[at].span.start))
  splice
}

// This review, for the commentary that a splice in one paragraph has made.
fn Review.after_splice(self, splice: Splice, work: Frozen<Commentary>, paragraph: Span) -> Review {
  proved require marks.is_spliced(@work.citations, work.citations, splice)
  claim identical(result.work, work) and is_carried_across(self, result, splice)
  claim has_no_new_link(self, result)

  var meant = @outside_meanings()
  meant.replace_range(splice.from, splice.old_end, List.filled(splice.end - splice.from, none))

  // Any of the paragraph's citations may have another quotation now.
  (from, end) = marks.overlapped(work.citations, paragraph)
  carry_down(work, [], entries_after_splice(@entries, splice), meant, at => from <= at <= end)
}

// Each citation that's left keeps its entry, and the new ones are undecided.
fn entries_after_splice(entries: [Entry], splice: Splice) -> List<Entry> {
  later = entries[splice.old_end..].map(entry => Entry {
    ..entry,
    basis: basis_after_splice(entry.basis, splice),
  })

  entries[..splice.from] + List.filled(splice.end - splice.from, Entry {}) + later
}

// A link keeps to the citation that it follows. If that goes, it follows the mark that replaced it,
// or else the nearest citation.
fn basis_after_splice(basis: Basis, splice: Splice) -> Basis {
  :earlier(at) = basis else return basis
  if at < splice.from { return basis }
  if at >= splice.old_end { return :earlier(at - splice.old_end + splice.end) }
  if splice.mark is some(mark) { :earlier(mark) } else { :previous }
}

// Carries changes down the queue. The `settled` entries begin it, and stay as they are. Each one
// after them is brought up to date from its `earlier` one.
//
// `meant` has the outside meanings from before the changes. `is_changed` says where a citation, or
// the one just before it, is no longer as it was ranked.
fn carry_down(
  work: Frozen<Commentary>,
  take settled: List<Entry>,
  earlier: [Entry],
  meant: [Passage?],
  is_changed: fn(Size) -> Bool,
) -> Review {
  proved require settled.size <= earlier.size
  proved require earlier.size == work.citations.size and meant.size == earlier.size
  proved require every entry in settled { is_sound(work.texts, entry) }
  proved require every at in 0..settled.size {
    settled[at].target == resolve(work.value, settled[..at], settled[at].basis)
  }

  proved require every entry in earlier {
    entry.status is not :confirmed or entry.target is not none
  }

  claim identical(result.work, work)
  claim every at in 0..settled.size { result.entries[at] == settled[at] }
  claim every at in settled.size..earlier.size {
    is_reopened_exactly(
      earlier[at],
      result.entries[at],
      gains_passage(work.value, result.entries[..at], meant[at]),
    )
  }

  claim every at in settled.size..earlier.size { keeps_choice(earlier[at], result.entries[at]) }

  // Ranking is the slow part, so it's only done again while a change is still within the context.
  from = settled.size
  var entries = settled, since_change = ranking.context_size
  for at in from..earlier.size {
    if is_changed(at) { since_change = 0 }
    current = reopened_if_given_passage(work.value, entries, earlier[at], meant[at])
    next = brought_up_to_date(work.value, entries, current, since_change < ranking.context_size)
    since_change = count_since_change(since_change, earlier[at], next)
    entries.push(next)
  }

  Review { work, entries }
}

// How many citations of the context have kept their targets, counting this one.
fn count_since_change(count: Int, entry: Entry, next: Entry) -> Int {
  if next.target != entry.target { return 0 }
  if next.status is :dismissed { count } else { count + 1 }
}

// What it takes to make an earlier review from a later one.
pub type Change {
  work: Frozen<Commentary>,
  // This many entries are lined up from the start, and the rest from the end. So a citation that
  // comes or goes doesn't make all those after it differ.
  leading: Size,
  // The entries that differ, as they were in the earlier one.
  entries: List<(Size, Entry)>,
  pub readonly before: ProofOnly<Review>,
  pub readonly after: ProofOnly<Review>,
}
  claim identical(@work, @before.work)
  claim every item in @entries { @before.entries.get(item.0) == item.1 }
  claim every at in 0..@before.entries.size {
    lined_up(@after.entries, @leading, @before.entries.size, at) == @before.entries[at]
      or any item in @entries { item.0 == at }
  }

// The entry that's in line with this position of a list of `size` entries.
fn lined_up(entries: [Entry], leading: Size, size: Size, at: Size) -> Entry? {
  entries.get(if at < leading { at } else { at + entries.size - size })
}

pub fn Review.change_since(self, before: Review) -> Change {
  claim identical(result.before, before) and identical(result.after, self)

  size = before.entries.size
  var leading: Size = 0, entries = List<(Size, Entry)>()
  while leading < size and @entries.get(leading) == before.entries[leading] { leading += 1 }
  for at, entry in before.entries {
    if lined_up(@entries, leading, size, at) != entry { entries.push((at, entry)) }
  }

  Change {
    work: before.work,
    leading,
    entries,
    before: proof_only(before),
    after: proof_only(self),
  }
}

pub fn Review.take_back(edit self, change: Change) {
  proved require identical(change.after, self)
  claim identical(self, change.before)

  size = change.work.citations.size
  var entries =
    List.filled_by(size, at => lined_up(@entries, change.leading, size, at) else Entry {})
  for done, (at, entry) in change.entries {
    invariant every other in 0..entries.size {
      entries[other] == change.before.entries[other]
        or any next in done..change.entries.size { change.entries[next].0 == other }
    }

    entries[at] = entry
  }

  self = Review { work: change.work, entries }
}

// Here and below, `before` has the entries of all the citations before the one in question.
fn decided(work: Commentary, before: [Entry], decision: Decision) -> Entry? {
  match decision {
    :confirm(basis) => Entry { status: :confirmed, basis, target: try resolve(work, before, basis) }
    :set_outside => Entry { status: :outside }
    :dismiss => Entry { status: :dismissed }
    :reset => brought_up_to_date(work, before, Entry {}, is_context_new: true)
  }
}

// What each citation outside the texts would come to, if it followed the nearest one.
fn Review.outside_meanings(self) -> List<Passage?> {
  List.filled_by(@entries.size, at => {
    if @entries[at].status is :outside { @meaning(at, :previous) } else { none }
  })
}

// Brings an entry back from outside the texts, if a change has given it a passage.
fn reopened_if_given_passage(
  work: Commentary,
  before: [Entry],
  entry: Entry,
  meant: Passage?,
) -> Entry {
  if entry.status is not :outside or not gains_passage(work, before, meant) { return entry }
  Entry { status: :reopened(none), basis: :previous }
}

fn gains_passage(work: Commentary, before: [Entry], meant: Passage?) -> Bool {
  resolve(work, before, :previous) is some(passage) and meant != passage
}

// Brings an entry up to date.
fn brought_up_to_date(
  work: Commentary,
  before: [Entry],
  entry: Entry,
  is_context_new: Bool,
) -> Entry {
  claim is_reopened_exactly(entry, result, is_given_passage: false) and keeps_choice(entry, result)
  claim result.target == resolve(work, before, result.basis)

  basis = if entry.status is :open and is_context_new {
    ranking.proposal(ranking.rank(work, before.size, context(before)))
  } else {
    entry.basis
  }

  target = resolve(work, before, basis)
  if entry.link() is some(was) and target != was {
    return Entry { status: :reopened(was), basis, target }
  }

  Entry { status: entry.status, basis, target }
}

fn resolve(work: Commentary, before: [Entry], basis: Basis) -> Passage? {
  claim if (every entry in before { is_sound(work.texts, entry) }) and result is some(passage) {
    is_supplied(work.texts, passage)
  }

  if basis is :fixed(passage) {
    return if work.texts.has(passage) { passage } else { none }
  }

  :back(step) = work.citations[before.size].reference else return none
  references.follow(work.texts, try followed(before, basis), step)
}

// The passage that a back reference starts from.
fn followed(before: [Entry], basis: Basis) -> Passage? {
  before[try antecedent(before, basis)].target
}

// The citation that a back reference follows.
pub fn antecedent(before: [Entry], basis: Basis) -> Size? {
  match basis {
    :nothing | :fixed(_) => none
    :previous => before.find_last_where(entry => entry.status is not :dismissed)
    :earlier(position) => if position < before.size { position } else { none }
  }
}

fn context(before: [Entry]) -> List<Cited> {
  claim every cited in result {
    cited.at < before.size and cited.target == before[cited.at].target
  }

  claim result.first()?.at == antecedent(before, :previous)

  var recent = List<Cited>()
  for at, entry in reverse before {
    if recent.size == ranking.context_size { break }
    if entry.status is not :dismissed { recent.push(Cited { at, target: entry.target }) }
  }

  recent
}

// The passage that a citation would be linked to, if it were confirmed on this basis.
pub fn Review.meaning(self, at: Size, basis: Basis) -> Passage? {
  resolve(@work.value, @entries[..at], basis)
}

pub fn Review.candidates(self, at: Size) -> List<Candidate> {
  claim every candidate in result { @meaning(at, candidate.basis) == candidate.target }

  ranking.rank(@work.value, at, context(@entries[..at]))
}

// Only a confirmed target is a link.
pub fn Entry.link(self) -> Passage? {
  if @status is :confirmed { @target } else { none }
}

pub fn Entry.is_waiting(self) -> Bool { @status is :open | :reopened(_) }
