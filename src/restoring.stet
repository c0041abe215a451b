// Puts a saved review back on the inputs as they are now, and lists what no longer fits.
import ./commentary { Commentary }
import ./decisions { Link, Record, Saved, State }
import ./library { Library, Passage }
import ./list_ties
import ./marks { Mark }
import ./references
import ./review { Entry, Review }
import ./sites { Outline, Site }
import ./slots { Slots }

pub table Reason | message: LogLine {
  citation_gone  | "the commentary has changed there, or it's no longer read as a citation"
  has_twin       | "another citation reads just like it, and the commentary has changed around them"
  mark_gone      | "the commentary has changed around this mark, or around words just like it"
  passage_gone   | "its passage is no longer in the texts"
}

// A decision or a mark that no longer fits the inputs.
pub data Stale { line: Int, wording: Text, reason: Reason }

// Returns the review, without the decisions and marks that are stale, and lists those.
pub fn restore(work: Frozen<Commentary>, saved: [u8]) -> (Review, List<Stale>) {
  Saved { paragraphs, citations: records } = decisions.decode(saved)
  earlier = Outline {
    paragraphs,
    sites: records.map(record => record.site),
    spots: records.map(record => record.spot),
  }

  present = Slots(work, records.filter_map(record => record.reading.map(_ => record.site)))
  aligned = sites.align(earlier, present.outline)
  var kept = List<Mark>()
  for index, record in records {
    if record.reading is some(reading) and aligned[index] is some(slot) {
      kept.push(Mark { span: present.spans[slot], reading })
    }
  }

  marked = Frozen.of(work.with_only(kept))
  occupants = present.occupants(marked)
  positions = aligned.map(slot => occupants[try slot])
  carry_over(marked, records, positions, sites.unclaimed(present.outline.sites, aligned))
}

// Gives each record's decision to the citation at its position.
fn carry_over(
  work: Frozen<Commentary>,
  records: [Record],
  positions: [Size?],
  unclaimed: Set<Site>,
) -> (Review, List<Stale>) {
  proved require positions.size == records.size
  proved require every index in 0..records.size {
    if positions[index] is some(at) {
      at < work.citations.size
        and sites.site_of(work.text, work.citations[at].span) == records[index].site
    }
  }

  proved require every index in 0..records.size {
    every other in 0..index {
      positions[index] is none or positions[index] != positions[other]
    }
  }

  claim identical(result.0.work, work)

  // No decision or mark is lost unless it's listed.
  claim every index in 0..records.size {
    (records[index].state is :open and records[index].reading is none)
      or is_listed(records[index], result.1)
      or (positions[index] is some(at)
        and result.0.work.citations[at].reading == records[index].reading
        and is_carried(work.texts, records[index].state, result.0.entries[at]))
  }

  // And none is made up, so every link was confirmed, for that very passage.
  claim every at in 0..result.0.entries.size {
    result.0.entries[at].status is :open or any index in 0..records.size {
      positions[index] == at
        and is_read_as_before(work.value, at, records[index])
        and is_carried(work.texts, records[index].state, result.0.entries[at])
    }
  }

  marked_lists = list_ties.marked_lists(work)
  var entries = List.filled(work.citations.size, Entry {}), stale = List<Stale>()
  for index, record in records {
    invariant every done in 0..index {
      not records[done].has_work()
        or is_listed(records[done], stale)
        or (positions[done] is some(at)
          and work.citations[at].reading == records[done].reading
          and is_carried(work.texts, records[done].state, entries[at]))
    }

    if not record.has_work() { continue }
    position: Size? = match positions[index] {
      some(at) if is_read_as_before(work.value, at, record) => at
      else => none
    }

    match (position, entry_of(work.texts, record.state, positions)) {
      (some(at), some(entry)) => {
        verdict = list_ties.verdict(
          work.value,
          record.tie(),
          entry,
          entries[..at],
          records[..index],
          marked_lists,
        )
        entries[at] = verdict.applied_to(fit_to_citation(work.value, at, entry))
      }
      (at, _) => stale.push(Stale {
        line: record.line,
        wording: record.site.wording,
        reason: match at {
          some(_) => :passage_gone
          none if record.reading is not none => :mark_gone
          none if unclaimed.has(record.site) => :has_twin
          none => :citation_gone
        },
      })
    }
  }

  (Review.resume(work, entries), stale)
}

fn is_read_as_before(work: Commentary, at: Size, record: Record) -> Bool {
  record.reading == work.citations[at].reading and record.tie().has_same_trailing_words(work, at)
}

// A confirmation may come back reopened, but never as a link to another passage.
spec fn is_carried(texts: Library, state: State, entry: Entry) -> Bool {
  match (state, entry.status) {
    (:confirmed(link), :confirmed) => entry.target is some(target) and names(texts, link, target)
    (:confirmed(link) | :reopened(link), :reopened(some(was))) => names(texts, link, was)
    (:reopened_from_outside, :reopened(none)) => true
    (:open, :open) | (:outside, :outside) | (:dismissed, :dismissed) => true
    else => false
  }
}

spec fn names(texts: Library, link: Link, passage: Passage) -> Bool {
  texts.verses.get(passage.first) is some(first)
    and texts.verses.get(passage.last) is some(last)
    and texts.find_book(link.book) == first.place.book
    and (first.place.chapter, first.place.verse) == link.from
    and (last.place.chapter, last.place.verse) == link.to
}

spec fn is_listed(record: Record, stale: [Stale]) -> Bool {
  any listed in stale {
    listed.line == record.line and listed.wording == record.site.wording
  }
}

fn entry_of(texts: Library, state: State, positions: [Size?]) -> Entry? {
  match state {
    :open => Entry {}
    :reopened(link) => Entry {
      status: :reopened(try link.passage(texts)),
      basis: link.basis(positions) else :nothing,
    }
    :confirmed(link) => {
      target = try link.passage(texts)
      Entry { status: :confirmed, basis: link.basis(positions) else :fixed(target), target }
    }
    :reopened_from_outside => Entry { status: :reopened(none), basis: :previous }
    :outside => Entry { status: :outside }
    :dismissed => Entry { status: :dismissed }
  }
}

// A citation may have been saved as a back reference, and now name its book, so that it follows no
// other. It keeps its link if it names that passage, and is otherwise reopened with one that it
// does.
fn fit_to_citation(work: Commentary, at: Size, entry: Entry) -> Entry {
  :named(meanings, locator) = work.citations[at].reference else return entry
  if entry.basis is :fixed(_) or entry.status is :outside | :dismissed { return entry }

  meant = references.locate_each(work.texts, meanings, locator)
  target = meant.first_where(passage => entry.target == passage) else meant.first()
  Entry { ..entry, basis: if target is some(passage) { :fixed(passage) } else { :nothing } }
}
