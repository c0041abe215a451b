// Puts an editor's marks among the citations that were found, and takes them out again.
//
// Here `cited` is the citations as they stand, and `found` is what they'd be with no marks.
import ./citations { Citation }
import ./tokens { Span }

// Words of one paragraph, and what to read them as. With no reading, they're read as they stand.
pub data Mark { span: Span, reading: Text = "" } where span.start < span.end

// The citations at `from..old_end` gave way to those at `from..end`, which include any new `mark`.
pub data Splice { from: Size, old_end: Size, end: Size, mark: Size? = none }

// Where a citation that the splice left has gone to.
pub spec fn moved(splice: Splice, at: Int) -> Int {
  if at < splice.from { at } else { at - splice.old_end + splice.end }
}

pub spec fn is_same(one: Citation, other: Citation) -> Bool {
  one.span == other.span and one.reading == other.reading
}

// Whether each citation outside the splice is still there, on the same words and read the same way.
pub spec fn is_spliced(
  before: [Frozen<Citation>],
  after: [Frozen<Citation>],
  splice: Splice,
) -> Bool {
  splice.from <= splice.old_end <= before.size
    and splice.from <= splice.end
    and after.size == before.size - splice.old_end + splice.end
    and every at in 0..before.size {
      splice.from <= at < splice.old_end or is_same(before[at], after[moved(splice, at)])
    }
}

pub spec fn overlaps(one: Span, other: Span) -> Bool {
  one.start < other.end and other.start < one.end
}

// Whether each ends before the next begins, so that none overlap.
pub spec fn is_in_order(cited: [Frozen<Citation>]) -> Bool {
  every at in 0..cited.size {
    cited[at].span.start < cited[at].span.end
      and every earlier in 0..at { cited[earlier].span.end <= cited[at].span.start }
  }
}

// The positions of the citations that overlap a span. The second isn't included.
pub fn overlapped(cited: [Frozen<Citation>], span: Span) -> (Size, Size) {
  claim result.0 <= result.1 <= cited.size
  claim if is_in_order(cited) {
    every at in 0..cited.size {
      (result.0 <= at < result.1) == overlaps(cited[at].span, span)
    }
  }

  from = cited.partition_point(citation => citation.span.end <= span.start)
  (from, from + cited[from..].partition_point(citation => citation.span.start < span.end))
}

// The mark replaces whatever it overlaps. That may be a longer mark, which hid other citations.
pub fn add(
  edit cited: List<Frozen<Citation>>,
  found: [Frozen<Citation>],
  mark: Frozen<Citation>,
) -> Splice {
  claim is_spliced(old cited, cited, result)
  claim (result.from, result.old_end) == overlapped(old cited, mark.span)
  claim result.mark is some(at) and result.from <= at < result.end and is_same(cited[at], mark)
  claim if is_in_order(old cited) and is_in_order(found) and mark.span.start < mark.span.end {
    is_in_order(cited)
  }

  (from, old_end) = overlapped(cited, mark.span)
  room = room_of(cited, from, old_end)
  before = within(found, room.start, mark.span.start)
  after = within(found, mark.span.end, room.end)
  cited.replace_range(from, old_end, before + [mark] + after)
  at = from + before.size
  Splice { from, old_end, end: at + 1 + after.size, mark: at }
}

// The citations that only this mark hid come back.
pub fn remove(edit cited: List<Frozen<Citation>>, found: [Frozen<Citation>], at: Size) -> Splice {
  require at < cited.size
  claim is_spliced(old cited, cited, result)
  claim result.from == at and result.old_end == at + 1 and result.mark is none
  claim if is_in_order(old cited) and is_in_order(found) { is_in_order(cited) }

  room = room_of(cited, at, at + 1)
  uncovered = within(found, room.start, room.end)
  cited.replace_range(at, at + 1, uncovered)
  Splice { from: at, old_end: at + 1, end: at + uncovered.size }
}

// The text between the citations on each side of these.
fn room_of(cited: [Frozen<Citation>], from: Size, end: Size) -> Span {
  Span {
    start: cited.get(from - 1)?.span.end else 0,
    end: cited.get(end)?.span.start else Size.largest(),
  }
}

fn within(found: [Frozen<Citation>], start: Size, end: Size) -> [Frozen<Citation>] {
  claim if is_in_order(found) {
    is_in_order(result)
      and every citation in result { start <= citation.span.start and citation.span.end <= end }
  }

  later = found[found.partition_point(citation => citation.span.start < start)..]
  later[..later.partition_point(citation => citation.span.end <= end)]
}
