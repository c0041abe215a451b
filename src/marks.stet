// Puts an editor's marks among the citations that were found, and takes them out again.
//
// Here `cited` is the citations as they stand, and `found` is what they'd be with no marks.
import ./citations { Citation }
import ./tokens { Span }

// Words of one paragraph, and what to read them as. With no reading, they're read as they stand.
pub data Mark { span: Span, reading: Text = "" } where span.start < span.end

// The citations at `from..old_end` gave way to those at `from..end`, which include any new `mark`.
pub data Splice { from: Size, old_end: Size, end: Size, mark: Size? = none }

// The positions of the citations that overlap a span. The second isn't included.
pub fn overlapped(cited: [Frozen<Citation>], span: Span) -> (Size, Size) {
  from = cited.partition_point(citation => citation.span.end <= span.start)
  (from, from + cited[from..].partition_point(citation => citation.span.start < span.end))
}

// The mark replaces whatever it overlaps. That may be a longer mark, which hid other citations.
pub fn place(
  edit cited: List<Frozen<Citation>>,
  found: [Frozen<Citation>],
  take mark: Frozen<Citation>,
) -> Splice {
  (from, old_end) = overlapped(cited, mark.span)
  room = room_of(cited, from, old_end)
  before = within(found, room.start, mark.span.start)
  after = within(found, mark.span.end, room.end)
  cited.replace_range(from, old_end, before + [mark] + after)
  at = from + before.size
  Splice { from, old_end, end: at + 1 + after.size, mark: at }
}

// The citations that only this mark hid come back.
pub fn remove(edit cited: List<Frozen<Citation>>, found: [Frozen<Citation>], at: Size) -> Splice {
  room = room_of(cited, at, at + 1)
  uncovered = within(found, room.start, room.end)
  cited.replace_range(at, at + 1, uncovered)
  Splice { from: at, old_end: at + 1, end: at + uncovered.size }
}

// The text between the citations on each side of these.
fn room_of(cited: [Frozen<Citation>], from: Size, end: Size) -> Span {
  Span {
    start: cited.get(from - 1)?.span.end else 0,
    end: cited.get(end)?.span.start else Size.largest(),
  }
}

fn within(found: [Frozen<Citation>], start: Size, end: Size) -> [Frozen<Citation>] {
  later = found[found.partition_point(citation => citation.span.start < start)..]
  later[..later.partition_point(citation => citation.span.end <= end)]
}
