// A slot is a span of the commentary that has to be told from the others after an edit. Each found
// citation has one, even if a mark hides it, and so has each mark and each of its lookalikes.
import ./commentary { Commentary }
import ./lookalikes
import ./pairing
import ./sites { Outline, Site }
import ./tokens { Span }

// The spans may overlap, and are in the order of their ends.
pub type Slots { pub readonly spans: List<Span>, pub readonly outline: Frozen<Outline> }

pub fn Slots.new(work: Commentary, marked: [Site]) -> Slots {
  claim result.outline.sites.size == result.spans.size
  claim every at in 0..result.spans.size {
    result.outline.sites[at] == sites.site_of(work.text, result.spans[at])
  }

  var spans = work.found.map(citation => citation.span)
  if marked.is_empty() { return Slots { spans, outline: work.outline } }

  spans.append(work.citations.map(citation => citation.span))
  spans.append(lookalikes.find(work.text, marked))
  spans.sort_by(span => (span.end, span.start))
  spans.dedup()
  Slots { spans, outline: Frozen.of(sites.outline(work.text, spans)) }
}

pub fn Slots.find(self, span: Span) -> Size? {
  at = @spans.partition_point(other => (other.end, other.start) < (span.end, span.start))
  if @spans.get(at) == span { at } else { none }
}

// The citation that's in each slot, if any is.
pub fn Slots.occupants(self, work: Commentary) -> List<Size?> {
  claim result.size == @spans.size
  claim every slot in 0..result.size {
    if result[slot] is some(at) {
      at < work.citations.size
        and work.citations[at].span == @spans[slot]
        and @find(work.citations[at].span) == slot
    }
  }

  pairing.origins(work.citations.map(citation => @find(citation.span)), @spans.size)
}
