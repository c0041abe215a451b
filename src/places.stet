// The spans of a commentary that have to be told apart after an edit: the found citations, even
// those that a mark hides, and the marks with all their lookalikes.
import ./commentary { Commentary }
import ./lookalikes
import ./pairing
import ./sites { Outline, Site }
import ./tokens { Span }

// The spans may overlap, and are in the order of their ends.
pub type Places { pub readonly spans: List<Span>, pub readonly outline: Frozen<Outline> }

pub fn Places.new(work: Commentary, marked: [Site]) -> Places {
  claim result.outline.sites.size == result.spans.size
  claim every at in 0..result.spans.size {
    result.outline.sites[at] == sites.site_of(work.text, result.spans[at])
  }

  var spans = work.found.map(citation => citation.span)
  if marked.is_empty() { return Places { spans, outline: work.outline } }

  spans.append(work.citations.map(citation => citation.span))
  spans.append(lookalikes.find(work.text, marked))
  spans.sort_by(span => (span.end, span.start))
  spans.dedup()
  Places { spans, outline: Frozen.of(sites.outline(work.text, spans)) }
}

pub fn Places.find(self, span: Span) -> Size? {
  at = @spans.partition_point(other => (other.end, other.start) < (span.end, span.start))
  if @spans.get(at) == span { at } else { none }
}

// The citation that's in each place, if any is.
pub fn Places.occupants(self, work: Commentary) -> List<Size?> {
  claim result.size == @spans.size
  claim every place in 0..result.size {
    if result[place] is some(at) {
      at < work.citations.size
        and work.citations[at].span == @spans[place]
        and @find(work.citations[at].span) == place
    }
  }

  pairing.origins(work.citations.map(citation => @find(citation.span)), @spans.size)
}
