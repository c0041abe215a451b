// A commentary and its marks, with all that can be worked out before anyone decides anything.
import unicode
import ./abbreviations { Abbreviations }
import ./attribution
import ./citations { Citation }
import ./concordance { Concordance, Quotation }
import ./library { Library, Passage, is_supplied }
import ./list_ties
import ./marks { Mark, Splice, is_in_order, is_same, is_spliced }
import ./quotes
import ./sites { Outline }
import ./tokens { Span }

// No method changes a Commentary, and no other module can. Marking makes another, which shares all
// that's frozen.
pub type Commentary {
  pub readonly text: Frozen<Text>,
  pub readonly texts: Frozen<Library>,
  pub readonly names: Frozen<Abbreviations>,
  // The marks, and the found citations that no mark overlaps, in the order of the text.
  pub readonly citations: List<Frozen<Citation>>,
  // The citations as they'd be with no marks, and the outline of those.
  pub readonly found: Frozen<List<Frozen<Citation>>>,
  pub readonly outline: Frozen<Outline>,
  // None is blank.
  pub readonly paragraphs: Frozen<List<Span>>,
  pub readonly line_starts: Frozen<List<Size>>,
  // What's known of the quotations near the found citations. Any other is looked up when needed.
  quotations: Frozen<Map<Span, Quotation>>,
  searches: Frozen<Map<Span, List<Passage>>>,
  words: Frozen<Concordance>,
}
  // However marks come and go, they make no citations overlap.
  claim if is_in_order(@found) { is_in_order(@citations) }
  claim @outline.sites.size == @found.size
  claim every at in 0..@found.size { @outline.sites[at] == sites.site_of(@text, @found[at].span) }
  claim @words.verse_count == @texts.verses.size
  claim every _, found in @searches.value {
    every passage in found { is_supplied(@texts, passage) }
  }

pub fn Commentary.new(
  take text: Text,
  take texts: Library,
  take names: Abbreviations,
) -> Commentary {
  found = citations.find(text, names).map(citation => Frozen.of(citation))
  words = Concordance.new(texts)
  var quotations = Map<Span, Quotation>(), searches = Map<Span, List<Passage>>()
  for span in Set.of(found.flat_map(citation => citation.nearby_quotes.map(near => near.words))) {
    quotation = words.quotation(text[span.start..span.end])
    searches[span] = words.search(quotation)
    quotations[span] = quotation
  }

  outline = sites.outline(text, found.map(citation => citation.span))
  paragraphs = citations.paragraphs(text).filter(span => not text[span.start..span.end].is_blank())
  line_starts = find_line_starts(text)
  unquoted = Commentary {
    text: Frozen.of(text),
    texts: Frozen.of(texts),
    names: Frozen.of(names),
    citations: found,
    found: Frozen.of(found),
    outline: Frozen.of(outline),
    paragraphs: Frozen.of(paragraphs),
    line_starts: Frozen.of(line_starts),
    quotations: Frozen.of(quotations),
    searches: Frozen.of(searches),
    words: Frozen.of(words),
  }

  var cited = found
  unquoted.attach_quotes(edit cited, 0, cited.size)
  Commentary { ..unquoted, citations: cited, found: Frozen.of(cited) }
}

pub spec fn Commentary.has_inputs_of(self, other: Commentary) -> Bool {
  identical(@text, other.text) and identical(@texts, other.texts)
}

pub spec fn Commentary.has_mark(self, at: Int, mark: Mark) -> Bool {
  @citations.get(at) is some(citation)
    and citation.span == mark.span
    and citation.reading == mark.reading
}

pub fn Commentary.with_mark(self, mark: Mark) -> (Commentary, Splice) {
  claim is_spliced(@citations, result.0.citations, result.1)
  claim result.0.has_inputs_of(self)
  claim (result.1.from, result.1.old_end) == marks.overlapped(@citations, mark.span)
  claim result.1.mark is some(at)
    and result.1.from <= at < result.1.end
    and result.0.has_mark(at, mark)

  var cited = copy @citations
  splice = marks.add(edit cited, @found, Frozen.of(@citation_of(mark)))
  @revise_quotes(edit cited, [@paragraph_at(mark.span.start)])
  (Commentary { ..self, citations: cited }, splice)
}

pub fn Commentary.without_mark(self, at: Size) -> (Commentary, Splice) {
  require at < @citations.size and @citations[at].is_mark()
  claim is_spliced(@citations, result.0.citations, result.1)
  claim result.0.has_inputs_of(self)
  claim result.1.from == at and result.1.old_end == at + 1 and result.1.mark is none

  var cited = copy @citations
  splice = marks.remove(edit cited, @found, at)
  @revise_quotes(edit cited, [@paragraph_at(@citations[at].span.start)])
  (Commentary { ..self, citations: cited }, splice)
}

// With these marks in place of any that it has.
pub fn Commentary.with_only(self, wanted: [Mark]) -> Commentary {
  claim result.has_inputs_of(self)

  var cited = copy @found.value
  for mark in wanted {
    _ = marks.add(edit cited, @found, Frozen.of(@citation_of(mark)))
  }

  @revise_quotes(edit cited, Set.of(wanted.map(mark => @paragraph_at(mark.span.start))).keys())
  Commentary { ..self, citations: cited }
}

fn Commentary.citation_of(self, mark: Mark) -> Citation {
  Mark { span, reading } = mark
  written: Str = if reading.is_empty() { @text[span.start..span.end] } else { reading }
  Citation {
    span,
    line: @line_at(span.start),
    reference: citations.parse_any(written, @names) else :unread,
    quote: none,
    role: list_ties.role_of_mark(@found, span),
    reading,
  }
}

// A mark may take a quotation from its neighbor, which may then take another. It also changes what
// the back references after it may mean, even beyond these paragraphs.
fn Commentary.revise_quotes(self, edit cited: List<Frozen<Citation>>, changed: [Span]) {
  claim cited.size == old cited.size
  claim every at in 0..cited.size { is_same((old cited)[at], cited[at]) }

  for paragraph in changed { find_nearby_quotes(edit cited, @text, paragraph) }

  ranges = changed.map(paragraph => marks.overlapped(cited, paragraph))
  (some((from, _)), some((_, end))) = (ranges.min(), ranges.max()) else return
  last = attribution.last_affected(cited, end) else return
  @attach_quotes(edit cited, from, marks.overlapped(cited, @paragraph_at(last.span.start)).1)
}

fn find_nearby_quotes(edit cited: List<Frozen<Citation>>, text: Str, paragraph: Span) {
  claim cited.size == old cited.size
  claim every at in 0..cited.size { is_same((old cited)[at], cited[at]) }

  (from, end) = marks.overlapped(cited, paragraph)
  words = tokens.split(text[paragraph.start..paragraph.end], paragraph.start)
  nearby = quotes.nearby(words, cited[from..end].map(citation => citation.span))
  for at in from..end {
    cited[at].edit_value(citation => citation.nearby_quotes = nearby[at - from])
  }
}

fn Commentary.attach_quotes(self, edit cited: List<Frozen<Citation>>, from: Size, end: Size) {
  claim cited.size == old cited.size
  claim every at in 0..cited.size { is_same((old cited)[at], cited[at]) }

  quoted = attribution.quotes_of(self, cited, from, end)
  for at in from..end {
    quote = quoted[at - from]
    if cited[at].quote != quote { cited[at].edit_value(citation => citation.quote = quote) }
  }
}

// The paragraph of the word that has this byte.
pub fn Commentary.paragraph_at(self, offset: Size) -> Span {
  @paragraphs[@paragraphs.partition_point(paragraph => paragraph.end <= offset)]
}

pub fn Commentary.line_at(self, offset: Size) -> Int {
  @line_starts.partition_point(start => start <= offset)
}

fn find_line_starts(text: Str) -> List<Size> {
  var starts = List<Size>(), at = 0
  for line in text.split('\n') {
    starts.push(at)
    at += line.size + 1
  }

  starts
}

pub fn Commentary.words_at(self, wanted: Span?) -> Str {
  if wanted is some(span) { @text[span.start..span.end] } else { "" }
}

pub fn Commentary.wording(self, at: Size) -> Str { @words_at(@citations[at].span) }

// Two wordings have the same key if they differ only in capitals, or in how much space is between
// their words. Unlike a token's key, it keeps accents.
pub fn Commentary.wording_key(self, at: Size) -> Text {
  unicode.fold_simple(unicode.words(@wording(at)).join(" "))
}

pub fn Commentary.quoted_words(self, at: Size) -> Str { @words_at(@citations[at].quote) }

pub fn Commentary.quoted_percent(self, at: Size, passage: Passage) -> Int {
  @percent(@citations[at].quote else return 0, passage)
}

pub fn Commentary.percent(self, quoted: Span, passage: Passage) -> Int {
  match @quotations.get(quoted) {
    some(known) => @words.percent(known, passage)
    none => @words.percent(@words.quotation(@words_at(quoted)), passage)
  }
}

// The verses that a citation's quoted words lead to by themselves.
pub fn Commentary.found_by_quote(self, at: Size) -> List<Passage> {
  claim every passage in result { is_supplied(@texts, passage) }

  @found_by(@citations[at].quote else return [])
}

pub fn Commentary.found_by(self, quoted: Span) -> List<Passage> {
  match @searches.get(quoted) {
    some(known) => known
    none => @words.search(@words.quotation(@words_at(quoted)))
  }
}
