// Finds the citations in a commentary. Each is a span of the text, which is never rewritten.
import ./abbreviations { Abbreviations, Meanings }
import ./numbering { Reader }
import ./quotes
import ./references { Reference, Step }
import ./tokens { Phrases, Span, is_one_of, skip }

pub data Citation { span: Span, line: Int, reference: Reference, quote: Span? }

const back_phrases: Phrases<Step> = list_back_phrases()

// Capitalized words that may stand before "4:2" without being the name of a book.
const lead_ins = [
  "see", "cf", "cp", "comp", "compare", "in", "at", "and", "also", "but", "so", "thus", "from",
  "on",
]

fn list_back_phrases() -> Phrases<Step> {
  var phrases = Phrases.new<Step>()
  for phrase in [
    "ibid", "ibidem", "ib", "loc. cit", "in the same place", "the same place", "the same passage",
  ] {
    _ = phrases.entry(phrase, :same)
  }

  for (adjectives, verse, chapter) in [
    ("same", Step.same, Step.same_chapter),
    ("next following", Step.next_verse, Step.next_chapter),
    ("previous preceding foregoing", Step.previous_verse, Step.previous_chapter),
  ] {
    for adjective in adjectives.words() {
      _ = phrases.entry("the {adjective} verse", verse)
      _ = phrases.entry("the {adjective} chapter", chapter)
    }
  }

  phrases
}

// Returns the citations in the order of the text.
pub fn find(commentary: Str, names: Abbreviations) -> List<Citation> {
  var found = List<Citation>(), line = 1, counted_to = 0
  for paragraph in paragraphs(commentary) {
    var words = tokens.split(commentary[paragraph.start..paragraph.end], paragraph.start)

    // The commentary's first word begins a line too, even after a byte-order mark.
    if edit words.get(skip(words, 0, "\u{feff}")) is some(first) { first.gap = :line_break }
    scanned = scan(Reader { words, names })
    quoted = quotes.attach(words, scanned.map(((span, _)) => span))
    for at, (span, reference) in scanned {
      line += commentary[counted_to..span.start].count("\n")
      counted_to = span.start
      found.push(Citation { span, line, reference, quote: quoted[at] })
    }
  }

  found
}

// Reads text that's a reference and nothing else, as when an editor types one.
pub fn parse(typed: Str, names: Abbreviations) -> Reference? {
  var words = tokens.split(typed)
  for edit word in words { word.is_capitalized = true }

  // Only the name needs capitals. With one, a short chapter number would be taken for an initial.
  (_, after) = try names.name_at(words, 0)
  for edit word in words[after..] { word.is_capitalized = false }
  (reference, end) = try named(Reader { words, names }, 0)
  if skip(words, end, ".") == words.size { reference } else { none }
}

fn paragraphs(text: Str) -> List<Span> {
  var spans = List<Span>(), start = 0, at = 0
  for line in text.split('\n') {
    if line.is_blank() {
      spans.push(Span { start, end: at })
      start = at
    }

    at += line.size + 1
  }

  spans.push(Span { start, end: text.size })
  spans
}

fn scan(reader: Reader) -> List<(Span, Reference)> {
  var found = List<(Span, Reference)>(), at: Size = 0

  // Where the next verse of a list such as "3:16, 18 and 20" would be, and the verse before it.
  var list_item: Size? = none, verse: Size? = none
  while at < reader.words.size {
    (reference, end) = reference_at(reader, at, if list_item == at { verse } else { none }) else {
      at += 1
      continue
    }

    verse = last_verse(reference)
    goes_on = verse is not none
      and reader.words[end - 1].key != ")"
      and is_one_of(reader.words, end, [",", "and", "&"])
    list_item = if goes_on { skip(reader.words, end + 1, "and") } else { none }
    span = Span { start: reader.words[at].span.start, end: reader.words[end - 1].span.end }
    found.push((span, reference))
    at = end
  }

  found
}

fn last_verse(reference: Reference) -> Size? {
  match reference {
    :named(_, :verses(_, to)) | :back(:in_book(:verses(_, to))) => to.verse
    :back(:in_chapter(_, to)) => to
    else => none
  }
}

// Like those below it, this returns what starts at a token, and the position after it.
fn reference_at(reader: Reader, at: Size, verse_before: Size?) -> (Reference, Size)? {
  // A list's verses go up, so "1:2, 3. John" ends with verse 3, and "1:2, 1. John" goes on to 1
  // John.
  if verse_before is some(before)
      and abbreviations.is_stopped_figure(reader.words, at)
      and not reader.starts_citation(at)
      and reader.range(at) is some((verse, _, end))
      and verse > before {
    return (:back(:in_chapter(verse, verse)), end)
  }

  if named(reader, at) is some(found) { return found }
  if (phrase(reader, at) else worded_step(reader, at) else bare_step(reader, at))
      is some((step, end)) {
    return (:back(step), end)
  }

  if verse_before is not none
      and not reader.starts_citation(at)
      and reader.range(at) is some((from, to, end)) {
    return (:back(:in_chapter(from, to)), end)
  }

  unlisted(reader, at)
}

// "Jo. 3:16", "John, chapter 3" or "John (3:16)"
fn named(reader: Reader, at: Size) -> (Reference, Size)? {
  (meanings, after) = try reader.names.name_at(reader.words, at)
  next = skip(reader.words, after, ".")

  // A name may end a line's last sentence, and the next line begin "4. A note".
  if next > after and is_note_number(reader, next) { return none }
  (locator, end) = try (reader.locator(next)
    else reader.worded_locator(skip(reader.words, next, ","))
    else reader.set_off_locator(next))
  (:named(meanings, locator), end)
}

fn is_note_number(reader: Reader, at: Size) -> Bool {
  reader.words.get(at) is some(token)
    and token.kind is :number
    and token.gap is :line_break
    and is_one_of(reader.words, at + 1, ["."])
    and reader.words.get(at + 2)?.kind == :word
}

// "the next verse", "ibid." or "ibid., v. 18"
fn phrase(reader: Reader, at: Size) -> (Step, Size)? {
  (step, end) = try back_phrases.longest(reader.words, at)
  next = skip(reader.words, skip(reader.words, end, "."), ",")
  is_latin = not is_one_of(reader.words, at, ["in", "the"])
  if not is_latin or reader.starts_citation(next) or is_note_number(reader, next) {
    return (step, end)
  }

  if worded_step(reader, next) is some(found) { return found }
  if reader.locator(next) is some((locator, after)) and locator is :verses(_, _) {
    return (:in_book(locator), after)
  }

  if reader.range(next) is some((from, to, after)) {
    (:in_chapter(from, to), after)
  } else {
    (step, end)
  }
}

// "verse 18" or "ch. 4:2"
fn worded_step(reader: Reader, at: Size) -> (Step, Size)? {
  if reader.worded_range(at) is some((from, to, end)) { return (:in_chapter(from, to), end) }
  (locator, end) = try reader.worded_locator(at)
  (:in_book(locator), end)
}

// "4:2". Forms with no colon, such as "iv. 2", count only in a list, after a semicolon.
fn bare_step(reader: Reader, at: Size) -> (Step, Size)? {
  is_listed = is_one_of(reader.words, at - 1, [";"]) and reader.words.get(at - 2)?.kind == :number
  if not (is_listed or has_colon(reader, at)) { return none }
  (locator, end) = try reader.locator(at)
  if locator is :verses(_, _) { (:in_book(locator), end) } else { none }
}

fn has_colon(reader: Reader, at: Size) -> Bool {
  is_one_of(reader.words, at + 1, [":"]) and reader.words.get(at + 2)?.gap == :nothing
}

// "Sir. 24:3", where the list has no "Sir.". If this were passed over, an "ibid." after it would be
// taken for the citation before it.
fn unlisted(reader: Reader, at: Size) -> (Reference, Size)? {
  if not reader.words[at].is_capitalized or is_one_of(reader.words, at, lead_ins) { return none }
  next = skip(reader.words, at + 1, ".")
  (locator, end) = try reader.locator(next)
  is_abbreviated = next > at + 1
  if locator is not :verses(_, _) or not (is_abbreviated or has_colon(reader, next)) { return none }
  (:named(Meanings {}, locator), end)
}
