// Finds the citations in a commentary. Each is a span of the text, which is never rewritten.
import ./abbreviations { Abbreviations }
import ./list_ties { Role }
import ./numbering {
  ItemKind, Latest, Numerals, Parsed, Reader, Spacing, list_joiners, verse_joiners,
}
import ./quotes { Nearby }
import ./references { Reference, Step, back_phrases }
import ./tokens { Span, is_one_of, skip }

pub data Citation {
  span: Span,
  line: Int,
  reference: Reference,
  nearby_quotes: List<Nearby> = [],
  // Which of those is its own. That depends on the texts, so a Commentary fills it in.
  quote: Span? = none,
  role: Role,
  // Only a mark has one. It's empty if the marked words are read as they stand.
  reading: Text? = none,
}

pub fn Citation.is_mark(self) -> Bool { @reading is not none }

// `start` is its first token, and `first_item` is a position among the paragraph's citations.
pub data Scanned { span: Span, start: Size, cited: Parsed<Reference>, first_item: Size? }

// A list such as "3:16, 18; 4:2", after a separator.
data OpenList {
  // Where its next item would be.
  next: Size,
  // The verse that it has reached, if a lone number would be another.
  verse: Size? = none,
  // How its latest chapter was written.
  numerals: Numerals? = none,
  // Whether it has had a chapter and a verse. If so, Latest has the spacing of the first of those.
  has_own_spacing: Bool = false,
  // What its next item is, if that's already known, as in "verses 1, 3 and 5 of chapter 2".
  known_kind: ItemKind? = none,
}

// How the next item may space a chapter and a verse. A list with no spacing of its own goes by its
// paragraph, unless it's of whole chapters, after which a lone number can't be a verse.
fn OpenList.item_spacing(self, latest: Latest) -> Spacing {
  if not @has_own_spacing and @verse is none { :colon } else { latest.spacing }
}

// Whether it rules out spaced numbers that would be a citation outside a list. Only its own spacing
// can do that, and not its paragraph's.
fn OpenList.is_tight(self, latest: Latest) -> Bool { @has_own_spacing and latest.spacing is :tight }

// Returns the citations in the order of the text.
pub fn find(commentary: Str, names: Abbreviations) -> List<Citation> {
  var found = List<Citation>(), line = 1, counted_to = 0
  for paragraph in paragraphs(commentary) {
    var words = tokens.split(commentary[paragraph.start..paragraph.end], paragraph.start)

    // The commentary's first word begins a line too, even after a byte-order mark.
    if edit words.get(skip(words, 0, "\u{feff}")) is some(first) { first.gap = :line_break }
    reader = Reader(words, names)
    scanned = scan(reader)
    nearby = quotes.nearby(words, scanned.map(item => item.span))
    earlier = found.size
    for at, Scanned { span, cited, .. } in scanned {
      line += commentary[counted_to..span.start].count("\n")
      counted_to = span.start
      found.push(Citation {
        span,
        line,
        reference: cited.value,
        nearby_quotes: nearby[at],
        role: list_ties.role_of_found(reader, scanned, at, earlier),
      })
    }
  }

  found
}

// Reads text that's a reference and nothing else, as when an editor types one.
pub fn parse(typed: Str, names: Abbreviations) -> Reference? {
  var words = tokens.split(typed)

  // Only the name needs capitals, wherever it is. With one, a short chapter number would be taken
  // for an initial.
  var capitals = copy words
  for edit word in capitals { word.is_capitalized = true }
  for start in 0..words.size {
    (_, end) = names.name_at(capitals, start) else continue
    for at, edit word in words { word.is_capitalized = start <= at < end }
    reader = Reader(words, names)
    found = reader.numbers_first.get(0)
      else named(reader, abbreviations.skip_article(words, 0))
      else continue
    if found.value is :named(_, _) and skip(words, found.end, ".") == words.size {
      return found.value
    }
  }

  none
}

// Like parse, but for any one citation that a commentary could have, such as a back reference.
pub fn parse_any(typed: Str, names: Abbreviations) -> Reference? {
  words = tokens.split(typed)
  if reference_at(Reader(words, names), 0, none, Latest {}) is some(found)
      and skip(words, found.end, ".") == words.size {
    return found.value
  }

  parse(typed, names)
}

// Some of these may be blank.
pub fn paragraphs(text: Str) -> List<Span> {
  var spans = List<Span>(), start = 0, at = 0
  for line in text.split('\n') {
    if line.is_blank() {
      spans.push(Span { start, end: at })
      start = at
    }

    at += line.size + 1
  }

  spans.push(Span { start, end: text.size })
  spans
}

fn scan(reader: Reader) -> List<Scanned> {
  var found = List<Scanned>(), at: Size = 0, open: OpenList? = none
  var latest = Latest {}, list_start: Size = 0
  while at < reader.words.size {
    list = if open?.next == at { open } else { none }
    cited = reference_at(reader, at, list, latest) else {
      at += 1
      continue
    }

    is_later_item = list is not none and cited.value is :back(_) and cited.trailing_words is none
    keeps_spacing = is_later_item and list?.has_own_spacing == true
    has_own_spacing = keeps_spacing or cited.spacing is not none
    open = list_after(reader, cited, cited.numerals else list?.numerals, has_own_spacing)
    latest = Latest {
      chapter: chapter_after(cited.value, latest.chapter),
      spacing: if keeps_spacing { latest.spacing } else { cited.spacing else latest.spacing },
    }

    if not is_later_item { list_start = found.size }
    found.push(Scanned {
      span: reader.span(at, cited.end),
      start: at,
      cited,
      first_item: if is_later_item { list_start } else { none },
    })

    at = cited.end
  }

  found
}

fn list_after(
  reader: Reader,
  cited: Parsed<Reference>,
  numerals: Numerals?,
  has_own_spacing: Bool,
) -> OpenList? {
  if cited.next_item is some(item) {
    return OpenList { next: item.at, numerals, has_own_spacing, known_kind: item.kind }
  }

  verse = last_verse(cited.value)
  if verse is none and cited.numerals is none { return none }

  separator = reader.after_period(cited.end)
  if not is_one_of(reader.words, separator, list_joiners) { return none }

  takes_verse =
    is_one_of(reader.words, reader.after_range(cited.end), verse_joiners) and not cited.is_closed
  OpenList {
    next: skip(reader.words, separator + 1, "and"),
    verse: if takes_verse { verse } else { none },
    numerals,
    has_own_spacing,
  }
}

fn last_verse(reference: Reference) -> Size? {
  match reference {
    :named(_, locator) | :back(:in_book(locator)) => locator.last_verse()
    :back(:from_verse(_, to)) => to.verse
    :back(:in_chapter(_, to)) => to
    else => none
  }
}

// The chapter that was written last, or 1 if a step may have gone back from it.
fn chapter_after(reference: Reference, before: Size) -> Size {
  match reference {
    :named(_, locator) | :back(:in_book(locator)) => locator.last_chapter()
    :back(:from_verse(_, to)) => to.chapter
    :back(:previous_verse | :previous_chapter | :in_previous_chapter(_, _)) => 1
    else => before
  }
}

// Like those below it, this returns what starts at a token.
fn reference_at(reader: Reader, at: Size, list: OpenList?, latest: Latest) -> Parsed<Reference>? {
  if reader.numbers_first.get(at) is some(found) { return found }
  if list is some(open) and list_item(reader, at, open, latest) is some(step) { return back(step) }
  if (named(reader, at) else phrase(reader, at, latest)) is some(found) { return found }
  if (worded_step(reader, at, latest) else bare_step(reader, at, list, latest)) is some(step) {
    return back(step)
  }

  reader.unlisted(at)
}

fn back(step: Parsed<Step>) -> Parsed<Reference> { step.with_value(Reference.back(step.value)) }

// "18", "4.2" or "iv. 2"
fn list_item(reader: Reader, at: Size, list: OpenList, latest: Latest) -> Parsed<Step>? {
  if list.known_kind is some(kind) { return reader.later_item(at, kind) }
  if reader.starts_citation(at) { return none }

  spacing = list.item_spacing(latest)
  gives_chapter = if reader.is_worded_verse(at) {
    reader.words[at - 1].key == ";" and list.numerals == :roman
  } else {
    reader.chapter_and_verse(at, spacing) is not none
  }

  // The "Lv." of "Lv. 3:4" is a book, and not chapter 55.
  is_name = reader.is_tight_colon(at + 3) or reader.is_numeral_name(at, spacing)
  if gives_chapter and not is_name and verses_in_book(reader, at, spacing) is some(found) {
    return found
  }

  // A list's verses go up, so "1:2, 3. John" ends with verse 3, and "1:2, 1. John" cites 1 John.
  before = try list.verse
  found = try reader.range(at, latest)
  goes_back = found.value is :in_chapter(verse, _) and verse <= before
  if goes_back and named(reader, at) is not none { none } else { found }
}

// "Jo. 3:16", "John, chapter 3" or "John (3:16)"
fn named(reader: Reader, at: Size) -> Parsed<Reference>? {
  (meanings, after) = try reader.names.name_at(reader.words, at)
  found = try reader.locator_after_name(after)
  found.with_value(Reference.named(meanings, found.value))
}

// "the next verse", "ibid.", "ibid., v. 18" or "ibid., v. 2 of chapter 4"
fn phrase(reader: Reader, at: Size, latest: Latest) -> Parsed<Reference>? {
  (step, end) = try back_phrases.longest(reader.words, at)
  alone = Parsed { value: step, end }
  next = skip(reader.words, skip(reader.words, end, "."), ",")
  is_latin = not is_one_of(reader.words, at, ["in", "the"])
  starts_another = reader.starts_citation(next) or reader.has_book_last(next)
  if not is_latin or starts_another or reader.is_note_number(next) { return back(alone) }
  if reader.numbers_first.get(next) is some(found) { return found }

  back(
    worded_step(reader, next, latest)
      else verses_in_book(reader, next)
      else reader.range(next, latest)
      else alone
  )
}

// "verse 18" or "ch. 4:2"
fn worded_step(reader: Reader, at: Size, latest: Latest) -> Parsed<Step>? {
  if reader.worded_range(at, latest) is some(verses) { return verses }
  found = try reader.worded_locator(at)
  found.with_value(Step.in_book(found.value))
}

// "4:2". Outside a list, forms with no colon, such as "iv. 2", need a number and a semicolon first.
fn bare_step(reader: Reader, at: Size, list: OpenList?, latest: Latest) -> Parsed<Step>? {
  colon = at + 1
  is_listed = is_one_of(reader.words, at - 1, [";"]) and reader.words.get(at - 2)?.kind == :number

  // Of the spaced forms, a list that began with no space takes only that of "1:3; 2: 1".
  is_cited = if list is some(open) and open.is_tight(latest) {
    reader.is_tight_colon(colon) or (is_listed and not reader.is_wide_colon(colon))
  } else {
    reader.is_chapter_colon(colon) or is_listed
  }

  if is_cited { verses_in_book(reader, at) } else { none }
}

fn verses_in_book(reader: Reader, at: Size, spacing: Spacing = :tight) -> Parsed<Step>? {
  found = try reader.locator(at, spacing)
  if found.value is :verses(_, _) { found.with_value(Step.in_book(found.value)) } else { none }
}
