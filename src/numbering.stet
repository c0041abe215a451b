// Reads the numbers of a citation, such as "3:16-18", "iii. 16" or "chapter 3, verse 16".
//
// Each function takes the position of a token, and returns what it read with the position after it.
part chapter_lists, numbers_first, sentences, spacing, unlisted

import ./abbreviations { Abbreviations, Meanings }
import ./library
import ./references { Locator, Point, Reference, Step, back_phrases }
import ./tokens { Span, Token, is_one_of, skip, stops }

const verse_words = ["v", "vv", "vs", "ver", "verse", "verses"]
const chapter_words = ["ch", "chs", "chap", "cap", "chapter", "chapters"]
const onward_words = ["f", "ff", "sq", "sqq"]
pub const verse_joiners = [",", "and", "&"]
pub const list_joiners = [",", ";", "and", "&"]
const dashes = ["-", "‐", "‑", "‒", "–"]
const range_words = ["to", "through"]

// One paragraph's tokens.
pub type Reader {
  pub readonly words: [Token],
  pub readonly names: read Abbreviations,
  // The citations whose chapter or book comes after an "of", by where they start.
  pub readonly numbers_first: Map<Size, Parsed<Reference>>,
  // Those of them that have their chapter after it, such as "v. 4 of Psalm 23".
  chapter_last: Set<Size>,
  // The figures that number a book that isn't listed, as in "2 Cor. 5:17".
  unlisted_figures: Set<Size>,
}

pub fn Reader.new(words: [Token], names: Abbreviations) -> Reader {
  // Where one of these ends depends on the next, as in "chapter 1 of John, chapter 2 of Jonah". So
  // they're read from the last to the first.
  var reader = Reader {
    words,
    names,
    numbers_first: Map(),
    chapter_last: Set(),
    unlisted_figures: Set(),
  }

  for at in reverse 0..words.size {
    if reader.numbers_unlisted_name(at) { reader.unlisted_figures.add(at) }
    if reader.verses_first(at, end => reader.shared_chapter(end)) is some(found) {
      reader.numbers_first[at] = found
      reader.chapter_last.add(at)
    } else if (reader.verses_first(at, end => reader.of_short_book(end))
          else reader.chapter_first(at))
        is some(found) {
      reader.numbers_first[at] = found
    }
  }

  reader
}

// What was read, and the position after it.
pub data Parsed<T> {
  value: T,
  end: Size,
  // How its last chapter was written, if it gave one.
  numerals: Numerals? = none,
  // That of its first chapter and verse, if it gave any.
  spacing: Spacing? = none,
  // Whether a bracket or a chapter came after its verses, so that no more of them can be listed.
  is_closed: Bool = false,
  // The next item of a list that's read as a whole: "vv. 1, 3 of Psalm 23" or "chapters 1 and 2".
  next_item: NextItem? = none,
  // For that list's first item, any words after the list that give its chapter or book.
  trailing_words: Span? = none,
}

// Where a list's next item starts, and what its numbers are.
pub data NextItem { at: Size, kind: ItemKind }
pub type ItemKind = verses | chapters

pub type Numerals = arabic | roman | words

pub fn Parsed.with_value<T, U>(self, take value: U) -> Parsed<U> {
  Parsed {
    value,
    end: @end,
    numerals: @numerals,
    spacing: @spacing,
    is_closed: @is_closed,
    next_item: @next_item,
    trailing_words: @trailing_words,
  }
}

// Reads what follows a book's name: " 3:16", ", chapter 3" or " (3:16)".
pub fn Reader.locator_after_name(self, at: Size) -> Parsed<Locator>? {
  next = try @after_name(at)
  @worded_locator(skip(@words, next, ",")) else @locator(next) else @set_off_locator(next)
}

// Goes past a name's period, unless that ends a sentence.
fn Reader.after_name(self, at: Size) -> Size? {
  if @is_stop_after_name(at) { none } else { skip(@words, at, ".") }
}

// The text of these tokens. `end` isn't included.
pub fn Reader.span(self, start: Size, end: Size) -> Span {
  Span { start: @words[start].span.start, end: @words[end - 1].span.end }
}

pub fn Reader.is_note_number(self, at: Size) -> Bool {
  @words.get(at) is some(token)
    and token.kind is :number
    and token.gap is :line_break
    and is_one_of(@words, at + 1, ["."])
    and @words.get(at + 2)?.kind == :word
}

// Reads a chapter and its verses, or whole chapters. `listed` is the spacing of its list.
pub fn Reader.locator(self, at: Size, listed: Spacing = :tight) -> Parsed<Locator>? {
  // A name keeps the numbers straight after it in "he speaks in Matt. 12:40 of Jonah".
  if @has_book_last(at) and @chapter_last.has(at) { return none }
  (chapter, after_chapter) = try @chapter_number(at)
  (verse, after) = @verse_of_chapter(after_chapter) else return @chapters(at)
  from = Point { chapter, verse }
  own = @spacing_at(after_chapter)
  spacing = if own is :tight { listed } else { own }
  if @end_in_chapter(from, after, spacing) is some(to) {
    return Parsed { ..to.with_value(Locator.verses(from, to.value)), spacing }
  }

  (last, end) = @range_end(verse, after, spacing)
  Parsed {
    value: :verses(from, Point { chapter, verse: last }),
    end,
    numerals: @numerals(at),
    spacing,
  }
}

// Reads "22", "22-23", "i.-ii" or "22-23:1".
fn Reader.chapters(self, at: Size) -> Parsed<Locator>? {
  (first, after) = try @chapter_number(at)
  dash = @roman_dash(at) else after
  if @end_in_chapter(Point { chapter: first, verse: 0 }, dash, :colon) is some(to) {
    return to.with_value(Locator.from_chapter(first, to.value))
  }

  if @roman_dash(at) is not none
      and @roman_number(dash + 1) is some((last, end))
      and @joins(dash, first, last)
      and (last > first or not @is_lone_capital(dash + 1)) {
    return Parsed { value: :chapters(first, last), end, numerals: :roman }
  }

  if @is_lone_capital(at) and (@is_pronoun(at) or not @follows_chapter_word(at)) { return none }
  (last, end) = @range_end(first, after, :colon)
  value: Locator = if @numerals(at) is :roman {
    :chapters(first, last)
  } else {
    :figures(first, last)
  }

  Parsed { value, end, numerals: @numerals(at) }
}

// Where the dash would be, if a Roman numeral here has another like it after that.
fn Reader.roman_dash(self, at: Size) -> Size? {
  dash = skip(@words, at + 1, ".")
  is_pair = @numerals(at) is :roman
    and @roman_number(dash + 1) is not none
    and not @is_worded_verse(dash + 1)
    and @words[dash + 1].is_capitalized == @words[at].is_capitalized
  if is_pair { dash } else { none }
}

// With no verse, a lone capital is likelier to be a word or an initial, as in "Am I".
fn Reader.is_lone_capital(self, at: Size) -> Bool {
  @words[at].is_capitalized and @words[at].key.size == 1
}

// As in "in this chapter I find".
fn Reader.is_pronoun(self, at: Size) -> Bool {
  runs_on = @words.get(at + 1)?.kind == :word or is_one_of(@words, at + 1, ["'", "’"])
  @words[at].key == "i" and runs_on and not is_one_of(@words, at + 1, ["and", "of"])
}

fn Reader.follows_chapter_word(self, at: Size) -> Bool {
  word = Size.of(if is_one_of(@words, at - 1, ["."]) { at - 2 } else { at - 1 }) else return false
  @after_word(word, chapter_words) == at
}

// Reads a locator that has a word before it, such as "chapter 3" or "verse 3:16".
pub fn Reader.worded_locator(self, at: Size) -> Parsed<Locator>? {
  if @has_book_last(at) { return none }
  found = try (@chapter_list(at) else @locator(try @after_locator_word(at)))
  found.with_value(found.value.as_chapters())
}

fn Reader.after_locator_word(self, at: Size) -> Size? {
  @after_word(at, chapter_words) else @full_verse(at)
}

// Where the numbers of "verse 3:16" start. Only a colon counts, since "vv. 3.4" may be two verses.
fn Reader.full_verse(self, at: Size) -> Size? {
  digits = try @after_word(at, verse_words)
  colon = digits + 1
  is_full = @number(digits) is not none and @is_chapter_colon(colon) and @is_separator(colon)
  if is_full and @number(colon + 1) is not none { digits } else { none }
}

// Reads the ", 1:3", "(1:3)" or "(ch. 2)" after a name. A lone number there isn't a citation.
fn Reader.set_off_locator(self, at: Size) -> Parsed<Locator>? {
  start = try @after_set_off(at)
  found = try (@worded_locator(start) else @locator(start))
  if found.value.last_verse() is none and not is_one_of(@words, start, chapter_words) {
    return none
  }

  closing = @after_range(found.end)
  is_bracketed = @words[at].key == "(" and is_one_of(@words, closing, [")"])
  if is_bracketed { Parsed { ..found, end: closing + 1, is_closed: true } } else { found }
}

// The "v. 3" of "John (v. 3)" is a verse, and not chapter 5. "John, 2:1 of Jonah" doesn't cite
// John.
fn Reader.after_set_off(self, at: Size) -> Size? {
  if is_one_of(@words, at, [",", "("])
      and not @is_verse_alone(at + 1)
      and not @has_book_last(at + 1) {
    at + 1
  } else {
    none
  }
}

// What the paragraph has had so far.
pub data Latest {
  // The chapter that was written last. It only tells whether "36 to 4:2" runs backwards.
  chapter: Size = 1,
  // That of the last chapter and verse, or of the first if they were in a list. It tells whether
  // "36-4: 2" and "3, 4: 2" have a chapter.
  spacing: Spacing = :tight,
}

// Reads verses that begin in a chapter that was cited before: "16", "16-18" or "36-4:2".
pub fn Reader.range(self, at: Size, latest: Latest) -> Parsed<Step>? {
  (first, after) = try @number(at)
  if @end_in_chapter(Point { chapter: latest.chapter, verse: first }, after, latest.spacing)
      is some(to) {
    return to.with_value(Step.from_verse(first, to.value))
  }

  (last, end) = @range_end(first, after, latest.spacing)
  Parsed { value: :in_chapter(first, last), end }
}

// Reads a range after "verse" or the like.
pub fn Reader.worded_range(self, at: Size, latest: Latest) -> Parsed<Step>? {
  if not @is_verse_alone(at) { return none }
  @range(try @after_word(at, verse_words), latest)
}

// Whether this is "verse 3", and not "verse 3:16".
fn Reader.is_verse_alone(self, at: Size) -> Bool {
  @is_worded_verse(at) and @full_verse(at) is none
}

pub fn Reader.is_worded_verse(self, at: Size) -> Bool {
  @after_word(at, verse_words) is some(digits) and @number(digits) is not none
}

// Reads "3:16", "3.16" or "iii. 16", where a verse alone could also stand. So this leaves out
// "3, 16" and "v. 3". It takes "3: 16" or "3. 16" only with that spacing.
pub fn Reader.chapter_and_verse(self, at: Size, spacing: Spacing) -> Parsed<Point>? {
  (chapter, after) = try @chapter_number(at)
  if not is_one_of(@words, after, [":", "."]) or @is_worded_verse(at) { return none }
  (verse, end) = match @numerals(at) {
    :roman => try @verse_of_chapter(after)
    :arabic if @words.get(after + 1)?.gap == :nothing => try @number(after + 1)
    :arabic if @is_spaced_as(after, spacing) => try @verse_of_chapter(after)
    else => return none
  }

  Parsed {
    value: Point { chapter, verse },
    end,
    numerals: @numerals(at),
    spacing: @spacing_at(after),
  }
}

// The 1 of "1 Cor. 13" isn't a number of the citation before it, but that of "i. 1. John" is.
// `only_plain` leaves out the forms that could be about a man: "1 St. John" and "1 John (1:5)".
pub fn Reader.starts_citation(self, at: Size, only_plain: Bool = false) -> Bool {
  if @unlisted_figures.has(at) { return true }

  is_doubtful = abbreviations.is_stopped_figure(@words, at)
    or (only_plain and is_one_of(@words, at + 1, ["st"]))
  if is_doubtful and @names.listed_name_at(@words, at) is none { return false }

  (_, after) = @names.name_at(@words, at) else return false
  next = skip(@words, after, ".")
  if @after_locator_word(skip(@words, next, ",")) is not none { return true }

  // This doesn't read the locator, which could ask in turn about every citation after it.
  start = @after_set_off(next) else next
  (_, end) = @chapter_number(@after_locator_word(start) else start) else return false
  if start == next { return true }

  has_verse = @verse_digits(@after_last_chapter(end)) is not none
  not only_plain and (has_verse or is_one_of(@words, start, chapter_words))
}

// Goes from the 1 of "1-2:1" to the colon.
fn Reader.after_last_chapter(self, end: Size) -> Size {
  dash = skip(@words, end, ".")
  if @is_range_sign(dash) and @chapter_number(dash + 1) is some((_, after)) { after } else { end }
}

// Only a shortened word takes a period. After "verse", one ends the sentence.
fn Reader.after_word(self, at: Size, keys: [Str]) -> Size? {
  if not is_one_of(@words, at, keys) { return none }
  if @words[at].key.size < "verse".size { skip(@words, at + 1, ".") } else { at + 1 }
}

// Reads what follows a chapter's number, such as ":16", ". 16" or ", verse 16".
fn Reader.verse_of_chapter(self, at: Size) -> (Size, Size)? {
  digits = try @verse_digits(at)
  stands_apart =
    digits == at + 1 and @words[at].kind is :punctuation and @words[digits].gap is not :nothing

  // A figure after "i." is nearly always its verse.
  only_plain = @words[at].key == "." and @numerals(at - 1) is :roman
  if stands_apart and @starts_citation(digits, only_plain) { none } else { @number(digits) }
}

// Where the verse would be, after a chapter's number.
fn Reader.verse_digits(self, at: Size) -> Size? {
  has_separator = @is_separator(at)
  next = if has_separator { at + 1 } else { at }

  // "Ps. 23, verse 1 of Jude" is two citations, but "chapter 2, verse 1 of Jude" is one.
  is_another =
    @chapter_last.has(next) or (@has_book_last(next) and not @follows_chapter_word(at - 1))
  if not @is_full_stop(at) and @is_verse_alone(next) and not is_another {
    return @after_word(next, verse_words)
  }

  if not has_separator or @number(next) is none { return none }

  // "Ps. 22, 23:1" is a list, but "John 3, 16: 1 John" isn't. Reading a spaced verse here could ask
  // in turn about every citation after it.
  gap = @words[next].gap
  if @words[at].key == "," and gap is not :nothing {
    is_spaced = @is_spaced_as(next + 1, :colon) and @names.name_at(@words, next + 2) is none
    if is_spaced or @chapter_and_verse(next, :tight) is not none { return none }
  }

  // "Ps. 23." may end a line, and the next may begin with the number of a note.
  ends_line = gap is :line_break and @words[at].key == "." and @words[at - 1].kind is :number
  if ends_line { none } else { next }
}

// Reads the end of a range that gives its chapter, such as "-4:2" or "-iv. 2".
fn Reader.end_in_chapter(self, from: Point, at: Size, spacing: Spacing) -> Parsed<Point>? {
  if not @is_range_sign(at) { return none }
  to = try @chapter_and_verse(at + 1, spacing)
  if @joins(at, from, to.value, spacing) { to } else { none }
}

// Reads what may follow a range's first number. "f." adds one, and "ff." doesn't say how many.
fn Reader.range_end(self, first: Size, at: Size, spacing: Spacing) -> (Size, Size) {
  if @number(at + 1) is some((last, end))
      and @joins(at, first, last)
      and @chapter_and_verse(at + 1, spacing) is none {
    return (last, end)
  }

  if is_one_of(@words, at, ["f", "sq"]) and Size.of(first + 1) is some(next) {
    return (next, at + 1)
  }

  (first, if is_one_of(@words, at, ["ff", "sqq"]) { at + 1 } else { at })
}

// Whether this token makes a range of the numbers on each side. Unlike a hyphen, "to" and an em
// dash are also prose, as in "he read John 3:16 to 12 men" and "compare John 1:1 to 1 John 1:5".
fn Reader.joins<T: Ordered>(self, at: Size, from: T, to: T, spacing: Spacing = :tight) -> Bool {
  if is_one_of(@words, at, dashes) { return true }
  if not @is_range_sign(at) or to < from { return false }

  // As in a list, the figure of "1:1 to 3. John 1:5" ends the citation, since it goes up.
  next = at + 1
  ends_sentence = abbreviations.is_stopped_figure(@words, next) and from < to
  is_book = @names.name_at(@words, next) is not none and not ends_sentence
  not is_book and not @starts_citation(next) and not @is_numeral_name(next, spacing)
}

// The "Lv." of "Lv. 3:4" is a book, and not chapter 55.
pub fn Reader.is_numeral_name(self, at: Size, spacing: Spacing) -> Bool {
  colon = at + 3
  @roman_number(at) is not none
    and is_one_of(@words, at + 1, ["."])
    and (@is_tight_colon(colon) or (spacing is :colon and @is_spaced_as(colon, :colon)))
}

fn Reader.is_range_sign(self, at: Size) -> Bool {
  if is_one_of(@words, at, ["—"]) {
    return @words[at].gap is :nothing and @words.get(at + 1)?.gap == :nothing
  }

  is_one_of(@words, at, dashes)
    or (is_one_of(@words, at, range_words) and not @is_full_stop(at - 1))
}

// Goes from the end of a range past the period of its "f.", if it has one.
pub fn Reader.after_range(self, end: Size) -> Size {
  if is_one_of(@words, end - 1, onward_words) { skip(@words, end, ".") } else { end }
}

// "16b" is a part of verse 16, but "3rd" isn't a number of a citation.
fn Reader.number(self, at: Size) -> (Size, Size)? {
  value = try library.parse_number((try @words.get(at)).key)
  has_suffix = @words.get(at + 1) is some(next) and next.kind is :word and next.gap is :nothing
  if not has_suffix or is_one_of(@words, at + 1, onward_words) { return (value, at + 1) }

  if is_one_of(@words, at + 1, ["a", "b", "c"]) { (value, at + 2) } else { none }
}

fn Reader.chapter_number(self, at: Size) -> (Size, Size)? { @number(at) else @roman_number(at) }

fn Reader.numerals(self, at: Size) -> Numerals {
  if @words[at].kind is :number { :arabic } else { :roman }
}

fn Reader.roman_number(self, at: Size) -> (Size, Size)? {
  (try roman_values.get((try @words.get(at)).key), at + 1)
}

// Numerals up to 399. With D and M, words such as "mix" would be numbers.
const roman_values: Map<Text, Size> = roman_table()

fn roman_table() -> Map<Text, Size> {
  ones = ["", "i", "ii", "iii", "iv", "v", "vi", "vii", "viii", "ix"]
  tens = ["", "x", "xx", "xxx", "xl", "l", "lx", "lxx", "lxxx", "xc"]
  var values = Map<Text, Size>()
  for value in 1..400 {
    values["c".repeat(value / 100) + tens[value / 10 % 10] + ones[value % 10]] = value
  }

  values
}
