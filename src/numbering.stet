// Reads the numbers of a citation, such as "3:16-18", "iii. 16" or "chapter 3, verse 16".
//
// Each function takes the position of a token, and returns what it read with the position after it.
import ./abbreviations { Abbreviations }
import ./library
import ./references { Locator, Point }
import ./tokens { Token, is_one_of, skip }

const verse_words = ["v", "vv", "vs", "ver", "verse", "verses"]
const chapter_words = ["ch", "chs", "chap", "cap", "chapter", "chapters"]
const onward_words = ["f", "ff", "sq", "sqq"]
const dashes = ["-", "‐", "‑", "‒", "–"]

// One paragraph's tokens.
pub data Reader { words: [Token], names: read Abbreviations }

// Reads a chapter and its verses, or whole chapters.
pub fn Reader.locator(self, at: Size) -> (Locator, Size)? {
  (chapter, after) = try @chapter_number(at)
  if @verse_of_chapter(after) is some((verse, end)) {
    return @verses_from(Point { chapter, verse }, end)
  }

  // With no verse, a lone capital is likelier to be a word or an initial, as in "Am I".
  if @words[at].is_capitalized and @words[at].key.size == 1 { return none }
  (last, end) = @range_end(chapter, after)
  (:chapters(chapter, last), end)
}

// Reads a locator after "chapter" or the like.
pub fn Reader.worded_locator(self, at: Size) -> (Locator, Size)? {
  @locator(try @after_word(at, chapter_words))
}

// Reads the ", 1:3" or "(1:3)" after a name. A lone number there isn't a citation.
pub fn Reader.set_off_locator(self, at: Size) -> (Locator, Size)? {
  start = try @after_set_off(at)
  (locator, end) = try (@locator(start) else @worded_locator(start))
  if locator is not :verses(_, _) { return none }

  closing = if is_one_of(@words, end - 1, onward_words) { skip(@words, end, ".") } else { end }
  is_bracketed = @words[at].key == "(" and is_one_of(@words, closing, [")"])
  (locator, if is_bracketed { closing + 1 } else { end })
}

// The "v. 3" of "John (v. 3)" is a verse, and not chapter 5.
fn Reader.after_set_off(self, at: Size) -> Size? {
  if is_one_of(@words, at, [",", "("]) and @worded_range(at + 1) is none { at + 1 } else { none }
}

// Reads the first and last of "16" or "16-18".
pub fn Reader.range(self, at: Size) -> (Size, Size, Size)? {
  (first, after) = try @number(at)
  (last, end) = @range_end(first, after)
  (first, last, end)
}

// Reads a range after "verse" or the like.
pub fn Reader.worded_range(self, at: Size) -> (Size, Size, Size)? {
  @range(try @after_word(at, verse_words))
}

// The 1 of "1 Cor. 13" isn't a number of the citation before it, but that of "i. 1. John" is.
pub fn Reader.starts_citation(self, at: Size) -> Bool {
  if abbreviations.is_stopped_figure(@words, at) and @names.listed_name_at(@words, at) is none {
    return false
  }

  (_, after) = @names.name_at(@words, at) else return false
  next = skip(@words, after, ".")
  if is_one_of(@words, skip(@words, next, ","), chapter_words) { return true }

  // This doesn't read the locator, which could ask in turn about every citation after it.
  start = @after_set_off(next) else next
  (_, end) = @chapter_number(@after_word(start, chapter_words) else start) else return false
  start == next or @verse_digits(end) is not none
}

// Only a shortened word takes a period. After "verse", one ends the sentence.
fn Reader.after_word(self, at: Size, keys: [Str]) -> Size? {
  if not is_one_of(@words, at, keys) { return none }
  if @words[at].key.size < "verse".size { skip(@words, at + 1, ".") } else { at + 1 }
}

// Reads what follows a chapter's number, such as ":16", ". 16" or ", verse 16".
fn Reader.verse_of_chapter(self, at: Size) -> (Size, Size)? {
  digits = try @verse_digits(at)
  stands_apart =
    digits == at + 1 and @words[at].kind is :mark and @words[digits].gap is not :nothing
  if stands_apart and @starts_citation(digits) { none } else { @number(digits) }
}

// Where the verse would be, after a chapter's number.
fn Reader.verse_digits(self, at: Size) -> Size? {
  has_separator = is_one_of(@words, at, [":", ".", ","]) and @words[at].gap is :nothing
  next = if has_separator { at + 1 } else { at }
  starts_sentence = is_one_of(@words, at, ["."]) and (try @words.get(next)).is_capitalized
  if not starts_sentence and @after_word(next, verse_words) is some(digits) {
    return if @number(digits) is none { none } else { digits }
  }

  if not has_separator or @number(next) is none { return none }

  // "Ps. 23." may end a line, and the next may begin with the number of a note.
  gap = @words[next].gap
  ends_line = gap is :line_break and @words[at].key == "." and @words[at - 1].kind is :number
  if ends_line { none } else { next }
}

// Reads what may follow a first verse, such as "-18" or "-4:2".
fn Reader.verses_from(self, from: Point, at: Size) -> (Locator, Size) {
  (last, end) = @range_end(from.verse, at)
  if is_one_of(@words, at, dashes)
      and is_one_of(@words, end, [":", "."])
      and @number(end + 1) is some((verse, after))
      and @words[end + 1].gap is :nothing {
    return (:verses(from, Point { chapter: last, verse }), after)
  }

  (:verses(from, Point { ..from, verse: last }), end)
}

// Reads what may follow a range's first number. "f." adds one, and "ff." doesn't say how many.
fn Reader.range_end(self, first: Size, at: Size) -> (Size, Size) {
  if is_one_of(@words, at, dashes) and @number(at + 1) is some(last) { return last }
  if is_one_of(@words, at, ["f", "sq"]) and Size.of(first + 1) is some(next) {
    return (next, at + 1)
  }

  (first, if is_one_of(@words, at, ["ff", "sqq"]) { at + 1 } else { at })
}

// "16b" is a part of verse 16, but "3rd" isn't a number of a citation.
fn Reader.number(self, at: Size) -> (Size, Size)? {
  value = try library.parse_number((try @words.get(at)).key)
  has_suffix = @words.get(at + 1) is some(next) and next.kind is :word and next.gap is :nothing
  if not has_suffix or is_one_of(@words, at + 1, onward_words) { return (value, at + 1) }

  if is_one_of(@words, at + 1, ["a", "b", "c"]) { (value, at + 2) } else { none }
}

fn Reader.chapter_number(self, at: Size) -> (Size, Size)? { @number(at) else @roman_number(at) }

fn Reader.roman_number(self, at: Size) -> (Size, Size)? {
  (try roman_values.get((try @words.get(at)).key), at + 1)
}

// Numerals up to 399. With D and M, words such as "mix" would be numbers.
const roman_values: Map<Text, Size> = roman_table()

fn roman_table() -> Map<Text, Size> {
  ones = ["", "i", "ii", "iii", "iv", "v", "vi", "vii", "viii", "ix"]
  tens = ["", "x", "xx", "xxx", "xl", "l", "lx", "lxx", "lxxx", "xc"]
  var values = Map<Text, Size>()
  for value in 1..400 {
    values["c".repeat(value / 100) + tens[value / 10 % 10] + ones[value % 10]] = value
  }

  values
}
