// Reads lists of whole chapters, such as "chapters 1, 3 and 5-6". Each item is a citation.
part of numbering

// After any other word, "1, 2" is a chapter and a verse.
const plural_words = ["chs", "chapters"]

// Reads the first item, if there's a second.
fn Reader.chapter_list(self, at: Size) -> Parsed<Locator>? {
  first = try @listed_chapters(try @after_word(at, plural_words))
  if first.next_item is none { none } else { first }
}

// Reads a later item, which follows the one before it. The last takes in a book that comes after.
fn Reader.later_chapters(self, at: Size) -> Parsed<Step>? {
  found = try @listed_chapters(at)
  item = found.with_value(Step.in_book(found.value))
  if @of_book(item.end) is some((_, end)) { Parsed { ..item, end, is_closed: true } } else { item }
}

// Where the list ends, apart from any book.
fn Reader.after_chapter_list(self, first: Parsed<Locator>) -> Size? {
  var item = first
  while item.next_item is some(next) { item = try @listed_chapters(next.at) }
  item.end
}

fn Reader.listed_chapters(self, at: Size) -> Parsed<Locator>? {
  found = try (@chapters(at) else @lone_chapter(at))
  item = found.with_value(found.value.as_chapters())
  :chapters(_, last) = item.value else return item
  next = @after_joiner(item.end) else return item
  if not @continues_chapters(next, like: at, last) { return item }
  Parsed { ..item, next_item: NextItem { at: next, kind: :chapters } }
}

// Unlike a locator, this takes the V of "chapters IV and V".
fn Reader.lone_chapter(self, at: Size) -> Parsed<Locator>? {
  (chapter, end) = try @chapter_number(at)
  Parsed { value: :chapters(chapter, chapter), end, numerals: @numerals(at) }
}

// Whether there's another plain chapter here, in the same numerals as the one at `like`.
fn Reader.continues_chapters(self, at: Size, like: Size, last: Size) -> Bool {
  (chapter, end) = @chapter_number(at) else return false
  is_alike =
    @numerals(at) == @numerals(like) and @words[at].is_capitalized == @words[like].is_capitalized
  has_verse = @is_worded_verse(at) or @chapter_and_verse(at, :colon) is not none

  // As in a list of verses, "2, 1. John 1:5" cites 1 John, since it doesn't go up.
  is_book = @starts_citation(at) or (chapter <= last and @names.name_at(@words, at) is not none)
  is_prose = @is_other_letter(at) and not is_one_of(@words, end, ["of", "to", "through"])
  is_alike and not has_verse and not is_book and not is_prose
}
