// Reads the citations whose chapter or book comes after an "of", such as "verse 4 of Psalm 23".
part of numbering

// The chapter that some verses are said to be of.
type Chapter = same | next | previous | numbered(Size) | named(Meanings, Size)

fn Chapter.verses(self, first: Size, last: Size) -> Reference {
  match self {
    :same => :back(:in_chapter(first, last))
    :next => :back(:in_next_chapter(first, last))
    :previous => :back(:in_previous_chapter(first, last))
    :numbered(chapter) => :back(:in_book(verses_of(chapter, first, last)))
    :named(meanings, chapter) => :named(meanings, verses_of(chapter, first, last))
  }
}

fn verses_of(chapter: Size, first: Size, last: Size) -> Locator {
  :verses(Point { chapter, verse: first }, Point { chapter, verse: last })
}

// Whether a citation such as "chapter 2 of Jonah" starts here.
pub fn Reader.has_book_last(self, at: Size) -> Bool {
  @numbers_first.get(at) is some(found) and found.value is :named(_, _)
}

// Reads "chapter 2 of Jonah" or "2:1 of Jonah". Of a list, such as "chs. 1, 2 of Jonah" or
// "ch. 2, vv. 1, 2 of Jonah", it returns the first item.
fn Reader.chapter_first(self, at: Size) -> Parsed<Reference>? {
  if @chapter_list(at) is some(first) {
    return @with_book_last(first, list_end: try @after_chapter_list(first))
  }

  numeral = try (@after_locator_word(at) else @chapter_and_verse(at, :colon).map(_ => at))
  found = try @locator(numeral)
  if found.value.last_verse() is not none and @next_verses(found.end) is some(next_item) {
    list_end = try @after_verse_list(found.end)
    return @with_book_last(Parsed { ..found, next_item }, list_end)
  }

  (meanings, end) = try @of_book(found.end)
  cited = found.with_value(Reference.named(meanings, found.value.as_chapters()))
  Parsed { ..cited, end, is_closed: true }
}

// Gives a list's first item the book that comes after the list.
fn Reader.with_book_last(self, first: Parsed<Locator>, list_end: Size) -> Parsed<Reference>? {
  (meanings, end) = try @of_book(list_end)
  item = first.with_value(Reference.named(meanings, first.value))
  Parsed { ..item, trailing_words: @span(list_end, end) }
}

// Reads "verse 2 of the next chapter" or "vv. 1-2 of Jonah ii". Of a list, such as
// "vv. 1, 3 of Psalm 23", it returns the first item.
fn Reader.verses_first(
  self,
  at: Size,
  chapter_at: fn(Size) -> Parsed<Chapter>?,
) -> Parsed<Reference>? {
  (first, last, end) = try @verse_range(try @after_word(at, verse_words))
  list_end = try @after_verse_list(end)
  chapter = try chapter_at(list_end)
  value = chapter.value.verses(first, last)
  if list_end == end { return chapter.with_value(value) }

  Parsed { value, end, next_item: @next_verses(end), trailing_words: @span(list_end, chapter.end) }
}

// Goes from the end of a list's first item to the end of its last.
fn Reader.after_verse_list(self, first_end: Size) -> Size? {
  var end = first_end
  while @after_joiner(end) is some(next) { end = (try @verse_range(next)).2 }
  end
}

// Reads an item that the one before it has announced.
pub fn Reader.later_item(self, at: Size, kind: ItemKind) -> Parsed<Step>? {
  match kind {
    :verses => @later_verses(at)
    :chapters => @later_chapters(at)
  }
}

// Reads a later item of a list, which follows the one before it. The last takes in the chapter or
// the book.
fn Reader.later_verses(self, at: Size) -> Parsed<Step>? {
  (first, last, end) = try @verse_range(at)
  value = Step.in_chapter(first, last)
  if @shared_chapter(end) is some(chapter) { return chapter.with_value(value) }
  if @of_book(end) is some((_, after)) { return Parsed { value, end: after, is_closed: true } }
  Parsed { value, end, next_item: @next_verses(end) }
}

fn Reader.next_verses(self, end: Size) -> NextItem? {
  NextItem { at: try @after_joiner(end), kind: :verses }
}

// Returns the first verse, the last, and the position after them.
fn Reader.verse_range(self, at: Size) -> (Size, Size, Size)? {
  (first, after) = try @number(at)
  (last, end) = @range_end(first, after, :tight)
  (first, last, end)
}

fn Reader.after_joiner(self, end: Size) -> Size? {
  joiner = @after_shortened(end)
  if is_one_of(@words, joiner, verse_joiners) { skip(@words, joiner + 1, "and") } else { none }
}

fn Reader.shared_chapter(self, at: Size) -> Parsed<Chapter>? {
  @of_chapter(at) else @of_name_and_chapter(at)
}

// Reads "of the next chapter", "of chapter 2" or "of chapter 2 of Jonah".
fn Reader.of_chapter(self, at: Size) -> Parsed<Chapter>? {
  of = @after_range(at)
  if not is_one_of(@words, of, ["of"]) { return none }

  if back_phrases.longest(@words, of + 1) is some((step, end)) {
    value: Chapter = match step {
      :same_chapter => :same
      :next_chapter => :next
      :previous_chapter => :previous
      else => return none
    }

    return Parsed { value, end, numerals: :words, is_closed: true }
  }

  numeral = try @after_word(of + 1, chapter_words)
  (chapter, after) = try @chapter_number(numeral)

  // "chapters 2-3", "chapters 2, 3" and "chapter 2:1" aren't one chapter.
  is_range = @chapters(numeral) is some(found) and found.end > after
  has_verse = @numerals(numeral) is :arabic and @chapter_and_verse(numeral, :tight) is not none
  if is_range or has_verse or @chapter_list(of + 1) is not none { return none }

  (value, end) = match @of_book(after) {
    some((meanings, after_book)) => (Chapter.named(meanings, chapter), after_book)
    none => (Chapter.numbered(chapter), after)
  }

  Parsed { value, end, numerals: @numerals(numeral), is_closed: true }
}

// Reads "of Psalm 23", but not "of Psalm 23:4" or "of Psalms 22-23".
fn Reader.of_name_and_chapter(self, at: Size) -> Parsed<Chapter>? {
  (meanings, after) = try @of_name(at)
  numeral = try @after_name(after)
  (chapter, end) = try @chapter_number(numeral)
  has_more = @locator(numeral) is some(found) and found.end > end
  if has_more or @is_other_letter(numeral) { return none }
  Parsed { value: :named(meanings, chapter), end, numerals: @numerals(numeral), is_closed: true }
}

// Reads "of Jude", if only chapter 1 is supplied of each book that the name may mean.
fn Reader.of_short_book(self, at: Size) -> Parsed<Chapter>? {
  (meanings, end) = try @of_book(at)
  if not @names.has_one_chapter(meanings) { return none }
  Parsed { value: :named(meanings, 1), end, is_closed: true }
}

// Whether a letter after a name only looks like a chapter, as in "verse 3 of John I find". It may
// also begin the next citation, such as "I. John 1:5" or "V. 4 of Psalm 23".
fn Reader.is_other_letter(self, at: Size) -> Bool {
  if @has_book_last(at) { return true }
  if not @is_lone_capital(at) or @words[at].key != "i" { return false }
  @starts_citation(at) or @is_pronoun(at) or is_one_of(@words, at + 1, ["of"])
}

// Reads "of Jonah", unless the name begins a citation of its own. It doesn't begin one with the
// next sentence, or with one whole chapter in a bracket, and that citation then follows this one.
fn Reader.of_book(self, at: Size) -> (Meanings, Size)? {
  (meanings, end) = try @of_name(at)
  own = @locator_after_name(end) else return (meanings, end)
  next = skip(@words, end, ".")
  is_aside = @words[next].key == "("
    and own.value.last_verse() is none
    and not is_one_of(@words, next + 1, plural_words)
  if @is_stop_after_last_name(end) or is_aside { (meanings, end) } else { none }
}

// Reads "of Jonah", "of the book of Job", "of the Gospel of St. John" or "of the First Epistle of
// John".
fn Reader.of_name(self, at: Size) -> (Meanings, Size)? {
  of = @after_shortened(at)
  if not is_one_of(@words, of, ["of"]) { return none }

  has_title = is_one_of(@words, of + 1, ["the"])
    and is_one_of(@words, of + 2, ["book", "gospel"])
    and is_one_of(@words, of + 3, ["of"])
  after_title = if has_title { of + 4 } else { of + 1 }

  // The list may have a name that begins with those words.
  @names.name_at(@words, of + 1)
    else @names.name_at(@words, abbreviations.skip_article(@words, after_title))
    else @names.name_at(@words, abbreviations.skip_saint(@words, after_title))
}
