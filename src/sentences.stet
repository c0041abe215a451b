// Tells a period that ends a sentence from one that shortens a word. What can show it depends on
// what the period comes after, so there's a rule for each case.
part of numbering

// After a number, or a word such as "f." or "ii.", a capital shows that the sentence has ended.
fn Reader.is_full_stop(self, at: Int) -> Bool {
  @words.get(at + 1)?.is_capitalized == true and is_one_of(@words, at, ["."])
}

// Goes past the period of "1f.;", "iii.," or "3.,", unless it ends a sentence.
pub fn Reader.after_period(self, end: Size) -> Size {
  if @is_full_stop(end) { end } else { skip(@words, end, ".") }
}

// Like after_period, but only a word can be shortened, so the period of "3. of Jonah" stays.
fn Reader.after_shortened(self, end: Size) -> Size {
  if @words[end - 1].kind is :word { @after_period(end) } else { end }
}

// After a book's name a capital shows nothing, as in "Ps. XXIII" and "Jon. Ch. 2". Its period ends
// the sentence only before "4. A note" or "Verse 3:16".
fn Reader.is_stop_after_name(self, at: Size) -> Bool {
  is_one_of(@words, at, ["."])
    and (@is_note_number(at + 1) or (@is_full_stop(at) and @full_verse(at + 1) is not none))
}

// A name that comes last, as in "chapter 2 of Jonah.", already has its numbers. So its period also
// ends the sentence before "Chapter 1", and before numbers that have a book of their own.
fn Reader.is_stop_after_last_name(self, at: Size) -> Bool {
  says_chapter = @is_full_stop(at) and is_one_of(@words, at + 1, chapter_words)
  says_chapter or (is_one_of(@words, at, ["."]) and @has_book_last(at + 1))
}

// Where the words may be a name that isn't known, only a stop that can't shorten one counts. That
// leaves out the period of "Rom.", "viii." and "6f.".
pub fn Reader.is_certain_stop(self, at: Size) -> Bool {
  may_shorten = at > 0
    and (@words[at - 1].is_capitalized
      or @roman_number(at - 1) is not none
      or @after_range(at) > at)
  is_one_of(@words, at, stops) and not may_shorten
}
