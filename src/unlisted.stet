// Reads the citations of books that the list has no name for, such as "Sir. 24:3". If one were
// passed over, an "ibid." after it would be taken for the citation before it.
part of numbering

// Capitalized words that may stand before "4:2" without being the name of a book.
pub const lead_ins = [
  "see", "cf", "cp", "comp", "compare", "in", "at", "and", "also", "but", "so", "thus", "from",
  "on",
]

// Reads "Sir. 24:3" or "2 Cor. 5:17", where no other citation starts.
pub fn Reader.unlisted(self, at: Size) -> Parsed<Reference>? {
  found = try @unlisted_name(if @unlisted_figures.has(at) { at + 1 } else { at })
  found.with_value(Reference.named(Meanings {}, found.value))
}

fn Reader.unlisted_name(self, at: Size) -> Parsed<Locator>? {
  if not (try @words.get(at)).is_capitalized or is_one_of(@words, at, lead_ins) { return none }
  next = skip(@words, at + 1, ".")
  found = try @locator(next)
  is_abbreviated = next > at + 1
  has_verse = found.value.last_verse() is not none
    or (is_one_of(@words, found.end, [","])
      and @chapter_and_verse(found.end + 1, :colon) is not none)
  if has_verse and (is_abbreviated or @is_chapter_colon(next + 1)) { found } else { none }
}

// Whether this is the 2 of "2 Cor. 5:17". It's not if the next word is read as something else.
fn Reader.numbers_unlisted_name(self, at: Size) -> Bool {
  name = at + 1
  is_one_of(@words, at, ["1", "2", "3", "4"])
    and @unlisted_name(name) is not none
    and @names.name_at(@words, name) is none
    and back_phrases.longest(@words, name) is none
    and not is_one_of(@words, name, chapter_words)
    and not is_one_of(@words, name, verse_words)
}
