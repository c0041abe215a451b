// The names that a commentary may call a book by: its title, and the library's abbreviations.
import ./library { Library }
import ./tokens { Phrases, Token, is_one_of, skip }

// What one name can stand for, with the likeliest first.
pub data Meanings {
  books: List<Size> = [],
  // Titles in the abbreviation list that aren't among the supplied texts.
  missing: List<Text> = [],
}

// "Is." and "Am." would be ordinary words without their capitals.
data Name { meanings: Meanings = Meanings {}, needs_capital: Bool = true }

pub type Abbreviations {
  names: Phrases<Name>,
  // For each number from 1 to 4, what a name means after it. They all have the same names, so that
  // if only 1 John is known, "2 John" means nothing and isn't read as John.
  numbered: List<Phrases<Name>>,
  // For each book, whether only its chapter 1 is supplied.
  is_short: List<Bool>,
}

pub data BadLine { line: Int }

// One meaning of a name. That a title means its own book is implied, and needn't be listed.
data Definition { written: Text, title: Text, is_implied: Bool = false }

fn implied_by(title: Str) -> Definition { Definition { written: title, title, is_implied: true } }

const numerals = [("1 ", "I "), ("2 ", "II "), ("3 ", "III "), ("4 ", "IV ")]
const ordinals = ["first", "second", "third", "fourth"]

table book_number(key: Str) -> Size? {
  "1" or "i" or "first"   => 1
  "2" or "ii" or "second" => 2
  "3" or "iii" or "third" => 3
  "4" or "iv" or "fourth" => 4
  else                    => none
}

// Reads lines such as "Jo. = John, Joel, Job".
pub fn parse(list: Str, library: Library) -> Abbreviations {
  var entries = List<Definition>()
  for index, line in list.trim_prefix("\u{feff}").lines() {
    if line.is_blank() or line.starts_with("#") { continue }
    (names, some(titles)) = line.cut('=') else fail BadLine { line: index + 1 }
    for name in names.split(',') {
      for title in titles.split(',') {
        has_word = tokens.split(name).any(token => token.kind is :word)
        if not has_word or title.is_blank() { fail BadLine { line: index + 1 } }
        entries.push(Definition { written: name.trim(), title: title.trim() })
      }
    }
  }

  with_titles(entries, library)
}

// The names that the books have if there's no list.
pub fn titles_only(library: Library) -> Abbreviations { with_titles([], library) }

fn with_titles(from_list: [Definition], library: Library) -> Abbreviations {
  implied = library.books.map(title => implied_by(title))
  var all = Abbreviations {
    names: Phrases.new<Name>(),
    numbered: List.filled(numerals.size, Phrases.new<Name>()),
    is_short: List.filled_by(library.books.size, book => library.has_one_chapter(book)),
  }

  // The list has its say first. Each implied meaning then goes to the front, so they go in reverse.
  for entry in from_list + implied.reversed() {
    all.add(entry, library)
    all.add_numbered(entry, library)
  }

  for entry in from_list { all.add_numbered(implied_by(entry.title), library) }

  listed = copy all.numbered
  for entry in implied + from_list { all.inherit_numbers(entry.written, entry.title, listed) }

  all
}

fn Abbreviations.add(edit self, entry: Definition, library: Library) {
  for (arabic, roman) in numerals {
    rest = entry.written.strip_prefix(arabic) else continue
    @add(Definition { ..entry, written: "{roman}{rest}" }, library)
  }

  @names.entry(entry.written, Name {}).add(entry, library)
}

fn Abbreviations.add_numbered(edit self, entry: Definition, library: Library) {
  (some(number), stem) = split_number(entry.written) else return
  for edit names in @numbered { _ = names.entry(stem, Name {}) }
  @numbered[number - 1].entry(stem, Name {}).add(entry, library)
}

// Given "Joh. = John" or "1 Joh. = 1 John", "2 Joh." means what "2 John" does, unless it's listed.
fn Abbreviations.inherit_numbers(edit self, written: Str, title: Str, listed: [Phrases<Name>]) {
  (number, stem) = split_number(written)
  (title_number, title_stem) = split_number(title)

  // "3 Reg. = 1 Kings" counts the books another way.
  if number is not none and number != title_number { return }

  for index, names in listed {
    inherited = names.get(title_stem)?.meanings else continue
    if names.get(stem) is some(own) and own.meanings != Meanings {} { continue }
    edit name = @numbered[index].entry(stem, Name {})
    if not has_capital(tokens.split(written)) { name.needs_capital = false }
    for book in inherited.books { name.meanings.books.push_unique(book) }
    for missing in inherited.missing { name.meanings.missing.push_unique(missing) }
  }
}

fn Name.add(edit self, entry: Definition, library: Library) {
  if not has_capital(tokens.split(entry.written)) { @needs_capital = false }
  match library.find_book(entry.title) {
    // A title's own book is the likeliest, unless the list has given it a place.
    some(book) if entry.is_implied and not @meanings.books.has(book) =>
      @meanings.books.insert(0, book)
    some(book) => @meanings.books.push_unique(book)
    none => @meanings.missing.push_unique(entry.title)
  }
}

fn has_capital(words: [Token]) -> Bool { words.any(word => word.is_capitalized) }

// Splits a name such as "1 St. John" into 1 and its stem, "John".
fn split_number(name: Str) -> (Size?, Str) {
  words = tokens.split(name)
  found = number_at(words, 0)
  stem = words.get(skip_saint(words, found?.1 else 0)) else return (none, name)
  (found?.0, name[stem.span.start..])
}

// Reads a book's number, such as "1", "I." or "First", and returns it with the position after it.
fn number_at(words: [Token], at: Size) -> (Size, Size)? {
  token = try words.get(at)
  number = try book_number(token.key)
  if is_one_of(words, at, ordinals) {
    return if token.is_capitalized { (number, at + 1) } else { none }
  }

  // A small "ii." is a chapter, or numbers a point in an argument.
  takes_stop = token.kind is :number or token.is_capitalized
  (number, if takes_stop { skip(words, at + 1, ".") } else { at + 1 })
}

// Like number_at, for a title in full, such as "First Epistle of" or "second letter to the".
fn full_number_at(words: [Token], at: Size) -> (Size, Size)? {
  is_full = is_one_of(words, at, ordinals)
    and is_one_of(words, at + 1, ["epistle", "letter", "book"])
    and is_one_of(words, at + 2, ["of", "to"])
  if not is_full { return none }
  end = if words[at + 2].key == "to" { skip(words, at + 3, "the") } else { at + 3 }
  (try book_number(words[at].key), end)
}

// Goes past the "the" of "the First Epistle of John". No other name takes one.
pub fn skip_article(words: [Token], at: Size) -> Size {
  if full_number_at(words, at + 1) is none { at } else { skip(words, at, "the") }
}

pub fn skip_saint(words: [Token], at: Size) -> Size {
  if is_one_of(words, at, ["st"]) { skip(words, at + 1, ".") } else { at }
}

// Whether there's a number such as "1." here, which may also end a sentence or number a note.
pub fn is_stopped_figure(words: [Token], at: Size) -> Bool {
  words.get(at)?.kind == :number and is_one_of(words, at + 1, ["."])
}

pub fn Abbreviations.has_one_chapter(self, meanings: Meanings) -> Bool {
  not meanings.books.is_empty() and meanings.books.all(book => @is_short[book])
}

// Returns the meanings of the name that starts at `from`, and the position after it.
pub fn Abbreviations.name_at(self, words: [Token], from: Size) -> (Meanings, Size)? {
  listed = @listed_name_at(words, from)
  numbered = @full_title_at(words, from) else @numbered_name_at(words, from) else return listed
  if listed is some((_, end)) and end >= numbered.1 { listed } else { numbered }
}

// Like name_at, but only for a name that's spelled as the texts or the list have it.
pub fn Abbreviations.listed_name_at(self, words: [Token], from: Size) -> (Meanings, Size)? {
  (name, end) = try @names.longest(words, from)
  (try name.meanings_of(words[from..end]), end)
}

fn Abbreviations.numbered_name_at(self, words: [Token], from: Size) -> (Meanings, Size)? {
  (number, after) = try number_at(words, from)
  if is_stopped_figure(words, from) and words[from].gap is :line_break { return none }
  (name, end) = try @numbered[number - 1].longest(words, skip_saint(words, after))
  (try name.meanings_of(words[from..end]), end)
}

fn Abbreviations.full_title_at(self, words: [Token], from: Size) -> (Meanings, Size)? {
  (number, after) = try full_number_at(words, from)
  (name, end) = try @numbered[number - 1].longest(words, skip_saint(words, after))
  (try name.meanings_of(words[after..end]), end)
}

fn Name.meanings_of(self, written: [Token]) -> Meanings? {
  if @needs_capital and not has_capital(written) { none } else { @meanings }
}
