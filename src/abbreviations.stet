// The names that a commentary may call a book by: its title, and the library's abbreviations.
import ./library { Library }
import ./tokens { Phrases, Token }

// What one name can stand for, with the likeliest first.
pub data Meanings {
  books: List<Size> = [],
  // Titles in the abbreviation list that aren't among the supplied texts.
  missing: List<Text> = [],
}

// "Is." and "Am." would be ordinary words without their capitals.
data Name { meanings: Meanings = Meanings {}, needs_capital: Bool = true }

pub type Abbreviations { names: Phrases<Name> }

pub data BadLine { line: Int }

const numerals = [("1 ", "I "), ("2 ", "II "), ("3 ", "III "), ("4 ", "IV ")]

// Reads lines such as "Jo. = John, Joel, Job".
pub fn parse(list: Str, library: Library) -> Abbreviations {
  var all = Abbreviations { names: Phrases.new<Name>() }
  for title in library.books { all.add(title, title, library) }

  for index, line in list.trim_prefix("\u{feff}").lines() {
    if line.is_blank() or line.starts_with("#") { continue }
    (names, some(titles)) = line.cut('=') else fail BadLine { line: index + 1 }
    for name in names.split(',') {
      for title in titles.split(',') {
        has_word = tokens.split(name).any(token => token.kind is :word)
        if not has_word or title.is_blank() { fail BadLine { line: index + 1 } }
        all.add(name.trim(), title.trim(), library)
      }
    }
  }

  all
}

fn Abbreviations.add(edit self, written: Str, title: Str, library: Library) {
  for (arabic, roman) in numerals {
    rest = written.strip_prefix(arabic) else continue
    @add("{roman}{rest}", title, library)

    // If only 1 John is known, "2 John" is still a name, so that it isn't read as John.
    for sibling in numerals {
      for numeral in [sibling.0, sibling.1] { _ = @names.entry("{numeral}{rest}", Name {}) }
    }
  }

  edit name = @names.entry(written, Name {})
  if not has_capital(tokens.split(written)) { name.needs_capital = false }
  match library.find_book(title) {
    some(book) => name.meanings.books.push_unique(book)
    none => name.meanings.missing.push_unique(title)
  }
}

fn has_capital(words: [Token]) -> Bool { words.any(word => word.is_capitalized) }

// Returns the meanings of the name that starts at `from`, and the position after it.
pub fn Abbreviations.name_at(self, words: [Token], from: Size) -> (Meanings, Size)? {
  (name, end) = try @names.longest(words, from)
  if name.needs_capital and not has_capital(words[from..end]) { return none }
  (name.meanings, end)
}
