// The library's texts, as numbered verses in reading order.
import unicode

// `book` is a position in the library's list of books.
pub data Place { book: Size, chapter: Size, verse: Size }
pub Place is Ordered

pub data Verse { place: Place, text: Text }

// One or more verses in a row, by their positions in the library. `last` is included.
pub data Passage { first: Size, last: Size }
pub Passage is Ordered

pub type Library {
  pub readonly books: List<Text> = [],
  // Sorted by place. Books keep the order in which they were first read.
  pub readonly verses: List<Verse> = [],
}

pub table Problem | message: LogLine {
  malformed       | "expected a book, chapter:verse, a tab, and then the verse"
  repeated        | "that verse was already given"
}

pub data BadLine { line: Int, problem: Problem }

pub fn Library.new() -> Library { Library {} }

// Adds a file of lines such as "John 3:16<tab>For God so loved the world", in any order.
pub fn Library.add_texts(edit self, texts: Str) {
  var seen = Set.of(@verses.map(verse => verse.place))
  for index, line in texts.trim_prefix("\u{feff}").lines() {
    if line.is_blank() or line.starts_with("#") { continue }
    (name, chapter, verse, text) = parse_line(line)
      else fail BadLine { line: index + 1, problem: :malformed }

    book = @find_book(name) else @books.size
    if book == @books.size { @books.push(name) }
    place = Place { book, chapter, verse }
    if not seen.add(place) { fail BadLine { line: index + 1, problem: :repeated } }
    @verses.push(Verse { place, text })
  }

  @verses.sort_by(verse => verse.place)
}

fn parse_line(line: Str) -> (Str, Size, Size, Str)? {
  (heading, text) = line.cut('\t')
  (book, numbers) = heading.trim().cut_last(' ')
  (chapter, verse) = (try numbers).cut(':')
  (book.trim(), try parse_number(chapter), try parse_number(try verse), try text)
}

pub fn parse_number(digits: Str) -> Size? { Size.of(try digits.parse_digits(10)) }

pub fn Library.find_book(self, name: Str) -> Size? {
  @books.find_where(book => book == name)
    else @books.find_where(book => unicode.name_key(book) == unicode.name_key(name))
}

// A passage exists if both of its ends are verses of the texts, in order and in one book.
pub spec fn is_supplied(texts: Library, passage: Passage) -> Bool {
  texts.verses.get(passage.first) is some(first)
    and texts.verses.get(passage.last) is some(last)
    and passage.first <= passage.last
    and first.place.book == last.place.book
}

pub fn Library.has(self, passage: Passage) -> Bool {
  claim result == is_supplied(self, passage)

  passage.first <= passage.last < @verses.size
    and @verses[passage.first].place.book == @verses[passage.last].place.book
}

pub fn Library.start(self, passage: Passage) -> Place { @verses[passage.first].place }
pub fn Library.end(self, passage: Passage) -> Place { @verses[passage.last].place }

fn Library.position(self, place: Place) -> Size? {
  at = @verses.partition_point(verse => verse.place < place)
  if @verses.get(at)?.place == place { at } else { none }
}

// Both ends have to be in the texts. Editions omit verses, so those between them needn't all be.
pub fn Library.between(self, from: Place, to: Place) -> Passage? {
  claim if result is some(found) {
    is_supplied(self, found) and @start(found) == from and @end(found) == to
  }

  passage = Passage { first: try @position(from), last: try @position(to) }
  if @has(passage) { passage } else { none }
}

// All that the texts have of these chapters, if they have some of the first and of the last.
pub fn Library.chapters(self, book: Size, from: Int, to: Int) -> Passage? {
  claim if result is some(found) { is_supplied(self, found) }

  first =
    @verses.partition_point(verse => (verse.place.book, Int(verse.place.chapter)) < (book, from))
  end = @verses.partition_point(verse => (verse.place.book, Int(verse.place.chapter)) <= (book, to))
  passage = Passage { first, last: try Size.of(end - 1) }
  if not @has(passage) { return none }
  if @start(passage).book != book { return none }
  if @start(passage).chapter == from and @end(passage).chapter == to { passage } else { none }
}

// Whether only chapter 1 of the book is supplied.
pub fn Library.has_one_chapter(self, book: Size) -> Bool {
  opening = @chapters(book, 1, 1) else return false
  @verses.get(opening.last + 1)?.place.book != book
}

// Such as "John 3:16", "John 3:16-18" or "John 3:36-4:2".
pub fn Library.label(self, passage: Passage) -> Text {
  "{@books[@start(passage).book]} {@numbers(passage)}"
}

// A label without its book.
pub fn Library.numbers(self, passage: Passage) -> Text {
  (from, to) = (@start(passage), @end(passage))
  start = "{from.chapter}:{from.verse}"
  if from == to { return start }
  if from.chapter == to.chapter { "{start}-{to.verse}" } else { "{start}-{to.chapter}:{to.verse}" }
}
