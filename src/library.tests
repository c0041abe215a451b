fn library_of(texts: Str) -> Library {
  var library = Library.new()
  library.add_texts(texts)
  library
}

fn john(chapter: Size, verse: Size) -> Place { Place { book: 0, chapter, verse } }

fn Library.shown(self, passage: Passage?) -> Text { @label(passage else return "nothing") }

const unsorted =
  "John 4:1\td\n1 John 1:1\te\nJohn 3:18\tc\n\n# A remark\njohn 3:16\tb\nJohn 3:2\ta\n"

test "verses are sorted by number, and books stay in the order given" {
  library = library_of(unsorted)
  expect library.books == ["John", "1 John"]
  expect library.verses.map(verse => verse.text).join("") == "abcde"
}

test "a verse keeps its wording and spacing" {
  library = library_of("\u{feff}Bhagavad Gītā 2:47\t karmaṇy\tevādhikāras  te \r\n")
  expect library.books == ["Bhagavad Gītā"]
  expect library.verses[0].text == " karmaṇy\tevādhikāras  te "
}

test "a passage needs both of its ends, in order and in one book" {
  library = library_of(unsorted)
  expect library.shown(library.between(john(3, 16), john(3, 16))) == "John 3:16"
  expect library.shown(library.between(john(3, 16), john(3, 18))) == "John 3:16-18"
  expect library.shown(library.between(john(3, 18), john(4, 1))) == "John 3:18-4:1"
  expect library.between(john(3, 16), john(3, 17)) is none
  expect library.between(john(3, 18), john(3, 16)) is none
  expect library.between(john(4, 1), Place { book: 1, chapter: 1, verse: 1 }) is none
}

test "a chapter is all that the texts have of it" {
  library = library_of(unsorted)
  expect library.shown(library.chapters(0, 3, 3)) == "John 3:2-18"
  expect library.shown(library.chapters(0, 3, 4)) == "John 3:2-4:1"
  expect library.chapters(0, each(-1, 2, 5), each(3, 5)) is none
  expect Library.new().chapters(0, 1, 1) is none
}

test "a malformed line is refused by its number" {
  line = each(
    "John 3:16 no tab",
    "3:16\tx",
    "John 3\tx",
    "John 3:-1\tx",
    "John 99999999999999999999:1\tx",
  )
  expect library_of("John 1:1\tx\n{line}") fails BadLine { line: 2, problem: :malformed }
}

test "a verse can't be given twice, even in another file" {
  var library = library_of(unsorted)
  expect library.add_texts("JOHN 3:16\tagain") fails BadLine { line: 1, problem: :repeated }
}
