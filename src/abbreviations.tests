import ./fixtures { sample_library, sample_list }

// The titles that the name at the start of `text` may mean. Those with no text are in brackets.
fn titles(text: Str, list: Str = sample_list) -> Text {
  sample = sample_library()
  (meanings, _) = parse(list, sample).name_at(tokens.split(text), 0) else return "no name"
  supplied = meanings.books.map(book => "{sample.books[book]}")
  (supplied + meanings.missing.map(title => "[{title}]")).join(", ")
}

expect titles("Jo. 3") == "John, Joel, Jonah, Job"
expect titles("JO 3") == "John, Joel, Jonah, Job"
expect titles("Jonah 1") == "Jonah"
expect titles("Gn 1") == "Genesis"
expect titles("Jud. 2") == "Jude, [Judges], [Judith]"
expect titles("Joseph") == "no name"

test "a numbered book may have a Roman numeral" {
  expect titles(each("1 Jo.", "1Jo", "I Jo.", "I John")) == "1 John"
}

test "an abbreviation takes the numbers of the name that it stands for" {
  line = each("Jn = John", "I Jn = 1 John", "First Jn = 1 John", "Jn = Joel, 1 John", "jn = John")
  list = "{line}\n2 Jo. = 2 John"
  expect titles("1. Jn", list) == "1 John"
  expect titles(each("2 Jn", "Second John"), list) == "[2 John]"
  expect titles("III. Jn", list) == ""
}

test "the list's own numbering comes first" {
  expect titles(each("1 J.", "First J."), list: "J. = John\n1 J. = Jude") == "Jude"
  expect titles("Third Ep.", list: "3 Ep. = 1 John") == "1 John"
  expect titles("First Ep.", list: "3 Ep. = 1 John") == ""
}

expect titles(each("1 Joel", "5 John", "first John", "First. John", "i. John")) == "no name"

test "a name needs its capital, unless it's listed without one" {
  expect titles("job 1") == "no name"
  expect titles("ps. 1", list: "ps. = Psalms") == "Psalms"
}

test "several lines may give meanings to one abbreviation" {
  expect titles("J.", list: "J. = Joel\nJ = john, Joel") == "Joel, John"
}

test "the list may say that a title is likelier to mean another book" {
  list = "3 John = 1 John\n1 John = Jude, 1 John"
  expect titles(each("1 John", "I John", "First John"), list) == "Jude, 1 John"
}

test "any name's meanings are in the list's order, after its own book if that's left out" (
  drawn: List<u8>,
) {
  books = sample_library().books
  (name, cited) =
    each(("Jo.", "Jo."), ("John", "John"), ("1 John", "1 John"), ("1 John", "I. John"))
  meant = drawn.map(book => books[book % books.size])
  var expected = Set.of(meant).keys()
  if books.has(name) and not expected.has(name) { expected.insert(0, name) }
  list = meant.map(title => "{name} = {title}").join("\n")
  expect titles(cited, list) == if expected.is_empty() { "no name" } else { expected.join(", ") }
}

test "a malformed line is refused by its number" {
  line = each("Jo. John", "= John", "Jo. =", "Jo. = John,", "3 = John")
  expect parse("\n{line}", sample_library()) fails BadLine { line: 2 }
}

test "a title in full has the list's numbering, and its name needs a capital" {
  list = "1 Kings = Job, Joel"
  expect titles("first book of Kings", list) == "Job, Joel"
  expect titles("Second Book of Kings", "{list}\nSecond Book of Kings = Jude") == "Jude"
  expect titles(each("First Book of kings", "Fifth Book of Kings", "First Book"), list) == "no name"
}
