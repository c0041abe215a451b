import ./fixtures { commentary_of }

test "paragraphs are wrapped again, and the blank lines between them stay" {
  rows = Layout(commentary_of("Title\r\n\r\nAs it\nsays in\nJo. 1:1.")).rows_around(0, 14, 9, 9)
  expect rows.map(row => row.text.trim()) == ["Title", "", "As it says in", "Jo. 1:1."]
}

const pieces = [
  "a",
  "word ",
  "ἀρχῇ",
  "光",
  ". ",
  "\t",
  "\n",
  "\r\n\r\n",
  "\u{feff}",
  "\x0c",
  "\x1b",
]

test "the rows cover the text, and are the same from wherever they're asked for" (
  choices: List<u8>,
  width: u8,
) {
  text = choices.first_items(40).map(choice => pieces[choice % pieces.size]).join("") + "\n"
  (layout, columns) = (Layout(commentary_of(text)), width % 12 + 1)
  rows = layout.rows_around(0, columns, 0, text.size)
  expect rows.map(row => row.text).join("").words().list() == text.words().list()
  expect rows.last()?.span.end == text.size
  for at, row in rows {
    expect layout.rows_around(row.span.start, columns, 2, 3)
      == rows[max(at - 2, 0)..min(at + 4, rows.size)]
  }
}

test "a long paragraph is wrapped in parts, between its words" {
  text = "lórem ".repeat(5000)
  layout = Layout(commentary_of(text))
  expect layout.blocks.size == 5
  expect layout.rows_around(0, 76, 0, 999).all(row => row.text.starts_with("lórem "))
}

test "unwrapping changes nothing but spacing" (text: Text) {
  expect unwrapped(text).size == text.size
  expect unwrapped(text).words().list() == text.words().list()
}
