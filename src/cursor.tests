import ./fixtures { commentary_of }

fn cursor_in(text: Str) -> Cursor { Cursor(Frozen.of(commentary_of(text)), 0) }

fn Cursor.selected(self) -> Str { @work.text[@selection().start..@selection().end] }

test "the cursor moves by words and lines, and stops at the ends" {
  var cursor = cursor_in("“One, two.\n\n* * *\nThree four.”\n")
  cursor.go_left()
  expect cursor.selected() == "One"
  for word in ["two", "Three", "four", "four"] {
    cursor.go_right()
    expect cursor.selected() == word
  }

  (line, word) = each((Int.min_value(), "One"), (1, "One"), (2, "Three"), (5, "four"), (99, "four"))
  cursor.go_to_line(line)
  expect cursor.selected() == word
}

test "moving by rows keeps to a column, and passes over rows in which no word starts" {
  var cursor = cursor_in("one two six ten\n\n* * *\n\nunpronounceableunpronounceable\n\nred tan")
  cursor.go_right()
  for word in ["ten", "unpronounceableunpronounceable", "tan", "tan"] {
    cursor.go_down(1, 8)
    expect cursor.selected() == word
  }

  for word in ["unpronounceableunpronounceable", "ten", "two", "two"] {
    cursor.go_down(-1, 8)
    expect cursor.selected() == word
  }
}

test "a selection extends either way, as far as its paragraph does" {
  var cursor = cursor_in("Title\n\n(One two,\nthree.)\n\nEnd")
  cursor.search("two")
  cursor.search("four")
  expect cursor.selected() == "two" and cursor.notice == "No match for “four”."
  cursor.go_to_end()
  expect cursor.selected() == "two,\nthree"
  cursor.go_to_start()
  expect cursor.selected() == "One two"
  cursor.search("end")
  expect cursor.selected() == "End" and cursor.notice == ""
}

const pieces = [
  "a",
  "word ",
  "ἀρχῇ",
  "光",
  "\u{301}",
  "3:16",
  ". ",
  "\t",
  "\n",
  "\r\n\r\n",
  "-----",
]

type Move = left | right | start | end | line(u8) | rows(i8, width: u8) | select | drop | search(u8)

test "after any moves, the selection is whole words of one paragraph" (
  choices: List<u8>,
  moves: List<Move>,
) {
  part = choices.first_items(20).map(choice => pieces[choice % pieces.size]).join("")
  var cursor = cursor_in("{part}a{part}")
  for move in moves {
    before = cursor.word.start
    match move {
      :left => cursor.go_left()
      :right => cursor.go_right()
      :start => cursor.go_to_start()
      :end => cursor.go_to_end()
      :line(line) => cursor.go_to_line(line % 9)
      :rows(count, width) => cursor.go_down(count % 4, width % 12 + 1)
      :select => cursor.start_selection()
      :drop => cursor.drop_selection()
      :search(choice) => {
        cursor.search(pieces[choice % pieces.size])
        expect cursor.notice == "" or cursor.word.start == before
      }
    }

    expect words.can_be_marked(cursor.work.text, cursor.selection())
  }
}
