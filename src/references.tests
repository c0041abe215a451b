import ./fixtures { label_of, passage, sample_library }

fn after(label: Str, step: Step) -> Text {
  label_of(follow(sample_library(), passage(label), step))
}

expect after("John 1:1-3", :same) == "John 1:1-3"
expect after("John 1:2-3", :next_verse) == "John 1:4"
expect after("John 1:2-3", :previous_verse) == "John 1:1"
expect after("John 1:2", :same_chapter) == "John 1:1-5"
expect after("John 1:2", :next_chapter) == "John 2:1-2"
expect after("John 2:2", :previous_chapter) == "John 1:1-5"
expect after("John 1:2", :in_chapter(4, 5)) == "John 1:4-5"
expect after("John 1:2", :in_book(:chapters(3, 3))) == "John 3:16-17"

test "the next verse may be in the next chapter" {
  expect after("Jonah 1:17", :next_verse) == "Jonah 2:1"
  expect after("Jonah 2:1", :previous_verse) == "Jonah 1:17"
}

test "a step doesn't leave its book, or jump over what wasn't supplied" {
  expect after(each("Genesis 1:5", "Jonah 1:4", "John 2:2", "Jude 1:21"), :next_verse) == "nothing"
  expect after(each("Genesis 1:1", "Job 1:1", "John 3:16"), :previous_verse) == "nothing"
  expect after("John 3:16", :next_chapter) == "nothing"
  expect after("John 1:1", :previous_chapter) == "nothing"
}

test "a lone number is a verse in a book of one chapter" {
  expect after("Jude 1:2", :in_book(:figures(21, 21))) == "Jude 1:21"
  expect after("John 1:2", :in_book(:figures(4, 4))) == "nothing"
}
