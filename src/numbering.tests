import ./fixtures { sample_names }

// The locator that `text` starts with, written out in full, and then a bar and the rest.
fn read(text: Str) -> Text {
  words = tokens.split(text)
  names = sample_names()
  found = Reader(words, names).locator(0) else return "no locator"
  numbers = match found.value {
    :verses(from, to) => "{from.chapter}:{from.verse}-{to.chapter}:{to.verse}"
    :from_chapter(from, to) => "{from}-{to.chapter}:{to.verse}"
    :chapters(from, to) | :figures(from, to) => "{from}-{to}"
  }

  "{numbers}|{text[words[found.end - 1].span.end..]}"
}

test "a chapter and a verse, in each style" {
  written = each(
    "3:16",
    "3.16",
    "3, 16",
    "iii. 16",
    "III.\n16",
    "3, verse 16",
    "3 v. 16",
    "3:16b",
    "3:16ff",
  )
  expect read("{written}. So") == "3:16-3:16|. So"
}

expect read("3:16–18)") == "3:16-3:18|)"
expect read("3:16f.") == "3:16-3:17|."
expect read("3:36-4:2") == "3:36-4:2|"
expect read("3:16-18. 2 things") == "3:16-3:18|. 2 things"
expect read("cxix") == "119-119|"
expect read("22-23.") == "22-23|."

test "a number that belongs to something else is left alone" {
  expect read("23, 1 John 1:5") == "23-23|, 1 John 1:5"
  expect read("1:1 John 1:5") == "1:1-1:1| John 1:5"
  expect read("23.\n4. A note") == "23-23|.\n4. A note"
  expect read("23. Verse 4") == "23-23|. Verse 4"
  expect read(each("I think", "3rd", "ill", "mix", "99999999999999999999:1", "")) == "no locator"
}
