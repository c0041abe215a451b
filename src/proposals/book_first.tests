// A book's name, and then its numbers.
import ./helpers { Style, after_typing, expect_cites, proposed, wordings, written }

test "a name before a comma or a bracket is the book that's cited" {
  text = "See Gen. 1:1. As Joel (1:3) says, and the next verse, and Jonah, ii. 1. "
    + "But John, 3 days later, left."
  expect proposed(text) == "Genesis 1:1; Joel 1:3; Joel 1:4; Jonah 2:1"
  expect wordings(text) == "Gen. 1:1|Joel (1:3)|the next verse|Jonah, ii. 1"
  expect after_typing(text, "Job 1:1") == "Job 1:1; Joel 1:3; Joel 1:4; Jonah 2:1"
}

test "a name keeps its numbers, however they're joined and written" {
  (name, title, chapter, verse) =
    each(("Joel", "Joel", 1, 3), ("Jon.", "Jonah", 2, 1), ("1 John", "1 John", 1, 5))
  (opening, closing) = each((" ", ""), (", ", ""), (",\n", ""), (" (", ")"), (" (", ""))
  numbers = written(each(Style.all), chapter, verse)
  expect_cites("{name}{opening}{numbers}{closing}", "{title} {chapter}:{verse}")
}

test "a bracket is taken in only if it's the name's own, and closes straight after the numbers" {
  expect wordings("(Joel, 1:3) and (Joel 1:3)") == "Joel, 1:3|Joel 1:3"
  expect wordings("Joel (1:3, 5) and Joel (1:3 above)") == "Joel (1:3|5|Joel (1:3"
  expect wordings("Joel (1:3-4), 5 days later") == "Joel (1:3-4)"
  expect_cites("Joel (1:3f.)", "Joel 1:3-4")
  expect_cites("1 John (ch. 1, v. 5)", "1 John 1:5")
}

test "a lone number after a comma or a bracket doesn't cite the name" {
  expect wordings("John (3), John, iii, John (2-3) and John, 1 John 1:5") == "1 John 1:5"
  expect wordings("Of Gen. i. 1 John (3 times) says") == "Gen. i. 1"
  expect proposed("Gen. 1:1, John (v. 3), John, v. 4") == "Genesis 1:1; Genesis 1:3; Genesis 1:4"
}

test "a lone number in a bracket isn't a chapter" {
  expect proposed("See John 1:1 and Jonah (2).") == "John 1:1"
}

test "a named book or chapter isn't passed over" {
  expect proposed("See Gen. 1:1. Read John, chapter I, and above all verse 3.")
    == "Genesis 1:1; John 1:1-5; John 1:3"
  expect proposed("See John 3:16. In this chapter I find verse 17 hard.") == "John 3:16; John 3:17"
  expect proposed("See John 1:1 and Jonah (chapter 2).") == "John 1:1; Jonah 2:1-2"
  expect proposed("See John 1:1. He then cites 2:1 of Jonah.") == "John 1:1; Jonah 2:1"
  expect proposed("See John 1:1 and chapter 2 of Jonah. Chapter 1 tells more.")
    == "John 1:1; Jonah 2:1-2; Jonah 1:1-17"
  expect proposed("See John 1:1 and verse 21 of Jude.") == "John 1:1; Jude 1:21"
}

// A ~ is a book, and a # a chapter.
const named_forms = [
  "~, chapter #",
  "~ ch. #",
  "~ (chapter #)",
  "~ (chap. #, verse 1)",
  "chapter # of ~",
  "#:1 of ~",
  "#: 1 of ~",
  "#.1 of ~",
  "verse 1 of chapter # of ~",
]

test "a citation that names its book and chapter is in them, whatever stands around it" {
  (name, chapter, numeral) = each(
    ("John", 1, "I"),
    ("Jonah", 2, "II"),
    ("John", 5, "V"),
    ("John", 10, "X"),
    ("Psalms", 50, "L"),
    ("Jo.", 100, "C"),
    ("Jo.", 2, "2"),
    ("1 John", 1, "1"),
    ("2 John", 1, "i"),
  )
  for form in named_forms {
    // "V. 1" is a verse.
    if numeral == "V" and form.starts_with("#.") { continue }
    plain = "{name}, chapter {chapter}{if form.contains("1") { ":1" } else { "" }}"
    cited = form.replace("~", name).replace("#", numeral)
    for before in [
      "Joel 1:1. He cites", "Joel 1:1,", "Joel 1:1;", "ch. 1 of Joel,", "Joel 1:1, ibid.,",
    ] {
      for after in [". Chapter 1 tells more", ", and above all verse 2", ", 1:2 of Job"] {
        text = "{before} {cited.trim_suffix(".")}{after}"
        expect (text, proposed(text)) == (text, proposed("{before} then {plain} too{after}"))
      }
    }
  }
}

test "a name or a chapter keeps the numbers straight after it, though a book follows them" {
  for cited in ["John 1:3", "Jo. i. 3", "John v. 3", "Sir. 1:3"] {
    expect wordings("He speaks in {cited} of Job") == cited
  }

  expect proposed(each("chapter 2, verse 1 of Job", "ch. v. 1 of Job")) == "nothing"
  expect proposed("John 1:1 and chapter 1 of Jonah (chapter 2 too)")
    == "John 1:1; Jonah 1:1-17; Jonah 2:1-2"
}
