import ./fixtures { sample_names }
import ./proposals/helpers { wordings }

fn step_of(text: Str) -> Step? {
  if find(text, sample_names()).last()?.reference is some(:back(step)) { step } else { none }
}

expect wordings("As Jo. 3:16 and Ps.\n23 say (cf. I John i. 5).") == "Jo. 3:16|Ps.\n23|I John i. 5"
expect wordings("In John, chapter 3, verse 16, he says") == "John, chapter 3, verse 16"
expect wordings("Job did his job 3 times, and John I think 2.5 times. In 1611, 47 men") == ""
expect wordings("He ends the verse. 3 things follow") == ""

expect step_of("Ibid.") == :same
expect step_of("and in the\nsame place he says") == :same
expect step_of("In the following verse") == :next_verse
expect step_of("the preceding chapter") == :previous_chapter
expect step_of("vv. 3–5") == :in_chapter(3, 5)
expect step_of("chap. iv") == :in_book(:chapters(4, 4))

test "ibid. may be followed by a verse, or by a chapter and a verse" {
  expect step_of(each("ibid. 18", "ibid., v. 18", "Ib., verse 18")) == :in_chapter(18, 18)
  expect step_of(each("ibid. 4:2", "ibid., iv. 2")) is some(:in_book(:verses(_, _)))
  expect wordings("ibid., 1 Jo. 1:5") == "ibid|1 Jo. 1:5"
}

test "each item of a list is a citation" {
  expect wordings("Jo. 1:1, 3, and 5; 3:16, 1 Jo. 1:5") == "Jo. 1:1|3|5|3:16|1 Jo. 1:5"
  expect wordings("Jo. i. 1; iii. 16; 7 others") == "Jo. i. 1|iii. 16"
  expect step_of("Jo. 1:1, 3-4") == :in_chapter(3, 4)
}

test "the numbers of notes aren't verses" {
  expect wordings("1. John 1:1.\n2. Ibid.\n3. So says John.\n4. Ibid.") == "John 1:1|Ibid|Ibid"
}

test "a book that isn't in the list is still a citation" {
  expect wordings("See 4:2, and Sir. xxiv. 3, and Wisdom 7:26") == "4:2|Sir. xxiv. 3|Wisdom 7:26"
  expect step_of("Sir. 24:3") is none
}

test "a number goes with a book's name only if that begins a citation" {
  expect wordings("2 John 1:5 and III Jo. 4") == "2 John 1:5|III Jo. 4"
  expect wordings("Of Gen. i. 1 John says") == "Gen. i. 1"
  expect wordings("Ps. 23, 1 John, chapter 1") == "Ps. 23|1 John, chapter 1"
}

test "a citation knows its line, and stays within its paragraph" {
  found = find("Jo. 1:1\r\n\r\nPs.\r\n\r\n23 é\r\nibid.", sample_names())
  expect found.map(citation => citation.line) == [1, 6]
}

test "a typed reference needs no capital, and has nothing after it" {
  expect parse(each("john 3:16", " 1 jo. 1:5. ", "ps 23"), sample_names()) is some(:named(_, _))
  expect parse("John 1", sample_names()) is some(:named(_, :figures(1, 1)))
  expect parse(each("john i", "John I"), sample_names()) is some(:named(_, :chapters(1, 1)))
  expect parse(each("", "john", "john 3:16 or so", "Sir. 24:3"), sample_names()) is none
}

test "a reading means what it would in the commentary" {
  typed = each(
    "Ps. 23",
    "Jo. 1:1-3.",
    "verse 5",
    "ibid.",
    "Ibid., v. 18",
    "the next verse",
    "3:16",
    "ch. 2",
    "verse 4 of Psalm 23",
    "the First Epistle of John 1:5",
    "Joel (1:3",
    "Sir. 24:3",
    "John 99:1",
  )
  expect parse_any(typed, sample_names()) == find(typed, sample_names())[0].reference
}

test "a reading needs no capital, and is just one citation" {
  expect parse_any("psalm 23", sample_names()) is some(:named(_, :figures(23, 23)))
  typed = each(
    "",
    ".",
    "banana",
    "5",
    "John",
    "John 1:1, 3",
    "ibid. ibid.",
    "see verse 5",
    "verse 5 or so",
    "verses 1 and 2 of Psalm 23",
    "chapters 1 and 2",
    "Confessions x. 27",
  )
  expect parse_any(typed, sample_names()) is none
}

const pieces = [
  "Jo", "1", "3", "ibid", "v", "ch", "iv", "f", "Sir", "é", ".", ",", ":", ";", "-", " ", "\n",
  "72057594037927936", "(", ")", "I", "First ", "St", " of ", "the next chapter", " and ",
  "Jo. i. 1", "v. 3", "ch. 2", " of Jo", " of Ps. 23", "the book of ", "vv. 1, 2", " to ", "—",
  "chs. ", "chapters i, ii", "First Book of ", "2 Sir. 3:1", "v. 1:1",
]

test "citations are in order and don't overlap" (choices: List<u8>) {
  text = choices.map(choice => pieces[choice % pieces.size]).join("")
  var end = 0
  for citation in find(text, sample_names()) {
    expect end <= citation.span.start < citation.span.end <= text.size
    end = citation.span.end
  }
}

test "text that's found as one whole citation is read the same when it's typed" (
  choices: List<u8>,
) {
  text = choices.first_items(5).map(choice => pieces[choice % pieces.size]).join("").trim()
  typed = parse_any(text, sample_names())
  if find(text, sample_names()) is [only] and only.span == (Span { start: 0, end: text.size }) {
    expect typed == only.reference
  }
}

test "a list before its chapter, or a run of books that come last, may be of any length" {
  later = ", 2".repeat(9999)
  text = each(
    "verses 1{later} of Ps. 23",
    "chs. 1{later} of John",
    "ch. 1:1{later} of John",
    "ch. 1 of John, ".repeat(10_000),
  )
  found = find(text, sample_names())
  expect found.size == 10_000 and found[0].reference is :named(_, _)
}

// Whether each 1 is a verse depends on the bracket after it.
test "a run of spaced numbers before numbered books may be of any length" {
  expect find("1, 2: 1 John (".repeat(10_000), sample_names()).size == 9999
}
