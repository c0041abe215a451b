// Numbers, and then "of" and their book or chapter.
import ../citations
import ../desk
import ./helpers { Figures, after_typing, numerals, offers, proposed, queue_of, wordings }

test "a book after a chapter's number is the book that's cited" {
  text = "See John 1:1. In chapter 2 of Jonah he prays, and verse 2 gives his words."
  expect proposed(text) == "John 1:1; Jonah 2:1-2; Jonah 2:2"
  expect wordings(text) == "John 1:1|chapter 2 of Jonah|verse 2"
  expect after_typing(text, "Genesis 1:1") == "Genesis 1:1; Jonah 2:1-2; Jonah 2:2"
}

test "a book and a chapter after a verse are the ones that are cited" {
  text = "See John 1:1. David is fearless in verse 4 of Psalm 23, and fed in the next verse."
  expect proposed(text) == "John 1:1; Psalms 23:4; Psalms 23:5"
  expect wordings(text) == "John 1:1|verse 4 of Psalm 23|the next verse"
  expect after_typing(text, "verse 4 of Psalm 23") == "Psalms 23:4; Psalms 23:4; Psalms 23:5"
}

test "a book may come last in several ways" {
  cited = [
    "vv. 1-2 of Jonah ii.",
    "verse 2 of chapter 2 of St. John",
    "chapter 1, verse 2 of the book of Job",
    "ch. 1:5 of I. John",
  ]
  expect proposed("See Gen. 1:1, then {cited.join(", then ")}.")
    == "Genesis 1:1; Jonah 2:1-2; John 2:2; Job 1:2; 1 John 1:5"
}

test "an ambiguous name that comes last offers each of its books" {
  text = "In chapter 1 of Jo. we read it, and in verse 3 again."
  queue = queue_of(text)
  expect proposed(text) == "John 1:1-5; John 1:3"
  expect queue.candidates(0).map(offered => queue.work.texts.label(offered.target))
    == ["John 1:1-5", "Joel 1:1-5", "Jonah 1:1-17", "Job 1:1-2"]
  expect after_typing(text, "Joel 1:1-5") == "Joel 1:1-5; Joel 1:3!"
}

test "a chapter that its book lacks isn't looked for in the book before" {
  expect proposed("See John 1:1, then chapter 3 of Jonah, and ibid.")
    == "John 1:1; nothing; nothing"
}

test "a name isn't joined if it lacks a chapter, isn't known or has numbers of its own" {
  text = "See Gen. 1:1. He speaks in verse 3 of John, in chapter 1 of Adam, "
    + "and in verse 4 of John 3:16."
  expect proposed(text) == "Genesis 1:1; Genesis 1:3; Genesis 1:1-5; Genesis 1:4; John 3:16"
}

test "a verse takes a name with no chapter only if each book that it may mean has just the one" {
  expect wordings("verse 3 of {each("Jonah", "Jo.", "Ecclus.", "2 John")}") == "verse 3"
  expect after_typing("John 1:1", "verse 21 of jude") == "Jude 1:21"
  expect after_typing("John 1:1", "2:1 of jonah") == "Jonah 2:1"
}

// Each has a chapter and a verse that one of its books has, unless it wasn't supplied.
const cited_names: List<(Text, Int, Int)> = [
  ("John", 1, 1),
  ("John", 5, 3),
  ("John", 10, 11),
  ("Jon.", 2, 1),
  ("Jo.", 1, 2),
  ("Jo.", 2, 1),
  ("Job", 2, 1),
  ("Jud.", 1, 2),
  ("Ecclus.", 1, 1),
  ("1 Jo.", 1, 5),
  ("I. John", 1, 5),
  ("First John", 1, 5),
  ("1 St. John", 1, 5),
  ("2 Joh.", 1, 5),
]

const titles = [
  "", "the book of ", "the Book of ", "the gospel of ", "the Gospel of St. ", "St. ", "St ",
]

type Order = chapter | chapters | numbers | chapter_first | verse_first | verse_of_name

data Cited { name: u8, title: u8, order: Order, figures: Figures, range: u8, joiner: u8 }

// Writes one citation twice, with its name first and with its name last.
fn both_ways(cited: Cited) -> (Text, Text) {
  (name, number, verse) = cited_names[cited.name % cited_names.size]
  book = "{titles[cited.title % titles.size]}{name}"
  chapter: Text = match cited.figures {
    :arabic => "{number}"
    :small => numerals[number]
    :stopped => "{numerals[number]}."
    :capital => numerals[number].upper_ascii()
  }

  ranges = ["{verse}", "{verse}-{verse + 1}", "{verse}f.", "{verse}ff."]
  verses = ranges[cited.range % ranges.size]
  first = "{name} {number}:{verses}"
  match cited.order {
    :chapter => ("{name}, chapter {number}", "chapter {chapter} of {book}")
    :chapters => ("{name}, chs. 1-{number}", "chs. 1-{number} of {book}")
    :numbers => (first, "ch. {chapter.trim_suffix(".")}:{verses} of {book}")
    :chapter_first => (first, "chapter {chapter.trim_suffix(".")}, verse {verses} of {book}")
    :verse_first => (first, "verse {verses} of chapter {chapter} of {book}")
    :verse_of_name => (first, "v. {verses} of {book} {chapter}")
  }
}

// What stands between two citations, and the back reference in it.
const joiners = [
  (", ", ""),
  ("; ", ""),
  (" and ", ""),
  (".\n", ""),
  (" (", ""),
  (", ibid., ", "ibid"),
  (", and verse 2 again, ", "verse 2"),
  (". So says David. ", ""),
]

test "the same passages are offered whether the book comes first or last" (drawn: List<Cited>) {
  var name_first = "Gen. 1:1", name_last = "Gen. 1:1", expected = "Gen. 1:1"
  for cited in drawn {
    (first, last) = both_ways(cited)
    (joiner, between) = joiners[cited.joiner % joiners.size]
    name_first.add(" then {between} then {first}")
    name_last.add(joiner + last)
    if not between.is_empty() { expected.add("|{between}") }
    expected.add("|{last.trim_suffix(".")}")
  }

  expect (name_last, wordings(name_last)) == (name_last, expected)
  expect offers(name_last) == offers(name_first)
}

test "a typed target means the same whether the book comes first or last" (cited: Cited) {
  (first, last) = both_ways(cited)
  names = queue_of("").work.names
  meant = citations.parse(first, names)
  expect meant is not none
  for typed in [last, last.lower_ascii()] {
    expect (typed, citations.parse(typed, names)) == (typed, meant)
  }
}

test "a name that begins a citation of its own is left to it" {
  own = each("John 3:16", "Jo. 3, 16", "John iii. 16", "John 1-2", "John, ch. 2", "John (2:1)")
  before = each("verse 2", "chapter 1", "verse 2 of chapter 1", "chapter 1, verse 2")
  expect wordings("{before} of {own}") == "{before}|{own}"
  expect wordings("chapter 1 of Psalm 23") == "chapter 1|Psalm 23"
  expect wordings("verse 1 of Psalm 23, verse 4 of John 3:16")
    == "verse 1|Psalm 23, verse 4|John 3:16"
}

test "a book that comes last doesn't take in the prose around it" {
  rest = each(" I find", " I'm sure", ".\n4. A note")
  expect wordings("In verse 3 of John{rest}") == "verse 3"
  expect wordings("See ch. ii. Of Jonah little is known") == "ch. ii"
  expect wordings("See v. 3f. Of Psalm 23 little is known") == "v. 3f|Psalm 23"
  expect wordings("chapter 1 of job, the next chapter of Job") == "chapter 1|the next chapter"
  expect wordings("ch. 2:1 of Jonah, 2 days, v. 4 of Psalm 23 and 2 more")
    == "ch. 2:1 of Jonah|v. 4 of Psalm 23"
}

test "a name with no chapter doesn't take a letter from the next citation" {
  next = each("I. John 1:5", "I John 1:5", "V. 4 of Psalm 23")
  expect wordings("So says verse 3 of John. {next}") == "verse 3|{next}"
}

test "a list may go on to another chapter of a book that came last" {
  expect proposed("v. 1 of John i.; v. 3 and 3:16") == "John 1:1; John 5:3; John 3:16"
}

test "a book that comes last may be typed, but a back reference may not" {
  expect after_typing("Gen. 1:1", "chapter 3 of Jonah") fails desk.Refusal.missing
  expect after_typing("Gen. 1:1", "chapter 1 of Jo.") fails desk.Refusal.ambiguous
  typed = each("verse 2 of chapter 1", "verse 3 of John", "verse 4 of John 3:16")
  expect after_typing("Gen. 1:1", typed) fails desk.Refusal.unreadable
}

test "a verse of a chapter is one back reference" {
  text = "See Jo. 1:1 and verse 2 of the next chapter, then vv. 1-2 of chapter 1."
  expect proposed(text) == "John 1:1; John 2:2; John 1:1-2"
  expect after_typing(text, "John 1:4") == "John 1:4; John 2:2; John 1:1-2"
  expect after_typing(text, "Jonah 1:1") == "Jonah 1:1; Jonah 2:2!; Jonah 1:1-2!"
  expect after_typing(text, "Joel 1:1") == "Joel 1:1; nothing!; nothing!"
}

test "any worded verses, of any chapter, are one citation" {
  (chapter, number) = each(
    ("the same chapter", 2),
    ("the previous chapter", 1),
    ("the preceding chapter", 1),
    ("the foregoing chapter", 1),
    ("the next chapter", 3),
    ("the following chapter", 3),
    ("chapter 3", 3),
    ("ch. iii", 3),
    ("chap. I", 1),
  )
  first = if number == 3 { 16 } else { 1 }
  range = "{first}-{first + 1}"
  (verses, label) = each(
    ("verse {first}", "John {number}:{first}"),
    ("v. {first}", "John {number}:{first}"),
    ("ibid., v. {first}", "John {number}:{first}"),
    ("vv. {range}", "John {number}:{range}"),
    ("verses {first}f.", "John {number}:{range}"),
    ("vv. {first}-99", "nothing"),
  )
  for before in ["John 2:1-2 and", "John ii. 1-2;", "John 2,"] {
    text = "{before} {verses} of {chapter}, 3 days later"
    expect proposed(text) == "John 2:1-2; {label}"
    expect wordings(text).ends_with("|{verses} of {chapter}")
  }
}

test "a verse is joined only to a single chapter" {
  expect wordings("verse 1 of chapter 2, verse 16 of chapter 3")
    == "verse 1 of chapter 2|verse 16 of chapter 3"
  rest = each("chapters 1-2", "chapter 2:1", "the same passage", "Joel 1:2", "Jonah 1-2")
  expect wordings("verse 2 of {rest}") == "verse 2|{rest}"
}
