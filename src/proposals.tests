// Each way of citing, from a commentary's words to the passages that are proposed.
import ./abbreviations
import ./citations
import ./commentary { Commentary }
import ./desk { Desk }
import ./fixtures { sample_library, sample_list, summary }
import ./library { Library }
import ./ranking
import ./review { Review }

fn queue_of(text: Str) -> Review {
  var texts = sample_library()
  texts.add_texts("John 5:3\tIn these lay a great multitude of impotent folk.")
  names = abbreviations.parse("{sample_list}Joh. = John", texts)
  Review.new(Frozen.of(Commentary.new(text, texts, names)))
}

fn proposed(text: Str) -> Text { summary(queue_of(text)).replace("?", "") }

fn wordings(text: Str) -> Text {
  work = queue_of(text).work
  work.citations.map(found => text[found.span.start..found.span.end]).join("|")
}

// Confirms every proposal, and then types a target for the first citation.
fn after_typing(text: Str, target: Str) -> Text {
  var editor = Desk.new(queue_of(text))
  for _ in 0..editor.queue.entries.size { editor.confirm() }
  editor.go_to(0)
  editor.confirm_typed(target)
  summary(editor.queue)
}

test "a name before a comma or a bracket is the book that's cited" {
  text = "See Gen. 1:1. As Joel (1:3) says, and the next verse, and Jonah, ii. 1. "
    + "But John, 3 days later, left."
  expect proposed(text) == "Genesis 1:1; Joel 1:3; Joel 1:4; Jonah 2:1"
  expect wordings(text) == "Gen. 1:1|Joel (1:3)|the next verse|Jonah, ii. 1"
  expect after_typing(text, "Job 1:1") == "Job 1:1; Joel 1:3; Joel 1:4; Jonah 2:1"
}

type Style = colon | point | roman | comma | spaced_colon | wide_colon | spaced_point

const numerals = ["", "i", "ii", "iii", "iv", "v", "vi", "vii", "viii", "ix", "x"]

fn written(style: Style, chapter: Int, verse: Int) -> Text {
  match style {
    :colon => "{chapter}:{verse}"
    :point => "{chapter}.{verse}"
    :roman => "{numerals[chapter]}. {verse}"
    :comma => "{chapter}, {verse}"
    :spaced_colon => "{chapter}: {verse}"
    :wide_colon => "{chapter} : {verse}"
    :spaced_point => "{chapter}. {verse}"
  }
}

const openings = ["Gen. 1:1. As", "Gen. 1:1;", "Gen. i. 1,", "Gen. 1:1 and"]

// A citation that names its book is read whole, and means the same wherever it stands.
fn expect_cites(citation: Str, label: Str, leads: [Str] = openings) {
  for before in leads {
    text = "{before} {citation} says, ibid."
    expect proposed(text) == "Genesis 1:1; {label}; {label}"
    expect wordings(text).ends_with("|{citation}|ibid")
  }

  for typed in ["{citation}", citation.lower_ascii()] {
    if label == "nothing" {
      expect after_typing("Gen. 1:1", typed) fails desk.Refusal.missing
    } else {
      expect after_typing("Gen. 1:1", typed) == label
    }
  }
}

test "a name keeps its numbers, however they're joined and written" {
  (name, title, chapter, verse) =
    each(("Joel", "Joel", 1, 3), ("Jon.", "Jonah", 2, 1), ("1 John", "1 John", 1, 5))
  (opening, closing) = each((" ", ""), (", ", ""), (",\n", ""), (" (", ")"), (" (", ""))
  numbers = written(each(Style.all), chapter, verse)
  expect_cites("{name}{opening}{numbers}{closing}", "{title} {chapter}:{verse}")
}

test "a bracket is taken in only if it's the name's own, and closes straight after the numbers" {
  expect wordings("(Joel, 1:3) and (Joel 1:3)") == "Joel, 1:3|Joel 1:3"
  expect wordings("Joel (1:3, 5) and Joel (1:3 above)") == "Joel (1:3|5|Joel (1:3"
  expect wordings("Joel (1:3-4), 5 days later") == "Joel (1:3-4)"
  expect_cites("Joel (1:3f.)", "Joel 1:3-4")
  expect_cites("1 John (ch. 1, v. 5)", "1 John 1:5")
}

test "a lone number after a comma or a bracket doesn't cite the name" {
  expect wordings("John (3), John, iii, John (2-3) and John, 1 John 1:5") == "1 John 1:5"
  expect wordings("Of Gen. i. 1 John (3 times) says") == "Gen. i. 1"
  expect proposed("Gen. 1:1, John (v. 3), John, v. 4") == "Genesis 1:1; Genesis 1:3; Genesis 1:4"
}

test "an epistle isn't taken for the Gospel" {
  cited = [
    "I. John i. 5", "1. John 1:5", "First John 1:5", "1 St. John i. 5", "1 Joh. 1:5",
    "II. John i. 5",
  ]
  text = "See {cited.join(", then ")}."
  expect proposed(text) == "1 John 1:5; ".repeat(5) + "nothing"
  expect wordings(text) == cited.join("|")
}

test "the number of a note, or of the citation before, isn't a book's" {
  expect proposed("1. John 1:5 is plain. See Gen. i. 1. John 1:5 agrees. First, John 1:5.")
    == "John 1:5; Genesis 1:1; John 1:5; John 1:5"
}

test "a number before any name of a book means the numbered book, or nothing" {
  (spellings, label) = each(
    ("1 1. I I. First", "1 John 1:5"),
    ("2 2. II II. Second", "nothing"),
    ("3 3. III III. Third", "nothing"),
    ("4 4. IV IV. Fourth", "nothing"),
  )
  name = each("", "St. ") + each("John", "Jo.", "Joh.")
  for number in spellings.words() {
    // After "Gen. 1:1,", the "2." would be the last verse of a list.
    may_end_list = ["2.", "3.", "4."].has(number)
    expect_cites(
      "{number} {name} i. 5",
      label,
      leads: if may_end_list { openings[..2] } else { openings[..] },
    )
  }
}

test "a figure with a full stop is a note's number on any line" {
  start = each("", "  ", "\u{feff}", "Notes\n", "Notes\r\n\r\n  ")
  expect proposed("{start}1. John 1:5") == "John 1:5"
  expect proposed("{start}{each("I.", "1")} John 1:5") == "1 John 1:5"
}

test "each kind of citation keeps the number that ends it" {
  ending = each(
    "Gen. 1",
    "Gen. 1, 2",
    "Gen. 1:1-2",
    "Gen. 1:1, 2",
    "Gen. 1:1 and 2",
    "ibid. 2",
    "v. 2",
    "Jonah II",
  )
  expect proposed("Gen. 1:1; {ending}. John 1:5") == proposed("Gen. 1:1; {ending}") + "; John 1:5"
}

test "a Roman chapter keeps its verse before a name that could be a man's" {
  expect proposed("In Gen. i. 1 {each("St. John i. 5", "John (1:5)")}") == "Genesis 1:1; John 1:5"
  expect proposed("Gen. i. 1 {each("John", "Jo.", "Joh.")} 1:5") == "Genesis 1:1-5; 1 John 1:5"
}

test "a list or a range keeps its second chapter" {
  expect proposed("See John 1.1, 3.16 and 10.11. Then John i. 1, iii. 16, and the next verse.")
    == "John 1:1; John 3:16; John 10:11; John 1:1; John 3:16; John 3:17"
  expect proposed("See John i. 1f.; iii. 16, then John i. 4-ii. 2, then Jonah i.-ii.")
    == "John 1:1-2; John 3:16; John 1:4-2:2; Jonah 1:1-2:2"
}

test "v. 3 is a chapter after a semicolon in a Roman list" {
  expect proposed("See John i. 1; v. 3. Again John 1:1; v. 3. Again John i. 1, and in v. 3.")
    == "John 1:1; John 5:3; John 1:1; John 1:3; John 1:1; John 1:3"
}

// The verses of John that are supplied.
const places = [
  (1, 1),
  (1, 2),
  (1, 3),
  (1, 4),
  (1, 5),
  (2, 1),
  (2, 2),
  (3, 16),
  (3, 17),
  (5, 3),
  (10, 11),
]

const separators = ["; ", ", ", " and ", ", and ", "; and ", " & "]

type Extent = one | with_next | onward | up_to(u8)
data Item { separator: u8, first: u8, extent: Extent, omits_chapter: Bool }

// Writes a list of passages in a style, and returns it with the passages' labels.
fn write_list(style: Style, items: [Item]) -> (Text, Text) {
  var text = "John {written(style, 1, 1)}", labels = "John 1:1"
  var latest_chapter = 1, latest_style = style
  for item in items {
    separator = separators[item.separator % separators.size]
    first = item.first % places.size
    (chapter, verse) = places[first]
    may_omit = chapter == latest_chapter and not separator.starts_with(";")
    if item.omits_chapter and may_omit {
      text.add("{separator}{verse}")
    } else {
      // Elsewhere "v. 3" is a verse, so chapter 5 has to be written another way.
      may_be_v = separator == "; " and latest_style is :roman
      latest_style = if style is :roman and chapter == 5 and not may_be_v { :colon } else { style }
      text.add(separator + written(latest_style, chapter, verse))
    }

    labels.add("; John {chapter}:{verse}")
    latest_chapter = chapter
    match item.extent {
      :one => {}
      :onward => text.add("ff.")
      :with_next => if places.has((chapter, verse + 1)) {
        text.add("f.")
        labels.add("-{verse + 1}")
      }
      :up_to(distance) => {
        (last_chapter, last_verse) = places[first + distance % (places.size - first)]
        if last_chapter != chapter {
          latest_chapter = last_chapter
          latest_style = if style is :roman and last_chapter == 5 { :colon } else { style }
          text.add("-{written(latest_style, last_chapter, last_verse)}")
          labels.add("-{last_chapter}:{last_verse}")
        } else if last_verse != verse {
          text.add("–{last_verse}")
          labels.add("-{last_verse}")
        }
      }
    }
  }

  (text, labels)
}

test "any list of passages reads back, in each style" (items: List<Item>) {
  for style in [Style.colon, :point, :roman, :spaced_colon, :wide_colon, :spaced_point] {
    (text, labels) = write_list(style, items)
    expect (text, proposed("See {text}. So")) == (text, labels)
  }
}

test "whole chapters read the same in each style" {
  next = written(each(Style.colon, :point, :roman), 3, 16)
  (chapters, label) = each(("2 ii ii. II.", "2:1-2"), ("1-2 i-ii i.-ii. I.–II.", "1:1-2:2"))
  for first in chapters.words() {
    expect after_typing("Gen. 1:1", "John {first}") == "John {label}"
    for separator in separators {
      expect proposed("John {first}{separator}{next}") == "John {label}; John 3:16"
    }
  }
}

fn last_proposed(text: Str) -> Text { proposed(text).cut_last(' ').1 else "" }

test "only the latest chapter of the same list makes v. 3 a chapter" {
  roman = each(
    "John i. 1, 2",
    "John i. 1, v. 2",
    "John 1:4-ii. 2",
    "John 1:1; ii. 1f.",
    "John i.",
    "John 1:1, ch. ii",
  )
  expect last_proposed("{roman}; v. 3") == "5:3"
}

test "elsewhere v. 3 is a verse" {
  before = each(
    "John i. 1, ",
    "John i. 1; and ",
    "John i. 1-",
    "John i. - ",
    "John ii. 1, 1:1; ",
    "John i. 1. In verse 2; ",
  )
  expect last_proposed("{before}v. 3") == "1:3"
}

test "a list or a range doesn't take in the prose after it" {
  expect wordings("Ps. xxiii. – I think, Ps. XXIII. – I think") == "Ps. xxiii|Ps. XXIII"
  expect wordings("John 1:1f. And 2.5 times, in the same place, 2.5 times")
    == "John 1:1f|in the same place"
  expect wordings("John 1:1, 3. 16 men and I, 3 days later") == "John 1:1|3"
  expect proposed("John 3,16.17") == "John 3:16"
}

test "a list doesn't take in a book that isn't listed" {
  expect proposed("John 1:1, Sir. 2, 3:16") == "John 1:1; nothing; nothing"
  expect wordings("John 1:1, Lv. 3:4") == "John 1:1|Lv. 3:4"
}

test "a verse of a chapter is one back reference" {
  text = "See Jo. 1:1 and verse 2 of the next chapter, then vv. 1-2 of chapter 1."
  expect proposed(text) == "John 1:1; John 2:2; John 1:1-2"
  expect after_typing(text, "John 1:4") == "John 1:4; John 2:2; John 1:1-2"
  expect after_typing(text, "Jonah 1:1") == "Jonah 1:1; Jonah 2:2!; Jonah 1:1-2!"
  expect after_typing(text, "Joel 1:1") == "Joel 1:1; nothing!; nothing!"
}

test "any worded verses, of any chapter, are one citation" {
  (chapter, number) = each(
    ("the same chapter", 2),
    ("the previous chapter", 1),
    ("the preceding chapter", 1),
    ("the foregoing chapter", 1),
    ("the next chapter", 3),
    ("the following chapter", 3),
    ("chapter 3", 3),
    ("ch. iii", 3),
    ("chap. I", 1),
  )
  first = if number == 3 { 16 } else { 1 }
  range = "{first}-{first + 1}"
  (verses, label) = each(
    ("verse {first}", "John {number}:{first}"),
    ("v. {first}", "John {number}:{first}"),
    ("ibid., v. {first}", "John {number}:{first}"),
    ("vv. {range}", "John {number}:{range}"),
    ("verses {first}f.", "John {number}:{range}"),
    ("vv. {first}-99", "nothing"),
  )
  for before in ["John 2:1-2 and", "John ii. 1-2;", "John 2,"] {
    text = "{before} {verses} of {chapter}, 3 days later"
    expect proposed(text) == "John 2:1-2; {label}"
    expect wordings(text).ends_with("|{verses} of {chapter}")
  }
}

test "a verse is joined only to a single chapter" {
  expect wordings("verse 1 of chapter 2, verse 16 of chapter 3")
    == "verse 1 of chapter 2|verse 16 of chapter 3"
  rest = each("chapters 1-2", "chapter 2:1", "the same passage", "Joel 1:2", "Jonah 1-2")
  expect wordings("verse 2 of {rest}") == "verse 2|{rest}"
}

test "a book after a chapter's number is the book that's cited" {
  text = "See John 1:1. In chapter 2 of Jonah he prays, and verse 2 gives his words."
  expect proposed(text) == "John 1:1; Jonah 2:1-2; Jonah 2:2"
  expect wordings(text) == "John 1:1|chapter 2 of Jonah|verse 2"
  expect after_typing(text, "Genesis 1:1") == "Genesis 1:1; Jonah 2:1-2; Jonah 2:2"
}

test "a book and a chapter after a verse are the ones that are cited" {
  text = "See John 1:1. David is fearless in verse 4 of Psalm 23, and fed in the next verse."
  expect proposed(text) == "John 1:1; Psalms 23:4; Psalms 23:5"
  expect wordings(text) == "John 1:1|verse 4 of Psalm 23|the next verse"
  expect after_typing(text, "verse 4 of Psalm 23") == "Psalms 23:4; Psalms 23:4; Psalms 23:5"
}

test "a book may come last in several ways" {
  cited = [
    "vv. 1-2 of Jonah ii.",
    "verse 2 of chapter 2 of St. John",
    "chapter 1, verse 2 of the book of Job",
    "ch. 1:5 of I. John",
  ]
  expect proposed("See Gen. 1:1, then {cited.join(", then ")}.")
    == "Genesis 1:1; Jonah 2:1-2; John 2:2; Job 1:2; 1 John 1:5"
}

test "an ambiguous name that comes last offers each of its books" {
  text = "In chapter 1 of Jo. we read it, and in verse 3 again."
  queue = queue_of(text)
  expect proposed(text) == "John 1:1-5; John 1:3"
  expect queue.candidates(0).map(offered => queue.work.texts.label(offered.target))
    == ["John 1:1-5", "Joel 1:1-5", "Jonah 1:1-17", "Job 1:1-2"]
  expect after_typing(text, "Joel 1:1-5") == "Joel 1:1-5; Joel 1:3!"
}

test "a chapter that its book lacks isn't looked for in the book before" {
  expect proposed("See John 1:1, then chapter 3 of Jonah, and ibid.")
    == "John 1:1; nothing; nothing"
}

test "a chapter that wasn't supplied isn't taken for a verse" {
  expect proposed("Joel 1:1, then chapter 2 of Jo.") == "Joel 1:1; John 2:1-2"
  expect proposed("Joel 1:1, and in chapter 3") == "Joel 1:1; nothing"
  expect after_typing("John 1:1", "chapter 3 of Genesis") fails desk.Refusal.missing
  expect proposed("Jude 21, and Jude 2-21") == "Jude 1:21; Jude 1:2-21"
}

test "whatever is written as chapters is offered as just those chapters, or not at all" {
  (supplied, first, more) = (each(1..=3), each(1..=3), each(0, 1))
  var texts = Library.new()
  for chapter in 1..=supplied {
    for verse in 1..=4 { texts.add_texts("Odes {chapter}:{verse}\t") }
  }

  last = first + more
  arabic: Text = if more == 0 { "{first}" } else { "{first}-{last}" }
  roman: Text = if more == 0 { numerals[first] } else { "{numerals[first]}.-{numerals[last]}" }
  expected: Text = if last > supplied {
    ""
  } else if more == 0 {
    "Odes {first}:1-4"
  } else {
    "Odes {first}:1-{last}:4"
  }

  var forms: List<Text> = ["Odes {roman}"]
  for form in ["Odes, chapter #", "Odes ch. #", "chapters # of Odes", "chap. #", "ibid., ch. #"] {
    forms.append([form.replace("#", arabic), form.replace("#", roman)])
  }

  for form in forms {
    work = Commentary.new("Odes 1:1, then {form}", texts, abbreviations.parse("", texts))
    offered = Review.new(Frozen.of(work)).candidates(1).map(choice => texts.label(choice.target))
    expect "{form}: {offered.join("; ")}" == "{form}: {expected}"
  }
}

test "a name isn't joined if it lacks a chapter, isn't known or has numbers of its own" {
  text = "See Gen. 1:1. He speaks in verse 3 of John, in chapter 1 of Adam, "
    + "and in verse 4 of John 3:16."
  expect proposed(text) == "Genesis 1:1; Genesis 1:3; Genesis 1:1-5; Genesis 1:4; John 3:16"
}

// Each has a chapter and a verse that one of its books has, unless it wasn't supplied.
const cited_names: List<(Text, Int, Int)> = [
  ("John", 1, 1),
  ("John", 5, 3),
  ("John", 10, 11),
  ("Jon.", 2, 1),
  ("Jo.", 1, 2),
  ("Jo.", 2, 1),
  ("Job", 2, 1),
  ("Jud.", 1, 2),
  ("Ecclus.", 1, 1),
  ("1 Jo.", 1, 5),
  ("I. John", 1, 5),
  ("First John", 1, 5),
  ("1 St. John", 1, 5),
  ("2 Joh.", 1, 5),
]

const titles = [
  "", "the book of ", "the Book of ", "the gospel of ", "the Gospel of St. ", "St. ", "St ",
]

type Order = chapter | chapters | numbers | chapter_first | verse_first | verse_of_name
type Figures = arabic | small | stopped | capital

data Cited { name: u8, title: u8, order: Order, figures: Figures, range: u8, joiner: u8 }

// Writes one citation twice, with its name first and with its name last.
fn both_ways(cited: Cited) -> (Text, Text) {
  (name, number, verse) = cited_names[cited.name % cited_names.size]
  book = "{titles[cited.title % titles.size]}{name}"
  chapter: Text = match cited.figures {
    :arabic => "{number}"
    :small => numerals[number]
    :stopped => "{numerals[number]}."
    :capital => numerals[number].upper_ascii()
  }

  ranges = ["{verse}", "{verse}-{verse + 1}", "{verse}f.", "{verse}ff."]
  verses = ranges[cited.range % ranges.size]
  first = "{name} {number}:{verses}"
  match cited.order {
    :chapter => ("{name}, chapter {number}", "chapter {chapter} of {book}")
    :chapters => ("{name}, chs. 1-{number}", "chs. 1-{number} of {book}")
    :numbers => (first, "ch. {chapter.trim_suffix(".")}:{verses} of {book}")
    :chapter_first => (first, "chapter {chapter.trim_suffix(".")}, verse {verses} of {book}")
    :verse_first => (first, "verse {verses} of chapter {chapter} of {book}")
    :verse_of_name => (first, "v. {verses} of {book} {chapter}")
  }
}

// What's offered for each citation, and what each choice would follow.
fn offers(text: Str) -> List<List<ranking.Candidate>> {
  queue = queue_of(text)
  List.filled_by(queue.entries.size, at => queue.candidates(at))
}

// What stands between two citations, and the back reference in it.
const joiners = [
  (", ", ""),
  ("; ", ""),
  (" and ", ""),
  (".\n", ""),
  (" (", ""),
  (", ibid., ", "ibid"),
  (", and verse 2 again, ", "verse 2"),
  (". So says David. ", ""),
]

test "the same passages are offered whether the book comes first or last" (drawn: List<Cited>) {
  var name_first = "Gen. 1:1", name_last = "Gen. 1:1", expected = "Gen. 1:1"
  for cited in drawn {
    (first, last) = both_ways(cited)
    (joiner, between) = joiners[cited.joiner % joiners.size]
    name_first.add(" then {between} then {first}")
    name_last.add(joiner + last)
    if not between.is_empty() { expected.add("|{between}") }
    expected.add("|{last.trim_suffix(".")}")
  }

  expect (name_last, wordings(name_last)) == (name_last, expected)
  expect offers(name_last) == offers(name_first)
}

test "a typed target means the same whether the book comes first or last" (cited: Cited) {
  (first, last) = both_ways(cited)
  names = queue_of("").work.names
  meant = citations.parse(first, names)
  expect meant is not none
  for typed in [last, last.lower_ascii()] {
    expect (typed, citations.parse(typed, names)) == (typed, meant)
  }
}

test "a name that begins a citation of its own is left to it" {
  own = each("John 3:16", "Jo. 3, 16", "John iii. 16", "John 1-2", "John, ch. 2", "John (2:1)")
  before = each("verse 2", "chapter 1", "verse 2 of chapter 1", "chapter 1, verse 2")
  expect wordings("{before} of {own}") == "{before}|{own}"
  expect wordings("chapter 1 of Psalm 23") == "chapter 1|Psalm 23"
  expect wordings("verse 1 of Psalm 23, verse 4 of John 3:16")
    == "verse 1|Psalm 23, verse 4|John 3:16"
}

test "a book that comes last doesn't take in the prose around it" {
  rest = each(" I find", " I'm sure", ".\n4. A note")
  expect wordings("In verse 3 of John{rest}") == "verse 3"
  expect wordings("See ch. ii. Of Jonah little is known") == "ch. ii"
  expect wordings("See v. 3f. Of Psalm 23 little is known") == "v. 3f|Psalm 23"
  expect wordings("chapter 1 of job, the next chapter of Job") == "chapter 1|the next chapter"
  expect wordings("ch. 2:1 of Jonah, 2 days, v. 4 of Psalm 23 and 2 more")
    == "ch. 2:1 of Jonah|v. 4 of Psalm 23"
}

test "a name with no chapter doesn't take a letter from the next citation" {
  next = each("I. John 1:5", "I John 1:5", "V. 4 of Psalm 23")
  expect wordings("So says verse 3 of John. {next}") == "verse 3|{next}"
}

test "a list may go on to another chapter of a book that came last" {
  expect proposed("v. 1 of John i.; v. 3 and 3:16") == "John 1:1; John 5:3; John 3:16"
}

test "a book that comes last may be typed, but a back reference may not" {
  expect after_typing("Gen. 1:1", "chapter 3 of Jonah") fails desk.Refusal.missing
  expect after_typing("Gen. 1:1", "chapter 1 of Jo.") fails desk.Refusal.ambiguous
  typed = each("verse 2 of chapter 1", "verse 3 of John", "verse 4 of John 3:16")
  expect after_typing("Gen. 1:1", typed) fails desk.Refusal.unreadable
}

test "listed verses share the chapter after them" {
  expect proposed("See John 1:1, then verses 1 and 2 of chapter 2")
    == "John 1:1; John 2:1; John 2:2"

  text = "See John 1:1 and verses 1 and 2 of the next chapter."
  expect proposed(text) == "John 1:1; John 2:1; John 2:2"
  expect wordings(text) == "John 1:1|verses 1|2 of the next chapter"
  expect after_typing(text, "John 1:4") == "John 1:4; John 2:1; John 2:2"
  expect after_typing(text, "Jonah 1:1") == "Jonah 1:1; Jonah 2:1!; Jonah 2:2!"
}

test "the first listed verse names the book, and the others follow it" {
  var editor = Desk.new(queue_of("See John 1:1, then verses 1, 3 and 5-6 of Psalm 22."))
  expect summary(editor.queue) == "John 1:1?; Psalms 22:1?; nothing?; nothing?"
  editor.go_to(1)
  editor.confirm_typed("Psalms 23:1")
  expect summary(editor.queue) == "John 1:1?; Psalms 23:1; Psalms 23:3?; Psalms 23:5-6?"
  for _ in 0..3 { editor.confirm() }
  editor.go_to(0)
  editor.confirm_typed("Genesis 1:1")
  expect summary(editor.queue) == "Genesis 1:1; Psalms 23:1; Psalms 23:3; Psalms 23:5-6"
}

// Each comes after John 2, and has the chapter that it means there.
const shared_chapters: List<(Text, Text)> = [
  ("the same chapter", "John 2"),
  ("the previous chapter", "John 1"),
  ("the next chapter", "John 3"),
  ("chapter 1", "John 1"),
  ("ch. i", "John 1"),
  ("Psalm 23", "Psalms 23"),
  ("the book of Joel i", "Joel 1"),
  ("chapter 23 of Psalms", "Psalms 23"),
  ("ch. i. of St. John", "John 1"),
]

const verse_joiners = [", ", ",", " and ", ", and ", " & ", ",\n"]

type Verse = Int where 1 <= it <= 5
data Listed { joiner: u8, verse: Verse, extent: u8 }

// As it's written, and without "f." or "ff.".
fn Listed.spellings(self) -> (Text, Text) {
  (one, two) = ("{@verse}", "{@verse}-{@verse + 1}")
  match @extent % 4 {
    0 => (one, one)
    1 => (two, two)
    2 => ("{one}f.", two)
    else => ("{one}ff.", one)
  }
}

test "any list of verses means the same before its chapter as after it" (
  first: Listed,
  later: List<Listed>,
  chapter: u8,
  lead: u8,
) {
  (wording, meant) = shared_chapters[chapter % shared_chapters.size]
  var chapter_last = "vv. {first.spellings().0}", chapter_first = "{meant}:{first.spellings().1}"
  var expected = chapter_last
  for item in later {
    (spelled, plain) = item.spellings()
    chapter_last.add(verse_joiners[item.joiner % verse_joiners.size] + spelled)
    chapter_first.add(", {plain}")
    expected = "{expected.trim_suffix(".")}|{spelled}"
  }

  leads = ["John 2:1-2 and", "John 2,", "John ii. 1f.;", "chapter 2 of John,", "v. 1f. of John 2,"]
  text = "{leads[lead % leads.size]} {chapter_last} of {wording} and 3 more, ibid."
  expect (text, proposed(text)) == (text, proposed("John 2; {chapter_first}; ibid."))
  expect wordings(text).ends_with("|{expected} of {wording}|ibid")

  // The same again, with the very same spelling of the list in both orders.
  reordered = "John 2; {meant}:{chapter_last.trim_prefix("vv. ")}; ibid."
  expect (reordered, proposed(reordered)) == (reordered, proposed(text))
}

test "a list of verses goes on after the period of f." {
  expect proposed("Ps. 23:1f., 4, and the next verse") == "Psalms 23:1-2; Psalms 23:4; Psalms 23:5"
  expect wordings("Ps. 23:1f. And 4 more. Joel (1:3f.), 5 days") == "Ps. 23:1f|Joel (1:3f.)"
}

test "an ibid. stays with the first listed verse, unless that names its book" {
  text = "John 1:1, ibid., vv. 1 and 2 of {each("chapter 2", "the next chapter")}"
  expect proposed(text) == "John 1:1; John 2:1; John 2:2"
  expect wordings(text).starts_with("John 1:1|ibid., vv. 1|2 of ")
  expect wordings("ibid., vv. 1 and 2 of Jonah 2") == "ibid|vv. 1|2 of Jonah 2"
}

test "verses share only a single chapter that comes straight after their list" {
  rest = each("chapters 1-2", "John 3:16", "Jonah 1-2", "the same passage")
  expect wordings("verses 1 and 2 of {rest}") == "verses 1|2|{rest}"
  expect wordings("verses 1 and 2 of John") == "verses 1|2"
  expect wordings("verses 1 and 2, of chapter 2") == "verses 1|2|chapter 2"
  expect wordings("verses 1; 2 of chapter 2") == "verses 1|chapter 2"
  expect wordings("verses 1, 2:1 of chapter 2") == "verses 1|2:1|chapter 2"
  expect wordings("John 1:1, 2 of chapter 2") == "John 1:1|2|chapter 2"
  expect proposed("John 1:1, verse 3 and verse 2 of chapter 2") == "John 1:1; John 1:3; John 2:2"
}

test "the First Epistle of John isn't the Gospel" {
  expect proposed("See the First Epistle of John 1:5.") == "1 John 1:5"
  expect proposed("See Gen. 1:1 and chapter 1, verse 5 of the first epistle of St. John.")
    == "Genesis 1:1; 1 John 1:5"
  expect proposed("See the Second Epistle of John 1:5.") == "nothing"
}

const ordinals = ["First", "Second", "Third", "Fourth"]

// A # is the book, with "the" if it needs one.
const book_forms = [
  "# 1:5",
  "# i. 5",
  "#, chapter 1",
  "# (1:5)",
  "chapter 1, verse 5 of #",
  "verse 5 of # 1",
  "vv. 5, 5 of chapter 1 of #",
]

data LongTitle { number: u8, noun: u8, link: u8, name: u8, capitals: u8, form: u8 }

test "a numbered book means the same with its title in full" (drawn: LongTitle) {
  number = drawn.number % 4
  noun = ["Epistle", "Letter", "Book"][drawn.noun % 3]
  link = ["of", "to", "to the"][drawn.link % 3]
  name = ["John", "Jo.", "Joh.", "St. John", "St John", "Joel"][drawn.name % 6]
  words = "the {ordinals[number]} {noun} {link}"
  spelled = [words, words.lower_ascii(), words.upper_ascii()][drawn.capitals % 3]
  form = book_forms[drawn.form % book_forms.size]
  (long, short) = (form.replace("#", "{spelled} {name}"), form.replace("#", "{number + 1} {name}"))
  expect (long, offers("Gen. 1:1; {long}; ibid.")) == (long, offers("Gen. 1:1; {short}; ibid."))

  names = queue_of("").work.names
  expect (long, citations.parse(long.lower_ascii(), names)) == (long, citations.parse(short, names))
}

test "the number of an unlisted book isn't a verse of the list before it" {
  text = "See John 1:1, 2 Cor. 5:17."
  expect wordings(text) == "John 1:1|2 Cor. 5:17"
  expect proposed(text) == "John 1:1; nothing"
}

test "a figure goes with an unlisted name wherever it would go with a listed one" {
  before = each(
    "See ",
    "John 1:1, ",
    "John 1:1 and ",
    "John 1:1f., ",
    "John 1:1; ",
    "verse 1 & ",
    "Ps. 23, ",
    "Gen. i. ",
    "Gen. 1:1, ibid., ",
    "John 1:",
    "John 1:1-",
    "verse ",
  )
  for figure in 1..=4 {
    for rest in ["#. 5:17", "# 5:17", "#. v. 17", "#. 5, 17", "#. 5:17, 18"] {
      text = "{before}{figure} {rest}"
      expect wordings(text.replace("#", "Cor"))
        == wordings(text.replace("#", "Joh")).replace("Joh ", "Cor ").replace("Joh.", "Cor.")
    }
  }
}

test "a list keeps a figure that no unlisted name takes" {
  (figure, rest) = each(
    ("5", " Cor. 5:17"),
    ("2", ". Cor. 5:17"),
    ("2", " Cor. says"),
    ("2", " Joel 1:3"),
    ("2", " Cf. 3:16"),
    ("2", " Ibid. 3:16"),
    ("2", " Chap. 3:16"),
  )
  expect wordings("John 1:1, {figure}{rest}").split('|').get(1) == figure
}

// Each name depends on the next. One that loses its verse to it isn't queued.
test "a run of unlisted books may be of any length" {
  expect citations.find("Cor. i. 1 ".repeat(10_000), queue_of("").work.names).size == 5000
}

test "to, through and an em dash join a range" {
  expect proposed("See Gen. 1:1 and verses 2 to 4 of Psalm 23, and the next verse.")
    == "Genesis 1:1; Psalms 23:2-4; Psalms 23:5"
  expect proposed("See {each("John 1:1—3", "John i. 1 through 3")} and the next verse.")
    == "John 1:1-3; John 1:4"
  expect proposed("Compare John 1:1 to 1 John 1:5.") == "John 1:1; 1 John 1:5"
  expect proposed("He read John 3:16 to 12 men.") == "John 3:16"
}

const range_joiners = [" to ", " through ", "\nto ", "—"]

// Each # joins a range, wherever a hyphen can.
const range_forms = [
  "John 1:1#3",
  "John 1.1#1",
  "John 1, 1#3",
  "John i. 1b#3",
  "John 1:4#2:2",
  "John 1.4#2.2",
  "John i. 4#ii. 2",
  "John 1:1#1:3",
  "John 1#2",
  "John i#ii",
  "John I.#II.",
  "John (1:1#3)",
  "John, chapter 1, verses 2#4",
  "John 1:1, 2#3 and 4#2:1",
  "John 1:1; 3:16#17",
  "John 2:1, ibid. 1#2",
  "John 1:1. In verses 4#2:2",
  "Gen. 1:1#3. John 1:5",
  "chs. 1#2 of Jonah",
  "chapter 2, verses 1#2 of Jonah",
  "vv. 1#2, 4#5 of Psalm 23",
  "vv. 1#2 of the next chapter",
  "Sir. 24:3#5",
]

test "any range means what it does with a hyphen" {
  joiner = each(range_joiners)
  for form in range_forms {
    (text, hyphened) = (form.replace("#", joiner), form.replace("#", "-"))
    expect (text, offers("Jo. 1:1; {text}, ibid.")) == (text, offers("Jo. 1:1; {hyphened}, ibid."))
    expect wordings(text).replace(joiner, "-") == wordings(hyphened)
  }
}

// Each # is before numbers that run backwards, or a numbered book.
const unjoined_forms = [
  "John 3:16#12 men",
  "John 3:16#1:17",
  "John 3:1#2:2",
  "John 3.1#2.2",
  "John 3:17#3:16",
  "John iii. 16#ii. 1",
  "John 3#2",
  "John 3#2:1",
  "John iii.#ii.",
  "John 3:16, 17#2:1",
  "John 3:16. Compare verse 17#2:1",
  "John 3:16, ibid. 17#2:1",
  "verse 17#1:1",
  "verses 4#2 of Psalm 23",
  "John 1:1#1 John 1:5",
  "John 1:1#1. John 1:5",
  "John 1:1#2 Joh.",
  "John 1:1#2 Cor. 5:17",
  "John 1:1#Lv. 3:4",
  "John 1#3 St. John 1:5",
  "John i.#II John 1:5",
]

test "only a hyphen joins numbers that run backwards, or takes a book's number" {
  joiner = each(range_joiners)
  for form in unjoined_forms {
    (text, apart) = (form.replace("#", joiner), form.replace("#", " unto "))
    expect (text, wordings(text), offers(text)) == (text, wordings(apart), offers(apart))
  }
}

test "an em dash with a space, or a To that begins a sentence, joins nothing" {
  expect wordings("John 1:1{each(" —", "— ", " — ", "—\n")}3 men") == "John 1:1"
  expect wordings("John i. To ii. we come later") == "John i"
}

test "a range may run from a whole chapter to a verse" {
  expect proposed("See John 1-2:1 and the next verse.") == "John 1:1-2:1; John 2:2"
}

test "any range from a whole chapter begins at that chapter's first supplied verse" {
  (style, joiner) = (each(Style.colon, :point, :roman), each("-", "—", " to "))
  form = each("John #", "John, chapters #", "John (#)", "chs. # of John")
  for first in [1, 3] {
    (_, first_verse) = places.first_where(place => place.0 == first) else panic("it's supplied")
    for (chapter, verse) in places {
      // In a range, "v. 3" is a verse.
      if chapter < first or (chapter == 5 and style is :roman) { continue }
      opening: Text = if style is :roman { "{numerals[first]}." } else { "{first}" }
      cited = form.replace("#", "{opening}{joiner}{written(style, chapter, verse)}")
      in_full = "John {first}:{first_verse}-{chapter}:{verse}"
      expect (cited, proposed("Gen. 1:1; {cited}")) == (cited, proposed("Gen. 1:1; {in_full}"))
      expect wordings(cited) == cited
      expect after_typing("Gen. 1:1", cited) == proposed(in_full)
    }
  }
}

test "a range from a whole chapter is like others that end at a verse" {
  expect proposed("John 1-2:1, 2") == "John 1:1-2:1; John 2:2"
  expect proposed("John 2:2, chs. 1-2:1") == "John 2:2; John 1:1-2:1"
  expect proposed(each("John 4-10:11", "John 1-2:9", "John 2-1:1", "Sir. 1-2:1")) == "nothing"
  expect wordings("Gen. 1:1, 2 John (1-2:1)") == "Gen. 1:1|2 John (1-2:1)"
}

test "verse 3:16 isn't verse 3" {
  expect proposed("See John 1:1 and verse 3:16.") == "John 1:1; John 3:16"
}

// A # is where the word may stand.
const full_verse_forms = [
  "John 1:1 and #3:16",
  "John 1:1. See #3:16-17, and #1:4 to 2:1",
  "John 1:1, #3:16, 17",
  "John i. 1; #3:16",
  "John 1, #3:16",
  "John 1:1, ch. 2, #3:16",
  "John 1:1, ibid., #3:16",
  "Gen. 1:1; John #3:16",
  "Gen. 1:1; John, #3:16",
  "Gen. 1:1; John (#3:16)",
  "Gen. 1:1, 2 John, #1:5",
  "Gen. 1:1, 2 John (#1:5)",
]

test "a chapter and a verse mean the same after a word for verse" {
  word = each("verse ", "verses ", "v. ", "vv. ", "ver. ", "vs ")
  for form in full_verse_forms {
    text = form.replace("#", word)
    expect (text, offers("{text}; ibid.")) == (text, offers("{form.replace("#", "")}; ibid."))
  }

  expect offers("Gen. 1:1; {word}3:16 of John") == offers("Gen. 1:1; John, {word}3:16")
}

test "a verse takes a chapter only before a colon, and only from its own sentence" {
  expect proposed("John 1:1, verse 3{each(": 16 men", " :16", ".16")}") == "John 1:1; John 1:3"
  expect wordings("chapter 1 of Jonah. Verse 2:1 tells of God. Verse 2:2")
    == "chapter 1 of Jonah|Verse 2:1|Verse 2:2"
}

test "each chapter of a list is cited, in the list's book" {
  cited = each("chapters 1 and 2 of Jonah", "chs. 1, 2 of Jonah", "Jonah, chapters 1 and 2")
  text = "See Gen. 1:1 and {cited}."
  expect proposed(text) == "Genesis 1:1; Jonah 1:1-17; Jonah 2:1-2"

  var editor = Desk.new(queue_of(text))
  for _ in 0..3 { editor.confirm() }
  editor.go_to(1)
  editor.confirm_typed("John 1:1-5")
  expect summary(editor.queue) == "Genesis 1:1; John 1:1-5; John 2:1-2!"
}

// The chapters of John that are supplied.
const john_chapters = [1, 2, 3, 5, 10]

// A # is the list. Each comes after John 1:1, or names its book.
const chapter_list_forms = [
  "John 1:1 and chapters #",
  "John 1:1; ibid., chs. #",
  "Gen. 1:1; John, chapters #",
  "Gen. 1:1; John chs. #",
  "Gen. 1:1; John (chapters #)",
  "Gen. 1:1 and chapters # of John",
  "Gen. 1:1, Chs. # of the Gospel of St. John",
]

data Chapters { joiner: u8, first: u8, more: u8 }

fn Chapters.spelled(self, figures: Figures) -> Text {
  first = @first % john_chapters.size
  last = first + @more % (john_chapters.size - first)
  ends = [john_chapters[first], john_chapters[last]].map(chapter => match figures {
    :arabic => "{chapter}"
    :small => "{numerals[chapter]}"
    :stopped => "{numerals[chapter]}."
    :capital => numerals[chapter].upper_ascii()
  })

  if first == last {
    ends[0]
  } else {
    ends.join(if @more < 128 { "-" } else { " to " })
  }
}

test "any list of chapters gives each of them whole, wherever its book is" (
  first: Chapters,
  second: Chapters,
  later: List<Chapters>,
  figures: Figures,
) {
  var list = first.spelled(figures), apart = "John, ch. {first.spelled(:arabic)}"
  for item in [second] + later {
    list.add(verse_joiners[item.joiner % verse_joiners.size] + item.spelled(figures))
    apart.add(", then John, ch. {item.spelled(:arabic)}")
  }

  expected = proposed("{apart}; ibid.")
  for form in chapter_list_forms {
    text = "{form.replace("#", list)}; ibid."
    expect (text, proposed(text).cut_text("; ").1) == (text, some(expected[..]))
  }
}

test "only the plural makes a list of chapters" {
  expect proposed(each("John, chapter 1, 2", "ch. 1, 2 of John", "John 1, 2")) == "John 1:2"
  expect wordings("chapter 1 and 2 of Jonah") == "chapter 1"
  expect proposed("Jonah, chs. 1:1, 2") == "Jonah 1:1; Jonah 1:2"
}

test "a list of chapters doesn't take in what follows it" {
  next = each("3:16", "verse 3", "1 John 1:5", "1. John 1:5", "2 Cor. 5:17", "3 John (chs. 1-2)")
  expect wordings("chapters 1 and 2, {next}") == "chapters 1|2|{next}"
  expect wordings("chs. i, ii, {each("iii. 16", "v. 3")}").split('|').count() == 3
  expect wordings("In chapters 1 and 2 John says") == "chapters 1|2"
  expect wordings("chapters II and I think, chapters 2 and I") == "chapters II|chapters 2"
  expect wordings("chapters 1 and 2 of Jonah, 3 days later") == "chapters 1|2 of Jonah"
  expect wordings("verse 2 of chapters 1 and 2") == "verse 2|chapters 1|2"
}

test "a chapter's listed verses are in the book after them" {
  expect proposed("See John 1:1 and chapter 2, verses 1 and 2 of Jonah.")
    == "John 1:1; Jonah 2:1; Jonah 2:2"
}

// A # is a list of verses.
const chapter_openings = [
  "chapter 1, verses #",
  "ch. i, vv. #",
  "ch. 1:#",
  "chap. i. #",
  "chapter 1, #",
  "verses 1:#",
]

test "any list of a chapter's verses means the same before its book as after it" (
  first: Listed,
  later: List<Listed>,
  name: u8,
) {
  var list = first.spellings().0
  for item in later {
    list.add(verse_joiners[item.joiner % verse_joiners.size] + item.spellings().0)
  }

  book = ["John", "Jo.", "Joel", "1 John", "the First Epistle of John"][name % 5]
  for opening in chapter_openings {
    cited = opening.replace("#", list)
    (text, reordered) = ("Gen. 1:1; {cited} of {book}", "Gen. 1:1; {book}, {cited}")
    expect (text, offers("{text}; v. 3; ibid.")) == (text, offers("{reordered}; v. 3; ibid."))
    expect wordings("{text}, 3 days later").ends_with(" of {book.trim_suffix(".")}")
  }
}

test "a quotation between two citations goes to the first, if it's of that one's passage" {
  expect proposed(
    "Gen. 1:3, “Let there be light;” John 1:1, “In the beginning was the Word;” "
      + "Ps. 23:1, “The Lord is my shepherd.”"
  ) == "Genesis 1:3; John 1:1; Psalms 23:1"
  expect proposed(
    "Gen. 1:3 says, “Let there be light,” and John 1:1 says, “In the beginning was the Word.”"
  ) == "Genesis 1:3; John 1:1"
  expect proposed(
    "See John 1:5. Verse 1, “In the beginning was the Word;” verse 3, “All things were made by him.”"
  ) == "John 1:5; John 1:1; John 1:3"
  expect proposed("Jo. 1:3, “Tell ye your children of it;” Gen. 1:1.") == "Joel 1:3; Genesis 1:1"
}

test "any other quotation goes to a bracket straight after it, or else to the closer citation" {
  expect proposed("Compare Gen. 1:1 with “Tell ye your children of it” (Jo. 1:3).")
    == "Genesis 1:1; Joel 1:3"
  expect proposed("“Let there be light” Gen. 1:3 “In the beginning was the Word” John 1:1")
    == "Genesis 1:3; John 1:1"
  expect proposed("“Let there be light” (Gen. 1:4).") == "Genesis 1:3"
}

// Each has a book, a chapter, a verse and some of its words. Several have words in common.
const sayings: List<(Text, Int, Int, Text)> = [
  ("Genesis", 1, 1, "In the beginning God created the heaven"),
  ("Genesis", 1, 3, "Let there be light"),
  ("John", 1, 1, "In the beginning was the Word"),
  ("John", 1, 4, "the life was the light of men"),
  ("John", 1, 5, "the light shineth in darkness"),
  ("John", 3, 16, "God so loved the world"),
  ("Psalms", 23, 2, "He maketh me to lie down"),
]

// A # is a citation, and a ~ its quotation.
const quoting_forms = [
  "#, “~;” ", "# says, “~,” and ", "#: “~.”\n", "# “~” ", "“~” (#), ", "“~” [cf. #] ",
]

data Quoting { saying: u8, form: u8, is_short: Bool }

test "citations that each quote their own verse are proposed as written, in any order" (
  drawn: List<Quoting>,
) {
  var text = "", labels = List<Text>(), latest: Size? = none
  for item in drawn {
    index = item.saying % sayings.size
    (book, chapter, verse, words) = sayings[index]
    cited: Text = match latest.map(at => sayings[at]) {
      some(before) if item.is_short and (before.0, before.1) == (book, chapter) => if before.2 + 1
          == verse {
        "the next verse"
      } else {
        "verse {verse}"
      }
      else => "{book} {chapter}:{verse}"
    }

    text.add(quoting_forms[item.form % quoting_forms.size].replace("#", cited).replace("~", words))
    labels.push("{book} {chapter}:{verse}")
    latest = index
  }

  expect (text, proposed(text)) == (text, labels.join("; "))
}

test "spaced numbers are read as the first chapter and verse are" {
  expect proposed(each("See John 1: 3, 2: 1.", "See John 1 : 3 and 2 : 1.")) == "John 1:3; John 2:1"
  expect proposed(each("See John 1: 1-3: 16.", "See John 1. 1-3. 16.")) == "John 1:1-3:16"
  expect proposed("See John 1:1-3. 16 men came.") == "John 1:1-3"
  expect proposed("See John 1:3, 4: 2 things follow.") == "John 1:3; John 1:4"
}

const colon_forms = [
  "John 1:1, 3, 4-2:1; 3:16f., 10:11",
  "John 1:1 to 3:16",
  "John iii:16, 1:1",
  "John (1:1-2:1)",
  "John (1:3), 2:1",
  "John, 1:3 and 2:1",
  "2 John (1:5, 2:1)",
  "John 1-2:1, 3:16",
  "Ps. 22, 23:1",
  "Ps. 22 and 23:1, 4",
  "Jonah, chs. 1, 2:1",
  "ch. 1:17-2:1 of Jonah",
  "John 1:1, ibid. 4-2:1",
  "John 1:1. See vv. 4-2:2, 3:16",
  "John 2. Ibid. 1:3, 2:1",
  "John 2. See 1:1-2:1",
  "John 2. See 1:3; 2:1",
  "John 2. See verses 1:3 and 2:1",
  "John 1:1, Lv. 3:4",
  "John 1:1 to Lv. 3:4",
  "John 1:1, 2 Cor. 5:17",
  "John 1:1, Romans 1:3, 2:1",
  "John 1:1, Sir. 2, 3:16",
]

test "any list or range means the same with spaced colons" {
  colon = each(": ", " : ", ":\n", "\u{a0}: ")
  for form in colon_forms {
    text = form.replace(":", colon)
    expect (text, proposed("Gen. 1:1, {text}; ibid."))
      == (text, proposed("Gen. 1:1, {form}; ibid."))
    expect wordings(text).replace(colon, ":") == wordings(form)
  }
}

test "a list takes no other spacing than that of its first chapter and verse" {
  expect wordings("John 1:3, 4 : 2 things. John 1:3; 2 : 1") == "John 1:3|4|John 1:3"
  for first in ["John 1: 1-3", "John i. 1-3", "John 1, 1-3"] {
    expect wordings("{first}. 16 men came") == first
  }

  expect proposed("Joel 1: 1, John 1:3, 4: 2 things") == "Joel 1:1; John 1:3; John 1:4"
  expect proposed("John 1: 3, 2:1-3 : 16, 10: 11") == "John 1:3; John 2:1-3:16; John 10:11"
}

test "spaced numbers don't take in a book's number, a note's, or prose" {
  expect wordings("John 1: 1-3: 1 John 1: 5") == "John 1: 1-3|1 John 1: 5"
  expect wordings("John 1. 1, 3.\n2. A note") == "John 1. 1|3"
  expect wordings("Verses 1-3: 2 things, and verse 4: 5,000 men. In 1611: 47 men")
    == "Verses 1-3|verse 4"
}

test "a named book or chapter isn't passed over" {
  expect proposed("See Gen. 1:1. Read John, chapter I, and above all verse 3.")
    == "Genesis 1:1; John 1:1-5; John 1:3"
  expect proposed("See John 3:16. In this chapter I find verse 17 hard.") == "John 3:16; John 3:17"
  expect proposed("See John 1:1 and Jonah (chapter 2).") == "John 1:1; Jonah 2:1-2"
  expect proposed("See John 1:1. He then cites 2:1 of Jonah.") == "John 1:1; Jonah 2:1"
  expect proposed("See John 1:1 and chapter 2 of Jonah. Chapter 1 tells more.")
    == "John 1:1; Jonah 2:1-2; Jonah 1:1-17"
  expect proposed("See John 1:1 and verse 21 of Jude.") == "John 1:1; Jude 1:21"
}

test "a heading gives its chapter to the verses under it" {
  expect proposed("See John 3:16.\n\nCHAPTER I{each(".", "")}\n\nVerse 2 says so.")
    == "John 3:16; John 1:1-5; John 1:2"
}

// A ~ is a book, and a # a chapter.
const named_forms = [
  "~, chapter #",
  "~ ch. #",
  "~ (chapter #)",
  "~ (chap. #, verse 1)",
  "chapter # of ~",
  "#:1 of ~",
  "#: 1 of ~",
  "#.1 of ~",
  "verse 1 of chapter # of ~",
]

test "a citation that names its book and chapter is in them, whatever stands around it" {
  (name, chapter, numeral) = each(
    ("John", 1, "I"),
    ("Jonah", 2, "II"),
    ("John", 5, "V"),
    ("John", 10, "X"),
    ("Psalms", 50, "L"),
    ("Jo.", 100, "C"),
    ("Jo.", 2, "2"),
    ("1 John", 1, "1"),
    ("2 John", 1, "i"),
  )
  for form in named_forms {
    // "V. 1" is a verse.
    if numeral == "V" and form.starts_with("#.") { continue }
    plain = "{name}, chapter {chapter}{if form.contains("1") { ":1" } else { "" }}"
    cited = form.replace("~", name).replace("#", numeral)
    for before in [
      "Joel 1:1. He cites", "Joel 1:1,", "Joel 1:1;", "ch. 1 of Joel,", "Joel 1:1, ibid.,",
    ] {
      for after in [". Chapter 1 tells more", ", and above all verse 2", ", 1:2 of Job"] {
        text = "{before} {cited.trim_suffix(".")}{after}"
        expect (text, proposed(text)) == (text, proposed("{before} then {plain} too{after}"))
      }
    }
  }
}

test "any verses of a book that has only chapter 1 are in that chapter" (
  first: Listed,
  later: List<Listed>,
  name: u8,
) {
  var list = first.spellings().0
  for item in later {
    list.add(verse_joiners[item.joiner % verse_joiners.size] + item.spellings().0)
  }

  book = ["Jude", "Jud.", "Joel", "1 John", "the First Epistle of John"][name % 5]
  for before in ["John 1:1 and", "John 1:1,", "John 1,", "John 1:1, ibid.,", "ch. 1 of John,"] {
    text = "{before} verses {list} of {book}; ibid."
    expect (text, offers(text)) == (text, offers("{before} then {book} 1:{list}; ibid."))
  }
}

test "the I of chapter I is the pronoun only before an apostrophe or most words" {
  expect wordings("In this chapter I{each(" find", "\nfind", "'m sure", "’ll say")}") == ""
  expect wordings("In chapter I{each(" and so", " of Adam", ", he says", "\n\nSo")}") == "chapter I"
  expect wordings("In chapter X he ends the chapter. I. So, John X") == "chapter X"
}

test "a name or a chapter keeps the numbers straight after it, though a book follows them" {
  for cited in ["John 1:3", "Jo. i. 3", "John v. 3", "Sir. 1:3"] {
    expect wordings("He speaks in {cited} of Job") == cited
  }

  expect proposed(each("chapter 2, verse 1 of Job", "ch. v. 1 of Job")) == "nothing"
  expect proposed("John 1:1 and chapter 1 of Jonah (chapter 2 too)")
    == "John 1:1; Jonah 1:1-17; Jonah 2:1-2"
}

test "a verse takes a name with no chapter only if each book that it may mean has just the one" {
  expect wordings("verse 3 of {each("Jonah", "Jo.", "Ecclus.", "2 John")}") == "verse 3"
  expect after_typing("John 1:1", "verse 21 of jude") == "Jude 1:21"
  expect after_typing("John 1:1", "2:1 of jonah") == "Jonah 2:1"
}

test "a colon with a space only before it gives no verse" {
  expect proposed("See John 1 :3.") == "John 1:1-5"
}

test "a list of chapters keeps to one kind of numeral, and each item is whole" {
  expect proposed("See John, chs. i, 2.") == "John 1:2"
  expect proposed("See John 1:1 and chapters 1 and 2, verse 2.")
    == "John 1:1; John 1:1-5; John 2:1-2; John 2:2"
}

test "a whole chapter may be listed with a chapter and a verse" {
  expect proposed("See Ps. 22, 23.1.") == "Psalms 22:1-31; Psalms 23:1"
}

test "the 1 of a book that has only chapter 1 is the whole book" {
  expect proposed("See Jude 1.") == "Jude 1:2-21"
}

test "a lone number in a bracket isn't a chapter" {
  expect proposed("See John 1:1 and Jonah (2).") == "John 1:1"
}

test "a book after a chapter and a verse isn't that of the ones listed before them" {
  expect proposed("See John 1:1 and 1:2 and 2:1 of Jonah.") == "John 1:1; John 1:2; Jonah 2:1"
}

test "a list's item has no target if the one before it isn't supplied" {
  expect proposed("See John 1:14; 3:16.") == "nothing; nothing"
}

test "a shortened range has no target" { expect proposed("See John 3:16-7.") == "nothing" }
