// Lists of verses, with their chapter and book before them or after them.
import ../desk { Desk }
import ../fixtures { summary }
import ./helpers {
  Style, after_typing, offers, places, proposed, queue_of, separators, verse_joiners, wordings,
  written,
}

test "a list or a range keeps its second chapter" {
  expect proposed("See John 1.1, 3.16 and 10.11. Then John i. 1, iii. 16, and the next verse.")
    == "John 1:1; John 3:16; John 10:11; John 1:1; John 3:16; John 3:17"
  expect proposed("See John i. 1f.; iii. 16, then John i. 4-ii. 2, then Jonah i.-ii.")
    == "John 1:1-2; John 3:16; John 1:4-2:2; Jonah 1:1-2:2"
}

type Extent = one | with_next | onward | up_to(u8)
data Item { separator: u8, first: u8, extent: Extent, omits_chapter: Bool }

// Writes a list of passages in a style, and returns it with the passages' labels.
fn write_list(style: Style, items: [Item]) -> (Text, Text) {
  var text = "John {written(style, 1, 1)}", labels = "John 1:1"
  var latest_chapter = 1, latest_style = style
  for item in items {
    separator = separators[item.separator % separators.size]
    first = item.first % places.size
    (chapter, verse) = places[first]
    may_omit = chapter == latest_chapter and not separator.starts_with(";")
    if item.omits_chapter and may_omit {
      text.add("{separator}{verse}")
    } else {
      // Elsewhere "v. 3" is a verse, so chapter 5 has to be written another way.
      may_be_v = separator == "; " and latest_style is :roman
      latest_style = if style is :roman and chapter == 5 and not may_be_v { :colon } else { style }
      text.add(separator + written(latest_style, chapter, verse))
    }

    labels.add("; John {chapter}:{verse}")
    latest_chapter = chapter
    match item.extent {
      :one => {}
      :onward => text.add("ff.")
      :with_next => if places.has((chapter, verse + 1)) {
        text.add("f.")
        labels.add("-{verse + 1}")
      }
      :up_to(distance) => {
        (last_chapter, last_verse) = places[first + distance % (places.size - first)]
        if last_chapter != chapter {
          latest_chapter = last_chapter
          latest_style = if style is :roman and last_chapter == 5 { :colon } else { style }
          text.add("-{written(latest_style, last_chapter, last_verse)}")
          labels.add("-{last_chapter}:{last_verse}")
        } else if last_verse != verse {
          text.add("–{last_verse}")
          labels.add("-{last_verse}")
        }
      }
    }
  }

  (text, labels)
}

test "any list of passages reads back, in each style" (items: List<Item>) {
  for style in [Style.colon, :point, :roman, :spaced_colon, :wide_colon, :spaced_point] {
    (text, labels) = write_list(style, items)
    expect (text, proposed("See {text}. So")) == (text, labels)
  }
}

test "a list of verses goes on after the period of f." {
  expect proposed("Ps. 23:1f., 4, and the next verse") == "Psalms 23:1-2; Psalms 23:4; Psalms 23:5"
  expect wordings("Ps. 23:1f. And 4 more. Joel (1:3f.), 5 days") == "Ps. 23:1f|Joel (1:3f.)"
}

test "a list or a range doesn't take in the prose after it" {
  expect wordings("Ps. xxiii. – I think, Ps. XXIII. – I think") == "Ps. xxiii|Ps. XXIII"
  expect wordings("John 1:1f. And 2.5 times, in the same place, 2.5 times")
    == "John 1:1f|in the same place"
  expect wordings("John 1:1, 3. 16 men and I, 3 days later") == "John 1:1|3"
  expect proposed("John 3,16.17") == "John 3:16"
}

test "a list's item has no target if the one before it isn't supplied" {
  expect proposed("See John 1:14; 3:16.") == "nothing; nothing"
}

test "v. 3 is a chapter after a semicolon in a Roman list" {
  expect proposed("See John i. 1; v. 3. Again John 1:1; v. 3. Again John i. 1, and in v. 3.")
    == "John 1:1; John 5:3; John 1:1; John 1:3; John 1:1; John 1:3"
}

fn last_proposed(text: Str) -> Text { proposed(text).cut_last(' ').1 else "" }

test "only the latest chapter of the same list makes v. 3 a chapter" {
  roman = each(
    "John i. 1, 2",
    "John i. 1, v. 2",
    "John 1:4-ii. 2",
    "John 1:1; ii. 1f.",
    "John i.",
    "John 1:1, ch. ii",
  )
  expect last_proposed("{roman}; v. 3") == "5:3"
}

test "elsewhere v. 3 is a verse" {
  before = each(
    "John i. 1, ",
    "John i. 1; and ",
    "John i. 1-",
    "John i. - ",
    "John ii. 1, 1:1; ",
    "John i. 1. In verse 2; ",
  )
  expect last_proposed("{before}v. 3") == "1:3"
}

test "listed verses share the chapter after them" {
  expect proposed("See John 1:1, then verses 1 and 2 of chapter 2")
    == "John 1:1; John 2:1; John 2:2"

  text = "See John 1:1 and verses 1 and 2 of the next chapter."
  expect proposed(text) == "John 1:1; John 2:1; John 2:2"
  expect wordings(text) == "John 1:1|verses 1|2 of the next chapter"
  expect after_typing(text, "John 1:4") == "John 1:4; John 2:1; John 2:2"
  expect after_typing(text, "Jonah 1:1") == "Jonah 1:1; Jonah 2:1!; Jonah 2:2!"
}

test "the first listed verse names the book, and the others follow it" {
  var editor = Desk.new(queue_of("See John 1:1, then verses 1, 3 and 5-6 of Psalm 22."))
  expect summary(editor.queue) == "John 1:1?; Psalms 22:1?; nothing?; nothing?"
  editor.go_to(1)
  editor.confirm_typed("Psalms 23:1")
  expect summary(editor.queue) == "John 1:1?; Psalms 23:1; Psalms 23:3?; Psalms 23:5-6?"
  for _ in 0..3 { editor.confirm() }
  editor.go_to(0)
  editor.confirm_typed("Genesis 1:1")
  expect summary(editor.queue) == "Genesis 1:1; Psalms 23:1; Psalms 23:3; Psalms 23:5-6"
}

type Verse = Int where 1 <= it <= 5
data Listed { joiner: u8, verse: Verse, extent: u8 }

// As it's written, and without "f." or "ff.".
fn Listed.spellings(self) -> (Text, Text) {
  (one, two) = ("{@verse}", "{@verse}-{@verse + 1}")
  match @extent % 4 {
    0 => (one, one)
    1 => (two, two)
    2 => ("{one}f.", two)
    else => ("{one}ff.", one)
  }
}

fn write_verses(first: Listed, later: [Listed]) -> Text {
  var list = first.spellings().0
  for item in later {
    list.add(verse_joiners[item.joiner % verse_joiners.size] + item.spellings().0)
  }

  list
}

// Each comes after John 2, and has the chapter that it means there.
const shared_chapters: List<(Text, Text)> = [
  ("the same chapter", "John 2"),
  ("the previous chapter", "John 1"),
  ("the next chapter", "John 3"),
  ("chapter 1", "John 1"),
  ("ch. i", "John 1"),
  ("Psalm 23", "Psalms 23"),
  ("the book of Joel i", "Joel 1"),
  ("chapter 23 of Psalms", "Psalms 23"),
  ("ch. i. of St. John", "John 1"),
]

test "any list of verses means the same before its chapter as after it" (
  first: Listed,
  later: List<Listed>,
  chapter: u8,
  lead: u8,
) {
  (wording, meant) = shared_chapters[chapter % shared_chapters.size]
  (list, items) = (write_verses(first, later), [first] + later)
  chapter_first = "{meant}:{items.map(item => item.spellings().1).join(", ")}"

  // An item's wording leaves out the period of its "f.", unless the chapter comes after that.
  expected = "vv. {items.map(item => item.spellings().0).join("|")}".replace(".|", "|")

  leads = ["John 2:1-2 and", "John 2,", "John ii. 1f.;", "chapter 2 of John,", "v. 1f. of John 2,"]
  text = "{leads[lead % leads.size]} vv. {list} of {wording} and 3 more, ibid."
  expect (text, proposed(text)) == (text, proposed("John 2; {chapter_first}; ibid."))
  expect wordings(text).ends_with("|{expected} of {wording}|ibid")

  // The same again, with the very same spelling of the list in both orders.
  reordered = "John 2; {meant}:{list}; ibid."
  expect (reordered, proposed(reordered)) == (reordered, proposed(text))
}

test "an ibid. stays with the first listed verse, unless that names its book" {
  text = "John 1:1, ibid., vv. 1 and 2 of {each("chapter 2", "the next chapter")}"
  expect proposed(text) == "John 1:1; John 2:1; John 2:2"
  expect wordings(text).starts_with("John 1:1|ibid., vv. 1|2 of ")
  expect wordings("ibid., vv. 1 and 2 of Jonah 2") == "ibid|vv. 1|2 of Jonah 2"
}

test "verses share only a single chapter that comes straight after their list" {
  rest = each("chapters 1-2", "John 3:16", "Jonah 1-2", "the same passage")
  expect wordings("verses 1 and 2 of {rest}") == "verses 1|2|{rest}"
  expect wordings("verses 1 and 2 of John") == "verses 1|2"
  expect wordings("verses 1 and 2, of chapter 2") == "verses 1|2|chapter 2"
  expect wordings("verses 1; 2 of chapter 2") == "verses 1|chapter 2"
  expect wordings("verses 1, 2:1 of chapter 2") == "verses 1|2:1|chapter 2"
  expect wordings("John 1:1, 2 of chapter 2") == "John 1:1|2|chapter 2"
  expect proposed("John 1:1, verse 3 and verse 2 of chapter 2") == "John 1:1; John 1:3; John 2:2"
}

test "a chapter's listed verses are in the book after them" {
  expect proposed("See John 1:1 and chapter 2, verses 1 and 2 of Jonah.")
    == "John 1:1; Jonah 2:1; Jonah 2:2"
}

// A # is a list of verses.
const chapter_openings = [
  "chapter 1, verses #",
  "ch. i, vv. #",
  "ch. 1:#",
  "chap. i. #",
  "chapter 1, #",
  "verses 1:#",
]

test "any list of a chapter's verses means the same before its book as after it" (
  first: Listed,
  later: List<Listed>,
  name: u8,
) {
  list = write_verses(first, later)
  book = ["John", "Jo.", "Joel", "1 John", "the First Epistle of John"][name % 5]
  for opening in chapter_openings {
    cited = opening.replace("#", list)
    (text, reordered) = ("Gen. 1:1; {cited} of {book}", "Gen. 1:1; {book}, {cited}")
    expect (text, offers("{text}; v. 3; ibid.")) == (text, offers("{reordered}; v. 3; ibid."))
    expect wordings("{text}, 3 days later").ends_with(" of {book.trim_suffix(".")}")
  }
}

test "any verses of a book that has only chapter 1 are in that chapter" (
  first: Listed,
  later: List<Listed>,
  name: u8,
) {
  list = write_verses(first, later)
  book = ["Jude", "Jud.", "Joel", "1 John", "the First Epistle of John"][name % 5]
  for before in ["John 1:1 and", "John 1:1,", "John 1,", "John 1:1, ibid.,", "ch. 1 of John,"] {
    text = "{before} verses {list} of {book}; ibid."
    expect (text, offers(text)) == (text, offers("{before} then {book} 1:{list}; ibid."))
  }
}

test "a book after a chapter and a verse isn't that of the ones listed before them" {
  expect proposed("See John 1:1 and 1:2 and 2:1 of Jonah.") == "John 1:1; John 1:2; Jonah 2:1"
}
