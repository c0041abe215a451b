// Whole chapters, alone and in lists.
import ../abbreviations
import ../commentary { Commentary }
import ../desk { Desk }
import ../fixtures { summary }
import ../library { Library }
import ../review { Review }
import ./helpers {
  Figures, Style, after_typing, numerals, proposed, queue_of, separators, verse_joiners, wordings,
  written,
}

test "whole chapters read the same in each style" {
  next = written(each(Style.colon, :point, :roman), 3, 16)
  (chapters, label) = each(("2 ii ii. II.", "2:1-2"), ("1-2 i-ii i.-ii. I.–II.", "1:1-2:2"))
  for first in chapters.words() {
    expect after_typing("Gen. 1:1", "John {first}") == "John {label}"
    for separator in separators {
      expect proposed("John {first}{separator}{next}") == "John {label}; John 3:16"
    }
  }
}

test "a chapter that wasn't supplied isn't taken for a verse" {
  expect proposed("Joel 1:1, then chapter 2 of Jo.") == "Joel 1:1; John 2:1-2"
  expect proposed("Joel 1:1, and in chapter 3") == "Joel 1:1; nothing"
  expect after_typing("John 1:1", "chapter 3 of Genesis") fails desk.Refusal.missing
  expect proposed("Jude 21, and Jude 2-21") == "Jude 1:21; Jude 1:2-21"
}

test "the 1 of a book that has only chapter 1 is the whole book" {
  expect proposed("See Jude 1.") == "Jude 1:2-21"
}

test "whatever is written as chapters is offered as just those chapters, or not at all" {
  (supplied, first, more) = (each(1..=3), each(1..=3), each(0, 1))
  var texts = Library.new()
  for chapter in 1..=supplied {
    for verse in 1..=4 { texts.add_texts("Odes {chapter}:{verse}\t") }
  }

  last = first + more
  arabic: Text = if more == 0 { "{first}" } else { "{first}-{last}" }
  roman: Text = if more == 0 { numerals[first] } else { "{numerals[first]}.-{numerals[last]}" }
  expected: Text = if last > supplied {
    ""
  } else if more == 0 {
    "Odes {first}:1-4"
  } else {
    "Odes {first}:1-{last}:4"
  }

  var forms: List<Text> = ["Odes {roman}"]
  for form in ["Odes, chapter #", "Odes ch. #", "chapters # of Odes", "chap. #", "ibid., ch. #"] {
    forms.append([form.replace("#", arabic), form.replace("#", roman)])
  }

  for form in forms {
    work = Commentary.new("Odes 1:1, then {form}", texts, abbreviations.parse("", texts))
    offered = Review.new(Frozen.of(work)).candidates(1).map(choice => texts.label(choice.target))
    expect "{form}: {offered.join("; ")}" == "{form}: {expected}"
  }
}

test "a heading gives its chapter to the verses under it" {
  expect proposed("See John 3:16.\n\nCHAPTER I{each(".", "")}\n\nVerse 2 says so.")
    == "John 3:16; John 1:1-5; John 1:2"
}

test "the I of chapter I is the pronoun only before an apostrophe or most words" {
  expect wordings("In this chapter I{each(" find", "\nfind", "'m sure", "’ll say")}") == ""
  expect wordings("In chapter I{each(" and so", " of Adam", ", he says", "\n\nSo")}") == "chapter I"
  expect wordings("In chapter X he ends the chapter. I. So, John X") == "chapter X"
}

test "each chapter of a list is cited, in the list's book" {
  cited = each("chapters 1 and 2 of Jonah", "chs. 1, 2 of Jonah", "Jonah, chapters 1 and 2")
  text = "See Gen. 1:1 and {cited}."
  expect proposed(text) == "Genesis 1:1; Jonah 1:1-17; Jonah 2:1-2"

  var editor = Desk.new(queue_of(text))
  for _ in 0..3 { editor.confirm() }
  editor.go_to(1)
  editor.confirm_typed("John 1:1-5")
  expect summary(editor.queue) == "Genesis 1:1; John 1:1-5; John 2:1-2!"
}

// The chapters of John that are supplied.
const john_chapters = [1, 2, 3, 5, 10]

// A # is the list. Each comes after John 1:1, or names its book.
const chapter_list_forms = [
  "John 1:1 and chapters #",
  "John 1:1; ibid., chs. #",
  "Gen. 1:1; John, chapters #",
  "Gen. 1:1; John chs. #",
  "Gen. 1:1; John (chapters #)",
  "Gen. 1:1 and chapters # of John",
  "Gen. 1:1, Chs. # of the Gospel of St. John",
]

data Chapters { joiner: u8, first: u8, more: u8 }

fn Chapters.spelled(self, figures: Figures) -> Text {
  first = @first % john_chapters.size
  last = first + @more % (john_chapters.size - first)
  ends = [john_chapters[first], john_chapters[last]].map(chapter => match figures {
    :arabic => "{chapter}"
    :small => "{numerals[chapter]}"
    :stopped => "{numerals[chapter]}."
    :capital => numerals[chapter].upper_ascii()
  })

  if first == last {
    ends[0]
  } else {
    ends.join(if @more < 128 { "-" } else { " to " })
  }
}

test "any list of chapters gives each of them whole, wherever its book is" (
  first: Chapters,
  second: Chapters,
  later: List<Chapters>,
  figures: Figures,
) {
  var list = first.spelled(figures), apart = "John, ch. {first.spelled(:arabic)}"
  for item in [second] + later {
    list.add(verse_joiners[item.joiner % verse_joiners.size] + item.spelled(figures))
    apart.add(", then John, ch. {item.spelled(:arabic)}")
  }

  expected = proposed("{apart}; ibid.")
  for form in chapter_list_forms {
    text = "{form.replace("#", list)}; ibid."
    expect (text, proposed(text).cut_text("; ").1) == (text, some(expected[..]))
  }
}

test "only the plural makes a list of chapters" {
  expect proposed(each("John, chapter 1, 2", "ch. 1, 2 of John", "John 1, 2")) == "John 1:2"
  expect wordings("chapter 1 and 2 of Jonah") == "chapter 1"
  expect proposed("Jonah, chs. 1:1, 2") == "Jonah 1:1; Jonah 1:2"
}

test "a list of chapters keeps to one kind of numeral, and each item is whole" {
  expect proposed("See John, chs. i, 2.") == "John 1:2"
  expect proposed("See John 1:1 and chapters 1 and 2, verse 2.")
    == "John 1:1; John 1:1-5; John 2:1-2; John 2:2"
}

test "a whole chapter may be listed with a chapter and a verse" {
  expect proposed("See Ps. 22, 23.1.") == "Psalms 22:1-31; Psalms 23:1"
}

test "a list of chapters doesn't take in what follows it" {
  next = each("3:16", "verse 3", "1 John 1:5", "1. John 1:5", "2 Cor. 5:17", "3 John (chs. 1-2)")
  expect wordings("chapters 1 and 2, {next}") == "chapters 1|2|{next}"
  expect wordings("chs. i, ii, {each("iii. 16", "v. 3")}").split('|').count() == 3
  expect wordings("In chapters 1 and 2 John says") == "chapters 1|2"
  expect wordings("chapters II and I think, chapters 2 and I") == "chapters II|chapters 2"
  expect wordings("chapters 1 and 2 of Jonah, 3 days later") == "chapters 1|2 of Jonah"
  expect wordings("verse 2 of chapters 1 and 2") == "verse 2|chapters 1|2"
}
