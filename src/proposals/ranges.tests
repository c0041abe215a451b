// Ranges, and what may join their ends.
import ./helpers { Style, after_typing, numerals, offers, places, proposed, wordings, written }

test "to, through and an em dash join a range" {
  expect proposed("See Gen. 1:1 and verses 2 to 4 of Psalm 23, and the next verse.")
    == "Genesis 1:1; Psalms 23:2-4; Psalms 23:5"
  expect proposed("See {each("John 1:1—3", "John i. 1 through 3")} and the next verse.")
    == "John 1:1-3; John 1:4"
  expect proposed("Compare John 1:1 to 1 John 1:5.") == "John 1:1; 1 John 1:5"
  expect proposed("He read John 3:16 to 12 men.") == "John 3:16"
}

const range_joiners = [" to ", " through ", "\nto ", "—"]

// Each # joins a range, wherever a hyphen can.
const range_forms = [
  "John 1:1#3",
  "John 1.1#1",
  "John 1, 1#3",
  "John i. 1b#3",
  "John 1:4#2:2",
  "John 1.4#2.2",
  "John i. 4#ii. 2",
  "John 1:1#1:3",
  "John 1#2",
  "John i#ii",
  "John I.#II.",
  "John (1:1#3)",
  "John, chapter 1, verses 2#4",
  "John 1:1, 2#3 and 4#2:1",
  "John 1:1; 3:16#17",
  "John 2:1, ibid. 1#2",
  "John 1:1. In verses 4#2:2",
  "Gen. 1:1#3. John 1:5",
  "chs. 1#2 of Jonah",
  "chapter 2, verses 1#2 of Jonah",
  "vv. 1#2, 4#5 of Psalm 23",
  "vv. 1#2 of the next chapter",
  "Sir. 24:3#5",
]

test "any range means what it does with a hyphen" {
  joiner = each(range_joiners)
  for form in range_forms {
    (text, hyphened) = (form.replace("#", joiner), form.replace("#", "-"))
    expect (text, offers("Jo. 1:1; {text}, ibid.")) == (text, offers("Jo. 1:1; {hyphened}, ibid."))
    expect wordings(text).replace(joiner, "-") == wordings(hyphened)
  }
}

// Each # is before numbers that run backwards, or a numbered book.
const unjoined_forms = [
  "John 3:16#12 men",
  "John 3:16#1:17",
  "John 3:1#2:2",
  "John 3.1#2.2",
  "John 3:17#3:16",
  "John iii. 16#ii. 1",
  "John 3#2",
  "John 3#2:1",
  "John iii.#ii.",
  "John 3:16, 17#2:1",
  "John 3:16. Compare verse 17#2:1",
  "John 3:16, ibid. 17#2:1",
  "verse 17#1:1",
  "verses 4#2 of Psalm 23",
  "John 1:1#1 John 1:5",
  "John 1:1#1. John 1:5",
  "John 1:1#2 Joh.",
  "John 1:1#2 Cor. 5:17",
  "John 1:1#Lv. 3:4",
  "John 1#3 St. John 1:5",
  "John i.#II John 1:5",
]

test "only a hyphen joins numbers that run backwards, or takes a book's number" {
  joiner = each(range_joiners)
  for form in unjoined_forms {
    (text, apart) = (form.replace("#", joiner), form.replace("#", " unto "))
    expect (text, wordings(text), offers(text)) == (text, wordings(apart), offers(apart))
  }
}

test "an em dash with a space, or a To that begins a sentence, joins nothing" {
  expect wordings("John 1:1{each(" —", "— ", " — ", "—\n")}3 men") == "John 1:1"
  expect wordings("John i. To ii. we come later") == "John i"
}

test "a shortened range has no target" { expect proposed("See John 3:16-7.") == "nothing" }

test "a range may run from a whole chapter to a verse" {
  expect proposed("See John 1-2:1 and the next verse.") == "John 1:1-2:1; John 2:2"
}

test "any range from a whole chapter begins at that chapter's first supplied verse" {
  (style, joiner) = (each(Style.colon, :point, :roman), each("-", "—", " to "))
  form = each("John #", "John, chapters #", "John (#)", "chs. # of John")
  for first in [1, 3] {
    (_, first_verse) = places.first_where(place => place.0 == first) else panic("it's supplied")
    for (chapter, verse) in places {
      // In a range, "v. 3" is a verse.
      if chapter < first or (chapter == 5 and style is :roman) { continue }
      opening: Text = if style is :roman { "{numerals[first]}." } else { "{first}" }
      cited = form.replace("#", "{opening}{joiner}{written(style, chapter, verse)}")
      in_full = "John {first}:{first_verse}-{chapter}:{verse}"
      expect (cited, proposed("Gen. 1:1; {cited}")) == (cited, proposed("Gen. 1:1; {in_full}"))
      expect wordings(cited) == cited
      expect after_typing("Gen. 1:1", cited) == proposed(in_full)
    }
  }
}

test "a range from a whole chapter is like others that end at a verse" {
  expect proposed("John 1-2:1, 2") == "John 1:1-2:1; John 2:2"
  expect proposed("John 2:2, chs. 1-2:1") == "John 2:2; John 1:1-2:1"
  expect proposed(each("John 4-10:11", "John 1-2:9", "John 2-1:1", "Sir. 1-2:1")) == "nothing"
  expect wordings("Gen. 1:1, 2 John (1-2:1)") == "Gen. 1:1|2 John (1-2:1)"
}
