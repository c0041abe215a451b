// What may stand between a chapter and its verse, and before them.
import ./helpers { offers, proposed, wordings }

test "spaced numbers are read as the first chapter and verse are" {
  expect proposed(each("See John 1: 3, 2: 1.", "See John 1 : 3 and 2 : 1.")) == "John 1:3; John 2:1"
  expect proposed(each("See John 1: 1-3: 16.", "See John 1. 1-3. 16.")) == "John 1:1-3:16"
  expect proposed("See John 1:1-3. 16 men came.") == "John 1:1-3"
  expect proposed("See John 1:3, 4: 2 things follow.") == "John 1:3; John 1:4"
}

const colon_forms = [
  "John 1:1, 3, 4-2:1; 3:16f., 10:11",
  "John 1:1 to 3:16",
  "John iii:16, 1:1",
  "John (1:1-2:1)",
  "John (1:3), 2:1",
  "John, 1:3 and 2:1",
  "2 John (1:5, 2:1)",
  "John 1-2:1, 3:16",
  "Ps. 22, 23:1",
  "Ps. 22 and 23:1, 4",
  "Jonah, chs. 1, 2:1",
  "ch. 1:17-2:1 of Jonah",
  "John 1:1, ibid. 4-2:1",
  "John 1:1. See vv. 4-2:2, 3:16",
  "John 2. Ibid. 1:3, 2:1",
  "John 2. See 1:1-2:1",
  "John 2. See 1:3; 2:1",
  "John 2. See verses 1:3 and 2:1",
  "John 1:1, Lv. 3:4",
  "John 1:1 to Lv. 3:4",
  "John 1:1, 2 Cor. 5:17",
  "John 1:1, Romans 1:3, 2:1",
  "John 1:1, Sir. 2, 3:16",
]

test "any list or range means the same with spaced colons" {
  colon = each(": ", " : ", ":\n", "\u{a0}: ")
  for form in colon_forms {
    text = form.replace(":", colon)
    expect (text, proposed("Gen. 1:1, {text}; ibid."))
      == (text, proposed("Gen. 1:1, {form}; ibid."))
    expect wordings(text).replace(colon, ":") == wordings(form)
  }
}

test "a list takes no other spacing than that of its first chapter and verse" {
  expect wordings("John 1:3, 4 : 2 things. John 1:3; 2 : 1") == "John 1:3|4|John 1:3"
  for first in ["John 1: 1-3", "John i. 1-3", "John 1, 1-3"] {
    expect wordings("{first}. 16 men came") == first
  }

  expect proposed("Joel 1: 1, John 1:3, 4: 2 things") == "Joel 1:1; John 1:3; John 1:4"
  expect proposed("John 1: 3, 2:1-3 : 16, 10: 11") == "John 1:3; John 2:1-3:16; John 10:11"
}

test "spaced numbers don't take in a book's number, a note's, or prose" {
  expect wordings("John 1: 1-3: 1 John 1: 5") == "John 1: 1-3|1 John 1: 5"
  expect wordings("John 1. 1, 3.\n2. A note") == "John 1. 1|3"
  expect wordings("Verses 1-3: 2 things, and verse 4: 5,000 men. In 1611: 47 men")
    == "Verses 1-3|verse 4"
}

test "a colon with a space only before it gives no verse" {
  expect proposed("See John 1 :3.") == "John 1:1-5"
}

test "verse 3:16 isn't verse 3" {
  expect proposed("See John 1:1 and verse 3:16.") == "John 1:1; John 3:16"
}

// A # is where the word may stand.
const full_verse_forms = [
  "John 1:1 and #3:16",
  "John 1:1. See #3:16-17, and #1:4 to 2:1",
  "John 1:1, #3:16, 17",
  "John i. 1; #3:16",
  "John 1, #3:16",
  "John 1:1, ch. 2, #3:16",
  "John 1:1, ibid., #3:16",
  "Gen. 1:1; John #3:16",
  "Gen. 1:1; John, #3:16",
  "Gen. 1:1; John (#3:16)",
  "Gen. 1:1, 2 John, #1:5",
  "Gen. 1:1, 2 John (#1:5)",
]

test "a chapter and a verse mean the same after a word for verse" {
  word = each("verse ", "verses ", "v. ", "vv. ", "ver. ", "vs ")
  for form in full_verse_forms {
    text = form.replace("#", word)
    expect (text, offers("{text}; ibid.")) == (text, offers("{form.replace("#", "")}; ibid."))
  }

  expect offers("Gen. 1:1; {word}3:16 of John") == offers("Gen. 1:1; John, {word}3:16")
}

test "a verse takes a chapter only before a colon, and only from its own sentence" {
  expect proposed("John 1:1, verse 3{each(": 16 men", " :16", ".16")}") == "John 1:1; John 1:3"
  expect wordings("chapter 1 of Jonah. Verse 2:1 tells of God. Verse 2:2")
    == "chapter 1 of Jonah|Verse 2:1|Verse 2:2"
}
