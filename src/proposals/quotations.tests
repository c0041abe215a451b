// Which citation a quotation counts for.
import ./helpers { proposed }

test "a quotation between two citations goes to the first, if it's of that one's passage" {
  expect proposed(
    "Gen. 1:3, “Let there be light;” John 1:1, “In the beginning was the Word;” "
      + "Ps. 23:1, “The Lord is my shepherd.”"
  ) == "Genesis 1:3; John 1:1; Psalms 23:1"
  expect proposed(
    "Gen. 1:3 says, “Let there be light,” and John 1:1 says, “In the beginning was the Word.”"
  ) == "Genesis 1:3; John 1:1"
  expect proposed(
    "See John 1:5. Verse 1, “In the beginning was the Word;” verse 3, “All things were made by him.”"
  ) == "John 1:5; John 1:1; John 1:3"
  expect proposed("Jo. 1:3, “Tell ye your children of it;” Gen. 1:1.") == "Joel 1:3; Genesis 1:1"
}

test "any other quotation goes to a bracket straight after it, or else to the closer citation" {
  expect proposed("Compare Gen. 1:1 with “Tell ye your children of it” (Jo. 1:3).")
    == "Genesis 1:1; Joel 1:3"
  expect proposed("“Let there be light” Gen. 1:3 “In the beginning was the Word” John 1:1")
    == "Genesis 1:3; John 1:1"
  expect proposed("“Let there be light” (Gen. 1:4).") == "Genesis 1:3"
}

// Each has a book, a chapter, a verse and some of its words. Several have words in common.
const sayings: List<(Text, Int, Int, Text)> = [
  ("Genesis", 1, 1, "In the beginning God created the heaven"),
  ("Genesis", 1, 3, "Let there be light"),
  ("John", 1, 1, "In the beginning was the Word"),
  ("John", 1, 4, "the life was the light of men"),
  ("John", 1, 5, "the light shineth in darkness"),
  ("John", 3, 16, "God so loved the world"),
  ("Psalms", 23, 2, "He maketh me to lie down"),
]

// A # is a citation, and a ~ its quotation.
const quoting_forms = [
  "#, “~;” ", "# says, “~,” and ", "#: “~.”\n", "# “~” ", "“~” (#), ", "“~” [cf. #] ",
]

data Quoting { saying: u8, form: u8, is_short: Bool }

test "citations that each quote their own verse are proposed as written, in any order" (
  drawn: List<Quoting>,
) {
  var text = "", labels = List<Text>(), latest: Size? = none
  for item in drawn {
    index = item.saying % sayings.size
    (book, chapter, verse, words) = sayings[index]
    cited: Text = match latest.map(at => sayings[at]) {
      some(before) if item.is_short and (before.0, before.1) == (book, chapter) => if before.2 + 1
          == verse {
        "the next verse"
      } else {
        "verse {verse}"
      }
      else => "{book} {chapter}:{verse}"
    }

    text.add(quoting_forms[item.form % quoting_forms.size].replace("#", cited).replace("~", words))
    labels.push("{book} {chapter}:{verse}")
    latest = index
  }

  expect (text, proposed(text)) == (text, labels.join("; "))
}
