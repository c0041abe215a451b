// Which figures number a book, whether it's listed or not.
import ../citations
import ./helpers { expect_cites, offers, openings, proposed, queue_of, wordings }

test "an epistle isn't taken for the Gospel" {
  cited = [
    "I. John i. 5", "1. John 1:5", "First John 1:5", "1 St. John i. 5", "1 Joh. 1:5",
    "II. John i. 5",
  ]
  text = "See {cited.join(", then ")}."
  expect proposed(text) == "1 John 1:5; ".repeat(5) + "nothing"
  expect wordings(text) == cited.join("|")
}

test "a number before any name of a book means the numbered book, or nothing" {
  (spellings, label) = each(
    ("1 1. I I. First", "1 John 1:5"),
    ("2 2. II II. Second", "nothing"),
    ("3 3. III III. Third", "nothing"),
    ("4 4. IV IV. Fourth", "nothing"),
  )
  name = each("", "St. ") + each("John", "Jo.", "Joh.")
  for number in spellings.words() {
    // After "Gen. 1:1,", the "2." would be the last verse of a list.
    may_end_list = ["2.", "3.", "4."].has(number)
    expect_cites(
      "{number} {name} i. 5",
      label,
      leads: if may_end_list { openings[..2] } else { openings[..] },
    )
  }
}

test "the First Epistle of John isn't the Gospel" {
  expect proposed("See the First Epistle of John 1:5.") == "1 John 1:5"
  expect proposed("See Gen. 1:1 and chapter 1, verse 5 of the first epistle of St. John.")
    == "Genesis 1:1; 1 John 1:5"
  expect proposed("See the Second Epistle of John 1:5.") == "nothing"
}

const ordinals = ["First", "Second", "Third", "Fourth"]

// A # is the book, with "the" if it needs one.
const book_forms = [
  "# 1:5",
  "# i. 5",
  "#, chapter 1",
  "# (1:5)",
  "chapter 1, verse 5 of #",
  "verse 5 of # 1",
  "vv. 5, 5 of chapter 1 of #",
]

data LongTitle { number: u8, noun: u8, link: u8, name: u8, capitals: u8, form: u8 }

test "a numbered book means the same with its title in full" (drawn: LongTitle) {
  number = drawn.number % 4
  noun = ["Epistle", "Letter", "Book"][drawn.noun % 3]
  link = ["of", "to", "to the"][drawn.link % 3]
  name = ["John", "Jo.", "Joh.", "St. John", "St John", "Joel"][drawn.name % 6]
  words = "the {ordinals[number]} {noun} {link}"
  spelled = [words, words.lower_ascii(), words.upper_ascii()][drawn.capitals % 3]
  form = book_forms[drawn.form % book_forms.size]
  (long, short) = (form.replace("#", "{spelled} {name}"), form.replace("#", "{number + 1} {name}"))
  expect (long, offers("Gen. 1:1; {long}; ibid.")) == (long, offers("Gen. 1:1; {short}; ibid."))

  names = queue_of("").work.names
  expect (long, citations.parse(long.lower_ascii(), names)) == (long, citations.parse(short, names))
}

test "the number of a note, or of the citation before, isn't a book's" {
  expect proposed("1. John 1:5 is plain. See Gen. i. 1. John 1:5 agrees. First, John 1:5.")
    == "John 1:5; Genesis 1:1; John 1:5; John 1:5"
}

test "a figure with a full stop is a note's number on any line" {
  start = each("", "  ", "\u{feff}", "Notes\n", "Notes\r\n\r\n  ")
  expect proposed("{start}1. John 1:5") == "John 1:5"
  expect proposed("{start}{each("I.", "1")} John 1:5") == "1 John 1:5"
}

test "each kind of citation keeps the number that ends it" {
  ending = each(
    "Gen. 1",
    "Gen. 1, 2",
    "Gen. 1:1-2",
    "Gen. 1:1, 2",
    "Gen. 1:1 and 2",
    "ibid. 2",
    "v. 2",
    "Jonah II",
  )
  expect proposed("Gen. 1:1; {ending}. John 1:5") == proposed("Gen. 1:1; {ending}") + "; John 1:5"
}

test "a Roman chapter keeps its verse before a name that could be a man's" {
  expect proposed("In Gen. i. 1 {each("St. John i. 5", "John (1:5)")}") == "Genesis 1:1; John 1:5"
  expect proposed("Gen. i. 1 {each("John", "Jo.", "Joh.")} 1:5") == "Genesis 1:1-5; 1 John 1:5"
}

test "the number of an unlisted book isn't a verse of the list before it" {
  text = "See John 1:1, 2 Cor. 5:17."
  expect wordings(text) == "John 1:1|2 Cor. 5:17"
  expect proposed(text) == "John 1:1; nothing"
}

test "a figure goes with an unlisted name wherever it would go with a listed one" {
  before = each(
    "See ",
    "John 1:1, ",
    "John 1:1 and ",
    "John 1:1f., ",
    "John 1:1; ",
    "verse 1 & ",
    "Ps. 23, ",
    "Gen. i. ",
    "Gen. 1:1, ibid., ",
    "John 1:",
    "John 1:1-",
    "verse ",
  )
  for figure in 1..=4 {
    for rest in ["#. 5:17", "# 5:17", "#. v. 17", "#. 5, 17", "#. 5:17, 18"] {
      text = "{before}{figure} {rest}"
      expect wordings(text.replace("#", "Cor"))
        == wordings(text.replace("#", "Joh")).replace("Joh ", "Cor ").replace("Joh.", "Cor.")
    }
  }
}

test "a list keeps a figure that no unlisted name takes" {
  (figure, rest) = each(
    ("5", " Cor. 5:17"),
    ("2", ". Cor. 5:17"),
    ("2", " Cor. says"),
    ("2", " Joel 1:3"),
    ("2", " Cf. 3:16"),
    ("2", " Ibid. 3:16"),
    ("2", " Chap. 3:16"),
  )
  expect wordings("John 1:1, {figure}{rest}").split('|').get(1) == figure
}

test "a list doesn't take in a book that isn't listed" {
  expect proposed("John 1:1, Sir. 2, 3:16") == "John 1:1; nothing; nothing"
  expect wordings("John 1:1, Lv. 3:4") == "John 1:1|Lv. 3:4"
}

// Each name depends on the next. One that loses its verse to it isn't queued.
test "a run of unlisted books may be of any length" {
  expect citations.find("Cor. i. 1 ".repeat(10_000), queue_of("").work.names).size == 5000
}
