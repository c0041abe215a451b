import ./citations
import ./fixtures { sample_names }

// Each citation's quoted words, or a dash.
fn quoted(text: Str) -> Text {
  citations.find(text, sample_names())
    .map(citation => if citation.quote is some(span) { text[span.start..span.end] } else { "-" })
    .join("|")
}

const marks = [("“", "”"), ("‘", "’"), ("«", "»"), ("„", "“"), ("\"", "\""), ("'", "'")]

test "each kind of quotation mark" {
  (open, close) = each(marks)
  expect quoted("John's {open}his name's sake{close} (Ps. 23:3)") == "his name's sake"
}

test "a quotation goes to the citation in its own sentence" {
  expect quoted("“A” (Jo. 1:1). “B,” says the next verse.") == "A|B,"
  expect quoted("Jo. 1:1 says this: “A.” Ibid.: “B”") == "A.|B"
  expect quoted("See Jo. 1:1. “A.” (Gen. 1:1)") == "-|A."
}

expect quoted("“God said, ‘Let there be’” (Gen. 1:3)") == "God said, ‘Let there be’"
expect quoted("“Never closed, and “A” (Gen. 1:3)") == "A"
expect quoted("“A”\n\nJo. 1:1") == "-"
expect quoted("“A”. So it is. And then Jo. 1:1") == "-"
expect quoted("“As Jo. 1:1 says”") == "-"

test "a quotation isn't hidden by a mark that's still open" {
  expect quoted("{each("'Tis said,", "The word is ‘olam:")} “A” (Jo. 1:3)") == "A"
  expect quoted("Augustine writes: “It says ‘A’ (Jo. 1:3), and so we believe.”") == "A"
}

test "the period of a shortened word doesn't end a sentence" {
  expect quoted("“A,” as we read in St. Jo. 1:3") == "A,"
  expect quoted("And ibid. he goes on to say, “A”") == "A"
  expect quoted("“A” is what we read. In Jo. 1:3") == "-"
}

test "a quotation reaches as far with a shortened word's period as without it" {
  form = each(
    "“A”~ St# Jo. 1:3",
    "“A”~ (cf# Jo. 1:3)",
    "“A”~ (Cp# Jo. 1:3)",
    "“A”~ comp# 1 Jo. 1:5",
    "“A”~ viz# Jo. 1:3",
    "“A”~ etc# in Jo. 1:3",
    "“A”~ on p# 3, Jo. 1:3",
    "ibid#~ so “A”",
    "Jo. 1:3f#~ so “A”",
    "Ps. xxiii#~ so “A”",
  )
  text = form.replace("~", " so".repeat(each(0..=10)))
  expect (text, quoted(text.replace("#", each("", ".")))) == (text, "A")
}

const pieces = ["Jo. 1:1", "ibid.", "“", "”", "'", "\"", "a", " ", ".", "("]

test "a citation is never a part of its own quotation" (choices: List<u8>) {
  text = choices.map(choice => pieces[choice % pieces.size]).join("")
  for citation in citations.find(text, sample_names()) {
    quote = citation.quote else continue
    expect quote.start <= quote.end
    expect quote.end <= citation.span.start or citation.span.end <= quote.start
  }
}

// Words with any quotation marks before or after them, whether those pair up or not.
fn stray_marks(choices: [u8]) -> Text {
  var text = ""
  for choice in choices {
    (open, close) = marks[choice / 2 % marks.size]
    text.add(if choice % 2 == 0 { " {open}so" } else { " so{close}" })
  }

  text
}

test "a quotation beside its citation counts, whatever marks are around them" (
  before: List<u8>,
  after: List<u8>,
) {
  for (open, close) in marks {
    text = "{stray_marks(before)} {open}A{close} (Jo. 1:3) and so{stray_marks(after)}"
    expect (text, quoted(text)) == (text, "A")
  }
}
