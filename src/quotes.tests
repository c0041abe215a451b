import ./fixtures { commentary_of }

// Each citation's quoted words, or a dash.
fn quoted(text: Str) -> Text {
  commentary_of(text).citations
    .map(citation => if citation.quote is some(span) { text[span.start..span.end] } else { "-" })
    .join("|")
}

const delimiters = [("“", "”"), ("‘", "’"), ("«", "»"), ("„", "“"), ("\"", "\""), ("'", "'")]

test "each kind of delimiter" {
  (open, close) = each(delimiters)
  expect quoted("John's {open}his name's sake{close} (Ps. 23:3)") == "his name's sake"
}

test "a quotation goes to the citation in its own sentence" {
  expect quoted("“A” (Jo. 1:1). “B,” says the next verse.") == "A|B,"
  expect quoted("Jo. 1:1 says this: “A.” Ibid.: “B”") == "A.|B"
  expect quoted("See Jo. 1:1. “B.” (Gen. 1:1)") == "-|B."
}

expect quoted("“God said, ‘Let there be’” (Gen. 1:3)") == "God said, ‘Let there be’"
expect quoted("“Never closed, and “A” (Gen. 1:3)") == "A"
expect quoted("“A”\n\nJo. 1:1") == "-"
expect quoted("“A”. So it is. And then Jo. 1:1") == "-"
expect quoted("“As Jo. 1:1 says”") == "-"

test "a quotation isn't hidden by a delimiter that's still open" {
  expect quoted("{each("'Tis said,", "The word is ‘olam:")} “A” (Jo. 1:3)") == "A"
  expect quoted("Augustine writes: “It says ‘A’ (Jo. 1:3), and so we believe.”") == "A"
}

test "the period of a shortened word doesn't end a sentence" {
  expect quoted("“A,” as we read in St. Jo. 1:3") == "A,"
  expect quoted("And ibid. he goes on to say, “A”") == "A"
  expect quoted("“A” is what we read. In Jo. 1:3") == "-"
}

test "a quotation reaches as far with a shortened word's period as without it" {
  form = each(
    "“A”~ St# Jo. 1:3",
    "“A”~ (cf# Jo. 1:3)",
    "“A”~ (Cp# Jo. 1:3)",
    "“A”~ comp# 1 Jo. 1:5",
    "“A”~ viz# Jo. 1:3",
    "“A”~ etc# in Jo. 1:3",
    "“A”~ on p# 3, Jo. 1:3",
    "ibid#~ so “A”",
    "Jo. 1:3f#~ so “A”",
    "Ps. xxiii#~ so “A”",
  )
  text = form.replace("~", " so".repeat(each(0..=10)))
  expect (text, quoted(text.replace("#", each("", ".")))) == (text, "A")
}

test "a quotation of the first citation's passage is its own, if it's close enough" {
  expect quoted("Gen. 1:1, “In the beginning” (John 1:1)") == "In the beginning|-"
  expect quoted("Jo. 1:3, “Tell your sons of it;” Gen. 1:1") == "Tell your sons of it;|-"
  expect quoted("Gen. 1:3. So it is. “Let there be light” John 1:1") == "-|Let there be light"
}

test "a few words in common don't make a quotation the first citation's" {
  words = each("In the beginning was the Word", "in the beginning with God")
  expect quoted("Compare Gen. 1:1 with “{words}” (Jo. 1:1)") == "-|{words}"
}

test "a bracket counts if it's straight after the quotation, and has the citation in it" {
  expect quoted("Gen. 1:1 “A” {each("(", "[", "(see also ")}Jo. 1:3") == "-|A"
  expect quoted("Gen. 1:1 “A” {each("(so) ", "so (", "")}Jo. 1:3") == "A|-"
}

test "a citation that loses one quotation may take the one on its other side" {
  expect quoted("Gen. 1:3, “Let there be light” Jo. 1:1, “A”") == "Let there be light|A"
  expect quoted("“A” is in Gen. 1:1, “B” (Jo. 1:3)") == "A|B"
}

test "a quotation that belongs to one citation goes to no other" {
  expect quoted("Gen. 1:3, “Let there be light” Jo. 1:1, 2") == "Let there be light|-|-"
  expect quoted("Gen. 1:3, “God said” and “there was light” Jo. 1:1") == "God said|-"
  expect quoted("Gen. 1:3, “A” and “there was light” Jo. 1:1") == "there was light|-"
  expect quoted("Job 1:1 “B” (Gen. 1:3), “God said” Jo. 1:1") == "-|God said|-"
}

test "a back reference keeps the quotation of any passage that it could be proposed as" {
  before = each(
    "Ps. 23:1.\n\n",
    "Ps. 23:1 and Gen. 1:1, and",
    "“The Lord is my shepherd” (Ps. 22:1), and",
    "Ps. 23:1{", ibid.".repeat(20)}, and",
  )
  expect quoted("{before} in verse 3, “He restoreth my soul;” Job 1:1").ends_with("my soul;|-")
  expect quoted("Gen. 1:1 and {each("ibid.", "verse 3")} with “He restoreth my soul” (Ps. 23:3)")
    == "-|-|He restoreth my soul"
}

test "a back reference doesn't reach past the nearest citation for the next one's quotation" {
  next = each("John 1:4", "verse 4")
  expect quoted("John 1:4 and Gen. 1:3.\n\n“God said” (ibid.), and “In him was life” ({next})")
    == "-|-|God said|In him was life"
}

const pieces = ["Jo. 1:1", "ibid.", "“", "”", "'", "\"", "a", " ", ".", "("]

test "a citation is never a part of its own quotation" (choices: List<u8>) {
  text = choices.map(choice => pieces[choice % pieces.size]).join("")
  for citation in commentary_of(text).citations {
    quote = citation.quote else continue
    expect quote.start <= quote.end
    expect quote.end <= citation.span.start or citation.span.end <= quote.start
  }
}

// Words with any delimiters before or after them, whether those pair up or not.
fn stray_delimiters(choices: [u8]) -> Text {
  var text = ""
  for choice in choices {
    (open, close) = delimiters[choice / 2 % delimiters.size]
    text.add(if choice % 2 == 0 { " {open}so" } else { " so{close}" })
  }

  text
}

test "a quotation beside its citation counts, whatever delimiters are around them" (
  before: List<u8>,
  after: List<u8>,
) {
  for (open, close) in delimiters {
    text = "{stray_delimiters(before)} {open}A{close} (Jo. 1:3) and so{stray_delimiters(after)}"
    expect (text, quoted(text)) == (text, "A")
  }
}
