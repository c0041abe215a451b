fn forwards(text: Str) -> List<Span> {
  var found = List<Span>()
  while first_from(text, found.last()?.end else 0) is some(word) { found.push(word) }
  found
}

test "a word is a run of letters or figures" {
  text = "“Jo. 3:16b–17,” David’s\u{a0}ἀρχῇ e\u{301}te_"
  expect forwards(text).map(word => text[word.start..word.end]).join("|")
    == "Jo|3|16b|17|David|s|ἀρχῇ|e\u{301}te"
}

test "the words are the same in both directions, and each can be marked" (text: Text) {
  var backwards = List<Span>()
  while last_before(text, backwards.last()?.start else text.size) is some(word) {
    expect can_be_marked(text, word)
    backwards.push(word)
  }

  expect backwards.reversed() == forwards(text)
}

// Searches from the word at this position, and puts brackets around what's found.
fn searched(text: Str, typed: Str, from: Size = 0) -> Text {
  Span { start, end } = search(text, typed, forwards(text)[from]) else return "no match"
  "{text[..start]}[{text[start..end]}]{text[end..]}"
}

test "a search matches whole words, whatever the capitals, spacing or line breaks" {
  expect searched("the Shepherd \r\n PSALM.", " shepherd  Psalm") == "the [Shepherd \r\n PSALM]."
  expect searched("in 13:16, 3:16b or 3:16–17", "3:16-17") == "in 13:16, 3:16b or [3:16–17]"
  expect searched("so Ἐν ἀρχῇ", "ΕΝ ΑΡΧΗ") == "so [Ἐν ἀρχῇ]"
  expect searched("the Psalms\n\nof David", each("psalm", "salms", "psalms of", "david x", "…", ""))
    == "no match"
}

test "a search starts after the cursor, and goes round to the start" {
  expect searched("a b a b", "a b") == "a b [a b]"
  expect searched("a b a b", "a b", each(2, 3)) == "[a b] a b"
  expect searched("x a b", "a b", each(1, 2)) == "x [a b]"
}
