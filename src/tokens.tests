fn keys(text: Str) -> Text { split(text).map(token => token.key).join("|") }

expect keys("See 1Cor.\u{a0}13:4–7") == "see|1|cor|.|13|:|4|–|7"
expect keys("Gītā Ἐν ἀρχῇ λόγος בְּרֵאשִׁית") == "gita|εν|αρχη|λογοσ|בראשית"

expect split("a.b \n c d").map(token => token.gap)
  == [:space, :nothing, :nothing, :line_break, :space]

test "the tokens cover all of a text but its spaces" (text: Text) {
  written = split(text).map(token => text[token.span.start..token.span.end])
  expect written.join("") == unicode.words(text).join("")
}

test "the longest phrase wins" {
  var phrases = Phrases.new<Int>()
  phrases.entry("Song", 0) = 1
  phrases.entry("Song of Sol.", 0) = 2
  expect phrases.longest(split("the song  of\nSol. 2"), 1) == (2, 4)
  expect phrases.longest(split("the song of Moses"), 1) == (1, 2)
  expect phrases.longest(split("the songs"), 1) is none
}
