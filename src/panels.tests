import ./fixtures { commentary_of }
import ./library { Place }

fn drawn(text: Str, size: (Int, Int)) -> Frame {
  var frame = Frame.new(size)
  draw_commentary(edit frame, commentary_of(text), 0, none)
  frame
}

test "a paragraph is wrapped to the frame, with the citation highlighted" {
  frame = drawn("Title\n\nAs it\nsays in\nJo. 1:1, ἐν ἀρχῇ.", (14, 6))
  expect frame.text().trim().lines() == ["Title", "", "As it says in", "Jo. 1:1, ἐν", "ἀρχῇ."]
  expect ui.highlighted_text(frame).trim() == "Jo. 1:1"
}

test "a citation deep in a paragraph is in the middle of the frame" {
  filler = "lórem ".repeat(5000)
  expect drawn("{filler}Jo. 1:1 {filler}", (40, 9)).text().lines()[4].contains("Jo.")
}

test "a verse is shown as it was written" (text: Text, is_cited: Bool) {
  verse = Verse { place: Place { book: 0, chapter: 1, verse: 2 }, text }
  expect verse_runs(verse, concordance.words_of(text), is_cited).map(run => run.text).join("")
    == "1:2 {text}"
}

test "the quoted words of a verse are highlighted" {
  verse = Verse { place: Place { book: 0, chapter: 1, verse: 2 }, text: "The LORD is my shepherd;" }
  runs = verse_runs(verse, concordance.words_of("Lord, our shepherd"), true)
  expect runs.filter(run => run.style == quoted_style).map(run => run.text) == ["LORD", "shepherd"]
}
