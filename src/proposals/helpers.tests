// What the tests in this folder share. They try each way of citing, from a commentary's words to
// the passages that are proposed.
import ../abbreviations
import ../commentary { Commentary }
import ../desk { Desk }
import ../fixtures { sample_library, sample_list, summary }
import ../ranking
import ../review { Review }

// The sample, with a chapter that can be written "v." and an abbreviation that means only John.
pub fn queue_of(text: Str) -> Review {
  var texts = sample_library()
  texts.add_texts("John 5:3\tIn these lay a great multitude of impotent folk.")
  names = abbreviations.parse("{sample_list}Joh. = John", texts)
  Review.new(Frozen.of(Commentary.new(text, texts, names)))
}

pub fn proposed(text: Str) -> Text { summary(queue_of(text)).replace("?", "") }

// The wording of each citation in the text.
pub fn wordings(text: Str) -> Text {
  work = queue_of(text).work
  work.citations.map(found => text[found.span.start..found.span.end]).join("|")
}

// Confirms every proposal, and then types a target for the first citation.
pub fn after_typing(text: Str, target: Str) -> Text {
  var editor = Desk.new(queue_of(text))
  for _ in 0..editor.queue.entries.size { editor.confirm() }
  editor.go_to(0)
  editor.confirm_typed(target)
  summary(editor.queue)
}

// What's offered for each citation, and what each choice would follow.
pub fn offers(text: Str) -> List<List<ranking.Candidate>> {
  queue = queue_of(text)
  List.filled_by(queue.entries.size, at => queue.candidates(at))
}

pub const openings = ["Gen. 1:1. As", "Gen. 1:1;", "Gen. i. 1,", "Gen. 1:1 and"]

// A citation that names its book is read whole, and means the same wherever it stands.
pub fn expect_cites(citation: Str, label: Str, leads: [Str] = openings) {
  for before in leads {
    text = "{before} {citation} says, ibid."
    expect proposed(text) == "Genesis 1:1; {label}; {label}"
    expect wordings(text).ends_with("|{citation}|ibid")
  }

  for typed in ["{citation}", citation.lower_ascii()] {
    if label == "nothing" {
      expect after_typing("Gen. 1:1", typed) fails desk.Refusal.missing
    } else {
      expect after_typing("Gen. 1:1", typed) == label
    }
  }
}

pub type Style = colon | point | roman | comma | spaced_colon | wide_colon | spaced_point

pub const numerals = ["", "i", "ii", "iii", "iv", "v", "vi", "vii", "viii", "ix", "x"]

pub fn written(style: Style, chapter: Int, verse: Int) -> Text {
  match style {
    :colon => "{chapter}:{verse}"
    :point => "{chapter}.{verse}"
    :roman => "{numerals[chapter]}. {verse}"
    :comma => "{chapter}, {verse}"
    :spaced_colon => "{chapter}: {verse}"
    :wide_colon => "{chapter} : {verse}"
    :spaced_point => "{chapter}. {verse}"
  }
}

pub type Figures = arabic | small | stopped | capital

// The verses of John that are supplied.
pub const places = [
  (1, 1),
  (1, 2),
  (1, 3),
  (1, 4),
  (1, 5),
  (2, 1),
  (2, 2),
  (3, 16),
  (3, 17),
  (5, 3),
  (10, 11),
]

pub const separators = ["; ", ", ", " and ", ", and ", "; and ", " & "]

pub const verse_joiners = [", ", ",", " and ", ", and ", " & ", ",\n"]
