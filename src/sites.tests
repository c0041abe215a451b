// These edit a commentary in which the test knows which citation is which, and `align` doesn't.
import ./abbreviations
import ./commentary
import ./decisions
import ./fixtures
import ./library
import ./marks { Mark }
import ./review { Review }
import ./restoring

const cited = "Jo. 1:3"

table Wording | text: Str {
  twin        | "As it is written in Jo. 1:3 and so we believe."
  ending      | "As it is written in Jo. 1:3."
  opening     | "Jo. 1:3 and so we believe."
  bare        | "Jo. 1:3."
  distinct    | "In place # we have Jo. 1:3 for topic # alone."
  refrain     | "Let the reader say amen."
  remark      | "This is remark #."
}

// The id stands for any # in the wording.
data Sentence { id: Int, wording: Wording }
type Draft = List<List<Sentence>>

// A sentence, and whether it begins a paragraph.
type Drawn = List<(Wording, Bool)> where it.size <= 7

fn draft_of(drawn: [(Wording, Bool)], first_id: Int) -> Draft {
  var draft = Draft()
  for at, (wording, is_first) in drawn {
    if is_first or draft.is_empty() { draft.push([]) }
    draft[draft.size - 1].push(Sentence { id: first_id + at, wording })
  }

  draft
}

fn text_of(paragraph: [Sentence]) -> Text {
  paragraph.map(sentence => sentence.wording.text.replace("#", "{sentence.id}")).join(" ")
}

fn written(draft: Draft) -> Text { draft.map(paragraph => text_of(paragraph)).join("\n\n") }

fn outline_of(draft: Draft) -> Outline {
  text = written(draft)
  outline(text, spans_in(text))
}

fn spans_in(text: Str) -> List<Span> {
  var spans = List<Span>(), from = 0
  while text[from..].find_bytes(cited) is some(skipped) {
    from += skipped + cited.size
    spans.push(Span { start: from - cited.size, end: from })
  }

  spans
}

// The ids of the sentences that have a citation.
fn ids_of(draft: Draft) -> List<Int> {
  draft
    .flat_map(paragraph => copy paragraph)
    .filter(sentence => sentence.wording.text.contains(cited))
    .map(sentence => sentence.id)
}

// Each way to insert `added` somewhere, or to delete a run of items.
fn splices<T: Copy>(items: [T], added: [T]) -> List<List<T>> {
  var found = List<List<T>>()
  for from in 0..=items.size {
    found.push(items[..from] + added + items[from..])
    for to in from + 1..=items.size { found.push(items[..from] + items[to..]) }
  }

  found
}

// Each way to insert, delete or move a run of paragraphs, or to insert or delete sentences in one.
fn single_edits(draft: Draft, added: Draft) -> List<Draft> {
  var found = splices(draft, added)
  for from, paragraph in draft {
    for edited in splices(paragraph, added.flat_map(sentences => copy sentences)) {
      found.push(draft[..from] + [edited] + draft[from + 1..])
    }

    for middle in from + 1..draft.size {
      for to in middle + 1..=draft.size {
        found.push(draft[..from] + draft[middle..to] + draft[from..middle] + draft[to..])
      }
    }
  }

  found
}

test "no single edit takes one citation for another" (drawn: Drawn, added: [(Wording, Bool); 2]) {
  before = draft_of(drawn, 0)
  (saved, ids) = (outline_of(before), ids_of(before))
  for after in single_edits(before, draft_of(added[..each(1, 2)], 100)) {
    // Nobody could tell that identical paragraphs have changed places.
    if after.map(paragraph => text_of(paragraph)) == before.map(paragraph => text_of(paragraph)) {
      continue
    }

    ids_now = ids_of(after)
    for at, position in align(saved, outline_of(after)) {
      if position is some(now) { expect ids_now[now] == ids[at] }
    }
  }
}

// Plain words of the same length stand in for each citation, so its twins are all unmarked.
fn with_none_found(draft: Draft) -> Review {
  texts = library.Library.new()
  text = written(draft).replace(cited, "the one")
  Review.new(Frozen.of(commentary.Commentary.new(text, texts, abbreviations.titles_only(texts))))
}

test "no single edit moves a mark to other words, or loses it unannounced" (
  drawn: Drawn,
  added: (Wording, Bool),
  choice: u8,
) {
  before = draft_of(drawn, 0)
  ids = ids_of(before)
  if ids.is_empty() { return }

  var queue = with_none_found(before)
  _ = queue.mark(Mark { span: spans_in(written(before))[choice % ids.size] })
  saved = decisions.encode(queue)
  for after in single_edits(before, draft_of([added], 100)) {
    if written(after) == written(before) { continue }
    (restored, stale) = restoring.restore(with_none_found(after).work, saved)
    expect restored.entries.size + stale.size == 1
    for mark in restored.work.citations {
      expect spans_in(written(after)).find(mark.span).map(at => ids_of(after)[at])
        == ids[choice % ids.size]
    }
  }
}

test "if one of two identical paragraphs moves, its surroundings don't say which it was" {
  before = draft_of([(:opening, true), (:opening, true), (:bare, true), (:opening, false)], 0)
  after = before[1..] + before[..1]
  expect align(outline_of(before), outline_of(after))[..2] == [none, none]
}

test "identical paragraphs that take each other's surroundings don't take each other's citations" {
  before = draft_of(
    [(:opening, true), (:refrain, true), (:opening, false), (:opening, true), (:twin, true)],
    0,
  )
  after = before[2..] + before[..2]
  expect align(outline_of(before), outline_of(after)) == [none, some(3), none, some(1)]
}

test "a new paragraph loses no citation whose surroundings it leaves" (drawn: Drawn, place: u8) {
  before = draft_of(drawn, 0)
  var after = copy before
  after.insert(place % (before.size + 1), [Sentence { id: 100, wording: :remark }])
  (saved, present) = (outline_of(before), outline_of(after))
  for at, position in align(saved, present) {
    expect position == if saved.sites[at] == present.sites[at] { some(at) } else { none }
  }
}

test "an outline doesn't depend on spacing" (drawn: Drawn) {
  text = draft_of(drawn, 0).map(paragraph => "7. {text_of(paragraph)}").join("\n\n")
  wrapped = "\r\n" + text.replace("\n", " \r\n\r\n").replace(" ", each("  ", "\t")) + "\n"
  expect fixtures.commentary_of(wrapped).outline == fixtures.commentary_of(text).outline
}

test "the surrounding words are those that splitting all of the text gives" (choices: List<u8>) {
  pieces = ["a", "é.", " ", "\t", "\r", "\n", "\x0b", "\x0c", "\u{a0}"]
  text = choices.map(choice => pieces[choice % pieces.size]).join("")
  expect first_words(text) == text.words().list().first_items(4).join(" ")
  expect last_words(text) == text.words().list().last_items(4).join(" ")
}
