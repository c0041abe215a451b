import json
import ./abbreviations
import ./decisions { encode }
import ./fixtures {
  DrawnMark, after_editing, confirmed, confirming, marking, passage, prose, restored, review_of,
  summary,
}
import ./tokens { Span }

test "each kind of entry comes back, even if the text is wrapped again" {
  text = prose(["Jo. 1:1-2", "ibid.", "Gen. 1:1", "v. 4", "Ps. 23", "Job 1:1", "Jo. 1:1"])
  var queue = confirmed(text)
  queue.decide(0, :confirm(:fixed(passage("Joel 1:1-2"))))
  queue.decide(3, :confirm(:earlier(0)))
  queue.decide(4, :dismiss)
  queue.decide(5, :set_outside)
  queue.decide(6, :reset)
  (again, stale) = restored(encode(queue), text.replace(" ", each(" ", "\r\n ")))
  expect again.entries == queue.entries and stale.is_empty()
}

test "a new citation reopens the back reference that now follows it" {
  expect after_editing(
    ["Jo. 1:1", "ibid.", "Ps. 23:1"],
    ["Jo. 1:1", "Gen. 1:1", "ibid.", "Ps. 23:1"],
  ) == "John 1:1; Genesis 1:1?; Genesis 1:1!; Psalms 23:1"
}

test "a decision moves with its sentence" {
  expect after_editing(["Jo. 1:1", "Gen. 1:1", "Ps. 23:1"], ["Ps. 23:1", "Jo. 1:1", "Gen. 1:1"])
    == "Psalms 23:1; John 1:1; Genesis 1:1"
}

test "a reference past an aside keeps to its citation, and is reopened if that goes" {
  back = "v. 4, “In him was life”"
  expect after_editing(["Jo. 1:1", "Gen. 1:1", back], ["Joel 1:1", "Jo. 1:1", "Gen. 1:1", back])
    == "Joel 1:1?; John 1:1; Genesis 1:1; John 1:4"
  expect after_editing(["Jo. 1:1", "Gen. 1:1", back], ["Gen. 1:1", back]) == "Genesis 1:1; nothing!"
}

test "a decision isn't given to the same words in another sentence" {
  (queue, stale) = restored(encode(confirmed("The evangelist, Jo. 1:1")), "The prophet, Jo. 1:1")
  expect summary(queue) == "John 1:1?"
  expect stale == [Stale { line: 1, wording: "Jo. 1:1", reason: :citation_gone }]
}

// The texts may have changed too, or the file.

test "a link to a passage that's no longer supplied is stale" {
  (from, to) = each(("Genesis", "Exodus"), ("[1,1]", "[1,9]"))
  (queue, stale) = restored(encode(confirmed("Gen. 1:1")).replace(from, to), "Gen. 1:1")
  expect queue.entries[0].status is :open and stale.map(each => each.reason) == [:passage_gone]
}

test "a link keeps its passage or is stale, whatever verses the texts lose or reorder" (
  dropped: List<u8>,
  is_reversed: Bool,
) {
  text = prose(["Jo. 1:3", "Gen. 1:1-3", "Joel 1:2", "Ps. 23", "Jonah 1:17-2:1"])
  before = confirmed(text)
  var lines = fixtures.sample_texts.lines(), texts = Library.new()
  for position in dropped.first_items(12) { lines.remove(position % lines.size) }
  if is_reversed { lines.reverse() }
  texts.add_texts(lines.join("\n"))

  work = Commentary.new(text, texts, abbreviations.parse(fixtures.sample_list, texts))
  (after, stale) = restore(Frozen.of(work), encode(before))
  ends = [
    ("John 1:3", "John 1:3"),
    ("Genesis 1:1", "Genesis 1:3"),
    ("Joel 1:2", "Joel 1:2"),
    ("Psalms 23:1", "Psalms 23:6"),
    ("Jonah 1:17", "Jonah 2:1"),
  ]
  for at, (first, last) in ends {
    is_there = [first, last].all(verse => lines.any(line => line.starts_with("{verse}\t")))
    was = before.entries[at].link().map(link => before.work.texts.label(link))
    expect after.entries[at].link().map(link => texts.label(link))
      == if is_there { was } else { none }
    expect stale.any(decision => decision.line == at + 1) == not is_there
  }
}

test "a damaged file is refused, or has only links that exist" (position: u16, byte: u8) {
  queue = confirmed("Jo. 1:1, Gen. 1:1, v. 4, “In him was life”")
  var saved = encode(queue).into_bytes()
  saved[position % saved.size] = byte
  (again, _) = restore(queue.work, saved) catch json.Error(_) { return }
  expect again.entries.filter_map(entry => entry.link()).all(link => queue.work.texts.has(link))
}

test "a damaged file with marks is refused, or has only links that exist" (
  position: u16,
  byte: u8,
) {
  text = "Jo. 1:1 to 3, a, v. 4, “In him was life”"
  var saved =
    encode(confirming(marking(marking(review_of(text), "Jo. 1:1"), "a", "Ps. 23"))).into_bytes()
  if byte == 0 { saved.remove(position % saved.size) } else { saved[position % saved.size] = byte }
  (again, _) = restore(review_of(text).work, saved) catch json.Error(_) { return }
  expect again.entries.filter_map(entry => entry.link()).all(link => again.work.texts.has(link))
}

// Twins have the same wording and the same words around them.

const twin = "As it is written in Jo. 1:3 and so we believe."

// Confirms the citations in order, and gives what comes back after an edit, and what's stale.
fn twins_after_editing(before: [Str], chosen: [Str], after: [Str]) -> (Text, List<Reason>) {
  var queue = review_of(before.join("\n\n"))
  for at, label in chosen { queue.decide(at, :confirm(:fixed(passage(label)))) }
  (again, stale) = restored(encode(queue), after.join("\n\n"))
  (summary(again), stale.map(decision => decision.reason))
}

test "twins keep their own decisions if nothing has changed" {
  expect twins_after_editing([twin, twin], ["Joel 1:3", "John 1:3"], [twin, twin])
    == ("Joel 1:3; John 1:3", [])
}

test "if one of two twins is deleted, the survivor gets neither decision" {
  expect twins_after_editing([twin, twin], ["Joel 1:3", "John 1:3"], [twin])
    == ("John 1:3?", [:has_twin, :has_twin])
}

test "a new twin doesn't take a confirmation" {
  expect twins_after_editing([twin], ["Joel 1:3"], [twin, twin])
    == ("John 1:3?; John 1:3?", [:has_twin])
}

test "a citation doesn't take the decision of one whose surroundings it's left with" {
  short = "As it is written in Jo. 1:3."
  expect twins_after_editing([short, short], ["Joel 1:3", "Jonah 1:3"], [short])
    == ("John 1:3?", [:citation_gone, :has_twin])
}

test "twins keep their own decisions through edits that leave them apart" {
  (joel, john, chosen) = ("Of Joel.", "Of John.", ["Joel 1:3", "Jonah 1:3"][..])
  expect twins_after_editing([twin, twin, joel], chosen, [john, twin, "New.", twin, "Reworded."])
    == ("Joel 1:3; Jonah 1:3", [])
  expect twins_after_editing([joel, twin, john, twin], chosen, [joel, john, twin])
    == ("Jonah 1:3", [:citation_gone])
  expect twins_after_editing([joel, twin], chosen[..1], [twin, joel, twin])
    == ("John 1:3?; Joel 1:3", [])
  expect twins_after_editing([twin, joel, twin], chosen, ["{john} {twin}", joel, twin])
    == ("Joel 1:3; Jonah 1:3", [])
}

test "twins in different paragraphs go where those do" {
  (joel, jonah, chosen) = ("Of Joel. {twin}", "Of Jonah. {twin}", ["Joel 1:3", "Jonah 1:3"][..])
  expect twins_after_editing([joel, jonah], chosen, [jonah, joel]) == ("Jonah 1:3; Joel 1:3", [])
  expect twins_after_editing([joel, jonah], chosen, [jonah, "Of Job. {twin}"])
    == ("Jonah 1:3; Jonah 1:3?", [:has_twin])
}

test "twins that may have changed places are stale" {
  (joel, jonah, chosen) = ("Of Joel. {twin}", "Of Jonah. {twin}", ["Joel 1:3", "Jonah 1:3"][..])
  expect twins_after_editing(["{joel} {jonah}"], chosen, ["{jonah} {joel}"])
    == ("John 1:3?; John 1:3?", [:has_twin, :has_twin])
  expect twins_after_editing(["A.", twin, "B.", twin], chosen, ["B.", twin, "A.", twin])
    == ("John 1:3?; John 1:3?", [:has_twin, :has_twin])
}

test "a twin doesn't take a decision along with a paragraph's number" {
  expect twins_after_editing(["1. {twin}", "2. {twin}"], ["Joel 1:3", "John 1:3"], ["1. {twin}"])
    == ("John 1:3?", [:has_twin, :has_twin])
}

// Marks come back as found citations do.

test "any marks come back with their readings and decisions, wherever the text has moved to" (
  steps: List<(DrawnMark, u8, u8)>,
) {
  text = "{fixtures.tangle}\n\n{twin}\n\n{twin}"
  var queue = review_of(text)
  for (drawn, position, choice) in steps.first_items(12) {
    _ = queue.mark(drawn.in_text(queue.work))
    at = position % queue.entries.size
    if queue.candidates(at).get(choice % 3) is some(chosen) {
      queue.decide(at, :confirm(chosen.basis))
    }
  }

  (same, stale) = restored(encode(queue), text)
  expect same.entries == queue.entries and stale.is_empty()
  expect same.work.citations == queue.work.citations

  (moved, _) = restored(encode(queue), "\n\n" + text.replace(" ", " \t"))
  expect moved.entries == queue.entries
  for at in 0..queue.entries.size {
    expect moved.work.wording(at) == queue.work.wording(at).replace(" ", " \t")
  }
}

test "a mark is stale once its words or those around them change, even if it's undecided" {
  text = "John 1:1. And so David sings in the Shepherd Psalm, as we all know, ibid."
  saved = encode(marking(review_of(text), "Shepherd Psalm", "Ps. 23"))
  (from, to) = each(
    ("the Shepherd", "his Shepherd"),
    ("the Shepherd", "theShepherd"),
    ("Psalm", "Psalms"),
    ("Shepherd", "shepherd"),
    ("we all", "you all"),
    (" Psalm", "\n\nPsalm"),
  )
  (queue, stale) = restored(saved, text.replace(from, to))
  expect summary(queue) == "John 1:1?; John 1:1?"
  expect stale == [Stale { line: 1, wording: "Shepherd Psalm", reason: :mark_gone }]
}

test "a mark goes with its paragraph, and doesn't pass to an unmarked twin" {
  sentence = "As it is written in the Shepherd Psalm and so we all believe."
  (david, prayer) = ("{sentence} Thus far David.", "{sentence} Let us pray.")
  var queue = review_of("{david}\n\n{prayer}")
  start = "{david}\n\nAs it is written in the ".size
  _ = queue.mark(Mark {
    span: Span { start, end: start + "Shepherd Psalm".size },
    reading: "Ps. 23",
  })

  (swapped, stale) = restored(encode(queue), "{prayer}\n\n{david}")
  expect summary(swapped) == "Psalms 23:1-6?" and swapped.work.citations[0].line == 1
  expect stale.is_empty()

  (deleted, lost) = restored(encode(queue), each("{david}", "{sentence} Reworded."))
  expect deleted.entries.is_empty()
  expect lost == [Stale { line: 3, wording: "Shepherd Psalm", reason: :mark_gone }]
}

test "a mark wins over a citation that's found later" {
  text = "As the Psalter 23, verse 1 says, and ibid."
  wording = each("Psalter 23", "the Psalter", "Psalter 23, verse 1")
  saved = encode(confirming(marking(review_of(text), wording, "Ps. 22:1")))
  later = fixtures.review_with_list(text, "Ps., Psalter = Psalms")
  expect summary(later) == "Psalms 23:1?; Psalms 23:1?"
  (queue, _) = restore(later.work, saved)
  expect summary(queue) == "Psalms 22:1; Psalms 22:1" and queue.work.wording(0) == wording
}

test "a mark outlasts its passage, and the abbreviation in its reading" {
  saved = encode(confirming(marking(review_of("David"), "David", "Ps. 23:1")))
  (queue, stale) = restored(saved.replace("[23,1]", "[23,9]"), "David")
  expect summary(queue) == "Psalms 23:1?" and stale.map(each => each.reason) == [:passage_gone]
  expect summary(restore(fixtures.review_with_list("David", "").work, saved).0) == "Psalms 23:1"
}

// Earlier releases saved less, and read some citations differently.

// Restores two twins as an earlier release saved them, with no paragraphs, and a citation between.
fn from_earlier_release(between: Str, text: Str) -> (Text, Int) {
  record = `{"line":1,"site":{"before":"it is written in","wording":"Jo. 1:3",`
    + `"after":"and so we believe."},"state":`
  link = `{"confirmed":{"book":"Joel","from":[1,3],"to":[1,3]}}`
  (queue, stale) =
    restored(`{"citations":[` + "{record}\"outside\"},{between}{record}{link}}]}", text)
  (summary(queue), stale.size)
}

test "twins that an earlier release saved are told apart by the citations around them" {
  expect from_earlier_release("", "{twin}\n\n{twin}") == ("outside; Joel 1:3", 0)
  expect from_earlier_release("", twin) == ("John 1:3?", 2)

  genesis = `{"line":1,"site":{"before":"and so we believe.","wording":"Gen. 1:1",`
    + `"after":"As it is written"},"state":"dismissed"},`
  expect from_earlier_release(genesis, "{twin} Gen. 1:1 {twin} Ps. 23:1")
    == ("outside; dismissed; Joel 1:3; Psalms 23:1?", 0)
  expect from_earlier_release(genesis, "{twin} {twin} Gen. 1:1 As it is written")
    == ("John 1:3?; John 1:3?; dismissed", 2)
}

test "a decision about a half-read citation is stale if its wording has changed, or else reopened" {
  saved = [
    `{"citations":[{"line":1,"site":{"before":"Joel (","wording":"1:3","after":") Jo. i. 1;"},`,
    `"state":{"confirmed":{"book":"Joel","from":[1,3],"to":[1,3]}}},`,
    `{"line":1,"site":{"before":"(1:3) Jo. i. 1;","wording":"v. 3","after":""},`,
    `"state":{"confirmed":{"book":"John","from":[1,3],"to":[1,3],"follows":"previous"}}}]}`,
  ]
  (queue, stale) = restored(saved.join(""), "Joel (1:3) Jo. i. 1; v. 3")
  expect stale == [Stale { line: 1, wording: "1:3", reason: :citation_gone }]
  expect summary(queue) == "Joel 1:3?; Joel 1:1?; nothing!"
}

test "a back reference that now names its book is reopened only if it resolves differently" {
  (cited, expected) = each(
    ("Ps. 23:6", "Psalms 23:6; Psalms 23:1; Psalms 23:3; Psalms 23:5?"),
    ("John 1:5", "John 1:5; Psalms 23:1!; Psalms 23:3!; Psalms 23:5?"),
  )

  // With "ov" for "of", the psalm is passed over, as it once was.
  text = "{cited}, and so in verses 1, 3 and 5 ov Psalm 23"
  saved = encode(confirmed(text)).replace("ov", "of").replace(`"chapter_words":"",`, "")
  (queue, stale) = restored(saved, text.replace("ov", "of"))
  expect summary(queue) == expected
  expect stale.map(decision => decision.wording) == ["5", "Psalm 23"]
  expect queue.entries[1].basis == :fixed(passage("Psalms 23:1"))
}

test "decisions from before lists of chapters were read are stale only in such a list" {
  saved = [
    `{"citations":[{"line":1,"site":{"before":"","wording":"Gen. 1:1","after":"and chapters 1 and"},`,
    `"chapter_words":"","state":{"confirmed":{"book":"Genesis","from":[1,1],"to":[1,1]}}},`,
    `{"line":1,"site":{"before":"Gen. 1:1 and","wording":"chapters 1","after":"and 2 of Jonah"},`,
    `"chapter_words":"",`,
    `"state":{"confirmed":{"book":"Genesis","from":[1,1],"to":[1,5],"follows":"previous"}}}]}`,
  ]
  (queue, stale) = restored(saved.join(""), "Gen. 1:1 and chapters 1 and 2 of Jonah")
  expect summary(queue) == "Genesis 1:1; Jonah 1:1-17?; Jonah 2:1-2?"
  expect stale.map(decision => decision.wording) == ["chapters 1"]
}

test "whatever a named citation was saved as following, it comes back following nothing" {
  (cited, readings) = each(
    ("v. 1 of Joel 1", ["Joel 1:1"][..]),
    ("v. 1 of Jo. 1", ["John 1:1", "Joel 1:1", "Jonah 1:1", "Job 1:1"][..]),
    ("v. 1 of Joel 9", ["nothing"][..]),
  )
  (state, book) = (each("confirmed", "reopened"), each("Genesis", "Joel"))
  follows = each(`"previous"`, `{"earlier":0}`)
  text = "Gen. 1:1, {cited}"
  link = `{"book":"` + book + `","from":[1,1],"to":[1,1],"follows":` + follows + "}"
  saved = encode(review_of(text)).replace(`"open"}]`, "\{\"{state}\":{link}}}]")

  was = "{book} 1:1"
  expected: Text = if state == "confirmed" and readings.has(was) { was } else { "{readings[0]}!" }
  (queue, stale) = restored(saved, text)
  expect summary(queue) == "Genesis 1:1?; {expected}" and stale.is_empty()
  expect queue.entries[1].basis is :fixed(_) | :nothing
  expect restored(encode(queue), text).0.entries == queue.entries
}
