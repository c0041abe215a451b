import ./abbreviations
import ./decisions
import ./fixtures { DrawnMark, confirmable_tangle, confirmed, marking, passage, review_of, summary }
import ./restoring

fn Review.change(edit self, at: Size, label: Str) { @decide(at, :confirm(:fixed(passage(label)))) }

test "proposals run along a chain, and follow a correction" {
  var queue = review_of("Jo. 1:1, ibid., the next verse, and Jo. 1:4")
  expect summary(queue) == "John 1:1?; John 1:1?; John 1:2?; John 1:4?"
  queue.change(0, "Joel 1:1")
  expect summary(queue) == "Joel 1:1; Joel 1:1?; Joel 1:2?; Joel 1:4?"
}

test "a correction reopens its chain, and nothing else" {
  var queue = confirmed("Gen. 1:1, Jo. 1:1, ibid., the next verse, Jo. 1:4, ibid.")
  queue.change(1, "Joel 1:1")
  expect summary(queue) == "Genesis 1:1; Joel 1:1; Joel 1:1!; Joel 1:2!; John 1:4; John 1:4"
  expect queue.entries[3].status == :reopened(passage("John 1:2"))
}

test "a dependent that resolves as before stays confirmed" {
  var queue = confirmed("Jo. 1:1, the next verse, verse 4, the next verse")
  queue.change(0, "John 1:2")
  expect summary(queue) == "John 1:2; John 1:3!; John 1:4; John 1:5"
}

test "a back reference that was set by hand depends on nothing" {
  var queue = confirmed("Jo. 1:1, ibid.")
  queue.change(1, "Genesis 1:1")
  queue.change(0, "Joel 1:1")
  expect summary(queue) == "Joel 1:1; Genesis 1:1"
}

test "a chain that runs off the texts is reopened with no target" {
  var queue = confirmed("Jo. 1:2, the next verse, ibid.")
  queue.change(0, "Job 1:2")
  expect summary(queue) == "Job 1:2; nothing!; nothing!"
}

test "back references pass over what isn't a citation, but not over an outside work" {
  var queue = confirmed("Gen. 1:1, Jo. 1:1, ibid.")
  queue.decide(1, :dismiss)
  expect summary(queue) == "Genesis 1:1; dismissed; Genesis 1:1!"
  queue.decide(2, :confirm(:previous))
  queue.decide(1, :set_outside)
  expect summary(queue) == "Genesis 1:1; outside; nothing!"
}

test "a reference that returns from an aside depends on the main text" {
  var queue = confirmed("Jo. 1:1, Gen. 1:1, and then verse 4, “In him was life”")
  queue.change(1, "Jonah 1:1")
  expect summary(queue) == "John 1:1; Jonah 1:1; John 1:4"
  queue.change(0, "Joel 1:1")
  expect summary(queue) == "Joel 1:1; Jonah 1:1; Joel 1:4!"
}

test "a correction reaches the end of a long chain" {
  var queue = confirmed("Jo. 1:1" + ", ibid.".repeat(100))
  queue.change(0, "Joel 1:1")
  expect summary(queue) == "Joel 1:1" + "; Joel 1:1!".repeat(100)
}

test "context reaches eight citations ahead, not counting dismissed ones" {
  between = each(7, 8)
  var queue = review_of("Jo. 1:1, Ps. 23" + ", Gen. 1:1".repeat(between) + ", Jo. 1:2")
  queue.decide(1, :dismiss)
  queue.change(0, "Joel 1:1")
  expect summary(queue).ends_with(if between == 7 { "Joel 1:2?" } else { "John 1:2?" })
}

test "what doesn't exist can't be confirmed" {
  var queue = review_of("ibid.")
  basis = each(Basis.nothing, :previous, :earlier(0), :fixed(Passage { first: 0, last: 999 }))
  expect queue.decide(0, :confirm(basis)) fails NoSuchPassage {}
}

test "repeats are dismissed on both sides, and what they misled is proposed again" {
  var queue = review_of("Jo. 1:1, then PSALM 23, and verse 4, Psalm 23, Ps. 23, Psalm 23, ibid.")
  queue.dismiss_alike(each(1, 3, 5))
  expect summary(queue)
    == "John 1:1?; dismissed; John 1:4?; dismissed; Psalms 23:1-6?; dismissed; Psalms 23:1-6?"
}

test "a link stays if it resolves as before once all the repeats are dismissed" {
  // With only the typed one gone, "verse 17" would have no target.
  (repeat, at, typed) = each(("the next chapter", 1, "John 2:1"), ("Psalm 23", 2, "John 3:16"))
  var queue = review_of("John 3:16. Then {repeat}. Then {repeat}. Then verse 17.")
  queue.change(at, typed)
  queue.decide(3, :confirm(:previous))
  queue.dismiss_alike(at)
  expect summary(queue) == "John 3:16?; dismissed; dismissed; John 3:17"
}

test "a repeat with no target is taken out of the context too, however far off it is" {
  page = "Gen. 1:1, Sir. 1:2, ibid." + ", Ps. 23:1".repeat(9) + "\n\n"
  var queue = review_of(page.repeat(3))
  queue.dismiss_alike(13)
  expect summary(queue).count("Genesis 1:1?; dismissed; Genesis 1:1?") == 3
}

// Those in one group have the same wording.
table Wording | text: Str                    | group: Int {
  head        | "PSALM 23"                   | 1
  spaced_head | "Psalm \n 23"                | 1
  short_head  | "Ps. 23"                     | 2
  long_head   | "Psalm 23:1"                 | 3
  ambiguous   | "Jo. 1:2"                    | 4
  plain       | "Joel 1:1"                   | 5
  unknown     | "Sir. 1:2"                   | 6
  next        | "the next verse"             | 7
  loud_next   | "The  NEXT verse"            | 7
  verse       | "verse 4"                    | 8
  quoted      | "verse 4, “In him was life”" | 8
}

type Preparation = leave | choose(u8) | outside | dismiss | mark

test "dismissing repeats takes just the undecided ones, and leaves nothing out of date" (
  wordings: [Wording; 24],
  steps: List<(u8, Preparation)>,
) {
  var queue = review_of(wordings.map(wording => "See {wording.text} here.").join("\n\n"))
  expect queue.entries.size == wordings.size
  for (position, step) in steps {
    at = position % wordings.size
    match step {
      :leave => {}
      :choose(choice) => if queue.candidates(at).get(choice % 2) is some(candidate) {
        queue.decide(at, :confirm(candidate.basis))
      }
      :outside => queue.decide(at, :set_outside)
      :dismiss => queue.decide(at, :dismiss)
      :mark => _ = queue.mark(Mark { span: queue.work.citations[at].span, reading: "Psalm 23" })
    }

    check_dismiss_alike(queue, wordings, at)
  }
}

// The model picks the citations by their groups, and then ranks every citation afresh.
fn check_dismiss_alike(take queue: Review, wordings: [Wording], current: Size) {
  var expected = copy queue.entries
  for at, edit entry in expected {
    is_undecided = entry.status is :open and queue.work.citations[at].reading is none
    if at == current or (is_undecided and wordings[at].group == wordings[current].group) {
      entry = Entry { status: :dismissed }
    }
  }

  // One that comes back from outside the texts may bring back the next.
  for at in 0..expected.size {
    if expected[at].status is :outside
        and Review.resume(queue.work, expected).meaning(at, :previous) is some(now)
        and queue.meaning(at, :previous) != now {
      expected[at] = Entry { status: :reopened(none), basis: :previous }
    }
  }

  queue.dismiss_alike(current)
  expect queue.entries == Review.resume(queue.work, expected).entries
}

test "a mark reopens the links that it changes, and they stay reopened once it's removed" {
  var queue = confirmed("John 1:1, the Shepherd Psalm, verse 4, and Gen. 1:1, the next verse")
  queue = marking(queue, "Shepherd Psalm", "Ps. 23")
  expect summary(queue) == "John 1:1; Psalms 23:1-6?; Psalms 23:4!; Genesis 1:1; Genesis 1:2"
  queue.remove_mark(1)
  expect summary(queue) == "John 1:1; John 1:4!; Genesis 1:1; Genesis 1:2"
}

test "a mark is ranked and followed as if its reading were written there" {
  text = each(
    "Joel 1:1 and #, then ibid. and Jo. 1:4",
    "Ps. 22:1 or #, “The Lord is my shepherd”, and the next verse",
    "Jo. 1:1 and Gen. 1:1 and #, “In him was life”.\n\nIbid.",
    "# and ibid.",
  )
  reading = each("Jo. 1:2", "Ps. 22:2", "verse 4", "ibid", "the next verse", "Sir. 24:3")
  var queue = review_of(text.replace("#", "those very words"))
  queue = marking(queue, "those very words", reading)
  written = review_of(text.replace("#", reading))
  expect queue.entries == written.entries
  for at in 0..queue.entries.size { expect queue.candidates(at) == written.candidates(at) }
}

const aside =
  "Take Jo. 1:1, aa bb cc dd ee ff gg hh jj kk, Gen. 1:1, and then verse 4, “In him was life”"

test "a link past an aside keeps to its citation, however many marks come before or between" {
  var queue = confirmed(aside)
  for wording in "Take aa bb cc dd ee ff gg hh jj kk".words() {
    queue = marking(queue, wording, "Ps. 23")
  }

  expect summary(queue).ends_with("Genesis 1:1; John 1:4")
  queue.change(1, "Joel 1:1")
  expect summary(queue).ends_with("Genesis 1:1; Joel 1:4!")
}

test "such a link follows the mark that replaces its citation, and the nearest if that's removed" {
  var queue = confirmed(aside)
  queue = marking(queue, "Take Jo", "John 1:2")
  expect summary(queue) == "John 1:2?; Genesis 1:1; John 1:4"
  queue = marking(queue, "Take", "Joel 1:1")
  expect summary(queue) == "Joel 1:1?; Joel 1:1?; Genesis 1:1; Joel 1:4!"
  expect queue.entries[3].basis == :earlier(0)
  queue.remove_mark(0)
  expect summary(queue) == "John 1:1?; Genesis 1:1; Genesis 1:4!"
}

test "marks in the sample leave its chains as they were" {
  var queue = review_of(fixtures.sample_commentary)
  for at in 0..10 { queue.decide(at, :confirm(queue.entries[at].basis)) }
  queue = marking(queue, "The evangelist", "John 2:1")
  queue = marking(queue, "our author", "Jude 21")
  expect queue.entries.count(entry => entry.status is :confirmed) == 10

  queue.change(3, "Jonah 1:1")
  var reopened = List<Text>()
  for at, entry in queue.entries {
    if entry.status is :reopened(_) {
      reopened.push("{queue.work.wording(at)}: {fixtures.label_of(entry.target)}")
    }
  }

  expect reopened == ["in the same place: Jonah 1:1", "verse 4: Jonah 1:4"]
}

// A mark isn't the found citation that had the same words.
fn Review.identities(self) -> List<(Span, Bool)> {
  @work.citations.map(citation => (citation.span, citation.is_mark()))
}

// This knows a citation by its words in the text, where the review goes by positions.
fn check_carried(before: Review, after: Review, mark: Size?) {
  expect after.entries == Review.resume(after.work, after.entries).entries
  (earlier, present) = (before.identities(), after.identities())
  for at, entry in after.entries {
    origin = if mark == at { none } else { earlier.find(present[at]) }
    was = if origin is some(position) { before.entries[position] } else { Entry {} }
    if was.status is :outside
        and after.meaning(at, :previous) is some(now)
        and origin is some(from)
        and before.meaning(from, :previous) != now {
      expect entry == Entry { status: :reopened(none), basis: :previous, target: now }
      continue
    }

    expect entry.status == match was.link() {
      some(link) if entry.target != link => Status.reopened(link)
      else => was.status
    }

    if was.status is :open { continue }
    expect entry.basis == match was.basis {
      :earlier(from) => match (present.find(earlier[from]), mark) {
        (some(kept), _) => Basis.earlier(kept)
        (none, some(replacement)) => Basis.earlier(replacement)
        (none, none) => Basis.previous
      }
      else => was.basis
    }
  }
}

type Edit = mark(DrawnMark) | remove(u8) | choose(at: u8, choice: u8) | dismiss(u8) | outside(u8)

test "marking and removing reopen just the links that change, and leave no proposal out of date" (
  is_confirmed: Bool,
  steps: List<Edit>,
) {
  text = confirmable_tangle.replace(" Then", "\n\nThen").replace(" ibid.,", "\n\nibid.,")
  var queue = if is_confirmed { confirmed(text) } else { review_of(text) }
  for step in steps {
    before = copy queue
    count = queue.entries.size
    match step {
      :mark(drawn) => {
        mark = drawn.in_text(queue.work)
        at = queue.mark(mark).mark else panic("it was placed")
        expect queue.work.citations[at].span == mark.span
        check_carried(before, queue, at)
      }
      :remove(from) => {
        at = queue.work.citations[..count - from % count].find_last_where(each => each.is_mark())
          else continue
        queue.remove_mark(at)
        check_carried(before, queue, none)
      }
      :choose(at, choice) => if queue.candidates(at % count).get(choice % 3) is some(candidate) {
        queue.decide(at % count, :confirm(candidate.basis))
      }
      :dismiss(at) => queue.decide(at % count, :dismiss)
      :outside(at) => queue.decide(at % count, :set_outside)
    }
  }
}

// The rest compares the review with a slow model of the brief. Its library has two books of two
// chapters, and it knows a verse by its book, its chapter and its number.
type Number = Int where 1 <= it <= 3
type Book = Int where 0 <= it <= 1
type Chapter = Int where 1 <= it <= 2
type Spot = (Book, Chapter, Number)

table Phrase | text: Str {
  named      | "X 1:2"
  same       | "ibid."
  next       | "the next verse"
  first      | "verse 1"
  ahead      | "verse 2 of the next chapter"
  behind     | "verse 3 of the previous chapter"
  numbered   | "verse 1 of chapter 2"
  book_last  | "verse 3 of chapter 2 of X"
  both_last  | "verse 1 of B 2"
  listed     | "verse 3"
}

// A listed verse joins the verses before it if they have an "of", and otherwise stands alone.
fn write_out(phrases: [Phrase]) -> Text {
  var text = "", chapter: Str? = none
  for phrase in phrases {
    if phrase is :listed and chapter is not none {
      text.add(" and 3")
      continue
    }

    if chapter is some(ending) { text.add(" of {ending}") }
    (verses, rest) = phrase.text.cut_text(" of ")
    text.add("\n\n{verses}")
    chapter = rest
  }

  if chapter is some(ending) { "{text} of {ending}" } else { text }
}

type Action = set(Spot) | follow | follow_one(u8) | outside | dismiss | reset

// What the editor last did to a citation, and the verse that they saw, unless it has changed since.
data Memory { action: Action = :reset, approved: Spot? = none }

fn passage_at(spot: Spot) -> Passage {
  position = spot.0 * 6 + (spot.1 - 1) * 3 + spot.2 - 1
  Passage { first: position, last: position }
}

// The model has no ranking, so it takes what an undecided citation means from `proposed`.
fn meaning(phrases: [Phrase], memories: [Memory], proposed: [Entry], at: Int) -> Spot? {
  var from = at - 1
  match memories[at].action {
    :set(spot) => return spot
    :outside | :dismiss => return none
    :reset => {
      position = try proposed[at].target?.first
      return (position / 6, position / 3 % 2 + 1, position % 3 + 1)
    }
    :follow => while from >= 0 and memories[from].action is :dismiss { from -= 1 }
    :follow_one(position) => from = position % phrases.size
  }

  if not 0 <= from < at { return none }
  (book, chapter, number) = try meaning(phrases, memories, proposed, from)
  match phrases[at] {
    :named | :book_last | :both_last => none
    :same => (book, chapter, number)
    :next if number < 3 => (book, chapter, number + 1)
    :next => (book, try Chapter.of(chapter + 1), 1)
    :first => (book, chapter, 1)
    :ahead => (book, try Chapter.of(chapter + 1), 2)
    :behind => (book, try Chapter.of(chapter - 1), 3)
    :numbered => (book, 2, 1)
    :listed => (book, chapter, 3)
  }
}

fn if_followed(
  phrases: [Phrase],
  take memories: List<Memory>,
  proposed: [Entry],
  at: Int,
) -> Spot? {
  memories[at].action = :follow
  meaning(phrases, memories, proposed, at)
}

fn small_review(phrases: [Phrase]) -> Review {
  var texts = library.Library.new()
  for chapter in ["A 1", "A 2", "B 1", "B 2"] {
    texts.add_texts("{chapter}:1\t\n{chapter}:2\t\n{chapter}:3\t")
  }

  text = write_out(phrases)
  Review.new(Frozen.of(Commentary.new(text, texts, abbreviations.parse("X = A, B", texts))))
}

test "any decisions leave the links that the model has" (
  later: [Phrase; 11],
  actions: List<(u8, Action)>,
) {
  phrases = List.filled(1, Phrase.named) + later
  var queue = small_review(phrases), memories = List.filled(phrases.size, Memory {})

  // The chains are confirmed first, so that there's something to reopen.
  for (position, action) in List.filled_by(phrases.size, at => (u8(at), Action.follow)) + actions {
    at = position % phrases.size
    decision: Decision = match action {
      :set(spot) => :confirm(:fixed(passage_at(spot)))
      :follow => :confirm(:previous)
      :follow_one(from) => :confirm(:earlier(from % phrases.size))
      :outside => :set_outside
      :dismiss => :dismiss
      :reset => :reset
    }

    var tried = copy memories
    tried[at] = Memory { action }
    if decision is :confirm(_) {
      tried[at].approved = meaning(phrases, tried, queue.entries, at)
    }

    if decision is :confirm(_) and tried[at].approved is none {
      expect queue.decide(at, decision) fails NoSuchPassage {}
      continue
    }

    proposed = copy queue.entries
    queue.decide(at, decision)
    for other in at + 1..phrases.size {
      if tried[other].action is :outside
          and if_followed(phrases, tried, queue.entries, other) is some(now)
          and if_followed(phrases, memories, proposed, other) != now {
        tried[other] = Memory { action: :follow }
      }
    }

    memories = tried
    for index, entry in queue.entries {
      now = meaning(phrases, memories, queue.entries, index)
      if now != memories[index].approved { memories[index].approved = none }
      expect (entry.status is :outside) == (memories[index].action is :outside)
      expect entry.target == now.map(spot => passage_at(spot))
      expect entry.link() == memories[index].approved.map(spot => passage_at(spot))
    }

    // Ranking everything afresh changes nothing, and nor does saving and restoring.
    expect restoring.restore(queue.work, decisions.encode(queue)).0.entries == queue.entries
  }
}
