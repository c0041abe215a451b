import ./fixtures {
  DrawnMark, confirmable_tangle, confirmed, label_of, review_of, review_with_list, sermon, span_of,
  summary, tangle,
}
import ./library

// Confirming, and moving on.

test "confirming moves on to the next citation that's waiting" {
  var desk = Desk.new(review_of("Jo. 1:1, ibid., Gen. 1:1"))
  desk.go_to(1)
  desk.confirm()
  expect desk.at == 2
  desk.confirm()
  expect desk.at == 0
  desk.confirm()
  expect summary(desk.queue) == "John 1:1; John 1:1; Genesis 1:1"
  expect desk.notice == "Every citation is decided."
}

test "a correction says what it reopened, and one undo takes it all back" {
  before = confirmed("Jo. 1:1, ibid., the next verse")
  var desk = Desk.new(before)
  desk.move_selection(1)
  desk.confirm()
  expect summary(desk.queue) == "Joel 1:1; Joel 1:1!; Joel 1:2!"
  expect desk.at == 1 and desk.notice == "That reopened 2 later citations."
  desk.undo()
  expect desk.queue.entries == before.entries and desk.at == 0 and desk.revision == 2
  desk.undo()
  expect desk.notice == "There's nothing to undo."
}

test "with no proposal, nothing is confirmed until the editor chooses" {
  var desk = Desk.new(review_of("Jo. 1:1, Ecclus. 1:1, ibid."))
  desk.go_to(2)
  desk.confirm()
  expect desk.revision == 0
  desk.move_selection(1)
  expect desk.antecedent() == 0
  desk.confirm()
  expect summary(desk.queue) == "John 1:1?; nothing?; John 1:1"
}

test "going to a line finds the first citation from there on" {
  var desk = Desk.new(review_of("Jo. 1:1\n\nGen. 1:1\nibid."))
  (line, at) = each((-1, 0), (2, 1), (3, 1), (99, 2))
  desk.go_to_line(line)
  expect desk.at == at
}

// Typed targets.

test "a typed target has to be one passage of the texts" {
  var desk = Desk.new(review_of("Jo. 1:1"))
  expect desk.confirm_typed("the first one") fails :unreadable
  expect desk.confirm_typed(each("John 1:99", "John 1:3-1", "Ecclus. 1:1")) fails :missing
  expect desk.confirm_typed("Jo. 1:2") fails :ambiguous
  desk.confirm_typed("ps 23")
  expect summary(desk.queue) == "Psalms 23:1-6"
  expect label_of(desk.choice()?.target) == "Psalms 23:1-6"
}

test "a typed title is that book, even if the list gives it other meanings" {
  var desk = Desk.new(review_with_list("Job 1:1", "1 John = 1 John, John"))
  expect desk.confirm_typed("1 John 1:4") fails :missing
  desk.confirm_typed(each("1 John 1:5", "first john i. 5"))
  expect summary(desk.queue) == "1 John 1:5"
}

test "typing a passage as it's shown links that passage, whatever the list says" (
  lines: List<(u8, u8)>,
  start: u8,
  length: u8,
) {
  texts = fixtures.sample_library()
  titles = texts.books
  list =
    lines.map(((name, meant)) => "{titles[name % titles.size]} = {titles[meant % titles.size]}")
  first = start % texts.verses.size
  in_book = texts.verses[first..].count(verse => verse.place.book == texts.verses[first].place.book)
  target = library.Passage { first, last: first + length % in_book }

  var desk = Desk.new(review_with_list("ibid.", list.join("\n")))
  desk.confirm_typed(texts.label(target))
  expect desk.queue.entries[0].link() == target
}

test "typing what a back reference comes to keeps it in its chain" {
  var desk = Desk.new(review_of("Jo. 1:1, ibid."))
  desk.go_to(1)
  desk.confirm_typed("John 1:1")
  expect desk.queue.entries[1].basis is :previous
}

// Marks.

test "a reading has to be one citation, and its mark becomes the current one" {
  text = "See Jo. 1:1, then the fourth verse, and the next verse."
  var desk = Desk.new(confirmed(text))
  expect desk.mark(
    span_of(text, "the fourth verse"),
    each("banana", "John 1:1, 3"),
  ) fails :not_a_reading
  expect desk.revision == 0
  desk.mark(span_of(text, "the fourth verse"), " verse 4 ")
  expect summary(desk.queue) == "John 1:1; John 1:4?; John 1:5!"
  expect desk.at == 1 and desk.notice == "That reopened 1 later citation."
}

test "a range is cut in two and put back, and undo restores its link" {
  text = "Compare John 1:1 to 3:16, and the next verse."
  var desk = Desk.new(confirmed(text))
  desk.mark(span_of(text, "3:16"), "John 3:16")
  expect summary(desk.queue) == "John 3:16?; John 3:17"
  desk.mark(span_of(text, "John 1:1"), "")
  expect summary(desk.queue) == "John 1:1?; John 3:16?; John 3:17"
  desk.remove_mark()
  expect summary(desk.queue) == "John 3:16?; John 3:17"
  desk.remove_mark()
  expect summary(desk.queue) == "John 1:1-3:16?; John 3:17"
  desk.remove_mark()
  expect desk.revision == 4 and desk.notice.contains("Use x")
  for _ in 0..4 { desk.undo() }
  expect summary(desk.queue) == "John 1:1-3:16; John 3:17"
}

test "the only citation can be removed, and brought back" {
  text = "The Shepherd Psalm"
  var desk = Desk.new(review_of(text))
  desk.mark(span_of(text, "Psalm"), "Ps. 23")
  desk.confirm()
  desk.remove_mark()
  expect desk.is_empty()
  desk.undo()
  expect summary(desk.queue) == "Psalms 23:1-6"
}

// Dismissing repeats.

test "running heads are dismissed together, and one undo takes it all back" {
  before = review_of(sermon)
  expect label_of(before.entries[3].target) == "Psalms 23:4"
  var desk = Desk.new(before)
  desk.go_to_line(5)
  desk.dismiss_alike()
  expect summary(desk.queue)
    == "dismissed; John 1:1?; dismissed; John 1:4?; Psalms 23:1-6?; Psalms 23:1?; dismissed"
  expect desk.at == 3 and desk.notice == "Dismissed 3 citations."
  desk.undo()
  expect desk.queue.entries == before.entries and desk.at == 2
}

test "a repeat that's confirmed or outside the texts is passed over" {
  var desk = Desk.new(review_of(sermon))
  desk.confirm()
  desk.go_to_line(9)
  desk.decide(:set_outside)
  desk.go_to_line(5)
  desk.dismiss_alike()
  expect summary(desk.queue)
    == "Psalms 23:1-6; John 1:1?; dismissed; John 1:4?; Psalms 23:1-6?; Psalms 23:1?; outside"
  expect desk.notice == "Dismissed 1 citation."
}

test "a marked repeat is passed over, and one that was already dismissed isn't counted" {
  var desk = Desk.new(review_of(sermon))
  desk.mark(span_of(sermon, "Psalm  23"), "")
  desk.go_to_line(5)
  desk.decide(:dismiss)
  desk.go_to_line(5)
  desk.dismiss_alike()
  expect summary(desk.queue)
    == "dismissed; John 1:1?; dismissed; John 1:4?; Psalms 23:1-6?; Psalms 23:1?; Psalms 23:1-6?"
  expect desk.notice == "Dismissed 1 citation." and desk.revision == 3

  desk.go_to_line(5)
  desk.dismiss_alike()
  expect desk.notice == "Dismissed 0 citations." and desk.revision == 3 and desk.at == 3
}

test "a reopened repeat is passed over" {
  var desk = Desk.new(
    review_of("See Jo. 1:1 and ibid. for this. See Gen. 1:1 and ibid. for that, and ibid. again.")
  )
  desk.confirm()
  desk.confirm()
  desk.go_to(0)
  desk.confirm_typed("Joel 1:1")
  desk.go_to(4)
  desk.dismiss_alike()
  expect summary(desk.queue) == "Joel 1:1; Joel 1:1!; Genesis 1:1?; dismissed; dismissed"
  expect desk.at == 1 and desk.notice == "Dismissed 2 citations."
}

test "a repeat may have a line break in it" {
  text =
    "See Gen. 1:1. They met in the same place, and slept in the\nsame place. See the next verse."
  var desk = Desk.new(review_of(text))
  desk.go_to(1)
  desk.dismiss_alike()
  expect summary(desk.queue) == "Genesis 1:1?; dismissed; dismissed; Genesis 1:2?" and desk.at == 3
}

test "the current citation goes with its repeats, whatever its state" {
  text = "Jo. 1:1, ibid., Ibid."
  var desk = Desk.new(review_of(text))
  desk.go_to(1)
  if each(false, true) { desk.mark(span_of(text, "ibid"), "verse 4") }
  desk.decide(each(Decision.reset, :confirm(:previous), :set_outside))

  // Changing this one reopens the other, if that was confirmed.
  desk.go_to(0)
  target = each("John 1:1", "Joel 1:1")
  desk.confirm_typed(target)
  desk.go_to(1)
  desk.dismiss_alike()
  expect summary(desk.queue) == "{target}; dismissed; dismissed"
  expect desk.notice == "Dismissed 2 citations. Every citation is decided."
}

test "a link that followed a repeat is reopened, even before the current citation" {
  var desk = Desk.new(review_of(sermon))
  desk.go_to_line(7)
  desk.confirm()
  desk.go_to_line(9)
  desk.dismiss_alike()
  expect summary(desk.queue).contains("dismissed; John 1:4!;")
  expect desk.notice == "Dismissed 3 citations. That reopened 1 link."
  desk.undo()
  expect label_of(desk.queue.entries[3].link()) == "Psalms 23:4"
}

// Citations outside the texts.

const misprint = "See Jo. 1:9 for this, and ibid. for that, and the next verse."

fn all_outside(text: Str) -> Desk {
  var desk = Desk.new(review_of(text))
  for _ in 0..desk.queue.entries.size { desk.decide(:set_outside) }
  desk.go_to(0)
  desk
}

test "a correction reopens the back references outside the texts that it gives a passage" {
  var desk = all_outside(misprint)
  desk.confirm_typed("Joel 1:3")
  expect summary(desk.queue) == "Joel 1:3; Joel 1:3!; Joel 1:4!"
  expect desk.at == 1 and desk.notice == "That reopened 2 later citations."
  desk.undo()
  expect summary(desk.queue) == "outside; outside; outside"
  desk.confirm_typed("Joel 1:5")
  expect summary(desk.queue) == "Joel 1:5; Joel 1:5!; outside"
}

test "a citation stays outside if it names its book, or comes to the same passage or to none" {
  var desk = Desk.new(review_of("Jo. 1:1, ibid., and verse 4, Jo. 1:2"))
  desk.confirm()
  for decision in [Decision.dismiss, :set_outside, :set_outside] { desk.decide(decision) }
  (target, fourth) =
    each(("John 1:2", "outside"), ("Job 1:1", "outside"), ("Joel 1:1", "Joel 1:4!"))
  desk.go_to(0)
  desk.confirm_typed(target)
  expect summary(desk.queue) == "{target}; dismissed; {fourth}; outside"
}

test "X, a mark and its removal bring back references in from outside the texts too" {
  text = "Gen. 1:1, then David, then ibid., Sir. 1:1, ibid."
  var desk = Desk.new(review_of(text))
  desk.confirm()
  for _ in 0..3 { desk.decide(:set_outside) }
  desk.mark(span_of(text, "David"), "Ps. 23:1")
  expect summary(desk.queue) == "Genesis 1:1; Psalms 23:1?; Psalms 23:1!; outside; outside"
  expect desk.notice == "That reopened 1 later citation."

  desk.go_to(2)
  desk.decide(:set_outside)
  desk.remove_mark()
  expect summary(desk.queue) == "Genesis 1:1; Genesis 1:1!; outside; outside"

  desk.go_to(2)
  desk.dismiss_alike()
  expect summary(desk.queue) == "Genesis 1:1; Genesis 1:1!; dismissed; Genesis 1:1!"
  expect desk.notice == "Dismissed 1 citation. That reopened 1 link."
}

// Undo.

type Act =
  | go_to(u8)
  | choose(u8)
  | confirm
  | type_in(Bool)
  | dismiss
  | dismiss_alike
  | outside
  | reset
  | undo
  | mark(DrawnMark)
  | remove_mark

// All that an editor can change.
fn Desk.contents(self) -> (List<Entry>, List<Frozen<citations.Citation>>) {
  (@queue.entries, @queue.work.citations)
}

test "undo goes back through every review that there has been" (
  is_confirmed: Bool,
  acts: List<Act>,
) {
  start = if is_confirmed { confirmed(confirmable_tangle) } else { review_of(tangle) }
  var desk = Desk.new(start), past = List<Desk>()
  for act in acts.first_items(40) {
    before = copy desk
    match act {
      :go_to(position) => desk.go_to(position % desk.queue.entries.size)
      :choose(position) => desk.select(position % 4)
      :confirm => desk.confirm()
      :type_in(is_joel) => desk.confirm_typed(if is_joel { "Joel 1:2" } else { "John 1:1" })
      :dismiss => desk.decide(:dismiss)
      :dismiss_alike => desk.dismiss_alike()
      :outside => desk.decide(:set_outside)
      :reset => desk.decide(:reset)
      :undo => desk.undo()
      :mark(drawn) => {
        mark = drawn.in_text(desk.queue.work)
        desk.mark(mark.span, mark.reading)
      }
      :remove_mark => desk.remove_mark()
    }

    // Marking is a step even if it only repeats a mark.
    is_step = if act is :undo {
      not past.is_empty()
    } else {
      act is :mark(_) or desk.contents() != before.contents()
    }

    if act is :undo {
      expected = past.pop() else before
      expect (desk.at, desk.contents()) == (expected.at, expected.contents())
    } else if is_step {
      past.push(before)
    }

    // Otherwise the change wouldn't be saved.
    expect (desk.revision > before.revision) == is_step
  }

  for _ in past { desk.undo() }
  expect desk.contents() == (start.entries, start.work.citations)
}
