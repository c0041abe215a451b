// Where an editor is in a review, and what they can do there. It knows nothing about the screen.
import ./abbreviations
import ./citations
import ./commentary { Commentary }
import ./marks { Mark }
import ./ranking { Candidate }
import ./references { Reference }
import ./review { Change, Decision, Entry, Review }
import ./tokens { Span }

// Where the editor was, and what they changed.
data Undo { at: Size, change: Change }

pub table Refusal | message: Str {
  unreadable      | "Type a book and its numbers, such as John 3:16-18."
  missing         | "That passage isn't in the supplied texts."
  ambiguous       | "That could be in several books. Type the book's title."
  not_a_reading   | "Type just one citation, such as Ps. 23, verse 5 or ibid."
}

pub type Desk {
  pub readonly queue: Review,
  // The citation that's being looked at, if there are any.
  pub readonly at: Size = 0,
  pub readonly choices: List<Candidate> = [],
  // None if nothing is proposed, until the editor picks something.
  pub readonly selected: Size? = none,
  // What the last action did.
  pub readonly notice: Text = "",
  // Goes up whenever there's something new to save.
  pub readonly revision: Int = 0,
  history: List<Frozen<Undo>> = [],
}
  claim @at < @queue.entries.size or (@at == 0 and @choices.is_empty())
  // Each choice is what the citation would be linked to now, so none is out of date.
  claim every choice in @choices { @queue.meaning(@at, choice.basis) == choice.target }
  // The history leads to the present review, and nothing has been changed outside it.
  claim every at in 1..@history.size {
    identical(@history[at - 1].change.after, @history[at].change.before)
  }
  claim if @history.last() is some(last) { identical(last.change.after, @queue) }

// Starts at the first citation that's waiting.
pub fn Desk.new(take queue: Review) -> Desk {
  first = queue.entries.find_where(entry => entry.is_waiting()) else 0
  var desk = Desk { queue }
  desk.go_to(first)
  desk
}

pub fn Desk.is_empty(self) -> Bool { @queue.entries.is_empty() }

pub fn Desk.entry(self) -> Entry { @queue.entries[@at] }

pub fn Desk.choice(self) -> Candidate? { @choices[try @selected] }

// There's nowhere to go past either end of the queue.
pub fn Desk.go_to(edit self, at: Int) {
  if not 0 <= at < @queue.entries.size { return }
  (@at, @choices, @selected, @notice) = (at, @queue.candidates(at), none, "")

  // The present target starts out selected, so that Enter keeps it as it is.
  entry = @entry()
  target = entry.target else return
  position = @choices.find_where(candidate => candidate.target == target) else @choices.size
  if position == @choices.size { @choices.push(Candidate { target, basis: entry.basis }) }
  @choices[position].basis = entry.basis
  @selected = position
}

pub fn Desk.go_to_line(edit self, line: Int) {
  @go_to(
    min(
      @queue.work.citations.partition_point(citation => citation.line < line),
      @queue.entries.size - 1,
    )
  )
}

// Goes round to the start if need be.
pub fn Desk.go_to_next_waiting(edit self) {
  count = @queue.entries.size
  for ahead in 1..=count {
    if @queue.entries[(@at + ahead) % count].is_waiting() { return @go_to((@at + ahead) % count) }
  }

  @go_to(@at)
  @notice = "Every citation is decided."
}

// The citation that the selected target is worked out from.
pub fn Desk.antecedent(self) -> Size? {
  review.antecedent(@queue.entries[..@at], @choice()?.basis else @entry().basis)
}

pub fn Desk.select(edit self, position: Int) {
  if 0 <= position < @choices.size { @selected = position }
}

pub fn Desk.move_selection(edit self, by: Int) {
  @select(if @selected is some(position) { position + by } else { 0 })
}

pub fn Desk.confirm(edit self) {
  claim match (old self).choice() {
    some(chosen) => @queue.entries[old @at].link() == chosen.target
      and @queue.entries[old @at].basis == chosen.basis
    none => @queue.entries == old @queue.entries
  }

  match @choice() {
    some(candidate) => @decide(:confirm(candidate.basis))
    none => @notice = "No target is selected. Choose one, or press e to type one."
  }
}

// A typed target that's among the choices is taken as that choice, so that it stays in its chain.
pub fn Desk.confirm_typed(edit self, typed: Str) {
  some(:named(meanings, locator)) =
    read_typed(@queue.work.value, typed) else fail Refusal.unreadable
  targets = references.locate_each(@queue.work.texts, meanings, locator)
  if targets.size > 1 { fail Refusal.ambiguous }
  target = targets.first() else fail Refusal.missing
  @decide(
    :confirm(
      @choices.first_where(candidate => candidate.target == target)?.basis else :fixed(target)
    )
  )
}

// The editor means a title as the library does, whatever the commentary's author may mean by it.
fn read_typed(work: Commentary, typed: Str) -> Reference? {
  titled = citations.parse(typed, abbreviations.titles_only(work.texts))
  if titled is some(:named(meanings, _)) and not meanings.books.is_empty() { return titled }
  citations.parse(typed, work.names)
}

// Whether there's something new to save, and one more step to undo, which leads back to `before`.
spec fn is_one_step(before: Desk, after: Desk) -> Bool {
  after.revision > before.revision
    and after.history.last() is some(last)
    and identical(after.history[..after.history.size - 1], before.history)
    and last.at == before.at
    and identical(last.change.before, before.queue)
}

pub fn Desk.decide(edit self, decision: Decision) {
  require not @is_empty()
  claim @queue.entries.size == old @queue.entries.size
  claim if decision is :confirm(basis) {
    @queue.entries[old @at].link() == (old @queue).meaning(old @at, basis)
      and @queue.entries[old @at].basis == basis
  }

  // Whatever changes is saved, and is the next thing to be undone.
  claim if @queue.entries == old @queue.entries {
    identical(@history, old @history)
  } else {
    is_one_step(old self, self)
  }

  var next = copy @queue
  next.decide(@at, decision) catch _ { panic("only passages that exist are offered") }
  @finish(if decision is :reset { :reset } else { :decide }, next, @at)
}

// Dismisses the current citation, and the undecided ones with the same wording.
pub fn Desk.dismiss_alike(edit self) {
  require not @is_empty()
  claim identical(@queue.work, old @queue.work)
  claim every at, was in old @queue.entries {
    (@queue.entries[at].status is :dismissed)
      == (was.status is :dismissed or review.goes_with(old @queue, old @at, at))
  }

  // However many go, they're saved, and are undone together.
  claim if @queue.entries == old @queue.entries {
    identical(@history, old @history)
  } else {
    is_one_step(old self, self)
  }

  var next = copy @queue
  next.dismiss_alike(@at)
  dismissed = count_dismissed(next) - count_dismissed(@queue)
  @finish(:dismiss_alike, next, @at)
  @notice = "Dismissed {dismissed.with_noun("citation", "citations")}. {@notice}".trim_end()
}

fn count_dismissed(queue: Review) -> Int {
  queue.entries.count(entry => entry.status is :dismissed)
}

// With nothing typed, the marked words are read as they stand.
pub fn Desk.mark(edit self, span: Span, typed: Str) {
  claim if fails { identical(self, old self) }
  claim if succeeds {
    is_one_step(old self, self)
      and review.has_no_new_link(old @queue, @queue)
      and @queue.work.citations.get(@at)?.span == span
  }

  reading = typed.trim()
  if not reading.is_empty() and citations.parse_any(reading, @queue.work.names) is none {
    fail Refusal.not_a_reading
  }

  var next = copy @queue
  at = next.mark(Mark { span, reading }).mark else panic("the mark was placed")
  @finish(:mark, next, at)
}

pub fn Desk.remove_mark(edit self) {
  require not @is_empty()
  claim if (old @queue).work.citations[old @at].is_mark() {
    is_one_step(old self, self) and review.has_no_new_link(old @queue, @queue)
  } else {
    identical(@queue, old @queue) and identical(@history, old @history)
  }

  if not @queue.work.citations[@at].is_mark() {
    @notice = "Only a mark can be removed. Use x to dismiss a citation that was found."
    return
  }

  var next = copy @queue
  next.remove_mark(@at)

  // Whatever has taken its place comes next, unless it was the last.
  @finish(:remove_mark, next, if @at == next.entries.size and @at > 0 { @at - 1 } else { @at })
  if @notice.is_empty() { @notice = "The mark is removed." }
}

// How each action ends. One that changes the marks is a step to undo even if no entry differs. The
// links that dismissing repeats reopens may be before the current citation, so they aren't "later".
table Action    | changes_marks: Bool | moves_on: Bool | reopened_noun: Str {
  decide        | false               | true           | "later citation"
  reset         | false               | false          | "later citation"
  dismiss_alike | false               | true           | "link"
  mark          | true                | false          | "later citation"
  remove_mark   | true                | false          | "later citation"
}

// Takes up the review that an action has made, goes to `at` or on from there, and says what was
// reopened.
fn Desk.finish(edit self, action: Action, take next: Review, at: Size) {
  require at < next.entries.size or at == 0
  claim if action.changes_marks or next.entries != old @queue.entries {
    identical(@queue, next) and is_one_step(old self, self)
  } else {
    identical(@queue, old @queue) and identical(@history, old @history)
  }

  claim if action.changes_marks { @at == at }

  reopened = count_reopened(@queue, next)
  if action.changes_marks or next.entries != @queue.entries { @advance(next, at) }
  if action.moves_on { @go_to_next_waiting() } else { @go_to(at) }
  if reopened > 0 {
    @notice = "That reopened {reopened.with_noun(action.reopened_noun, "{action.reopened_noun}s")}."
  }
}

// Moves on to another review, as one step to undo. That leaves no choices until the next go_to.
fn Desk.advance(edit self, take next: Review, at: Size) {
  require at < next.entries.size or at == 0
  claim identical(@queue, next) and @at == at and is_one_step(old self, self)

  @history.push(Frozen.of(Undo { at: @at, change: next.change_since(@queue) }))
  (@queue, @at, @choices, @selected, @notice) = (next, at, [], none, "")
  @revision += 1
}

// Positions shift as marks come and go, so this knows a citation by where it starts.
fn count_reopened(before: Review, after: Review) -> Int {
  var reopened = 0
  for at, entry in after.entries {
    if entry.status is not :reopened(_) { continue }
    (origin, _) = marks.overlapped(before.work.citations, after.work.citations[at].span)
    if before.entries[origin].status is :confirmed | :outside { reopened += 1 }
  }

  reopened
}

pub fn Desk.undo(edit self) {
  claim match (old @history).last() {
    some(last) => identical(@queue, last.change.before)
      and @revision > old @revision
      and identical(@history, (old @history)[..old @history.size - 1])
    none => identical(@queue, old @queue)
  }

  last = @history.pop() else {
    @notice = "There's nothing to undo."
    return
  }

  (@at, @choices, @selected) = (0, [], none)
  @queue.take_back(last.change)
  @revision += 1
  @go_to(last.at)
  @notice = "Undone."
}
