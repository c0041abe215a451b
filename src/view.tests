import ./fixtures { DrawnMark, confirmable_tangle, confirmed, review_of, sermon, summary, tangle }

const up = "\x1b[A"
const down = "\x1b[B"
const left = "\x1b[D"
const right = "\x1b[C"
const page_up = "\x1b[5~"
const page_down = "\x1b[6~"
const escape = "\x1b"
const backspace = "\x7f"

const chain = "We are told in Jo. 1:3, and in the next verse, and in Gen. 1:1."

fn frame_of(edit session: ui.Session, edit screen: Screen) -> tui.Frame {
  session.render((edit provider) => with ui.View = edit provider { show(edit screen) })
}

fn render(edit session: ui.Session, edit screen: Screen) -> Text {
  frame_of(edit session, edit screen).text()
}

// Returns the review and the text on the screen, after these keys are typed.
fn typing(keys: Str, text: Str = chain) -> (Text, Text) {
  var screen = Screen { desk: Desk.new(review_of(text)) }, session = ui.Session.new((80, 24))
  session.send_keys(keys, uses_alt: false)
  shown = render(edit session, edit screen)
  (summary(screen.desk.queue), shown)
}

fn frame_after(keys: Str, text: Str) -> tui.Frame {
  var screen = Screen { desk: Desk.new(review_of(text)) }, session = ui.Session.new((80, 24))
  session.send_keys(keys, uses_alt: false)
  frame_of(edit session, edit screen)
}

fn selected_by(keys: Str, text: Str = chain) -> Text {
  ui.highlighted_text(frame_after(keys, text)).trim()
}

// What the queue shows.

test "each target is shown beside the commentary" {
  (keys, verse) = each(
    ("", "1:3 All things"),
    (down, "1:3 Tell ye"),
    ("3", "1:3 But Jonah"),
    ("3jk9", "1:3 Tell ye"),
  )
  expect typing(keys).1.lines().any(line => line.contains("We are told") and line.contains(verse))
}

test "a target says why it ranks where it does" {
  shown = typing("l", "Ps. 22:2. “The Lord is my shepherd” (Ps. 22:1)").1
  expect shown.contains("1 Psalms 23:1  quote 100%")
    and shown.contains("2 Psalms 22:1  recent chapter")
}

test "it says when a book wasn't supplied, or isn't listed" {
  expect typing("", "Jud. 1:2").1.contains("wasn't supplied: Judges, Judith.")
  expect typing("", "Sir. 1:2").1.contains("isn't in the abbreviation list")
  expect typing("o", "Sir. 1:2, ibid.").1.contains("doesn't lead to any supplied passage")
}

test "a long passage scrolls" {
  expect not typing("", "Ps. 23, ibid.").1.contains("Surely goodness")
  shown = typing(page_down.repeat(3), "Ps. 23, ibid.").1
  expect shown.contains("Surely goodness") and shown.contains("Citation 1 of 2")
}

// Its keys and clicks.

test "the keys that decide" {
  expect typing("\rxo").0 == "John 1:3; dismissed; outside"
  expect typing("\rxouhr").0 == "John 1:3; John 1:4?; Genesis 1:1?"
  expect typing("lb2\rn\r").0 == "Joel 1:3; Joel 1:4?; Genesis 1:1"
}

test "a correction leads to what it reopened" {
  (queue, shown) = typing("\r\r\rhh2\r")
  expect queue == "Joel 1:3; Joel 1:4!; Genesis 1:1"
  expect shown.contains("That reopened 1 later citation. This one was John 1:4.")
  expect shown.contains("3 citations: 2 linked, 1 waiting (1 reopened)")
}

test "X dismisses a citation's repeats too, and x doesn't" {
  shown = typing("g5\rX", sermon).1
  for part in ["Dismissed 3 citations.", "4 waiting", "Citation 4 of 7", "· verse 4 → John 1:4"] {
    expect shown.contains(part)
  }

  undone = typing("g5\rXu", sermon).1
  for part in ["7 waiting", "Commentary, line 5", "· verse 4 → Psalms 23:4"] {
    expect undone.contains(part)
  }

  expect typing("g5\rx", sermon).1.contains("6 waiting")
}

test "after hundreds are dismissed, there's still room to say what was reopened" {
  expect typing("g7\r\rg5\rX", sermon + "\nPSALM 23\n".repeat(300)).1
    .contains("Dismissed 303 citations. That reopened 1 link. This one was Psalms 23:4.")
}

test "a click chooses a target, and Home and End go to the ends of the queue" {
  expect typing("\x1b[<0;45;15M\r").0 == "Joel 1:3; Joel 1:4?; Genesis 1:1?"
  expect typing("\x1b[Flx\x1b[Hho").0 == "outside; nothing?; dismissed"
}

test "with no target selected, a click still chooses one and PgDn stays on the citation" {
  text = "Jo. 1:1, Ecclus. 1:1, ibid., Gen. 1:1"
  (keys, expected) = each((page_down, "Citation 3 of 4"), ("\x1b[<0;45;14M", "╮╭ John 1:1"))
  expect typing("ll{keys}", text).1.contains(expected)
}

test "at any citation, the page keys change nothing, and a click selects the target under it" {
  var screen = Screen { desk: Desk.new(review_of(tangle)) }, session = ui.Session.new((80, 24))
  at = each(0..screen.desk.queue.entries.size)
  screen.desk.go_to(at)
  screen.desk.decide(each(review.Decision.reset, :dismiss, :set_outside))
  screen.desk.go_to(at)

  selected = screen.desk.selected
  for key in [page_down, page_down, page_up, page_up] {
    session.send_keys(key)
    _ = render(edit session, edit screen)
    expect (screen.desk.at, screen.desk.selected) == (at, selected)
  }

  for position in reverse 0..screen.desk.choices.size {
    row = render(edit session, edit screen)
        .lines()
        .find_last_where(line => line.contains("││ {position + 1} "))
      else panic("each target is on the screen")
    session.send_keys("\x1b[<0;45;{row + 1}M")
    _ = render(edit session, edit screen)
    expect (screen.desk.at, screen.desk.selected) == (at, some(position))
  }
}

// Its dialogs.

test "a target can be typed, and mended if it's refused" {
  expect typing("ejonah 1:17\r").0 == "Jonah 1:17; Jonah 2:1?; Genesis 1:1?"
  expect typing("ejonah 1:18\r").1.contains("That passage isn't in the supplied texts.")
  expect typing("ejonah 1:18\r\x7f\r\r").0 == "Jonah 1:1; Jonah 1:2; Genesis 1:1?"
}

test "keys in a dialog decide nothing, and Esc closes it" {
  expect typing("{each("e", "g", "?")}xXo\x1b") == typing("")
}

test "Alt-Backspace closes a dialog, and later keys act on the queue" {
  expect typing("eJo{escape}{backspace}o") == typing("o")
}

test "g goes to a line, and ? lists the keys" {
  expect typing("g3\r", "Jo. 1:1\n\nGen. 1:1").1.contains("Commentary, line 3")
  expect typing("gthree\r").1.contains("Type the number")
  expect typing("?").1.contains("scroll the passage")
}

test "the list of keys has X, and all of it fits 80 by 24" {
  rows = typing("?").1.lines()
  top = rows.find_where(row => row.contains("╭ Keys")) else panic("the list has a title")
  last = rows.find_where(row => row.contains("│ q ")) else panic("the list has q")
  expect rows[top + 1].contains("choose a target") and rows[last + 1].contains("╰─")
  expect rows[top..last].any(row => row.contains("│ X ") and row.contains("its undecided repeats"))
}

// The whole commentary, and marking words in it.

test "m opens the commentary at the current citation, and the citations stand out" {
  expect selected_by("m") == "Jo" and selected_by("lm") == "the"
  underlined =
    frame_after("m{left}", chain).runs().flat_map(row => row.filter(run => run.style.underline))
  expect underlined.map(run => run.text) == ["Jo. 1:3", "the next verse", "Gen. 1:1"]
}

test "the keys that move through the commentary" {
  // Each line fills a row.
  text = List.filled_by(100, at => "a{at + 1} b{at + 1} {"x".repeat(68)}").join("\n") + " ibid."
  (keys, word) = each(
    ("{right}", "b1"),
    ("{right}{down}{down}{up}", "b2"),
    ("{page_down}", "a19"),
    ("g50\r{page_up}", "a32"),
    ("\x1b[F", "ibid"),
  )
  expect selected_by("m\x1b[H{keys}", text) == word
}

test "Space selects, and Esc backs out a step at a time" {
  expect selected_by("m {right}{right}") == "Jo. 1:3"
  expect selected_by("m {right}{left}{left}") == "in Jo"
  expect selected_by("m {right}/x{escape}") == "Jo. 1"
  expect selected_by("m {right}{escape}") == "1"
  expect typing("\rm {right}xXodur{escape}{escape}") == typing("\r")
}

test "a search selects its words, is repeated if it's left empty, and says if there's no match" {
  expect selected_by("m/AND  in\r") == "and in"
  expect selected_by("m/and in\r/\r{right}") == "and in Gen"
  expect selected_by("m/told\r{escape}{escape}m/\r") == "told"
  expect typing("m/banana\r").1.contains("No match for “banana”.")
  expect typing("m/\r").1.contains("no search to repeat")
}

test "a reading that's refused can be typed again, and the screen shows the one that's taken" {
  text = "See Jo. 1:1, then the fourth verse, and the next verse."
  wrong = each("banana", "John 1:1, 3")
  keys = "m/the fourth verse\r\r{wrong}\r"
  (before, question) = typing(keys, text)
  expect before == "John 1:1?; John 1:2?" and question.contains("Type just one citation")
  expect typing(keys + escape.repeat(3), text) == typing("", text)

  (queue, shown) = typing("{keys}{backspace.repeat(wrong.size)}verse 4\r", text)
  expect queue == "John 1:1?; John 1:4?; John 1:5?" and shown.contains("Citation 2 of 3")
  expect shown.contains("Marked, and read as “verse 4”.")
}

test "words with no reading have no target, and d removes only a mark" {
  text = "See John 1:1. Augustine agrees (Confessions x. 27), and ibid. he weeps."
  keys = "\r\rm{left}{left} {left}{left}\r\r"
  expect typing(keys, text).0 == "John 1:1; nothing?; nothing!"
  expect typing(keys, text).1.contains("· Confessions x. 27 → no target")
  expect typing("{keys}o", text).0 == "John 1:1; outside; nothing!"
  expect typing("{keys}ohd", text).0 == "John 1:1; John 1:1!"
  (queue, shown) = typing("{keys}ohdhd", text)
  expect queue == "John 1:1; John 1:1!" and shown.contains("Use x to dismiss")
}

test "the question names what the mark would replace" {
  shown = typing("m/3 and in the next\r\r").1
  expect shown.contains("· Jo. 1:3") and shown.contains("· the next verse")
  expect not shown.contains("· Gen") and not typing("m{left}\r").1.contains("replaces")

  (text, keys) = ("ibid., ".repeat(29) + "Jo. 1:1", "m \x1b[F\r")
  expect typing(keys, text).1.contains("replaces 30 citations")
  expect typing(keys + page_down, text).1.contains("· Jo. 1:1")
  expect typing("{keys}banana\r", text).1.contains("Type just one citation")
}

test "removing the only citation goes back to the page, where it can be undone" {
  (text, keys) = ("The Shepherd Psalm", "{escape}{right}\rPs. 23\r\r")
  expect selected_by(keys + each("d", "uu"), text) == "Shepherd"
  (queue, shown) = typing("{keys}du", text)
  expect queue == "Psalms 23:1-6" and shown.contains("Citation 1 of 1")
}

// Any keys at all.

test "any keys and clicks, on a screen of any size" (choices: List<u8>, columns: u8, rows: u8) {
  var screen = Screen { desk: Desk.new(review_of(each(chain, "Nothing\n\nis cited."))) }
  var session = ui.Session.new((Int(columns), Int(rows)))
  _ = render(edit session, edit screen)
  for choice in choices.first_items(30) {
    events = session.active_events()
    session.send_event(events[choice % events.size])
    _ = render(edit session, edit screen)
  }
}

// What's between two marks, at the first place where they occur.
fn text_between(text: Str, start: Str, end: Str) -> Str {
  (text.cut_text(start).1 else panic("the screen has no {start}")).cut_text(end).0
}

// Presses Enter on copies. All that's expected is read from the frame, and not from the desk.
fn check_enter(frame: tui.Frame, take session: ui.Session, take screen: Screen) {
  shown = frame.text()
  at = (text_between(shown, "╭ Citation ", " of").to_int() else panic("it's a number")) - 1
  title = text_between(shown, "╮╭ ", " ─")
  highlighted = frame.runs().flat_map(row => row.filter(run => run.style.reverse))
  before = copy screen.desk.queue.entries
  session.send_keys("\r")
  _ = render(edit session, edit screen)

  queue = screen.desk.queue
  if title == "Passage" {
    expect queue.entries == before
    return
  }

  link = queue.entries[at].link() else panic("Enter didn't confirm {title}")
  expect queue.work.texts.label(link) == title
  expect highlighted.any(run => run.text.trim().cut(' ').1 == title)  // after its number

  // The passage may have been scrolled, as far as the two verses that are shown after it.
  top_row = text_between(shown, "││ ", "│").replace("┃", "").trim()
  expect queue.work.texts.verses[link.first..].first_items(link.last - link.first + 3)
    .any(verse => {
      "{verse.place.chapter}:{verse.place.verse} {verse.text}".contains(top_row)
    })

  for other, entry in queue.entries {
    if other != at and entry.link() is not none { expect entry == before[other] }
  }
}

// A click is in the lower panels, which have the queue and the targets.
type Input =
  | listened_for(u8)
  | click(is_on_target: Bool, row: u8)
  | type_in(is_joel: Bool)
  | mark(DrawnMark)

test "Enter confirms the target that's on the screen, whatever came before" (
  is_confirmed: Bool,
  inputs: List<Input>,
) {
  start = if is_confirmed { confirmed(confirmable_tangle) } else { review_of(tangle) }
  var screen = Screen { desk: Desk.new(start) }, session = ui.Session.new((80, 24))
  _ = render(edit session, edit screen)
  for input in inputs.first_items(20) {
    events = session.active_events()
    match input {
      :listened_for(choice) => session.send_event(events[choice % events.size])
      :click(is_on_target, row) => {
        cell = "{if is_on_target { 45 } else { 5 }};{14 + row % 8}"
        session.send_keys("\x1b[<0;{cell}M\x1b[<0;{cell}m")
      }
      :type_in(is_joel) => session.send_keys(if is_joel { "eJoel 1:2-3\r" } else { "eJohn 1:1\r" })
      :mark(drawn) => {
        mark = drawn.in_text(screen.desk.queue.work)
        screen.desk.mark(mark.span, mark.reading)
      }
    }

    _ = render(edit session, edit screen)
    while screen.dialog is not none or screen.cursor is not none {
      session.send_event(:key(:escape, :plain))
      _ = render(edit session, edit screen)
    }

    check_enter(frame_of(edit session, edit screen), session, screen)
  }
}
