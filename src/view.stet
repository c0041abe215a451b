// What the screen shows, and what each key does.
import extra/term_ui as ui
import extra/tui { Run, Style }
import ./cursor { Cursor }
import ./desk { Desk }
import ./dialogs { Dialog }
import ./page
import ./panels
import ./ranking { Candidate }
import ./review { Review, Status }

const muted = Style { dim: true }

pub data Screen {
  desk: Desk,
  // While there's one, the whole commentary is shown in place of the queue.
  cursor: Cursor? = none,
  last_search: Text = "",
  dialog: Dialog? = none,
  warning: Text? = none,
  // The caller quits, since it knows whether the work is saved.
  wants_to_quit: Bool = false,
}

// A row's symbol, what it says if there's no target, and its color.
table status_look(status: Status) -> (Str, Str, tui.Color) {
  :open        => ("·", "no target", :usual)
  :reopened(_) => ("!", "no target now", :yellow)
  :confirmed   => ("✓", "confirmed", :green)
  :outside     => ("○", "outside the texts", :usual)
  :dismissed   => ("×", "not a citation", :usual)
}

pub fn show(edit screen: Screen) {
  // With no citations there's no queue, and only the commentary to read.
  if screen.desk.is_empty() and screen.cursor is none {
    screen.cursor = Cursor(screen.desk.queue.work, 0)
  }

  ui.label(progress(screen.desk.queue), style: Style { bold: true })
  if screen.cursor is none { show_queue(edit screen) } else { show_page(edit screen) }
  if ui.is_pressed(:char('g')) { screen.dialog = Dialog { kind: :line } }
  if ui.is_pressed(:char('q'), help: "quit") { screen.wants_to_quit = true }
  if screen.warning is some(warning) { ui.text(warning, style: Style { color: :red, bold: true }) }
  ui.key_help()

  if edit screen.dialog is some(dialog)
      and dialogs.show(edit dialog, edit screen.desk, edit screen.cursor, edit screen.last_search) {
    screen.dialog = none
  }
}

fn show_page(edit screen: Screen) {
  edit cursor = screen.cursor else return
  page.show(edit cursor)
  ui.label(cursor.notice, style: Style { color: :yellow })
  ui.label("← → word  ↑ ↓ row  PgUp PgDn page  Home End first or last word  g line", style: muted)

  if ui.is_pressed(:char(' '), help: "select") { cursor.start_selection() }
  if ui.is_pressed(:char('/'), help: "search") { screen.dialog = Dialog { kind: :search } }
  if ui.is_pressed(:enter, help: "mark") { screen.dialog = Dialog { kind: :reading } }
  if cursor.is_selecting() {
    if ui.is_pressed(:escape, help: "unselect") { cursor.drop_selection() }
  } else if not screen.desk.is_empty() and ui.is_pressed(:escape, help: "back") {
    screen.cursor = none
  }

  // Otherwise the removal of the only citation couldn't be undone.
  if screen.desk.is_empty() and ui.is_pressed(:char('u'), help: "undo") {
    screen.desk.undo()
    if not screen.desk.is_empty() { screen.cursor = none }
  }
}

fn show_queue(edit screen: Screen) {
  offset = screen.desk.queue.work.citations[screen.desk.at].span.start

  // These come first, so that the arrows go to them and not to a list.
  handle_keys(edit screen.desk)
  if ui.is_pressed(:char('e'), help: "type one") { screen.dialog = Dialog { kind: :target } }
  if screen.desk.is_empty() or ui.is_pressed(:char('m'), help: "mark") {
    screen.cursor = Cursor(screen.desk.queue.work, offset)
    return
  }

  if ui.is_pressed(:char('?'), help: "keys") { screen.dialog = Dialog { kind: :help } }

  ui.row(height: :fill, () => {
    commentary_panel(screen.desk)
    passage_panel(screen.desk)
  })

  ui.row(height: :percent(42), () => {
    queue_panel(edit screen.desk)
    targets_panel(edit screen.desk)
  })

  if screen.desk.queue.work.citations[screen.desk.at].reading is some(typed) {
    ui.label(mark_line(typed), style: Style { color: :cyan })
  }

  ui.label(status_line(screen.desk), style: Style { color: :yellow })
}

fn handle_keys(edit editor: Desk) {
  if ui.is_pressed(:enter, help: "confirm") { editor.confirm() }
  if ui.is_pressed(:char('x'), help: "dismiss") { editor.decide(:dismiss) }
  if ui.is_pressed(:char('X')) { editor.dismiss_alike() }
  if ui.is_pressed(:char('o'), help: "outside") { editor.decide(:set_outside) }
  if ui.is_pressed(:char('r')) { editor.decide(:reset) }
  if ui.is_pressed(:char('d')) { editor.remove_mark() }
  if ui.is_pressed(:char('u'), help: "undo") { editor.undo() }

  if ui.is_pressed(:up) or ui.is_pressed(:char('k')) { editor.move_selection(-1) }
  if ui.is_pressed(:down) or ui.is_pressed(:char('j')) { editor.move_selection(1) }
  for position, digit in "123456789".char_list() {
    if ui.is_pressed(:char(digit)) { editor.select(position) }
  }

  if ui.is_pressed(:left) or ui.is_pressed(:char('h')) { editor.go_to(editor.at - 1) }
  if ui.is_pressed(:right) or ui.is_pressed(:char('l')) { editor.go_to(editor.at + 1) }
  if ui.is_pressed(:home) { editor.go_to(0) }
  if ui.is_pressed(:end) { editor.go_to(editor.queue.entries.size - 1) }
  if ui.is_pressed(:char('n')) { editor.go_to_next_waiting() }
  if ui.is_pressed(:char('b')) and editor.antecedent() is some(earlier) { editor.go_to(earlier) }
}

pub fn progress(queue: Review) -> Text {
  linked = queue.entries.count(entry => entry.status is :confirmed)
  waiting = queue.entries.count(entry => entry.is_waiting())
  reopened = queue.entries.count(entry => entry.status is :reopened(_))
  counts = "{queue.entries.size.with_noun("citation", "citations")}: {linked.with_commas()} linked, {waiting.with_commas()} waiting"
  if reopened == 0 { counts } else { "{counts} ({reopened.with_commas()} reopened)" }
}

fn commentary_panel(editor: Desk) {
  work = editor.queue.work
  ui.panel(
    "Commentary, line {work.citations[editor.at].line}",
    width: :fill,
    padding: (1, 0),
    () => {
      ui.canvas(
        (edit frame) => panels.draw_commentary(
          edit frame,
          work.value,
          editor.at,
          editor.antecedent(),
        )
      )
    },
  )
}

fn passage_panel(editor: Desk) {
  work = editor.queue.work
  target = editor.choice()?.target
  title = if target is some(passage) { work.texts.label(passage) } else { "Passage" }
  ui.panel(title, width: :fill, padding: (1, 0), () => match target {
    some(passage) => panels.show_passage(work.value, editor.at, passage)
    // This takes PgUp and PgDn as a passage does, or they'd go to the queue.
    none => ui.scroll("no passage", takes_focus: false, () => {
      ui.text("No target is selected.", style: muted)
    })
  })
}

fn queue_panel(edit editor: Desk) {
  count = editor.queue.entries.size
  ui.panel("Citation {editor.at + 1} of {count} ←→", width: :fill, padding: (1, 0), () => {
    clicked =
      ui.list("queue", count, editor.at, takes_focus: false, at => queue_row(editor.queue, at))
    if clicked != editor.at { editor.go_to(clicked) }
  })
}

fn queue_row(queue: Review, at: Size) {
  entry = queue.entries[at]
  (symbol, name, color) = status_look(entry.status)
  meaning: Text = if entry.target is some(target) { queue.work.texts.label(target) } else { name }
  wording = queue.work.wording(at).lines().join(" ")
  ui.label("{symbol} {wording} → {meaning}", style: Style { color })
}

fn targets_panel(edit editor: Desk) {
  ui.panel("Targets ↑↓", width: :fill, padding: (1, 0), () => {
    if editor.choices.is_empty() {
      return ui.text(
        "No supplied passage fits. Press e to type one, o if it's outside the texts, or x if this isn't a citation.",
        style: muted,
      )
    }

    // A list always has a selection, so plain rows stand in for it until there is one.
    selected = editor.selected else {
      for position in 0..editor.choices.size {
        ui.column(() => {
          target_row(editor, position)
          if ui.is_clicked() { editor.select(position) }
        })
      }

      return
    }

    clicked = ui.list(
      "targets {editor.at}",
      editor.choices.size,
      selected,
      takes_focus: false,
      position => target_row(editor, position),
    )
    if clicked != selected { editor.select(clicked) }
  })
}

fn target_row(editor: Desk, position: Size) {
  candidate = editor.choices[position]
  ui.styled_text([
    Run { text: "{position + 1} {editor.queue.work.texts.label(candidate.target)}  " },
    Run { text: reasons(editor, candidate).join(", "), style: muted },
  ])
}

// Why a candidate ranks where it does.
fn reasons(editor: Desk, candidate: Candidate) -> List<Text> {
  var found = List<Text>()
  if candidate.quoted_percent > 0 { found.push("quote {candidate.quoted_percent}%") }
  if not candidate.is_as_written { found.push("not as cited") }
  if review.antecedent(editor.queue.entries[..editor.at], candidate.basis) is some(earlier) {
    return found + ["from {editor.at - earlier} back"]
  }

  match candidate.context {
    :unrelated => found
    :same_book => found + ["recent book"]
    :same_chapter => found + ["recent chapter"]
  }
}

fn mark_line(typed: Str) -> Text {
  "Marked, and read as {if typed.is_empty() { "it stands" } else { "“{typed}”" }}. Press d to remove the mark."
}

fn status_line(editor: Desk) -> Text {
  work = editor.queue.work
  var parts = List<Text>()
  if not editor.notice.is_empty() { parts.push(editor.notice) }
  if editor.entry().status is :reopened(was) {
    parts.push("This one was {was.map(link => work.texts.label(link)) else "outside the texts"}.")
  }

  if work.citations[editor.at].reference is :named(meanings, _) {
    if not meanings.missing.is_empty() {
      parts.push("It may mean a book that wasn't supplied: {meanings.missing.join(", ")}.")
    } else if meanings.books.is_empty() {
      parts.push("That name isn't in the abbreviation list.")
    }
  } else if work.citations[editor.at].reference is :unread {
    parts.push("Only a quotation can give this a proposal.")
  } else if editor.entry().status is :open and editor.entry().target is none {
    parts.push("The previous citation doesn't lead to any supplied passage.")
  }

  parts.join(" ")
}
