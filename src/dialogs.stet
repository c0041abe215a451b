// The boxes that open over the review.
import extra/term_ui as ui
import ./cursor { Cursor }
import ./desk { Desk }
import ./marks
import ./tokens { single_spaced }

pub table Kind | title: Str {
  target       | "Which passage is meant?"
  line         | "Go to a line of the commentary"
  search       | "Search for words"
  reading      | "What should these words be read as?"
  help         | "Keys"
}

pub data Dialog { kind: Kind, typed: Text = "", problem: Text = "" }

// A longer list scrolls, so that the question and a refusal still fit in 24 rows.
const replaced_rows = 16

const keys = [
  ("↑ ↓ k j 1-9", "choose a target"),
  ("Enter", "confirm it, and move on"),
  ("e", "type another target"),
  ("o", "it cites something outside the texts"),
  ("x", "dismiss it, since it isn't a citation"),
  ("X", "dismiss it and its undecided repeats"),
  ("r", "return it to the queue undecided"),
  ("m", "read the commentary, and mark words"),
  ("d", "remove this mark"),
  ("u", "undo"),
  ("← → h l", "previous or next citation"),
  ("Home End", "first or last citation"),
  ("n", "next citation that's waiting"),
  ("b", "back to the one that this follows"),
  ("g", "go to a line"),
  ("PgUp PgDn", "scroll the passage"),
  ("q", "quit"),
]

// Returns true once the dialog should close. There's a cursor while the page is shown.
pub fn show(
  edit dialog: Dialog,
  edit editor: Desk,
  edit cursor: Cursor?,
  edit last_search: Text,
) -> Bool {
  var is_done = false
  ui.dialog("dialog", dialog.kind.title, width: :fixed(58), () => {
    is_done = match dialog.kind {
      :target => ask_for_target(edit dialog, edit editor)
      :line => ask_for_line(edit dialog, edit editor, edit cursor)
      :search =>
        edit cursor is some(open) and ask_for_words(edit dialog, edit open, edit last_search)
      :reading => ask_for_reading(edit dialog, edit editor, edit cursor)
      :help => list_keys()
    }

    if not dialog.problem.is_empty() { ui.text(dialog.problem, style: ui.theme().error) }
    if ui.is_pressed(:escape, help: "close") { is_done = true }
  })

  is_done
}

fn ask_for_target(edit dialog: Dialog, edit editor: Desk) -> Bool {
  if not ui.text_input("target", edit dialog.typed, placeholder: "book chapter:verse") {
    return false
  }

  editor.confirm_typed(dialog.typed) catch refusal {
    dialog.problem = refusal.message
    return false
  }

  true
}

fn ask_for_line(edit dialog: Dialog, edit editor: Desk, edit cursor: Cursor?) -> Bool {
  if not ui.text_input("line", edit dialog.typed) { return false }
  line = dialog.typed.trim().to_int() else {
    dialog.problem = "Type the number of a line."
    return false
  }

  if edit cursor is some(open) { open.go_to_line(line) } else { editor.go_to_line(line) }
  true
}

fn ask_for_words(edit dialog: Dialog, edit cursor: Cursor, edit last_search: Text) -> Bool {
  if not ui.text_input("words", edit dialog.typed, placeholder: last_search) { return false }
  if not dialog.typed.is_blank() { last_search = dialog.typed.trim() }
  cursor.search(last_search)
  true
}

// Once the words are marked, it's back to the queue.
fn ask_for_reading(edit dialog: Dialog, edit editor: Desk, edit cursor: Cursor?) -> Bool {
  span = cursor?.selection() else return true
  work = editor.queue.work
  ui.label(single_spaced(work.text[span.start..span.end]), style: ui.theme().focus)
  (from, end) = marks.overlapped(work.citations, span)
  if from < end {
    ui.label(
      "This replaces {(end - from).with_noun("citation", "citations")}, and any decisions go:"
    )
    ui.scroll_list(
      "replaced",
      end - from,
      takes_focus: false,
      height: :fixed(min(end - from, replaced_rows)),
      index => { ui.label("· {single_spaced(work.wording(from + index))}") },
    )
  }

  hint = "one citation, or nothing to read them as they stand"
  if not ui.text_input("reading", edit dialog.typed, placeholder: hint) { return false }

  editor.mark(span, dialog.typed) catch refusal {
    dialog.problem = refusal.message
    return false
  }

  cursor = none
  true
}

fn list_keys() -> Bool {
  for (key, action) in keys {
    ui.row(() => {
      ui.label(key, style: ui.theme().focus, width: :fixed(14))
      ui.label(action)
    })
  }

  ui.is_pressed(:enter) or ui.is_pressed(:char('?')) or ui.is_pressed(:char('q'))
}
