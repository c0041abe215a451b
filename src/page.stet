// The page is the screen that shows the whole commentary. This draws it, and has the keys that move
// the cursor through it.
import extra/term_ui as ui
import extra/tui { Frame, Style, StyledRange }
import ./commentary { Commentary }
import ./cursor { Cursor }
import ./marks
import ./panels
import ./tokens { Span }

// They're underlined so that they stand out without color too.
const found_style = Style { color: :yellow, underline: true }
const mark_style = Style { color: :cyan, underline: true, bold: true }

pub fn show(edit cursor: Cursor) {
  ui.panel("Reading, line {cursor.work.line_at(cursor.word.start)}", padding: (1, 0), () => {
    ui.with_size((columns, rows) => {
      handle_keys(edit cursor, columns, rows)
      ui.canvas((edit frame) => draw(edit frame, cursor))
    })
  })
}

fn handle_keys(edit cursor: Cursor, columns: Size, rows: Size) {
  if ui.is_pressed(:left) { cursor.go_left() }
  if ui.is_pressed(:right) { cursor.go_right() }
  if ui.is_pressed(:home) { cursor.go_to_start() }
  if ui.is_pressed(:end) { cursor.go_to_end() }

  // A frame with no room has no rows.
  if columns == 0 { return }
  if ui.is_pressed(:up) { cursor.go_down(-1, columns) }
  if ui.is_pressed(:down) { cursor.go_down(1, columns) }
  if ui.is_pressed(:page_up) { cursor.go_down(-rows, columns) }
  if ui.is_pressed(:page_down) { cursor.go_down(rows, columns) }
}

// The cursor's row is in the middle of the frame, unless it's near the start.
fn draw(edit frame: Frame, cursor: Cursor) {
  if frame.columns == 0 { return }

  offset = cursor.word.start
  rows = cursor.layout.rows_around(offset, frame.columns, frame.rows / 2, frame.rows)
  for at, row in rows.first_items(frame.rows) {
    styles = styles_in(cursor.work, row.span, cursor.selection())
    frame.put_row(0, at, tui.styled_runs(tui.without_line_break(row.text), styles, row.span.start))
    if row.span.start <= offset < row.span.end { frame.cursor = (row.column_of(offset), at) }
  }
}

fn styles_in(work: Commentary, row: Span, selection: Span) -> List<StyledRange> {
  (from, end) = marks.overlapped(work.citations, row)
  var styles: List<StyledRange> = [panels.highlight(selection, Style { reverse: true })]
  for citation in work.citations[from..end] {
    style = if citation.is_mark() { mark_style } else { found_style }
    styles.push(panels.highlight(citation.span, style))

    // A citation still stands out where it's selected.
    both = Span {
      start: max(citation.span.start, selection.start),
      end: min(citation.span.end, selection.end),
    }

    if both.start < both.end {
      styles.push(panels.highlight(both, Style { ..style, reverse: true }))
    }
  }

  styles
}
