// Where an editor is on the page, and which words they've selected.
import ./commentary { Commentary }
import ./layout { Layout, Row }
import ./tokens { Span }
import ./words

pub type Cursor {
  pub readonly work: Frozen<Commentary>,
  pub readonly layout: Layout,
  pub readonly word: Span,
  // The selection's other end, if one has been started. It's in the same paragraph.
  anchor: Span? = none,
  // The column that moves up and down aim for, so that short rows don't pull the cursor aside.
  goal: Size? = none,
  // Why the last search selected nothing, until the cursor moves.
  pub readonly notice: Text = "",
}

// Starts on the first word from this offset.
pub fn Cursor.new(work: Frozen<Commentary>, offset: Size) -> Cursor {
  Cursor { work, layout: Layout(work), word: word_from(work.text, offset) }
}

// These two stop at the commentary's last and first words.
fn word_from(text: Str, offset: Size) -> Span {
  words.first_from(text, offset) else words.last_before(text, offset) else panic("it has words")
}

fn word_before(text: Str, offset: Size) -> Span {
  words.last_before(text, offset) else word_from(text, offset)
}

pub fn Cursor.is_selecting(self) -> Bool { @anchor is not none }

// The selection, or else the cursor's word.
pub fn Cursor.selection(self) -> Span {
  other = @anchor else @word
  Span { start: min(@word.start, other.start), end: max(@word.end, other.end) }
}

pub fn Cursor.start_selection(edit self) { @anchor = @word }
pub fn Cursor.drop_selection(edit self) { @anchor = none }

// A selection stops at the ends of its paragraph.
fn Cursor.go_to(edit self, word: Span) {
  (@word, @goal, @notice) = (word, none, "")
  paragraph = @work.paragraph_at(@anchor?.start else return)
  if word.start < paragraph.start { @word = word_from(@work.text, paragraph.start) }
  if word.end > paragraph.end { @word = word_before(@work.text, paragraph.end) }
}

pub fn Cursor.go_left(edit self) { @go_to(word_before(@work.text, @word.start)) }
pub fn Cursor.go_right(edit self) { @go_to(word_from(@work.text, @word.end)) }
pub fn Cursor.go_to_start(edit self) { @go_to(word_from(@work.text, 0)) }
pub fn Cursor.go_to_end(edit self) { @go_to(word_before(@work.text, @work.text.size)) }

pub fn Cursor.go_to_line(edit self, line: Int) {
  if line < 1 { return @go_to_start() }
  start = @work.line_starts.get(line - 1) else return @go_to_end()
  @go_to(word_from(@work.text, start))
}

// Goes up if `count` is negative. A row in which no word starts is passed over.
pub fn Cursor.go_down(edit self, count: Int, columns: Size) {
  require columns > 0

  text = @work.text
  goal = @goal else @layout.row_at(@word.start, columns).column_of(@word.start)
  rows = @layout.rows_around(@word.start, columns, max(-count, 0), max(count, 0))
  reached = if count < 0 {
    word_before(text, rows[0].span.end)
  } else {
    // The row may begin with the rest of a word that was too long for the one above.
    word_from(text, words.last_before(text, rows[rows.size - 1].span.start)?.end else 0)
  }

  @go_to(word_at_column(text, @layout.row_at(reached.start, columns), goal))
  @goal = goal
}

// Of the words that start in this row, the last that starts by this column, or else the first.
fn word_at_column(text: Str, row: Row, column: Size) -> Span {
  var word = word_before(text, row.span.end)
  while row.column_of(word.start) > column
      and words.last_before(text, word.start) is some(previous)
      and previous.start >= row.span.start {
    word = previous
  }

  word
}

// Selects the next place that has these words.
pub fn Cursor.search(edit self, typed: Str) {
  found = words.search(@work.text, typed, @word) else {
    @notice = if typed.is_empty() {
      "There's no search to repeat."
    } else {
      "No match for “{typed}”."
    }

    return
  }

  @anchor = word_from(@work.text, found.start)
  @go_to(word_before(@work.text, found.end))
}
