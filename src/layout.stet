// Breaks the whole commentary into rows, but only ever wraps the few that are asked for.
import extra/tui { Run }
import ./commentary { Commentary }
import ./tokens { Span }
import ./words

// A longer paragraph is wrapped in parts, so that a key is as quick there as anywhere.
const block_bytes = 8192

// Each block is wrapped by itself. Together they cover the text, and no word is in two.
pub type Layout { text: Frozen<Text>, blocks: Frozen<List<Span>> }

// `text` has a byte for each of the span's, but a line break within a paragraph is a space.
pub data Row { span: Span, text: Text }

pub fn Layout.new(work: Commentary) -> Layout {
  var blocks = List<Span>(), start: Size = 0
  for end in work.paragraphs.map(paragraph => paragraph.end) + [work.text.size] {
    while start < end {
      block = Span { start, end: start + first_block_size(work.text[start..end]) }
      blocks.push(block)
      start = block.end
    }
  }

  Layout { text: work.text, blocks: Frozen.of(blocks) }
}

fn first_block_size(text: Str) -> Size {
  last = words.first_from(text, text.first_bytes(block_bytes).size) else return text.size
  words.first_from(text, last.end)?.start else text.size
}

fn Layout.rows_of(self, block: Size, columns: Size) -> List<Row> {
  span = @blocks[block]
  var rows = List<Row>(), start = span.start
  for runs in tui.wrap([Run { text: unwrapped(@text[span.start..span.end]) }], columns) {
    text = runs.map(run => run.text).join("")
    end = start + text.size
    rows.push(Row { span: Span { start, end }, text })
    start = end
  }

  rows
}

// The row that has this byte, with as many of those above and below it as there are.
pub fn Layout.rows_around(
  self,
  offset: Size,
  columns: Size,
  above: Size,
  below: Size,
) -> List<Row> {
  require offset < @text.size and columns > 0

  var first = @blocks.partition_point(block => block.end <= offset), end = first + 1
  var rows = @rows_of(first, columns)
  var at = rows.partition_point(row => row.span.end <= offset)
  while at < above and first > 0 {
    first -= 1
    earlier = @rows_of(first, columns)
    at += earlier.size
    rows.replace_range(0, 0, earlier)
  }

  while rows.size <= at + below and end < @blocks.size {
    rows.append(@rows_of(end, columns))
    end += 1
  }

  rows.truncate(at + below + 1)
  rows.split_off(max(at - above, 0))
}

pub fn Layout.row_at(self, offset: Size, columns: Size) -> Row {
  @rows_around(offset, columns, 0, 0)[0]
}

pub fn Row.column_of(self, offset: Size) -> Size {
  tui.display_width(@text[..offset - @span.start])
}

// Turns the line breaks within a paragraph into spaces, and leaves every byte in its position.
pub fn unwrapped(text: Str) -> Text {
  spaced = text.replace("\r", " ").replace("\t", " ")
  lines = spaced.split('\n').list()
  var out = ""
  for at, line in lines {
    if at > 0 {
      out.add(if line.is_blank() or lines[at - 1].is_blank() { "\n" } else { " " })
    }

    out.add(line)
  }

  out
}
