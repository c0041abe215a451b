// Draws the two panels above the queue: the commentary around a citation, and its passage. Only
// their styles and line breaks are chosen here.
import extra/term_ui as ui
import extra/tui { Frame, Run, Style, StyledRange }
import ./commentary { Commentary }
import ./concordance
import ./library { Passage, Verse }
import ./tokens { Span }
import ./layout

const citation_style = Style { color: :yellow, reverse: true }
const antecedent_style = Style { color: :yellow, underline: true }
const quoted_style = Style { color: :green, bold: true }

// Enough for a letter and its accents, to be sure that an excerpt fills the frame.
const bytes_per_cell = 8

// Shows the text around a citation, which is in the middle of the frame unless it's near the start.
pub fn draw_commentary(edit frame: Frame, work: Commentary, at: Size, antecedent: Size?) {
  citation = work.citations[at]
  var highlights = List<StyledRange>()
  if citation.quote is some(span) { highlights.push(highlight(span, quoted_style)) }
  if antecedent is some(earlier) {
    highlights.push(highlight(work.citations[earlier].span, antecedent_style))
  }

  highlights.push(highlight(citation.span, citation_style))

  reach = frame.columns * frame.rows * bytes_per_cell
  before = work.text[..citation.span.start].last_bytes(reach)
  excerpt = layout.unwrapped(before + work.text[citation.span.start..].first_bytes(reach))
  rows =
    tui.wrap(tui.styled_runs(excerpt, highlights, citation.span.start - before.size), frame.columns)

  // A frame with no room has no rows.
  middle = rows.find_where(row => row.any(run => run.style == citation_style)) else return
  for row, runs in rows[max(middle - frame.rows / 2, 0)..].first_items(frame.rows) {
    frame.put_row(0, row, runs.map(run => Run { ..run, text: tui.without_line_break(run.text) }))
  }
}

// Shows a passage with its quoted words highlighted, and then the next few verses dimmed.
pub fn show_passage(work: Commentary, at: Size, passage: Passage) {
  quoted = concordance.words_of(work.quoted_words(at))
  book = work.texts.start(passage).book
  following =
    work.texts.verses[passage.last + 1..].first_items(2).count(verse => verse.place.book == book)
  verses = work.texts.verses[passage.first..passage.last + 1 + following]
  ui.scroll_list("{at} {work.texts.label(passage)}", verses.size, takes_focus: false, index => {
    is_cited = passage.first + index <= passage.last
    ui.styled_text(verse_runs(verses[index], quoted, is_cited))
  })
}

fn verse_runs(verse: Verse, quoted: Set<Text>, is_cited: Bool) -> List<Run> {
  number = "{verse.place.chapter}:{verse.place.verse} "
  if not is_cited {
    return [Run { text: number + verse.text, style: Style { dim: true } }]
  }

  shared_words = tokens.split(verse.text).filter(word => quoted.has(word.key))
  var runs: List<Run> = [Run { text: number, style: Style { color: :cyan } }]
  runs.append(
    tui.styled_runs(verse.text, shared_words.map(word => highlight(word.span, quoted_style)))
  )
  runs
}

pub fn highlight(span: Span, style: Style) -> StyledRange {
  StyledRange { start: span.start, end: span.end, style }
}
