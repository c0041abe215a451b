// The results of a review: a file of links, and a reverse index.
import csv
import ./library { Passage, is_supplied }
import ./review { Review }

// `at` is the citation's position in the review.
data Link { at: Size, passage: Passage }

const link_columns: List<Text> = [
  "line", "start_byte", "end_byte", "citation", "passage", "book", "chapter", "verse",
  "last_chapter", "last_verse",
]

// In the commentary's order.
fn links(queue: Review) -> List<Link> {
  claim every link in result { is_supplied(queue.work.texts, link.passage) }
  claim every link in result {
    queue.entries.get(link.at) is some(entry)
      and entry.status is :confirmed
      and entry.target == link.passage
  }

  // None is listed twice or left out.
  claim every at in 1..result.size { result[at - 1].at < result[at].at }
  claim result.size == queue.entries.count(entry => entry.status is :confirmed)

  var found = List<Link>()
  for at, entry in queue.entries {
    if entry.link() is some(passage) { found.push(Link { at, passage }) }
  }

  found
}

// In the library's order.
fn links_by_passage(queue: Review) -> List<Link> {
  claim is_permutation(result, links(queue))

  links(queue).sorted_by(link => link.passage)
}

pub fn links_csv(queue: Review) -> Text {
  texts = queue.work.texts
  var out = csv.Writer.for_programs(',', line_ending: :lf)
  out.write_row(link_columns)
  for link in links(queue) {
    citation = queue.work.citations[link.at]
    (start, end) = (texts.start(link.passage), texts.end(link.passage))
    for number in [citation.line, citation.span.start, citation.span.end] {
      out.write_cell("{number}")
    }

    out.write_cell(queue.work.wording(link.at))
    out.write_cell(texts.label(link.passage))
    out.write_cell(texts.books[start.book])
    for number in [start.chapter, start.verse, end.chapter, end.verse] {
      out.write_cell("{number}")
    }

    out.end_row()
  }

  out.take_text()
}

// Lists each book, the passages of it that are cited, and the lines that cite them.
pub fn reverse_index(queue: Review) -> Text {
  texts = queue.work.texts
  sorted = links_by_passage(queue)
  var out = ""
  for in_book in sorted.chunks_by(link => texts.start(link.passage).book) {
    if not out.is_empty() { out.add("\n") }
    out.add("{texts.books[texts.start(in_book[0].passage).book]}\n")
    for citing in in_book.chunks_by(link => link.passage) {
      out.add("  {texts.numbers(citing[0].passage)}\n")
      for link in citing {
        wording = queue.work.wording(link.at).lines().join(" ")
        out.add("    line {queue.work.citations[link.at].line}: {wording}\n")
      }
    }
  }

  out
}
