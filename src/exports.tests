import ./abbreviations
import ./commentary
import ./fixtures { confirmed, passage }

const text = "“Ἐν” Jo. 10, 11, and\nJo.\n1:1–3, ibid.\n\nGen. 1:1"

test "a link has the citation's own bytes, and where they are" {
  rows = csv.rows(links_csv(confirmed(text)), ',')
  expect rows.size == 5 and rows[0] == link_columns
  expect rows[2].join("|") == "2|28|39|Jo.\n1:1–3|John 1:1-3|John|1|1|1|3"
  for row in rows[1..] {
    (some(start), some(end)) = (row[1].to_int(), row[2].to_int()) else panic("they're numbers")
    expect text[start..end] == row[3]
  }
}

test "the index is in the library's order" {
  expect reverse_index(confirmed(text)) == """
    Genesis
      1:1
        line 5: Gen. 1:1

    John
      1:1-3
        line 2: Jo. 1:1–3
        line 3: ibid
      10:11
        line 1: Jo. 10, 11

    """
}

test "only what's confirmed is exported" {
  var queue = confirmed("Jo. 1:1, ibid., Gen. 1:1, Gen. 1:2, Gen. 1:3")
  queue.decide(0, :confirm(:fixed(passage("Job 1:1"))))
  queue.decide(2, :reset)
  queue.decide(3, :dismiss)
  queue.decide(4, :set_outside)
  expect links_csv(queue).lines()[1..] == ["1,0,7,Jo. 1:1,Job 1:1,Job,1,1,1,1"]
  expect reverse_index(queue) == "Job\n  1:1\n    line 1: Jo. 1:1\n"
}

// The rest reads both files back as text, and compares them with each other and with the decisions.
// Its books have names that a CSV has to quote or that end in a number, and aren't in order.
const books = ["Z", "Odes, \"new\"", "Épître 2"]

table Wording | text: Str {
  plain       | "X 1:2"
  wrapped     | "X\n1:2–3"
  with_return | "X\r\n1,\r\n2"
  with_tab    | "X\t2:1"
  back        | "ibid"
}

table Gap   | text: Str {
  same_line | " é "
  line      | " so\n"
  paragraph | ".\r\n\r\n"
}

// A verse of a book of two chapters, each of which has the verses 9 and 10.
type Verse = Int where 0 <= it <= 3
type Book = Int where 0 <= it <= 2
type Outcome = linked(Book, Verse, Verse) | open | outside | dismissed

fn chapter_and_verse(verse: Verse) -> (Int, Int) { (verse / 2 + 1, verse % 2 + 9) }

fn label(book: Book, first: Verse, last: Verse) -> Text {
  (from, to) = (chapter_and_verse(first), chapter_and_verse(last))
  start = "{books[book]} {from.0}:{from.1}"
  if from == to { return start }
  if from.0 == to.0 { "{start}-{to.1}" } else { "{start}-{to.0}:{to.1}" }
}

fn undecided(prose: Str) -> Review {
  var texts = library.Library.new()
  for book in books {
    for numbers in ["2:10", "1:9", "2:9", "1:10"] { texts.add_texts("{book} {numbers}\t") }
  }

  Review.new(
    Frozen.of(commentary.Commentary.new(prose, texts, abbreviations.parse("X = Z", texts)))
  )
}

// Each link's passage, line and wording.
fn listed_in_index(index: Str) -> List<(Text, Text, Text)> {
  var found = List<(Text, Text, Text)>(), book = "", numbers = ""
  for row in index.lines() {
    if row.strip_prefix("    line ") is some(rest) {
      (line, wording) = rest.cut_text(": ")
      found.push(("{book} {numbers}", line, wording else ""))
    } else if row.strip_prefix("  ") is some(heading) {
      numbers = heading
    } else {
      (book, numbers) = (row, "")
    }
  }

  found
}

test "the file of links and the index both list just what was confirmed" (
  drawn: List<(Gap, Wording, Outcome)>,
) {
  var prose = "", expected = List<List<Text>>()
  for (gap, wording, outcome) in drawn {
    prose.add(gap.text)
    (line, start) = (prose.count("\n") + 1, prose.size)
    prose.add(wording.text)
    :linked(book, one, other) = outcome else continue
    (first, last) = (min(one, other), max(one, other))
    (from, to) = (chapter_and_verse(first), chapter_and_verse(last))
    expected.push([
      "{line}",
      "{start}",
      "{prose.size}",
      wording.text,
      label(book, first, last),
      books[book],
      "{from.0}",
      "{from.1}",
      "{to.0}",
      "{to.1}",
    ])
  }

  var queue = undecided(prose)
  expect queue.entries.size == drawn.size
  for at, (_, _, outcome) in drawn {
    queue.decide(at, match outcome {
      :linked(book, one, other) => :confirm(:fixed(Passage {
        first: book * 4 + min(one, other),
        last: book * 4 + max(one, other),
      }))
      :open => :reset
      :outside => :set_outside
      :dismissed => :dismiss
    })
  }

  rows = csv.rows(links_csv(queue), ',')
  expect rows[1..] == expected

  // The index has each link on one line, and is in the order of the passages.
  by_passage = rows[1..].sorted_by(row => {
    (books.find_where(book => book == row[5]) else -1, row[6..].map(cell => cell.to_int() else -1))
  })

  expect listed_in_index(reverse_index(queue)) == by_passage.map(
    row => (copy row[4], copy row[0], row[3].replace("\r\n", "\n").replace("\n", " "))
  )
}
