import ./fixtures { DrawnMark, commentary_of, marking, review_of, span_of, tangle }

// The wording of each citation, with the marks in brackets.
fn Commentary.listed(self) -> Text {
  List
    .filled_by(@citations.size, at => {
      if @citations[at].is_mark() { "[{@wording(at)}]" } else { "{@wording(at)}" }
    })
    .join("|")
}

test "a mark is read as its reading, or else as its words stand" {
  queue = review_of("Title\n\nThe\nfifth verse of psalm\n23")
  expect marking(queue, "fifth verse", "verse 5").work.citations[0].reference
    == :back(:in_chapter(5, 5))
  expect marking(queue, "fifth verse").work.citations[0].reference is :unread
  expect marking(queue, "psalm\n23").work.citations[0].reference is :named(_, :figures(23, 23))
  expect marking(queue, "fifth verse").work.citations[0].line == 4
}

fn key_of(wording: Str) -> Text { marking(review_of(wording), wording).work.wording_key(0) }

test "wording is the same if it differs only in capitals, or in how much space it has" {
  expect key_of(each("PSALM 23", "Psalm  23", "psalm\n23", "Psalm \r\n\t23", "Psalm\u{a0}23"))
    == key_of("Psalm 23")
  expect key_of("GENÈSE 1") == key_of("Genèse 1") and key_of("ΨΑΛΜΌΣ 23") == key_of("Ψαλμός 23")
}

test "any other difference makes it other wording" {
  wordings = [
    "Psalm 23", "Psalm 23:1", "Psalm 23.1", "Psalm 2 3", "Ps. 23", "Ps 23", "Ps.23", "Genèse 1",
    "Genese 1",
  ]
  expect Set.of(wordings.map(wording => key_of(wording))).size == wordings.size
}

test "a found citation is hidden for as long as any mark overlaps it" {
  queue = marking(review_of("Compare John 1:1 to 3:16, and ibid."), "3:16")
  work = marking(queue, "John 1:1").work
  expect work.listed() == "[John 1:1]|[3:16]|ibid"
  expect work.without_mark(0).0.listed() == "[3:16]|ibid"
  expect work.without_mark(0).0.without_mark(0).0.listed() == "John 1:1 to 3:16|ibid"
}

test "a shorter mark brings back what a longer one hid" {
  queue = marking(review_of("Gen. 1:1 or so, ibid."), "1 or so, ibid")
  expect queue.work.listed() == "[1 or so, ibid]"
  expect marking(queue, "so").work.listed() == "Gen. 1:1|[so]|ibid"
}

test "a mark takes the quotation that its reading would, and gives it back" {
  queue = review_of("See Gen. 1:1 and what David says, “The Lord is my shepherd”.")
  marked = marking(queue, "David").work
  expect marked.quoted_words(0) == "" and marked.quoted_words(1) == "The Lord is my shepherd"
  expect marked.without_mark(1).0.quoted_words(0) == "The Lord is my shepherd"
}

test "a mark gives a later paragraph's back reference its quotation, however long the chain" {
  between = each("", "Ibid.\n\n".repeat(20)) + "Job 1:1\n\n".repeat(each(0, 7))
  before = review_of("David\n\n{between}Verse 3, “He restoreth my soul;” Gen. 1:1")
  after = marking(before, "David", "Ps. 23")
  (work, marked) = (before.work, after.work)
  mark = Mark { span: span_of(work.text, "David"), reading: "Ps. 23" }
  expect marked.quoted_words(marked.citations.size - 2) == "He restoreth my soul;"
  expect marked.citations == work.with_only([mark]).citations
  expect marking(after, "Gen. 1:1").work.quoted_words(marked.citations.size - 1) == ""
  expect marked.without_mark(0).0.citations == work.citations
}

test "a quotation that no found citation had leads to its verse" {
  work = marking(review_of("David says, “The Lord is my shepherd”."), "David").work
  verse = fixtures.passage("Psalms 23:1")
  expect work.found_by_quote(0) == [verse] and work.quoted_percent(0, verse) == 100
}

fn overlaps(one: Span, other: Span) -> Bool { one.start < other.end and other.start < one.end }

type Edit = mark(DrawnMark) | remove(u8)

test "the citations are the marks that stand, and the found ones that none overlaps" (
  edits: List<Edit>,
) {
  unmarked = commentary_of(tangle.replace(" Then", "\n\nThen"))
  var work = copy unmarked, standing = List<Mark>()
  for step in edits {
    match step {
      :mark(drawn) => {
        mark = drawn.in_text(work)
        work = work.with_mark(mark).0
        standing = standing.filter(other => not overlaps(other.span, mark.span)) + [mark]
      }
      :remove(choice) => if not standing.is_empty() {
        mark = standing.remove(choice % standing.size)
        work = work.without_mark(work.citations.count(each => each.span.start < mark.span.start)).0
      }
    }

    shown = unmarked.citations
      .filter(found => not standing.any(mark => overlaps(mark.span, found.span)))
      .map(found => (found.span, found.reading))
    expected = shown + standing.map(mark => (mark.span, some(mark.reading)))
    expect work.citations.map(each => (each.span, each.reading))
      == expected.sorted_by(((span, _)) => span.start)
    expect work.citations == unmarked.with_only(standing).citations
  }
}
