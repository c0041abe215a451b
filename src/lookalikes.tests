import ./fixtures { span_of }
import ./citations

// The lines that have a lookalike of the first "Shepherd Psalm".
fn lines_of(text: Str) -> List<Int> {
  site = sites.site_of(text, span_of(text, "Shepherd Psalm"))
  find(text, [site]).map(span => text[..span.start].count("\n") + 1).sorted()
}

test "a lookalike has the same whole words, and the same four on at least one side" {
  lines = [
    "a b c d Shepherd Psalm e f g h",
    "a b c d Shepherd \t Psalm e f g z",
    "z b c d Shepherd Psalm e f g h",
    "z b c d Shepherd Psalm e f g z",
    "a b c d Shepherd Psalms e f g h",
    "a b c d ShepherdPsalm e f g h",
    "a b c d Shepherd\n\nPsalm e f g h",
  ]
  expect lines_of(lines.join("\n")) == [1, 2, 3]
}

const pieces = [
  "a a a a a ",
  "a",
  " ",
  "é",
  "1",
  ", ",
  "\r\n",
  "\n\n",
  "\t",
  "\x0b",
  "\x0c",
  "\u{a0}",
  "“",
  "ἀρχῇἀρχῇἀρχῇ ",
]

test "the lookalikes are those that trying every run of words finds" (
  choices: List<u8>,
  chosen: [u16; 3],
) {
  text = choices.first_items(5).map(choice => pieces[choice % pieces.size]).join("").repeat(2) + "a"
  var runs = List<Span>()
  for paragraph in citations.paragraphs(text) {
    for start in paragraph.start..paragraph.end {
      for end in start..=paragraph.end {
        if words.can_be_marked(text, Span { start, end }) { runs.push(Span { start, end }) }
      }
    }
  }

  marked = chosen.map(choice => sites.site_of(text, runs[choice % runs.size]))
  expected = runs.filter(span => {
    site = sites.site_of(text, span)
    marked.any(mark => {
      mark.wording == site.wording and (mark.before == site.before or mark.after == site.after)
    })
  })

  expect Set.of(find(text, marked)) == Set.of(expected)
}
