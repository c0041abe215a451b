// Finds all the words that a mark could be taken for. Unlike a found citation's twins, nothing else
// picks them out, and one that's overlooked could be given the mark after an edit.
import extra/multi_search
import ./sites { Site }
import ./tokens { Span }
import ./words

// Enough to rule out most of the text. The search's tables grow with the needles.
const needle_bytes = 20

// The wording is `size` bytes long, and starts `lead` bytes before the end of the needle. Spacing
// doesn't count in any of them.
data Clue { needle: Text, lead: Size, size: Size }

// A wording with the words on one side of it.
type Side = before(Text, Text) | after(Text, Text)

// Each run of words in a paragraph that has one of these sites' wording, and its surrounding words
// on either side. That includes the marks themselves.
pub fn find(text: Str, marked: [Site]) -> List<Span> {
  var clues = Set<Clue>(), wanted = Set<Side>()
  for site in marked {
    wanted.extend(sides(site))
    clues.extend(clues_to(site))
  }

  respaced(text, follow(clues.keys(), unspaced(text))).filter(span => {
    words.can_be_marked(text, span)
      and sides(sites.site_of(text, span)).any(side => wanted.has(side))
  })
}

fn sides(site: Site) -> [Side; 2] {
  [:before(site.before, site.wording), :after(site.wording, site.after)]
}

fn clues_to(site: Site) -> List<Clue> {
  // Only a damaged file has a mark with no wording.
  size = unspaced(site.wording).size
  if size == 0 { return [] }

  (leading, trailing) = (unspaced(site.before + site.wording), unspaced(site.wording + site.after))
  opening = trailing.first_bytes(needle_bytes)
  [
    Clue { needle: leading.last_bytes(needle_bytes), lead: size, size },
    Clue { needle: opening, lead: opening.size, size },
  ]
}

// Where the clues lead, in a text that has no spacing.
fn follow(clues: [Clue], text: Str) -> List<Span> {
  needles = clues.map(clue => clue.needle.bytes)
  searcher = multi_search.compile(needles, :overlapping, ignore_case: false)
    else panic("the needles are short, and none is empty")
  var found = Set<Span>()
  searcher.each_end(text.bytes, (end, index) => {
    (start, size) = (end - clues[index].lead, clues[index].size)
    if 0 <= start <= text.size - size { found.add(Span { start, end: start + size }) }
  })

  found.keys()
}

fn unspaced(text: Str) -> Text {
  var joined = ""
  for word in text.words() { joined.add(word) }
  joined
}

// Turns spans of the unspaced text into spans of the text.
fn respaced(text: Str, spans: [Span]) -> List<Span> {
  wanted =
    Set.of(spans.map(span => Int(span.start)) + spans.map(span => span.end - 1)).keys().sorted()
  var offsets = Map<Int, Size>(), passed = 0
  for at, byte in text.bytes {
    if byte.is_space() { continue }
    if wanted.get(offsets.size) == passed { offsets[passed] = at }
    passed += 1
  }

  spans.map(span => Span { start: offsets[span.start], end: offsets[span.end - 1] + 1 })
}
