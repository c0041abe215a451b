// Finds a paragraph's quotations, and decides which citation each belongs to.
import ./tokens { Span, Token }

// The most tokens that may stand between a citation and its quotation.
const reach = 16

// The end of a sentence counts as this many tokens.
const sentence_end = 12

// A capital or a figure after one of these and its period doesn't begin a sentence.
const shortened_words = ["st", "cf", "cp", "comp", "viz", "p", "pp"]

// Positions of tokens. Both ends are included.
data Stretch { first: Size, last: Size }
Stretch is Ordered

table closing_marks(opening: Str) -> Str {
  "“"  => "”"
  "‘"  => "’"
  "«"  => "»"
  "„"  => "“”"
  "\"" => "\""
  "'"  => "'"
  else => ""
}

// Returns the quoted words of each citation, if it has any. The closest pairs are made first, and
// no quotation goes to two citations.
pub fn attach(words: [Token], citations: [Span]) -> List<Span?> {
  by_end = find(words)
  by_start = by_end.sorted()
  var pairs = List<(Int, Size, Stretch)>()
  for citation, span in citations {
    cited = Stretch {
      first: words.partition_point(word => word.span.start < span.start),
      last: words.partition_point(word => word.span.end < span.end),
    }

    // The nearest on each side is the outermost that doesn't have the citation inside it.
    before = by_end[..by_end.partition_point(quoted => quoted.last < cited.first)]
    after = by_start[by_start.partition_point(quoted => quoted.first <= cited.last)..]
    for quoted in before.last_items(1) + after.first_items(1) {
      gap = distance(words, cited, quoted) else continue
      pairs.push((gap, citation, quoted))
    }
  }

  pairs.sort()
  var attached: List<Span?> = citations.map(_ => none), taken = Set<Stretch>()
  for (_, citation, quoted) in pairs {
    if attached[citation] is not none or not taken.add(quoted) { continue }
    attached[citation] = Span {
      start: words[quoted.first].span.end,
      end: words[quoted.last].span.start,
    }
  }

  attached
}

// Returns the quotations, with their marks, in the order of their ends. One may be inside another.
fn find(words: [Token]) -> List<Stretch> {
  var found = List<Stretch>(), open = List<Size>()
  for at, token in words {
    if token.kind is not :mark { continue }

    // A mark that's joined to a word on the wrong side is an apostrophe.
    follows_word = token.gap is :nothing and words[at - 1].kind is not :mark
    precedes_word = words.get(at + 1) is some(next) and next.gap is :nothing and next.kind is :word
    closed = open.find_last_where(first => closing_marks(words[first].key).contains(token.key))
    if closed is some(depth) and not precedes_word {
      found.push(Stretch { first: open[depth], last: at })
      open.truncate(depth)
    } else if not follows_word and not closing_marks(token.key).is_empty() {
      // A second opening mark of one kind means that the first was never closed.
      open.retain(first => words[first].key != token.key)
      open.push(at)
    }
  }

  found
}

// Returns none if they're too far apart.
fn distance(words: [Token], cited: Stretch, quoted: Stretch) -> Int? {
  is_quoted_first = quoted.first < cited.first
  (from, to) = if is_quoted_first {
    (quoted.last + 1, cited.first)
  } else {
    (cited.last + 1, quoted.first)
  }

  if to - from > reach { return none }

  // A sentence may end inside the closing mark, but a citation in brackets still belongs to it.
  ends_inside = is_quoted_first
    and is_stop(words, quoted.last - 1)
    and not tokens.is_one_of(words, from, ["(", "["])
  var total = to - from + if ends_inside { sentence_end } else { 0 }
  for at in from..to {
    if ends_sentence(words, at) { total += sentence_end }
  }

  if total <= reach { total } else { none }
}

fn ends_sentence(words: [Token], at: Int) -> Bool {
  next = words[at + 1]
  runs_on = next.kind is :word and not next.is_capitalized
  is_shortening =
    words[at].key == "." and (runs_on or tokens.is_one_of(words, at - 1, shortened_words))
  is_stop(words, at) and next.gap is not :nothing and not is_shortening
}

fn is_stop(words: [Token], at: Int) -> Bool { tokens.is_one_of(words, at, [".", "!", "?"]) }
