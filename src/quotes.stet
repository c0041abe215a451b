// Finds a paragraph's quotations, and decides which citation each belongs to.
import ./tokens { Span, Token }

// The most tokens that may stand between a citation and its quotation.
const reach = 16

// The end of a sentence counts as this many tokens.
const sentence_end = 12

// Positions of tokens. Both ends are included.
data Stretch { first: Size, last: Size }

table closing_marks(opening: Str) -> Str {
  "“"  => "”"
  "‘"  => "’"
  "«"  => "»"
  "„"  => "“”"
  "\"" => "\""
  "'"  => "'"
  else => ""
}

// Returns the quoted words of each citation, if it has any. The closest pairs are made first, and
// no quotation goes to two citations.
pub fn attach(words: [Token], citations: [Span]) -> List<Span?> {
  quotations = find(words)
  var pairs = List<(Int, Size, Size)>()
  for citation, span in citations {
    cited = Stretch {
      first: words.partition_point(word => word.span.start < span.start),
      last: words.partition_point(word => word.span.end < span.end),
    }

    next = quotations.partition_point(quoted => quoted.first < cited.first)
    for quotation in max(next - 1, 0)..min(next + 1, quotations.size) {
      gap = distance(words, cited, quotations[quotation]) else continue
      pairs.push((gap, citation, quotation))
    }
  }

  pairs.sort()
  var attached: List<Span?> = citations.map(_ => none), taken = Set<Size>()
  for (_, citation, quotation) in pairs {
    if attached[citation] is not none or not taken.add(quotation) { continue }
    quoted = quotations[quotation]
    attached[citation] = Span {
      start: words[quoted.first].span.end,
      end: words[quoted.last].span.start,
    }
  }

  attached
}

// Returns the outermost quotations, with their marks.
fn find(words: [Token]) -> List<Stretch> {
  var found = List<Stretch>(), open: Size? = none
  for at, token in words {
    if token.kind is not :mark { continue }

    // A mark that's joined to a word on the wrong side is an apostrophe.
    follows_word = token.gap is :nothing and words[at - 1].kind is not :mark
    precedes_word = words.get(at + 1) is some(next) and next.gap is :nothing and next.kind is :word
    if open is some(first)
        and closing_marks(words[first].key).contains(token.key)
        and not precedes_word {
      found.push(Stretch { first, last: at })
      open = none
    } else if not follows_word and not closing_marks(token.key).is_empty() {
      // A second opening mark of one kind means that the first was never closed.
      if open is none or (open is some(first) and words[first].key == token.key) { open = at }
    }
  }

  found
}

// Returns none if they're too far apart, or the citation is inside the quotation.
fn distance(words: [Token], cited: Stretch, quoted: Stretch) -> Int? {
  is_quoted_first = quoted.first < cited.first
  (from, to) = if is_quoted_first {
    (quoted.last + 1, cited.first)
  } else {
    (cited.last + 1, quoted.first)
  }

  if not 0 <= to - from <= reach { return none }

  // A sentence may end inside the closing mark, but a citation in brackets still belongs to it.
  ends_inside = is_quoted_first
    and is_stop(words, quoted.last - 1)
    and not tokens.is_one_of(words, from, ["(", "["])
  var total = to - from + if ends_inside { sentence_end } else { 0 }
  for at in from..to {
    if is_stop(words, at) and words[at + 1].gap is not :nothing { total += sentence_end }
  }

  if total <= reach { total } else { none }
}

fn is_stop(words: [Token], at: Int) -> Bool { tokens.is_one_of(words, at, [".", "!", "?"]) }
