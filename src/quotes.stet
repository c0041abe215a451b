// Finds a paragraph's quotations, and decides which citation each belongs to.
import ./tokens { Span, Token }

// The most tokens that may stand between a citation and its quotation.
const reach = 16

// The end of a sentence counts as this many tokens.
const sentence_end = 12

// A capital or a figure after one of these and its period doesn't begin a sentence.
const shortened_words = ["st", "cf", "cp", "comp", "viz", "p", "pp"]

const brackets = ["(", "["]

// Positions of tokens. Both ends are included.
data TokenRange { first: Size, last: Size }
TokenRange is Ordered

// The delimiters that may close a quotation, by the one that opens it.
table closers(opener: Str) -> Str {
  "“"  => "”"
  "‘"  => "’"
  "«"  => "»"
  "„"  => "“”"
  "\"" => "\""
  "'"  => "'"
  else => ""
}

// A quotation that's close enough to a citation to count. `words` is without the delimiters.
pub data Nearby { words: Span, gap: Int, standing: Standing }

// Where the citation stands. The first two are for a quotation between it and another citation.
pub type Standing = first | second_in_bracket | other

// Returns the quotations that each of a paragraph's citations could take.
pub fn nearby(words: [Token], citations: [Span]) -> List<List<Nearby>> {
  by_end = find(words)
  by_start = by_end.sorted()
  cited = citations.map(span => TokenRange {
    first: words.partition_point(word => word.span.start < span.start),
    last: words.partition_point(word => word.span.end < span.end),
  })

  List.filled_by(cited.size, at => {
    // The nearest on each side is the outermost that doesn't have the citation inside it.
    after = by_start[by_start.partition_point(quoted => quoted.first <= cited[at].last)..]
    var around = last_before(by_end, cited[at]) + after.first_items(1)

    // It may also have a right to the one that's nearest to the next citation.
    if cited.get(at + 1) is some(next)
        and last_before(by_end, next) is [quoted]
        and is_between(cited, at, quoted) {
      around.push_unique(quoted)
    }

    around.filter_map(quoted => some(Nearby {
      words: Span { start: words[quoted.first].span.end, end: words[quoted.last].span.start },
      gap: try distance(words, cited[at], quoted),
      standing: standing(words, cited, at, quoted),
    }))
  })
}

fn last_before(by_end: [TokenRange], cited: TokenRange) -> [TokenRange] {
  by_end[..by_end.partition_point(quoted => quoted.last < cited.first)].last_items(1)
}

fn standing(words: [Token], cited: [TokenRange], at: Size, quoted: TokenRange) -> Standing {
  if is_between(cited, at, quoted) { return :first }
  if not is_between(cited, at - 1, quoted) { return :other }

  gap = words[quoted.last + 1..cited[at].first]
  is_closed = gap.any(token => token.key == ")" or token.key == "]")
  if tokens.is_one_of(gap, 0, brackets) and not is_closed { :second_in_bracket } else { :other }
}

// Whether the quotation is between this citation and the next.
fn is_between(cited: [TokenRange], at: Int, quoted: TokenRange) -> Bool {
  0 <= at < cited.size - 1 and cited[at].last < quoted.first and quoted.last < cited[at + 1].first
}

// Why a citation would have a quotation, with the strongest reason first.
type Reason = quotes_its_passage | in_bracket | close

// Returns the quoted words of each citation, if it has any. Pairs are made by their reasons, and
// then the closest first. No quotation goes to two citations.
pub fn attach(citations: [List<Nearby>], is_quoting: fn(Size, Span) -> Bool) -> List<Span?> {
  var pairs = List<(Reason, Size, Nearby)>()
  for citation, around in citations {
    for near in around {
      reason: Reason = match near.standing {
        :first if is_quoting(citation, near.words) => :quotes_its_passage
        :second_in_bracket => :in_bracket
        :first | :other => :close
      }

      pairs.push((reason, citation, near))
    }
  }

  pairs.sort_by(((reason, citation, near)) => (Int(reason), near.gap, citation, near.words.start))
  var attached: List<Span?> = citations.map(_ => none), taken = Set<Span>()
  for (reason, citation, near) in pairs {
    if attached[citation] is none and taken.add(near.words) { attached[citation] = near.words }

    // One that belongs to a citation goes to no other, even if its own has two.
    if reason is not :close { taken.add(near.words) }
  }

  attached
}

// Returns the quotations, with their delimiters, in the order of their ends. One may be inside
// another.
fn find(words: [Token]) -> List<TokenRange> {
  var found = List<TokenRange>(), open = List<Size>()
  for at, token in words {
    if token.kind is not :punctuation { continue }

    // A delimiter that's joined to a word on the wrong side is an apostrophe.
    follows_word = token.gap is :nothing and words[at - 1].kind is not :punctuation
    precedes_word = words.get(at + 1) is some(next) and next.gap is :nothing and next.kind is :word
    closed = open.find_last_where(first => closers(words[first].key).contains(token.key))
    if closed is some(depth) and not precedes_word {
      found.push(TokenRange { first: open[depth], last: at })
      open.truncate(depth)
    } else if not follows_word and not closers(token.key).is_empty() {
      // A second opener of one kind means that the first was never closed.
      open.retain(first => words[first].key != token.key)
      open.push(at)
    }
  }

  found
}

// Returns none if they're too far apart.
fn distance(words: [Token], cited: TokenRange, quoted: TokenRange) -> Int? {
  is_quoted_first = quoted.first < cited.first
  (from, to) = if is_quoted_first {
    (quoted.last + 1, cited.first)
  } else {
    (cited.last + 1, quoted.first)
  }

  if to - from > reach { return none }

  // A sentence may end inside the quotation, but a citation in brackets still belongs to it.
  ends_inside = is_quoted_first
    and is_stop(words, quoted.last - 1)
    and not tokens.is_one_of(words, from, brackets)
  var total = to - from + if ends_inside { sentence_end } else { 0 }
  for at in from..to {
    if ends_sentence(words, at) { total += sentence_end }
  }

  if total <= reach { total } else { none }
}

fn ends_sentence(words: [Token], at: Int) -> Bool {
  next = words[at + 1]
  runs_on = next.kind is :word and not next.is_capitalized
  is_shortening =
    words[at].key == "." and (runs_on or tokens.is_one_of(words, at - 1, shortened_words))
  is_stop(words, at) and next.gap is not :nothing and not is_shortening
}

fn is_stop(words: [Token], at: Int) -> Bool { tokens.is_one_of(words, at, tokens.stops) }
