// Words as an editor selects them. Each is a run of letters or figures, so "16b" is one.
import unicode
import ./citations
import ./tokens { Span }

fn is_in_word(char: Char) -> Bool { tokens.kind_of(char) is not :punctuation }

// The first word that ends after this offset.
pub fn first_from(text: Str, offset: Size) -> Span? {
  (_, rest) = unicode.split_prefix_where(text[offset..], char => not is_in_word(char))
  if rest.is_empty() { none } else { around(text, text.size - rest.size) }
}

// The last word that starts before this offset.
pub fn last_before(text: Str, offset: Size) -> Span? {
  (rest, _) = unicode.split_suffix_where(text[..offset], char => not is_in_word(char))
  if rest.is_empty() { none } else { around(text, rest.size) }
}

fn around(text: Str, offset: Size) -> Span {
  Span {
    start: unicode.split_suffix_where(text[..offset], is_in_word).0.size,
    end: offset + unicode.split_prefix_where(text[offset..], is_in_word).0.size,
  }
}

// Whether a span runs from the start of a word to the end of one in the same paragraph.
pub fn can_be_marked(text: Str, span: Span) -> Bool {
  inside = text.slice(span.start, span.end) else return false
  not inside.is_empty()
    and first_from(text, span.start)?.start == span.start
    and last_before(text, span.end)?.end == span.end
    and citations.paragraphs(inside).size == 1
}

// The next place where one paragraph has the typed words in a row, going round to the start if need
// be. Capitals, accents and whatever stands between the words don't count.
pub fn search(text: Str, typed: Str, after: Span) -> Span? {
  var keys = List<Text>(), passed: Size = 0
  while first_from(typed, passed) is some(word) {
    keys.push(tokens.fold(typed[word.start..word.end]))
    passed = word.end
  }

  if keys.is_empty() { return none }
  first_match(text, keys, after.end, text.size) else first_match(text, keys, 0, after.end)
}

// It starts between these offsets, but may end after them.
fn first_match(text: Str, keys: [Text], from: Size, to: Size) -> Span? {
  var passed = from
  while first_from(text, passed) is some(word) and word.start < to {
    if match_at(text, keys, word) is some(found) { return found }
    passed = word.end
  }

  none
}

fn match_at(text: Str, keys: [Text], first: Span) -> Span? {
  var word = first
  for at, key in keys {
    if at > 0 { word = try first_from(text, word.end) }
    if tokens.fold(text[word.start..word.end]) != key { return none }
  }

  found = Span { start: first.start, end: word.end }
  if can_be_marked(text, found) { found } else { none }
}
