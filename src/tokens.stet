// Splits prose into words, numbers and punctuation, which remember where they stand.
import unicode

// A range of bytes. `end` isn't included.
pub data Span { start: Size, end: Size }

pub type Kind = word | number | punctuation

// What stands between a token and the one before it.
pub type Gap = nothing | space | line_break

// `key` is the token without its case or accents.
pub data Token { kind: Kind, span: Span, gap: Gap, key: Text, is_capitalized: Bool }

// What may end a sentence.
pub const stops = [".", "!", "?"]

// `offset` is where `text` starts in the whole that it's a part of.
pub fn split(text: Str, offset: Size = 0) -> List<Token> {
  var tokens = List<Token>(), rest = text, gap = Gap.space
  while rest.decode_char(0) is some((first, size)) {
    if first.is_space() {
      gap = if first == '\n' or gap is :line_break { :line_break } else { :space }
      rest = rest[size..]
      continue
    }

    kind = kind_of(first)
    (written, after) = match kind {
      :word | :number => unicode.split_prefix_where(rest, char => kind_of(char) == kind)
      :punctuation => (rest[..size], rest[size..])
    }

    start = offset + text.size - rest.size
    span = Span { start, end: start + written.size }
    tokens.push(Token {
      kind,
      span,
      gap,
      key: fold(written),
      is_capitalized: unicode.is_upper(first),
    })

    (rest, gap) = (after, :nothing)
  }

  tokens
}

pub fn kind_of(char: Char) -> Kind {
  if char is 'a'..='z' | 'A'..='Z' { return :word }
  if char is '0'..='9' { return :number }
  if unicode.is_letter(char) or unicode.category(char).label.starts_with("M") {
    :word
  } else {
    :punctuation
  }
}

// Unlike text_search.fold, this handles polytonic Greek and pointed Hebrew.
pub fn fold(word: Str) -> Text {
  if word.is_ascii() { return word.lower_ascii() }

  var key = ""
  for char in unicode.nfd(word).chars {
    if unicode.category(char).label != "Mn" { key.push_char(unicode.fold_char(char)) }
  }

  key
}

pub fn single_spaced(text: Str) -> Text { text.words().list().join(" ") }

// Whether there's a token at this position, and it has one of these keys.
pub fn is_one_of(tokens: [Token], at: Int, keys: [Str]) -> Bool {
  tokens.get(at) is some(token) and keys.any(key => key == token.key)
}

// Returns the position after the token at `at` if it has this key, and otherwise `at`.
pub fn skip(tokens: [Token], at: Size, key: Str) -> Size {
  if is_one_of(tokens, at, [key]) { at + 1 } else { at }
}

// Phrases, each with a meaning. Case, accents, spacing and a final period don't count.
pub type Phrases<T> { meanings: Map<Text, T>, beginnings: Set<Text> }

pub fn Phrases.new<T>() -> Phrases<T> { Phrases { meanings: Map(), beginnings: Set() } }

// Refers to the meaning of a phrase, which is `initial` if the phrase is new.
pub fn Phrases.entry(edit self, phrase: Str, take initial: T) -> edit T {
  var key = ""
  for token in split(phrase.trim_suffix(".")) {
    key.add("{token.key} ")
    @beginnings.add(key)
  }

  @meanings.get_or_insert(key, initial)
}

pub fn Phrases.get<T: Copy>(self, phrase: Str) -> T? {
  words = split(phrase.trim_suffix("."))
  (meaning, end) = try @longest(words, 0)
  if end == words.size { meaning } else { none }
}

// Returns the meaning of the longest phrase that starts at `from`, and the position after it.
pub fn Phrases.longest<T: Copy>(self, tokens: [Token], from: Size) -> (T, Size)? {
  var key = "", found: (T, Size)? = none
  for at in from..tokens.size {
    key.add("{tokens[at].key} ")
    if not @beginnings.has(key) { break }
    if @meanings.get(key) is some(meaning) { found = (meaning, at + 1) }
  }

  found
}
