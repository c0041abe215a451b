// Words as an editor selects them. Each is a run of letters or figures, so "16b" is one.
import ./tokens { Span }

fn is_in_word(char: Char) -> Bool { tokens.kind_of(char) is not :mark }

// Whether a span runs from the start of a word to the end of one.
pub fn is_whole(text: Str, span: Span) -> Bool {
  inside = text.slice(span.start, span.end) else return false
  starts_in_word(inside)
    and ends_in_word(inside)
    and not ends_in_word(text[..span.start])
    and not starts_in_word(text[span.end..])
}

fn starts_in_word(text: Str) -> Bool { text.chars.first() is some(char) and is_in_word(char) }

// No character has more than four bytes.
fn ends_in_word(text: Str) -> Bool {
  text.last_bytes(4).chars.last() is some(char) and is_in_word(char)
}
