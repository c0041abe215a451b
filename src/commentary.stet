// A commentary, with all that can be worked out about it before anyone decides anything.
import ./abbreviations { Abbreviations }
import ./citations { Citation }
import ./concordance { Concordance, Quotation }
import ./library { Library, Passage, is_supplied }
import ./sites { Outline }

// No method changes a Commentary, and no other module can.
pub type Commentary {
  pub readonly text: Text,
  pub readonly texts: Library,
  pub readonly names: Abbreviations,
  pub readonly citations: List<Citation>,
  pub readonly outline: Outline,
  // For each citation, the verses that its quoted words lead to by themselves.
  pub readonly found_by_quote: List<List<Passage>>,
  quotations: List<Quotation>,
  words: Concordance,
}
  claim every found in @found_by_quote {
    every passage in found { is_supplied(@texts, passage) }
  }

pub fn Commentary.new(
  take text: Text,
  take texts: Library,
  take names: Abbreviations,
) -> Commentary {
  found = citations.find(text, names)
  outline = sites.outline(text, found.map(citation => citation.span))
  words = Concordance.new(texts)
  quotations = found.map(citation => words.quotation(quoted_in(text, citation)))
  found_by_quote = quotations.map(quotation => words.search(quotation))
  Commentary { text, texts, names, citations: found, outline, found_by_quote, quotations, words }
}

fn quoted_in(text: Str, citation: Citation) -> Str {
  if citation.quote is some(span) { text[span.start..span.end] } else { "" }
}

pub fn Commentary.wording(self, at: Size) -> Str {
  span = @citations[at].span
  @text[span.start..span.end]
}

// With single spaces. It's empty unless the citation begins a list whose chapter or book is last.
pub fn Commentary.chapter_words(self, at: Size) -> Text {
  span = @citations[at].chapter_words else return ""
  @text[span.start..span.end].words().list().join(" ")
}

// For a later item of a list, the first item's wording and chapter words. Otherwise it's empty.
pub fn Commentary.list_words(self, at: Size) -> Text {
  first = @citations[at].first_item else return ""
  "{@wording(first)} {@chapter_words(first)}".words().list().join(" ")
}

pub fn Commentary.quoted_words(self, at: Size) -> Str { quoted_in(@text, @citations[at]) }

pub fn Commentary.quoted_percent(self, at: Size, passage: Passage) -> Int {
  @words.percent(@quotations[at], passage)
}
