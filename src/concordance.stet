// Measures how much of a quotation is in a passage. A translator's wording seldom matches the
// library's exactly, so this compares words in any order, and rare words count for more.
import ./library { Library, Passage }
import ./tokens

// A search of the whole library needs this many different words, and this good a match.
const min_search_words = 3
const min_search_percent = 70
const max_search_results = 3

// For each word, the positions of the verses that have it, in order.
pub type Concordance {
  ids: Map<Text, Size>,
  verses: List<List<Size>>,
  pub readonly verse_count: Size,
}
  claim every positions in @verses {
    every position in positions { position < @verse_count }
  }

// `id` is none if the texts don't have the word.
data Term { id: Size?, weight: Int }

// The different words of a quotation, the rarest first.
pub type Quotation { terms: List<Term>, weight: Int }

pub fn Concordance.new(texts: Library) -> Concordance {
  claim result.verse_count == texts.verses.size

  var ids = Map<Text, Size>(), verses = List<List<Size>>()
  for position, verse in texts.verses {
    for word in words_of(verse.text) {
      id = ids.get_or_insert(word, verses.size)
      if id == verses.size { verses.push([]) }
      verses[id].push(position)
    }
  }

  Concordance { ids, verses, verse_count: texts.verses.size }
}

pub fn words_of(text: Str) -> Set<Text> {
  Set.of(tokens.split(text).filter(token => token.kind is :word).map(token => token.key))
}

pub fn Concordance.quotation(self, text: Str) -> Quotation {
  var terms = words_of(text).map(word => @term(word))
  terms.sort_by(term => -term.weight)
  Quotation { weight: terms.sum(term => term.weight), terms }
}

// A word weighs one more for each halving of the share of verses that have it.
fn Concordance.term(self, word: Str) -> Term {
  id: Size? = @ids.get(word)
  var uses = if id is some(known) { @verses[known].size } else { 1 }, weight = 1
  while uses * 2 <= @verse_count { (uses, weight) = (uses * 2, weight + 1) }
  Term { id, weight }
}

// The share of the quotation's weight that the passage has.
pub fn Concordance.percent(self, quotation: Quotation, passage: Passage) -> Int {
  if quotation.terms.is_empty() { return 0 }
  found = quotation.terms.sum(term => if @is_in(term, passage) { term.weight } else { 0 })
  found * 100 / quotation.weight
}

fn Concordance.is_in(self, term: Term, passage: Passage) -> Bool {
  positions = @verses[term.id else return false]
  next = positions.partition_point(position => position < passage.first)
  positions.get(next) is some(position) and position <= passage.last
}

// The verses that match the quotation best, wherever they are.
pub fn Concordance.search(self, quotation: Quotation) -> List<Passage> {
  claim every found in result { found.first == found.last and found.last < @verse_count }

  if quotation.terms.size < min_search_words { return [] }

  // A verse that has none of the rarer words can't make up for them with the rest.
  var worth_trying = Set<Size>(), remaining = quotation.weight
  for term in quotation.terms {
    if remaining * 100 < min_search_percent * quotation.weight { break }
    if term.id is some(id) { worth_trying.extend(@verses[id]) }
    remaining -= term.weight
  }

  var matches = List<(Int, Passage)>()
  for position in worth_trying {
    invariant every found in matches {
      found.1.first == found.1.last and found.1.last < @verse_count
    }

    verse = Passage { first: position, last: position }
    percent = @percent(quotation, verse)
    if percent >= min_search_percent { matches.push((-percent, verse)) }
  }

  matches.sort()
  matches.first_items(max_search_results).map(((_, verse)) => verse)
}
