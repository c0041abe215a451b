// What a reference says, and which passage that comes to in a given book or after a given passage.
import ./abbreviations { Meanings }
import ./library { Library, Passage, Place, is_supplied }
import ./tokens { Phrases }

pub type Reference =
  | named(Meanings, Locator)
  | back(Step)
  // An editor marked words that can't be read as either.
  | unread

pub data Point { chapter: Size, verse: Size }
pub Point is Ordered

// A range within some book. Both ends are included.
pub type Locator =
  | verses(from: Point, to: Point)
  | chapters(from: Size, to: Size)
  // From the start of a chapter to a verse, as in "John 1-2:1".
  | from_chapter(from: Size, to: Point)
  // Numbers that don't say which they are, as in "Ps. 23" and "Jude 21".
  | figures(from: Size, to: Size)

// What it means after "chapter" or the like.
pub fn Locator.as_chapters(self) -> Locator {
  if self is :figures(from, to) { :chapters(from, to) } else { self }
}

pub fn Locator.last_chapter(self) -> Size {
  match self {
    :verses(_, to) | :from_chapter(_, to) => to.chapter
    :chapters(_, to) | :figures(_, to) => to
  }
}

pub fn Locator.last_verse(self) -> Size? {
  match self {
    :verses(_, to) | :from_chapter(_, to) => to.verse
    :chapters(_, _) | :figures(_, _) => none
  }
}

// How a back reference gets from the passage that was cited before it to its own.
pub type Step =
  | same
  | next_verse
  | previous_verse
  | same_chapter
  | next_chapter
  | previous_chapter
  | in_chapter(from: Size, to: Size)
  | in_next_chapter(from: Size, to: Size)
  | in_previous_chapter(from: Size, to: Size)
  // From a verse of the same chapter to one of any, as in "vv. 36-4:2".
  | from_verse(from: Size, to: Point)
  | in_book(Locator)

pub const back_phrases: Phrases<Step> = list_back_phrases()

fn list_back_phrases() -> Phrases<Step> {
  var phrases = Phrases.new<Step>()
  for phrase in [
    "ibid", "ibidem", "ib", "loc. cit", "in the same place", "the same place", "the same passage",
  ] {
    _ = phrases.entry(phrase, :same)
  }

  for (adjectives, verse, chapter) in [
    ("same", Step.same, Step.same_chapter),
    ("next following", Step.next_verse, Step.next_chapter),
    ("previous preceding foregoing", Step.previous_verse, Step.previous_chapter),
  ] {
    for adjective in adjectives.words() {
      _ = phrases.entry("the {adjective} verse", verse)
      _ = phrases.entry("the {adjective} chapter", chapter)
    }
  }

  phrases
}

pub fn locate(texts: Library, book: Size, locator: Locator) -> Passage? {
  match locator {
    :verses(from, to) => texts.between(from.in_book(book), to.in_book(book))
    :from_chapter(from, to) =>
      texts.between(texts.start(try texts.chapters(book, from, from)), to.in_book(book))
    // "Jude 21" is a verse, since Jude has just one chapter.
    :figures(from, to) if to > 1 and texts.has_one_chapter(book) => verses(texts, book, 1, from, to)
    :chapters(from, to) | :figures(from, to) => texts.chapters(book, from, to)
  }
}

// The passage in each of a name's books that has it, with the likeliest first.
pub fn locate_each(texts: Library, meanings: Meanings, locator: Locator) -> List<Passage> {
  meanings.books.filter_map(book => locate(texts, book, locator))
}

pub fn follow(texts: Library, cited: Passage, step: Step) -> Passage? {
  claim if is_supplied(texts, cited) and result is some(found) { is_supplied(texts, found) }

  (start, end) = (texts.start(cited), texts.end(cited))
  match step {
    :same => cited
    :next_verse => if runs_on(texts, cited.last) { single(cited.last + 1) } else { none }
    :previous_verse => if runs_on(texts, cited.first - 1) { single(cited.first - 1) } else { none }
    :same_chapter => texts.chapters(end.book, end.chapter, end.chapter)
    :next_chapter => texts.chapters(end.book, end.chapter + 1, end.chapter + 1)
    :previous_chapter => texts.chapters(start.book, start.chapter - 1, start.chapter - 1)
    :in_chapter(from, to) => verses(texts, end.book, end.chapter, from, to)
    :in_next_chapter(from, to) => verses(texts, end.book, try Size.of(end.chapter + 1), from, to)
    :in_previous_chapter(from, to) =>
      verses(texts, start.book, try Size.of(start.chapter - 1), from, to)
    :from_verse(verse, to) => texts.between(Place { ..end, verse }, to.in_book(end.book))
    :in_book(locator) => locate(texts, end.book, locator)
  }
}

fn Point.in_book(self, book: Size) -> Place { Place { book, chapter: @chapter, verse: @verse } }

fn single(position: Size) -> Passage { Passage { first: position, last: position } }

fn verses(texts: Library, book: Size, chapter: Size, from: Size, to: Size) -> Passage? {
  texts.between(Place { book, chapter, verse: from }, Place { book, chapter, verse: to })
}

// Whether the verse after this position comes straight after it by number too. In excerpts it may
// not, and "the next verse" mustn't jump the gap.
fn runs_on(texts: Library, position: Int) -> Bool {
  before = texts.verses.get(position)?.place else return false
  after = texts.verses.get(position + 1)?.place else return false
  if after.book != before.book { return false }
  if after.chapter == before.chapter { return after.verse == before.verse + 1 }
  after.chapter == before.chapter + 1 and after.verse <= 1
}
