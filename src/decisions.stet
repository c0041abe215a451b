// A review as it's saved between sittings.
//
// The inputs may be edited in between, and one new abbreviation can add citations anywhere. So a
// citation is known by the words around it, and a passage by its name, and neither by a position.
import json { Json }
import ./library { Library, Passage, Place }
import ./list_ties { Tie }
import ./ranking { Basis }
import ./review { Entry, Review }
import ./sites { Site, Spot }
import ./slots { Slots }

pub data Saved { paragraphs: List<Text> = [], citations: List<Record> }
Saved is Json { is_saved = true }

// Each slot has one. It's open if no citation is there, since it then only tells others apart.
// `line` is only for messages. Earlier releases saved none of the optional fields.
pub data Record {
  line: Int,
  site: Site,
  spot: Spot? = none,
  // These three are its Tie. A format.Flat<Tie> would save the same, but is slower to read.
  trailing_words: Text? = none,
  first_item: Text? = none,
  unread_name: Text? = none,
  // Only a mark has one.
  reading: Text? = none,
  state: State,
}

Record is Json {
  trailing_words as "chapter_words"
  first_item as "list_words"
}

pub fn Record.tie(self) -> Tie {
  Tie { trailing_words: @trailing_words, first_item: @first_item, unread_name: @unread_name }
}

// Whether any part of a tie was saved here. Every release that saves one saves this part, for each
// citation and for nothing else.
pub fn Record.has_tie(self) -> Bool { @trailing_words is not none }

fn Record.set_tie(edit self, take tie: Tie) {
  Tie { trailing_words, first_item, unread_name } = take tie
  (@trailing_words, @first_item, @unread_name) = (trailing_words, first_item, unread_name)
}

// Whether the editor has left anything here that could be lost.
pub fn Record.has_work(self) -> Bool { @state is not :open or @reading is not none }

pub type State =
  | open
  | reopened(Link)
  | confirmed(Link)
  | outside
  | dismissed
  | reopened_from_outside

// `from` and `to` are a chapter and a verse.
pub data Link { book: Text, from: (Size, Size), to: (Size, Size), follows: Follows? }

// `earlier` is a position among the records.
type Follows = previous | earlier(Size)

pub fn decode(saved: [u8]) -> Saved { json.decode_saved<Saved>(saved) }

pub fn encode(queue: Review) -> Text {
  work = queue.work
  marked = work.citations.filter(citation => citation.is_mark())
  present = Slots(work, marked.map(mark => sites.site_of(work.text, mark.span)))
  var records = List.filled_by(present.spans.size, index => Record {
    line: work.line_at(present.spans[index].start),
    site: present.outline.sites[index],
    spot: present.outline.spots[index],
    state: :open,
  })

  indexes = work.citations.map(
    citation => present.find(citation.span) else panic("each citation has a slot")
  )
  for at, entry in queue.entries {
    edit record = records[indexes[at]]
    record.set_tie(list_ties.tie_of(work, at))
    record.reading = work.citations[at].reading
    record.state = state_of(work.texts, entry, indexes)
  }

  json.encode(Saved { paragraphs: present.outline.paragraphs, citations: records }) + "\n"
}

// `indexes` has the position of each citation's record.
fn state_of(texts: Library, entry: Entry, indexes: [Size]) -> State {
  match entry.status {
    :open => :open
    :reopened(some(was)) => :reopened(link_of(texts, was, entry.basis, indexes))
    :reopened(none) => :reopened_from_outside
    :confirmed => {
      target = entry.target else panic("a confirmed citation has a target")
      :confirmed(link_of(texts, target, entry.basis, indexes))
    }
    :outside => :outside
    :dismissed => :dismissed
  }
}

fn link_of(texts: Library, passage: Passage, basis: Basis, indexes: [Size]) -> Link {
  (start, end) = (texts.start(passage), texts.end(passage))
  Link {
    book: texts.books[start.book],
    from: (start.chapter, start.verse),
    to: (end.chapter, end.verse),
    follows: match basis {
      :nothing | :fixed(_) => none
      :previous => :previous
      :earlier(at) => :earlier(indexes[at])
    },
  }
}

pub fn Link.passage(self, texts: Library) -> Passage? {
  book = try texts.find_book(@book)
  texts.between(
    Place { book, chapter: @from.0, verse: @from.1 },
    Place { book, chapter: @to.0, verse: @to.1 },
  )
}

// Returns none if the link follows no citation. If the one that it followed is gone, it has nothing
// to go on, and is reopened.
pub fn Link.basis(self, positions: [Size?]) -> Basis? {
  match try @follows {
    :previous => Basis.previous
    :earlier(index) => if positions.get(index) is some(some(at)) {
      Basis.earlier(at)
    } else {
      Basis.nothing
    }
  }
}
