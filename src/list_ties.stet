// What ties a list to its book, and what becomes of the list's links when that is edited.
//
// Each item of "John 1:1, 2, 3" or "verses 1, 2 and 3 of Psalm 23" is a citation, but only the
// first has the book. An edit of the book may be too far off to change an item's site, so a Tie is
// saved with each item as well. This is the whole rule, and the first case that fits applies:
//
// 1. If the words after a list that give its chapter or book have changed, the first item's
//    decision is stale.
// 2. If a list named its book and no longer does, its later items' links are reopened with no
//    target, and so is a link that followed the list.
// 3. If the words beside a list that could be an unread name have changed, its links are reopened.
// 4. If its first item has changed, a later item's link is reopened, unless it follows the item
//    before, is in a book that the list may mean, and the list has no mark.
import ./citations { Citation, Scanned }
import ./commentary { Commentary }
import ./decisions { Record }
import ./library { Passage }
import ./marks
import ./numbering { Reader, lead_ins }
import ./review { Entry }
import ./tokens { Span, Token, is_one_of, single_spaced, stops }

// The part that a citation has in a list.
pub type Role =
  | alone
  | first(Heading)
  // A later item, or a mark over an item. It has the first item's position among the citations that
  // were found, whatever has been marked since.
  | tied_to(first: Size)

// The words outside a list's first item that bear on its book.
pub data Heading {
  // Those after the list that give its chapter or book, such as "of Psalm 23".
  trailing_words: Span?,
  // Those beside it that could name its book, but weren't read. It's none if no item follows.
  unread_name: Text?,
}

fn Role.first_item(self) -> Size? {
  if self is :tied_to(first) { first } else { none }
}

fn Role.trailing_words(self) -> Span? {
  if self is :first(heading) { heading.trailing_words } else { none }
}

// `earlier` is how many citations were found before this paragraph's.
pub fn role_of_found(reader: Reader, scanned: [Scanned], at: Size, earlier: Size) -> Role {
  if scanned[at].first_item is some(first) { return :tied_to(earlier + first) }

  heading = Heading {
    trailing_words: scanned[at].cited.trailing_words,
    unread_name: unread_name(reader, scanned, at),
  }

  if heading.trailing_words is none and heading.unread_name is none {
    :alone
  } else {
    :first(heading)
  }
}

// A mark is tied to any list whose book or chapter the citation under it took from other words.
pub fn role_of_mark(found: [Frozen<Citation>], span: Span) -> Role {
  (from, end) = marks.overlapped(found, span)
  hidden = found[from..end].first() else return :alone
  match hidden.role {
    :tied_to(first) => :tied_to(first)
    :first(heading) if heading.trailing_words is not none => :tied_to(from)
    :first(_) | :alone => :alone
  }
}

// If a name was read at one end of the list, only that end counts.
fn unread_name(reader: Reader, scanned: [Scanned], first: Size) -> Text? {
  var last = first
  while scanned.get(last + 1)?.first_item == first { last += 1 }
  if last == first { return none }

  Scanned { start, cited, .. } = scanned[first]
  is_named = cited.value is :named(_, _)
  before = name_before(reader, start, scanned.get(first - 1)?.cited.end else 0, is_named)
  after =
    name_after(reader, scanned[last].cited.end, scanned.get(last + 1)?.start else reader.words.size)
  if not is_named { return "{before} {after}".trim() }
  if cited.trailing_words is none { before } else { after }
}

// How many tokens may stand between a list and the far end of its book's name, as in "of the First
// Epistle of St. Peter".
const name_reach = 8

// Like the next, this returns the words beside a list that could be a name that wasn't read, or the
// rest of one that was, as in "2nd John". `limit` is where the neighboring citation is.
fn name_before(reader: Reader, start: Size, limit: Size, is_named: Bool) -> Text {
  var from = start
  while from > max(limit, start - name_reach) and not reader.is_certain_stop(from - 1) { from -= 1 }

  // The capital of "Consider John 1:1" is the sentence's.
  opens_sentence = from == 0 or is_one_of(reader.words, from - 1, stops)
  if is_named and opens_sentence and from + 1 == start { return "" }
  name_words(reader.words[from..start])
}

fn name_after(reader: Reader, end: Size, limit: Size) -> Text {
  var to = end
  while to < min(limit, end + name_reach) and not reader.is_certain_stop(to) { to += 1 }
  name_words(reader.words[end..to])
}

fn name_words(words: [Token]) -> Text {
  words
    .filter(word => (word.is_capitalized or word.kind is :number) and not lead_ins.has(word.key))
    .map(word => word.key)
    .join(" ")
}

// What's saved of a citation's list. A part that's none wasn't saved, so no edit can change it.
pub data Tie {
  // Its own trailing words, or "" if it has none.
  trailing_words: Text?,
  // The wording and trailing words of the item that it's tied to, or "" if there's none.
  first_item: Text?,
  // The unread name of the list that it's in.
  unread_name: Text?,
}

pub fn tie_of(work: Commentary, at: Size) -> Tie {
  citation = work.citations[at]

  // A mark that's in no list isn't tied to one that's found under it later.
  is_free_mark = citation.is_mark() and citation.role is :alone
  Tie {
    trailing_words: trailing_words(work, at),
    first_item: if is_free_mark { none } else { first_item_words(work, at) },
    unread_name: unread_name_of(work, at),
  }
}

fn trailing_words(work: Commentary, at: Size) -> Text {
  single_spaced(work.words_at(work.citations[at].role.trailing_words()))
}

fn first_item_words(work: Commentary, at: Size) -> Text {
  first = work.found[work.citations[at].role.first_item() else return ""]
  single_spaced("{work.words_at(first.span)} {work.words_at(first.role.trailing_words())}")
}

fn unread_name_of(work: Commentary, at: Size) -> Text? {
  own = work.citations[at].role
  role = if own is :tied_to(first) { work.found[first].role } else { own }
  if role is :first(heading) { heading.unread_name } else { none }
}

// Case 1. Unless this holds, the citation isn't the one that the tie was saved for.
pub fn Tie.has_same_trailing_words(self, work: Commentary, at: Size) -> Bool {
  @trailing_words is none or @trailing_words == trailing_words(work, at)
}

// What becomes of a saved link.
pub type Verdict = keep | reopen | reopen_with_no_target

// Cases 2 to 4, for a citation whose saved entry has been read. The entries and the records before
// it are given in case it follows a list.
pub fn verdict(
  work: Commentary,
  tie: Tie,
  entry: Entry,
  before: [Entry],
  saved_before: [Record],
  marked_lists: Set<Size>,
) -> Verdict {
  at = before.size
  link = entry.link() else return :keep
  follows_previous = entry.basis is :previous
  if has_lost_book(work, at, tie)
      or (follows_previous and follows_lost_book(work, before, saved_before)) {
    return :reopen_with_no_target
  }

  if tie.unread_name is not none and tie.unread_name != unread_name_of(work, at) { return :reopen }
  if tie.first_item is none or tie.first_item == first_item_words(work, at) { return :keep }

  // A link that follows the item before is worked out again, and is reopened if it then differs.
  if follows_previous and is_in_list_book(work, at, link, marked_lists) { :keep } else { :reopen }
}

pub fn Verdict.applied_to(self, entry: Entry) -> Entry {
  claim result == entry or (entry.link() is some(was) and result.status == :reopened(was))

  link = entry.link() else return entry
  match self {
    :keep => entry
    :reopen => Entry { status: :reopened(link), basis: :previous }
    // The book before the list isn't the one that's meant, so nothing is proposed from it. That
    // reopens the links that follow this one too.
    :reopen_with_no_target => Entry { status: :reopened(link) }
  }
}

// Whether the tie is to a list that named a book, and this citation is in no list that does.
fn has_lost_book(work: Commentary, at: Size, tie: Tie) -> Bool {
  words = tie.first_item else return false
  if words.is_empty() or words == first_item_words(work, at) { return false }

  is_named =
    work.citations[at].role is :tied_to(first) and work.found[first].reference is :named(_, _)
  not is_named and citations.parse_any(words, work.names) is not some(:back(_))
}

// Whether the citation after `before` came next after such a list. That may not be found at all
// now, as with "Romans i. 1, 2", so only its last number tells it from one that was deleted.
fn follows_lost_book(work: Commentary, before: [Entry], saved_before: [Record]) -> Bool {
  nearest = review.antecedent(before, :previous) else return false
  followed = saved_before.last_where(record => could_be_followed(record)) else return false
  if not has_lost_book(work, nearest, followed.tie()) { return false }

  citation = work.citations[nearest]
  from = if citation.reference is :back(_) { citation.span.start } else { citation.span.end }
  number = tokens.split(followed.site.wording).first()?.key
  tokens.split(work.text[from..work.citations[before.size].span.start])
    .any(word => word.key == number)
}

// A record with no tie says nothing of any list, so it's passed over like a dismissed one.
fn could_be_followed(record: Record) -> Bool { record.has_tie() and record.state is not :dismissed }

// A mark's reading doesn't change with its list, so a list that has one vouches for no link.
fn is_in_list_book(work: Commentary, at: Size, link: Passage, marked_lists: Set<Size>) -> Bool {
  :tied_to(first) = work.citations[at].role else return false
  not marked_lists.has(first) and match work.found[first].reference {
    :named(meanings, _) => meanings.books.has(work.texts.start(link).book)
    :back(_) | :unread => true
  }
}

// The first item of each list that has a mark.
pub fn marked_lists(work: Commentary) -> Set<Size> {
  marked = work.citations.filter(citation => citation.is_mark())
  Set.of(marked.filter_map(mark => mark.role.first_item()))
}
