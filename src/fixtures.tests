// The sample library, and the helpers that several modules' tests share.
import ./abbreviations { Abbreviations }
import ./commentary { Commentary }
import ./decisions { encode }
import ./library { Library, Passage }
import ./marks { Mark }
import ./restoring { Stale, restore }
import ./review { Review }
import ./tokens { Span }

pub const sample_texts: Str = embed "../sample/texts.txt"
pub const sample_commentary: Str = embed "../sample/commentary.txt"
pub const sample_list: Str = embed "../sample/abbreviations.txt"

// Chains, an aside, a quotation that leads elsewhere and an unknown book. It's longer than the
// context, so that a decision can be out of a later citation's reach.
pub const tangle =
  "Jo. 1:1, ibid., the next verse, Gen. 1:1, and verse 4, “In him was life”. Then Jo. 1:3, "
    + "Sir. 1:2, ibid., Ps. 22:1 “The Lord is my shepherd”, v. 2, Jo. 1:2, the preceding verse, Jo. 1:4"

// The same with no unknown book. Every citation then has a proposal, as `confirmed` needs.
pub const confirmable_tangle: Text = tangle.replace("Sir.", "Job")

// It has a running head on lines 1, 5 and 9.
pub const sermon = "PSALM 23\n\nHe begins at John 1:1 and goes on.\n\nPsalm 23\n\n"
  + "Then verse 4 speaks of life, as do Ps. 23 and Psalm 23:1 in their way.\n\n"
  + "Psalm  23\n\nSo ends the first of his sermons.\n"

pub fn sample_library() -> Library {
  var sample = Library.new()
  sample.add_texts(sample_texts)
  sample
}

pub fn sample_names() -> Abbreviations { abbreviations.parse(sample_list, sample_library()) }

// The passage of the sample library that has this label.
pub fn passage(label: Str) -> Passage {
  sample = sample_library()
  for first in 0..sample.verses.size {
    if not label.starts_with(sample.label(Passage { first, last: first })) { continue }
    for last in first..sample.verses.size {
      if sample.label(Passage { first, last }) == label { return Passage { first, last } }
    }
  }

  panic("the sample has no {label}")
}

pub fn label_of(target: Passage?) -> Text { label_in(sample_library(), target) }

fn label_in(texts: Library, target: Passage?) -> Text { texts.label(target else return "nothing") }

pub fn commentary_of(text: Str) -> Commentary {
  Commentary.new(text, sample_library(), sample_names())
}

// Where the text first has these words.
pub fn span_of(text: Str, wording: Str) -> Span {
  start = text.find_bytes(wording) else panic("the text has no {wording}")
  Span { start, end: start + wording.size }
}

const readings = ["", "Jo. 1:2", "Ps. 23", "ibid.", "verse 4", "the next verse"]

// A mark on up to six words, as a test draws it.
pub data DrawnMark { first: u8, length: u8, reading: u8 }

pub fn DrawnMark.in_text(self, work: Commentary) -> Mark {
  words = tokens.split(work.text).filter(token => token.kind is not :punctuation)
  chosen = words[@first % words.size..].first_items(@length % 6 + 1)
  start = chosen[0].span.start
  last = chosen.count(word => word.span.end <= work.paragraph_at(start).end) - 1
  Mark {
    span: Span { start, end: chosen[last].span.end },
    reading: readings[@reading % readings.size],
  }
}

pub fn review_of(text: Str) -> Review { Review.new(Frozen.of(commentary_of(text))) }

pub fn review_with_list(text: Str, list: Str) -> Review {
  texts = sample_library()
  Review.new(Frozen.of(Commentary.new(text, texts, abbreviations.parse(list, texts))))
}

// A review in which every proposal has been confirmed.
pub fn confirmed(text: Str) -> Review { confirming(review_of(text)) }

pub fn confirming(take queue: Review) -> Review {
  for at in 0..queue.entries.size { queue.decide(at, :confirm(queue.entries[at].basis)) }
  queue
}

// The review with a mark where its text first has these words.
pub fn marking(take queue: Review, wording: Str, reading: Str = "") -> Review {
  _ = queue.mark(Mark { span: span_of(queue.work.text, wording), reading })
  queue
}

// Each citation's target, with ? if it's open and ! if it's reopened.
pub fn summary(queue: Review) -> Text {
  queue.entries
    .map(entry => match entry.status {
      :open => "{label_in(queue.work.texts, entry.target)}?"
      :reopened(_) => "{label_in(queue.work.texts, entry.target)}!"
      :confirmed => label_in(queue.work.texts, entry.target)
      :outside => "outside"
      :dismissed => "dismissed"
    })
    .join("; ")
}

// A commentary with these citations, far enough apart not to be in each other's surroundings.
pub fn prose(cited: [Str]) -> Text {
  cited.map(citation => "And so we read {citation} as the author says.\n").join("")
}

pub fn restored(saved: Str, text: Str) -> (Review, List<Stale>) {
  restore(Frozen.of(commentary_of(text)), saved)
}

// Confirms the first citations, and gives the summary of what comes back for the second.
pub fn after_editing(before: [Str], after: [Str]) -> Text {
  summary(restored(encode(confirmed(prose(before))), prose(after)).0)
}
