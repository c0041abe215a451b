import ./decisions { encode }
import ./fixtures {
  after_editing, confirmed, confirming, marking, passage, prose, restored, review_of, summary,
}
import ./restoring { restore }
import ./review { Review }

test "a listed verse doesn't keep its link once its list is of another chapter" {
  saved = encode(confirmed("See verses 1 and 2 of Psalm 22."))
  (queue, stale) = restored(saved, "See verses 1 and 2 of Psalm 23.")
  expect summary(queue) == "Psalms 23:1?; Psalms 23:2?"
  expect stale.map(decision => decision.wording) == ["verses 1", "2 of Psalm 22"]
  expect restored(saved, "See verses 1 and 2 of\r\n Psalm 22.").1.is_empty()
}

test "a typed chapter doesn't keep its link once its list is of another book" {
  // John 4 isn't supplied, so nothing is proposed for the chapter that follows it.
  text = "See chapters 4, 1, 2, 3, 5 and 10 of John."
  var queue = review_of(text)
  queue.decide(1, :confirm(:fixed(passage("John 1:1-5"))))
  queue.decide(2, :confirm(:previous))
  expect restored(encode(queue), text).0.entries == queue.entries

  (edited, _) = restored(encode(queue), text.replace("John", "Jonah"))
  expect summary(edited).starts_with("nothing?; nothing!; nothing!; ")
}

// None is ambiguous, so the words alone say which passages are meant. A # is a list of numbers.
const list_forms = [
  "Psalm 23:#",
  "Joel i. #",
  "verses #",
  "verses # of Psalm 23",
  "verses # of Joel 1",
  "verses # of Psalm 22",
  "verses # of chapter 1 of the book of Job",
  "verses # of chapter 2",
  "verses # of chapter 1 of the book of Jonah",
  "verses # of the next chapter",
  "verses # of Adam",
  "ibid., vv. # of chapter 2",
  "ibid., vv. # of the same chapter",
  "chapter 2, verses # of Jonah",
  "chapter 2, verses # of John",
  "chapters #",
  "chapters # of Jonah",
  "chapters # of the Gospel of John",
  "Jonah, chapters #",
  "John, chapters #",
]

// The same links, but those of the list between the first and the last depend on no citation.
fn with_list_typed(take queue: Review) -> Review {
  for at in 1..queue.entries.size - 1 {
    if queue.entries[at].link() is some(link) { queue.decide(at, :confirm(:fixed(link))) }
  }

  queue
}

test "after any change of a list's book or chapter, no link is left that its words don't mean" {
  verses = "1" + ", 2".repeat(each(0..6))
  texts = list_forms.map(form => prose(["John 1:3", form.replace("#", verses), "ibid."]))
  is_typed = each(false, true)
  reviews =
    texts.map(text => if is_typed { with_list_typed(confirmed(text)) } else { confirmed(text) })
  for from, before in reviews {
    for to, meant in reviews {
      (queue, stale) = restore(meant.work, encode(before))
      if from == to { expect queue.entries == before.entries and stale.is_empty() }
      for at, entry in queue.entries {
        link = entry.link() else continue
        expect (texts[from], texts[to], some(link))
          == (texts[from], texts[to], meant.entries[at].link())
      }
    }
  }
}

test "a quotation doesn't keep a list's links in the book that it no longer names" {
  text = "“Three days and three nights,” chapters 1, 2, 2, 2, 2, 2 of Jonah."
  (queue, _) = restored(encode(confirmed(text)), text.replace("Jonah", "John"))
  expect queue.entries.all(entry => entry.link() is none)
}

test "a list's items keep their links if its book is only spelled another way" {
  text = "See Ps. 23:1, 2, 3, 4, 5, 6."
  (queue, _) = restored(encode(confirmed(text)), text.replace("Ps.", "Psalm"))
  expect summary(queue).ends_with("; Psalms 23:5; Psalms 23:6")
}

// A ~ is a book, and a # a list of numbers. The last two pass over even a known name.
const book_forms = [
  "~ 1:#",
  "~ i. #; ii. 1",
  "~ 1.#; 2.1",
  "~ (1:#)",
  "~, chapter 1, verses #",
  "~, chapters #",
  "verses # of ~ 1",
  "verses # of chapter 1 of ~",
  "chapters # of the book of ~",
  "verses # of ~",
  "~, verses #",
]

test "whatever other book a list is edited to, read or not, none of its links stays" {
  form = each(book_forms).replace("#", "1" + ", 2".repeat(each(1, 5, 11)))
  text = prose(["John 1:3", form, "Gen. 1:1"])
  before = confirmed(text.replace("~", "John"))
  for name in ["Jonah", "Ecclus.", "Romans", "Rom.", "romans", "Song of Songs", "2nd John"] {
    edited = text.replace("~", name)
    for saved in [encode(before), encode(with_list_typed(before))] {
      links = restored(saved, edited).0.entries.filter_map(entry => entry.link())
      expect (edited, links.map(link => fixtures.label_of(link)).join("; "))
        == (edited, "John 1:3; Genesis 1:1")
    }
  }
}

test "a list with no book is reopened if it's given one that isn't read" {
  list = "chapter 1, verses 1, 2, 3, 4, 5, 1, 2, 3"
  edited = each("{list} of Romans", "{list} of the Epistle of St. James", "Rom. {list}")
  (queue, _) = restored(encode(confirmed(prose(["John 1:1", list]))), prose(["John 1:1", edited]))
  expect queue.entries.count(entry => entry.link() is not none) == 1
}

test "a list's far items keep their links through an edit that can't be of its book" {
  (form, from, to) = each(
    ("Compare John 1:#.", "Compare", "Consider"),
    ("See John 1:#, as Paul does.", "Paul", "Peter"),
    ("Read verses # of John 1.", "Read", "So Paul reads"),
    ("See verses #.", "verses", "vv."),
    ("See verses # on this.", "on this", "for that"),
    ("See verses #. Paul does.", "Paul", "Peter"),
    ("See verses #.", "See", "Compare"),
  )
  text = prose(["John 1:1"]) + form.replace("#", "1, 1, 1, 1, 1, 1, 4, 1, 1, 1, 1, 1")
  expect summary(restored(encode(confirmed(text)), text.replace(from, to)).0).contains("John 1:4;")
}

test "a list that loses its book proposes nothing, even if it was saved with no unread name" {
  text = prose(["Psalm 23:1", "verses 1, 2, 3, 4, 5 and 6 of Psalm 23", "ibid."])
  saved = encode(confirmed(text)).replace(each(`"unread_name":"",`, "~"), "")
  (queue, _) = restored(saved, text.replace("of Psalm 23", "of Rom. 8"))
  expect summary(queue)
    == "Psalms 23:1; Psalms 23:1?; nothing!; nothing!; nothing!; nothing?; nothing?; nothing!"
}

test "a link that follows a list doesn't stay in a book that the list has lost" {
  form = each(book_forms[..book_forms.size - 2]).replace("#", "1" + ", 2".repeat(each(1, 5)))
  text = prose(["John 1:3", form, "ch. 1:4", "ibid."])
  edited = text.replace("~", each("Romans", "Rom."))
  (queue, _) = restored(encode(confirmed(text.replace("~", "John"))), edited)
  expect (edited, queue.entries.count(entry => entry.link() is not none)) == (edited, 1)
}

test "a link that follows a list stays if that's deleted or rewritten in the same book" {
  list = each("", "John 1:1-2", "Jo. 1:1, 2", "John 1:1", "also John 1:1, 2")
  expect after_editing(["John 1:2", "John 1:1, 2", "verse 4"], ["John 1:2", list, "verse 4"])
    .ends_with("; John 1:4")
}

test "a mark in a list keeps no link in the book or chapter that the list no longer names" {
  (text, from, to) = each(
    ("So verses 1 and 4 and 5 and 6 and 1 and 1 and 1 of Psalm 23.", "Psalm 23", "Joel 1"),
    ("So verses 1 and 4 and 5 and 6 and 1 and 1 and 1 of Psalm 23.", "Psalm 23", "Psalm 22"),
    ("So Ps. 23, verses 1 and 1 and 1 and 4 and 5 and 6.", "Ps. 23", "Joel 1"),
    ("So Ps. 23, verses 1 and 1 and 1 and 4 and 5 and 6.", "Ps. 23", "Ps. 22"),
  )
  (wording, reading) = each(("verses 1", "Ps. 23:1"), ("4", "Ps. 23:4"), ("5", "verse 5"))
  var before = confirming(marking(review_of(text), wording, reading))
  at = before.work.citations.find_where(citation => citation.is_mark()) else panic("it's marked")
  if each(false, true) { before.decide(at, :reset) }
  expect restored(encode(before), text).0.entries == before.entries

  (queue, _) = restored(encode(before), text.replace(from, to))
  expect queue.entries.all(entry => entry.link() is none)
}
