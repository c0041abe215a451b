# Notes
There are no open questions about the spec.

## Rules that must always hold
A mark is a citation in all of these.
1. Every link points to a passage that exists in the supplied texts.
2. A change reopens exactly the citations that depended on it and now resolve differently, including
   those outside the texts that now have a new passage. No other link appears or moves. Each change
   is one step to undo, whether it's a decision, an `X`, or making, replacing or removing a mark.
3. The wording of the commentary and its sources is never altered.
4. Nothing is published as a link unless an editor confirmed that very passage.
5. The file of links and the reverse index list the same links.
6. Between sittings, each decision and each mark stays on its very words, or is listed as stale. None
   is lost unannounced, or moved to another citation.
7. Citations never overlap, and each link's wording is the commentary's own.
8. The same passages are proposed whether the book and chapter come before the numbers or after them.
9. Results that the program can't make again from saved decisions are never overwritten.
10. If a list's book is edited between sittings, no link stays published that the new words don't
    mean.
11. `X` never dismisses a citation with other wording. Apart from the current one, it dismisses only
    those that are undecided and aren't marks.

## Other rules
These are the ones that neither SPEC.md nor README.md gives.

### The texts and their names
- The commentary is in English, and passages are numbered by book, chapter and verse.
- The texts are all that says where a chapter or a book ends. "The next verse" after a chapter's last
  supplied verse is the next chapter's verse 1. In a book that has only chapter 1, "Jude 1" is the
  whole book, and "chapter 21" and "xxi" are never verses.
- A title's own book is its likeliest meaning, unless the list gives that book another place. A typed
  title means that book alone, even if the list has "1 Kings = 1 Samuel, 1 Kings".
- With "Joh. = John" or "1 Joh. = 1 John" in the list, "2 Joh." means 2 John, unless the list gives
  it a meaning of its own. Nothing is inferred from a line such as "3 Reg. = 1 Kings".
- Only a quotation can give a proposal to a name that isn't in the list.

### Numbered books
- "First" to "Fourth", then "Epistle", "Letter" or "Book", then "of", "to" or "to the", is a book's
  number, with capitals or without. The "the" before it isn't a part of the citation's wording.
- A figure with no full stop goes with a numbered book's name if that begins a citation, so
  "Gen. i. 1 John 1:5" is Genesis 1 and 1 John 1:5. But a Roman chapter keeps its verse before
  "St. John 1:5" or "John (1:5)". A small "i." never numbers a book.
- A figure from 1 to 4 goes with an unlisted name in the same way. So "Ps. 23, 2 Cor. 5:17" cites the
  whole psalm, but "John 1:2 Sir. 24:3" keeps its verse.
- A figure with a full stop ends a list or a range if it's above the verse before it, as in
  "Gen. 1:2, 3. John 1:5" and "Gen. 1:1 to 3. John 1:5". Otherwise it numbers the book, as in
  "Gen. 1:2, 1. John 1:5" and "Gen. 1:1 to 1. John 1:5". With no full stop, "John 1:1 to 3 John says"
  has a numbered book's name, and no range.
- A name that the list spells with a figure and a full stop, such as "1. Mose", is read as that name
  even at the start of a line.

### Which book the numbers are in
- Numbers that have their book after them don't go with a name or an "ibid." before them. So
  "chapter 1 of John, chapter 2 of Jonah" and "ibid., v. 4 of Psalm 23" are two citations each. But
  a name keeps a chapter's number that's straight after it, as in "he speaks in Matt. 12:40 of Jonah".
- "Verse 3 of Jo." takes the name only if each supplied book that it may mean has just chapter 1.
- "John, verse 3:16" and "verse 3:16 of John" are both in John. The verse of "John (v. 3)" or
  "John, v. 3" is in the chapter that was cited last, but "John v. 3" is John 5:3.
- In a bracket, whole chapters go with the name only after "chapter" or the like, so not in
  "Jonah (2)".
- A lone capital is a chapter in "verse 11 of John X". But an I after the name is the pronoun if an
  apostrophe or any word but "and" follows, as in "verse 3 of John I find".

### Separators and spacing
- "3: 16" alone isn't a citation. With no listed name, "chapter" or "ibid." before it, it's a chapter
  and a verse only if it begins a list or a range, or follows a number and a semicolon. "3 : 16"
  needs neither.
- "John 1 :3" is the whole chapter, and "verse 3.16" is verse 3.
- Either kind of spaced colon allows the other later in its list, and a tight one. It doesn't allow a
  spaced full stop, and nor does "i. 1".
- After whole chapters, a spaced colon gives the first chapter and verse, as in "John 1-2: 1" and
  "Ps. 22, 23: 1". "vv. 4-2: 2" goes by the last chapter and verse in its paragraph.

### Lists and ranges
- Only a citation with numbers begins a list, so "the next verse, 2.5 times" is one citation.
- A lone number isn't a list's next verse after a semicolon or a closing bracket.
- A list reads the same in each style of numbers, apart from "v. 3".
- "Ps. 22, 23:1" and "Ps. 22, 23.1" each list a whole chapter and then a verse, if there's a space
  after the comma.
- A list of chapters keeps to one kind of numeral, so "chs. i, 2" is a chapter and a verse. Each item
  is whole, so "chapters 1 and 2, verse 3" is three citations, and so is "verse 3 of chapters 1, 2".
- A range needs both of its ends in the texts, but not every verse between. "16f." is 16 and 17,
  and "16ff." is just 16. The index lists a range once, by its first verse.
- "John 3-4:2" begins at the first verse of chapter 3 that's supplied. But the 3 of "ibid. 3-4:2" and
  "John 3:1, 3-4:2" is a verse.
- Whether "verse 17 to 2:1" runs backwards goes by the last chapter that's written in its paragraph.
  With none, it starts from chapter 1. A decision never changes where a citation ends.

### Quotations
- Quoted words outweigh context, and can propose a verse other than the one cited. They count if
  they're in quotation marks, close to the citation and in its paragraph, and haven't gone to another
  citation. A quotation that has the citation inside it doesn't count, but a shorter one within that
  does. In single quotation marks, an apostrophe such as that of "fathers’" ends the quotation.
- Words "quote" a passage if it has 30% of them, by weight, and isn't over 20 points behind a verse
  that they find by themselves, or a passage of the next citation. So "In the beginning was the
  Word" doesn't quote Genesis 1:1.
- For that, a back reference may mean whatever it comes to from the citation before it, as that's
  written. What it comes to from the other seven, or from verses that their quotations find, counts
  only if the words fit that better than the next citation.
- A citation has one quotation. If two belong to it, it takes the one of its passage, or else the
  closer, and the other counts for nobody.
- A mark takes a quotation from its neighbor as a found citation would. No decision moves one, not
  even a typed correction.

### What depends on what
- Only back references depend on other citations. Once "Jo. 3:16" is confirmed as John, a change of
  context doesn't reopen it. A citation that nobody has decided is ranked again.
- A back reference follows the nearest citation before it that wasn't dismissed. If that has no
  target, nothing is proposed from it. It may follow another of the eight before it, but that's
  proposed only if quoted words support it, and the link then depends on that citation.
- A target that was typed, or found by its quotation alone, depends on no citation. But typing one
  that's on offer is the same as choosing it.
- A back reference that's outside the texts goes by the nearest citation, whatever its quotation
  says. Its passage is new if it didn't come to that just before the change. An edit between
  sittings doesn't reopen it.
- A reopened citation is out of the results until it's confirmed again, or the change is undone.

### Dismissing repeats
- `X` reopens only those that resolve differently once all of its citations are dismissed. Those may
  be before the current one. It says how many, after its own count.
- For `X`, capitals are those of any alphabet, letter for letter, so "ß" isn't "SS". A tab or a
  no-break space is space. Accents and punctuation count, and "Ps.23" and "Ps. 23" differ. On a
  mark, it goes by the marked words, and not by their reading.
- An `X` with nothing left to dismiss says "Dismissed 0 citations." and moves on. It's no step to
  undo.

### Marks
- A reading is read by itself, with the commentary's abbreviations, and a listed name needs no
  capitals. So are marked words that have no reading, and the "3" of "John 1:1, 3" is then no
  citation. A reading is taken even if its passage wasn't supplied, but an unlisted name only in a
  form that would be found in the commentary.
- A mark doesn't change how the words around it are read, so it begins no list.
- Marking the same words again replaces their mark, and its decision goes.
- If the mark that a link follows is removed, the link follows the nearest citation before it.
- Esc goes back one step: from a question to the whole commentary, then out of the selection, then to
  the queue. With no citations there's no queue, and `u` works on the commentary. `q` always does.
- A search stays within a paragraph, and leaves the cursor on its last word. It ignores punctuation
  and accents, so "16-17" finds "16–17", and "3:16" finds "3, 16".

### Edits between sittings
- A saved decision is tied to its citation's wording and the four words on each side. It's stale if
  those change, or its passage is gone. A paragraph's number is such a word, so renumbering makes the
  decisions near it stale. So does adding a byte-order mark or a no-break space there.
- If a mark's passage is gone, only its decision is stale. If its reading can no longer be read, as
  when an abbreviation is taken off the list, the mark stays, with its link.
- A link that follows a citation further back than the nearest is reopened with no target if that
  citation goes, or is a mark that's dropped as stale.
- If a saved back reference keeps its wording but now names its book, it stays confirmed if it names
  the saved passage. Otherwise it's reopened, with the first passage that it does name.
- A list is also tied to the words that give its book, however long it is. The first of these that
  fits applies:
  1. If the "of Psalm 23" of "verses 1 and 2 of Psalm 23" changes, or the "of Jonah" of "chapters 1
     and 2 of Jonah", the first item's decision is stale.
  2. If the list named its book and no longer names one that's read, its items are reopened with no
     target, and so are the links that follow them. But if the number of its last item has gone too,
     it counts as deleted, and those links are reopened only if they resolve differently.
  3. If the figures and capitalized words beside it change, all its items are reopened, since those
     could be a name that isn't read. They count within its sentence, up to eight words or signs
     away, apart from "See" and the like. If it names a book, only that end counts, and a sentence's
     first word straight before the name doesn't.
  4. If its first item or its book changes, each later item is reopened, unless it follows the item
     before, comes to the same passage and is in a book that the list may mean. So a typed one is
     always reopened. If a mark has replaced an item, the mark stays, but its link and the rest of the
     list's are reopened.
- Twins are citations with the same wording and the same four words on each side. A twin's decision
  goes with its paragraph, in which spacing and an opening number such as "12." don't count. It's
  never guessed:
  - A paragraph that's repeated is known by the nearest one on each side that isn't, and by its order
    among the repeated ones between those. If some of those come, go or move, the decisions of copies
    that are between the same two are stale, even if they agree.
  - In an edited paragraph, a twin keeps its decision only if it's the only one between the same
    paragraphs and citations as before. And any decision there is stale if a citation has come or
    gone, anywhere, that has its wording and its four words on either side.
- Rule 6 goes by what the text shows. A twin that's deleted and written again in the same place keeps
  its decision, and identical paragraphs that change places trade theirs. If a citation with no twin
  is deleted, and one with the same surrounding words is written elsewhere, it's taken to have moved.

### Folders from earlier releases
- A list isn't tied to words that its folder didn't save, until the next run saves them. But a
  decision is stale if it was saved by a release that passed over the book after its list.
- If no paragraphs were saved, twins go by order if every citation and its surrounding words are as
  they were. Otherwise every paragraph counts as edited.

### Saving and exiting
- One run at a time may use an output folder. Undo goes back to the start of the sitting.
- A save that's cut short may leave no index.txt, until the next save or run.
- If a save fails, the screen says so and q won't quit, though Ctrl-C will.
- It exits with 1 if an input or the output folder can't be used, the commentary has no words or the
  work can't be saved, and with 130 after Ctrl-C. For a wrong or missing option it names the option,
  makes no output folder and exits with 2.
