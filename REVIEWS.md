# Reviews
These describe the program as it was at each commit. Bugs 1, 2 and 6 to 9 have since been fixed, and
README.md gives 3, 4, 5, 10 and 11 as limits.

## 2027-01-08, at 0795f2d
I ran the built program on a pseudo-terminal. Each case below uses the sample's texts and
abbreviations, and a new output folder.

### Bugs, worst first
**1. A wrong link stays published after its list's book is edited.** Confirm all five citations of

    He begins at John 1:1 and goes on.

    Compare John i. 1, 2, 3; ii. 1 on this.

Quit, change "Compare John" to "Compare Romans", and start again with `--drop-stale`.
- Right: "ii. 1" is reopened or stale, since it now means Romans 2:1 (NOTES.md, rule 10). Its link
  does go if the new name is "Rom." or "Jonah".
- Seen: only "John i. 1", "2" and "3" are listed. "ii. 1" stays in links.csv as John 2:1, and nothing
  is waiting. A typed link stays too, and so does the "2.1" of "John 1.1, 2, 3, 4, 5; 2.1".

**2. Correcting a citation doesn't reopen its back references that were set outside the texts.** In

    See Jo. 1:9 for this, and ibid. for that, and the next verse.

no supplied passage fits, so press `o` three times, as the screen suggests. Then correct the
misprint: Home, `e`, "Joel 1:3".
- Right: the other two are waiting, with Joel 1:3 and Joel 1:4. They depended on it and now resolve
  differently (SPEC.md, and NOTES.md, rule 2). The claims reopen only confirmed citations, but
  neither of those pages makes that exception.
- Seen: "Every citation is decided." Both stay outside the texts, so two links are missing from the
  results with no warning. `r` brings one back, if the editor thinks of it.

**3. A dismissed running head keeps a real citation's quotation.** Press `X` or `x` on the head in

    The prophet says, “Tell ye your children of it”
    PSALM 23
    (Jo. 1:3), and the next verse.

- Right: Joel 1:3 and Joel 1:4 are proposed, as they are with no head. Quoted words count if they're
  close to the citation and in its paragraph (NOTES.md), and `X` is there to stop a head misleading
  the proposals after it.
- Seen: John 1:3 and John 1:4, with no quotation counted for any target, even after a restart.

**4. "Ibid." takes the next note's number for its verse.**

    1. Gen. 1:1.
    2. Ibid.
    3. 1 John 1:5.

- Right: "Ibid" is Genesis 1:1, since "a figure with a full stop that begins a line is a note's
  number" (README.md). So it is if note 3 is "Joel 1:1".
- Seen: Genesis 1:3 is proposed, and the wording and byte range in links.csv take in the next line's
  "3". It's misread in the same way if note 3 begins with a quotation mark.

**5. "2nd John 1:5" is proposed as the Gospel.**
- Right: 2 John 1:5, or nothing if that isn't supplied, since a number before the name means the
  numbered book (README.md). "1st John", "2 John" and "Second John" are all read so.
- Seen: the citation is "John 1:5", with John 1:5 proposed, even if 2 John 1:5 is added to the texts.
  "3rd John 1:2", "1 S. John i. 5" and "the First Epistle of Saint John 1:5" go to the Gospel too.

### For the owner to decide
Each was seen, and could hurt a user. README.md or NOTES.md gives most of them as rules.

Work that can be lost:
- Dismiss ten running heads, each a paragraph with different words around it. Mend a typo in the
  middle of each one-paragraph page, and add a page with the same head. All ten dismissals are stale,
  since "another citation reads just like it". Mending the typos alone keeps them.
- `--drop-stale` keeps no copy. With the wrong commentary named, every decision goes at the start.
- Edits by hand to links.csv are overwritten with no warning.
- `X` on the head "PSALM 23" also dismisses an undecided "See Psalm 23", and shows only a count.

Decisions that aren't looked at again:
- "Ecclus. 24:6" stays outside the texts after Sirach is supplied.
- "Jon. 1:1" stays linked to Jonah after the list is changed to "Jon. = John".

Wrong proposals that look like any other, so that Enter publishes them:

| Commentary | Proposed for the last citation |
|-|-|
| John 1:1 and Romans iii. 16 and ibid. | John 1:1 |
| John 1:1 and Romans (3:16) | John 3:16 |
| Gen. 1:1 and verse 3 of John | Genesis 1:3 |
| John 1:1. See Jonah (chapter 2), and 2:1 of Jonah | John 2:1, after John 2:1-2 |
| John 1:1. Compare Jude, verse 2 | John 1:2 |
| John 1:1, 2.1 times | John 2:1 |
| John 1:5 and the next verse (the texts' chapter stops at 5) | John 2:1 |
| Gen. 3 (only chapter 1 is supplied), or "Genesis 3" typed | Genesis 1:3 |
| "2 Ibid.", with the note "3 Joel 1:1." on the next line | Genesis 1:3 for "Ibid. 3", after Gen. 1:1 |
| "1. Gen. i.", with the note "2. Ps. xxiii." on the next line | Genesis 1:2 for "Gen. i. 2" |
| the head "PSALM 23", with "verse 4" on the next line | Psalms 23:4, for both as one citation |

### Tried, with no bug found
- 1,500 random commentaries with odd characters, each with random decisions, `X`, marks and undo, on
  screens from 8 by 5 to 200 by 50. None panicked, and each link's wording was that of its bytes. A
  restart followed by `X` and `u` left the decisions and links as they were.
- `X` with a form feed, a vertical tab, an em space and CRLF, and a capital X typed in a target.
- Files cut short, empty, replaced while in use or reached through links. An output folder that's
  moved, made again or inside another. Two runs at once, and Ctrl-C, SIGHUP and SIGTERM after a change.
- 30,000 running heads, 30,000 citations in one paragraph, a list of 20,000 items, and 3,000
  quotations of common words, with texts the size of a Bible. No sitting took over 4 seconds.

## 2027-01-08, second review, at 71cfa6e
The code is as it was for the review above, so its five bugs are still open, and these are numbered
on from them. I ran the built program in the same way, with the sample's texts and abbreviations.

### Bugs, worst first
**6. Each citation takes the quotation of the one before it.** Press Enter three times in

    Gen. 1:3, “Let there be light;” John 1:1, “In the beginning was the Word;”
    Ps. 23:1, “The Lord is my shepherd.”

- Right: Genesis 1:3, John 1:1 and Psalms 23:1. Each is unambiguous, and is followed by its own
  verse's exact words. Those are proposed if the semicolons are outside the quotation marks.
- Seen: links.csv has "John 1:1" as Genesis 1:3, and "Ps. 23:1" as John 1:1. Beside the wrong target
  is a dim "quote 100%, not as cited". The same happens with a citation and its quotation on each
  line of a paragraph, and in `Gen. 1:3 says, “Let there be light,” and John 1:1 says, “In the
  beginning was the Word.”`

**7. With a space after the colon, a later chapter is read as a verse.**

| Commentary | Right | Seen |
|-|-|-|
| See John 1: 3, 2: 1. | John 1:3 and John 2:1 | John 1:3, and John 1:2 for "2" |
| See John 1: 1-3: 16. | John 1:1-3:16 | John 1:1-3, for "John 1: 1-3" |

The program reads this style in the first item, and in "John 1: 3; 2: 1", and a list should read the
same in each style (NOTES.md). The wrong proposals look like any other. "John 1: 3 and 2: 1" and
"John 1. 1-3. 16" are misread too.

**8. "John, chapter I" isn't found, so the next verse goes to another book.**

    See Gen. 1:1. Read John, chapter I, and above all verse 3.

- Right: John 1:1-5 and John 1:3, as with "chapter I of John" (NOTES.md, rule 8). "John, chapter i"
  and "John, chapter II" are found.
- Seen: the chapter isn't queued, and "verse 3" has Genesis 1:3. Chapters V, X, L and C are missed
  too. So is the heading "CHAPTER I.", and a "Verse 2" under it stays in the chapter cited before.

**9. Wrong links stay published after the book that ends their list is edited.** This is like bug 1,
but with the book last, and with "Rom.", which was safe there. Confirm all seven citations of

    He begins at Psalm 23:1 and goes on.

    Read verses 1, 2, 3, 4, 5 and 6 of Psalm 23.

Quit, change "of Psalm 23" to "of Rom. 8", and start again with `--drop-stale`.
- Right: no link of the list is left (NOTES.md, rule 10). So it is with "of Ecclus. 8".
- Seen: "2", "3" and "4" aren't listed, and stay in links.csv as Psalms 23:2, 23:3 and 23:4. They do
  go if the editor then sets "verses 1" outside the texts.

**10. A sentence's last word is taken for a book, and swallows a back reference.**

    See John 1:1. The Word was God. V. 3 adds more, as does the next verse.

- Right: John 1:3 and John 1:4, as they are if the sentence ends with "divine".
- Seen: the citation is "God. V. 3", and neither it nor "the next verse" has a proposal. So it is if
  "V. 3" begins a new line, and with "God. 2:1" and "Then 2:1". NOTES.md does queue unlisted names,
  but these are ordinary words of a commentary.

**11. A mark's reading is refused because its book wasn't supplied.** In "Some words here.", press
Enter, and type "Rom. 8".
- Right: the mark is made. "A reading is taken even if its book or passage wasn't supplied"
  (NOTES.md), and "Romans 8:1" and "Ecclus. 24" are taken.
- Seen: "Type just one citation, such as Ps. 23…". "Sirach 24", "Romans viii. 1", "II Kings 2:1" and
  "Song of Songs 1:1" are refused too.

### For the owner to decide
Each was seen, and could hurt a user.
- In "John 1:14; 3:16", where only 3:16 is supplied, it has no proposal, and the screen says "No
  supplied passage fits" and suggests `o`. An editor who believes that loses a link.
- Wrapping the commentary again can lose a citation. If "Ps. 23. Then" breaks after "Ps.", the 23 is
  taken for a note's number. Its decision is listed as stale, but it isn't queued again, and a later
  "verse 4" is proposed in the book before.
- Alt-Backspace in a typed target closes the question, and what's typed next acts on the queue. The
  "o" of "Job 1:2" then sets the citation outside the texts.
- A quotation can outweigh a citation that's correct. `“Let there be light” (Gen. 1:1, 3)` proposes
  Genesis 1:3 twice, and `“And God said” (Gen. 1:1-2)` proposes Genesis 1:3 on three common words.

More wrong proposals that look like any other:

| Commentary | Proposed for the last citation |
|-|-|
| `John 1:1 and _Joel_ 1:3`, with italics as in plain text | John 1:3 |
| John 1:1, and then "Gene-" ending a line before "sis 1:3" | John 1:3 |
| John 1 : 3, or John 1:3ab | John 1:1-5 |
| `John 1:1--3` | John 1:1 |
| Psalms 22 and 23, and verse 1 | Psalms 22:1, and the 23 isn't queued |
| John 1:1 and verse 1 of the second chapter | John 1:1 |
| Joel 1:1 and chapter 1, verse 3, of John | Joel 1:3 |
| Joel 1:1 and chapter 1 of the Gospel according to John | Joel 1:1-5 |
| the Revelation of John 1:5 | John 1:5 |
| John 1:1. He is greater than Jonah. Chapter 2 tells | Jonah 2:1-2 |
| John 1:5. The preceding verse and the following verse | John 1:5 |

### Tried, with no bug found
- Output folders saved by three earlier commits (0de0d1b, 5e25f30 and f961da9), the last with a mark.
  All their links were kept. So they were with the sample wrapped to seven widths, or given CRLF.
- 60 random sittings with clicks, the wheel and resizing, with heights and widths down to 1. None
  panicked, and each had the same links after a restart.
- Keys and clicks behind an open question, pasting, control keys, and scrolling a verse that's taller
  than its panel. Greek, Hebrew and escape codes in what's shown.
- SIGKILL a second and a half after a change, even with a question open, and closing the terminal
  straight after one. The change was saved each time.
- 1,189 `--texts` files, 3,000 books, a chain of 30,000 "ibid.", marks in one paragraph of 20,000
  citations, a mark among 30,000 identical paragraphs, and reading across 500,000 blank lines. No
  sitting took over 5 seconds.
