# Reviews

## 2027-01-08, at 0795f2d
I ran the built program on a pseudo-terminal. Each case below uses the sample's texts and
abbreviations, and a new output folder.

### Bugs, worst first
**1. A wrong link stays published after its list's book is edited.** Confirm all five citations of

    He begins at John 1:1 and goes on.

    Compare John i. 1, 2, 3; ii. 1 on this.

Quit, change "Compare John" to "Compare Romans", and start again with `--drop-stale`.
- Right: "ii. 1" is reopened or stale, since it now means Romans 2:1 (NOTES.md, rule 10). Its link
  does go if the new name is "Rom." or "Jonah".
- Seen: only "John i. 1", "2" and "3" are listed. "ii. 1" stays in links.csv as John 2:1, and nothing
  is waiting. A typed link stays too, and so does the "2.1" of "John 1.1, 2, 3, 4, 5; 2.1".

**2. Correcting a citation doesn't reopen its back references that were set outside the texts.** In

    See Jo. 1:9 for this, and ibid. for that, and the next verse.

no supplied passage fits, so press `o` three times, as the screen suggests. Then correct the
misprint: Home, `e`, "Joel 1:3".
- Right: the other two are waiting, with Joel 1:3 and Joel 1:4. They depended on it and now resolve
  differently (SPEC.md, and NOTES.md, rule 2). The claims reopen only confirmed citations, but
  neither of those pages makes that exception.
- Seen: "Every citation is decided." Both stay outside the texts, so two links are missing from the
  results with no warning. `r` brings one back, if the editor thinks of it.

**3. A dismissed running head keeps a real citation's quotation.** Press `X` or `x` on the head in

    The prophet says, “Tell ye your children of it”
    PSALM 23
    (Jo. 1:3), and the next verse.

- Right: Joel 1:3 and Joel 1:4 are proposed, as they are with no head. Quoted words count if they're
  close to the citation and in its paragraph (NOTES.md), and `X` is there to stop a head misleading
  the proposals after it.
- Seen: John 1:3 and John 1:4, with no quotation counted for any target, even after a restart.

**4. "Ibid." takes the next note's number for its verse.**

    1. Gen. 1:1.
    2. Ibid.
    3. 1 John 1:5.

- Right: "Ibid" is Genesis 1:1, since "a figure with a full stop that begins a line is a note's
  number" (README.md). So it is if note 3 is "Joel 1:1".
- Seen: Genesis 1:3 is proposed, and the wording and byte range in links.csv take in the next line's
  "3". It's misread in the same way if note 3 begins with a quotation mark.

**5. "2nd John 1:5" is proposed as the Gospel.**
- Right: 2 John 1:5, or nothing if that isn't supplied, since a number before the name means the
  numbered book (README.md). "1st John", "2 John" and "Second John" are all read so.
- Seen: the citation is "John 1:5", with John 1:5 proposed, even if 2 John 1:5 is added to the texts.
  "3rd John 1:2", "1 S. John i. 5" and "the First Epistle of Saint John 1:5" go to the Gospel too.

### For the owner to decide
Each was seen, and could hurt a user. README.md or NOTES.md gives most of them as rules.

Work that can be lost:
- Dismiss ten running heads, each a paragraph with different words around it. Mend a typo in the
  middle of each one-paragraph page, and add a page with the same head. All ten dismissals are stale,
  since "another citation reads just like it". Mending the typos alone keeps them.
- `--drop-stale` keeps no copy. With the wrong commentary named, every decision goes at the start.
- Edits by hand to links.csv are overwritten with no warning.
- `X` on the head "PSALM 23" also dismisses an undecided "See Psalm 23", and shows only a count.

Decisions that aren't looked at again:
- "Ecclus. 24:6" stays outside the texts after Sirach is supplied.
- "Jon. 1:1" stays linked to Jonah after the list is changed to "Jon. = John".

Wrong proposals that look like any other, so that Enter publishes them:

| Commentary | Proposed for the last citation |
|-|-|
| John 1:1 and Romans iii. 16 and ibid. | John 1:1 |
| John 1:1 and Romans (3:16) | John 3:16 |
| Gen. 1:1 and verse 3 of John | Genesis 1:3 |
| John 1:1. See Jonah (chapter 2), and 2:1 of Jonah | John 2:1, after John 2:1-2 |
| John 1:1. Compare Jude, verse 2 | John 1:2 |
| John 1:1, 2.1 times | John 2:1 |
| John 1:5 and the next verse (the texts' chapter stops at 5) | John 2:1 |
| Gen. 3 (only chapter 1 is supplied), or "Genesis 3" typed | Genesis 1:3 |
| "2 Ibid.", with the note "3 Joel 1:1." on the next line | Genesis 1:3 for "Ibid. 3", after Gen. 1:1 |
| "1. Gen. i.", with the note "2. Ps. xxiii." on the next line | Genesis 1:2 for "Gen. i. 2" |
| the head "PSALM 23", with "verse 4" on the next line | Psalms 23:4, for both as one citation |

### Tried, with no bug found
- 1,500 random commentaries with odd characters, each with random decisions, `X`, marks and undo, on
  screens from 8 by 5 to 200 by 50. None panicked, and each link's wording was that of its bytes. A
  restart followed by `X` and `u` left the decisions and links as they were.
- `X` with a form feed, a vertical tab, an em space and CRLF, and a capital X typed in a target.
- Files cut short, empty, replaced while in use or reached through links. An output folder that's
  moved, made again or inside another. Two runs at once, and Ctrl-C, SIGHUP and SIGTERM after a change.
- 30,000 running heads, 30,000 citations in one paragraph, a list of 20,000 items, and 3,000
  quotations of common words, with texts the size of a Bible. No sitting took over 4 seconds.
