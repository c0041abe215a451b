# Which Passage Is Meant

This program helps an editor link a religious commentary to the passages that it cites. It finds
citations such as "Jo. 1:3", "in the same place" and "the next verse", and ranks the passages that
each may mean by its context and its quoted words. It shows them beside the commentary, on a full
terminal screen, and you confirm or change each target. The result is a file of links and a reverse
index. The commentary and the texts are never changed.

A back reference, such as "ibid.", follows an earlier citation. If you correct that one, the back
references that now resolve differently are reopened, which means that they come back to the queue.

## An example
Build the program with the Stet toolchain, and run it on the sample in a terminal:

    stet build
    tmp/main sample/commentary.txt --texts sample/texts.txt \
      --abbreviations sample/abbreviations.txt --out tmp/review

1. Press Enter ten times, to confirm the first ten proposals.
2. The author's "Jo. 1:3" was really Joel, and not John. Press ← four times to go back to it, then 2
   to choose Joel 1:3, and then Enter. The screen says "That reopened 3 later citations."
3. Press q. The program prints "19 citations: 7 linked, 12 waiting (3 reopened)".

tmp/review/links.csv now has the seven links:

    line,start_byte,end_byte,citation,passage,book,chapter,verse,last_chapter,last_verse
    3,101,110,Gen. i. 3,Genesis 1:3,Genesis,1,3,1,3
    4,116,130,the next verse,Genesis 1:4,Genesis,1,4,1,4
    6,301,308,Jo. 1:1,John 1:1,John,1,1,1,1
    7,315,332,in the same place,John 1:1,John,1,1,1,1
    7,405,413,Gen. 1:5,Genesis 1:5,Genesis,1,5,1,5
    8,466,473,verse 4,John 1:4,John,1,4,1,4
    10,566,573,Jo. 1:3,Joel 1:3,Joel,1,3,1,3

tmp/review/index.txt has the same links by passage:

    Genesis
      1:3
        line 3: Gen. i. 3
      1:4
        line 4: the next verse
      1:5
        line 7: Gen. 1:5

    Joel
      1:3
        line 10: Jo. 1:3

    John
      1:1
        line 6: Jo. 1:1
        line 7: in the same place
      1:4
        line 8: verse 4

Run the same command again to carry on. Three more presses of Enter link the reopened citations to
Joel. To start afresh, delete tmp/review.

## What it reads
It reads three kinds of UTF-8 text, and sample/ has one of each.
- **The commentary** has blank lines between its paragraphs.
- **`--texts`** has a line for each verse: `John 3:16`, a tab, and its words. It can be repeated.
- **`--abbreviations`** has lines such as `Jo., Jn = John, Joel`, with the likeliest meaning first.
  In this and the texts, a line that starts with # is a remark.

## Reviewing the queue
| Key | What it does |
|-|-|
| ↑ ↓ or 1-9, then Enter | choose a target, and confirm it |
| e | type another target, as any one citation that names a book |
| o | set it outside the texts, since it cites something that wasn't supplied |
| x | dismiss it, since it isn't a citation |
| X | dismiss it, and every undecided citation with the same wording |
| ← →, n | go to another citation, or to the next that's waiting |
| m, d | read the commentary and mark words in it, remove the current mark |
| u, ?, q | undo, list every key, quit |

A back reference that you set outside the texts is reopened too, if a change gives it a new supplied
passage.

`X` is for a false citation that's repeated, such as a running head. Wording is the same if it differs
only in capitals, or in how much space is between its words, so "PSALM 23" goes with "Psalm 23", but
"Ps. 23" doesn't. Apart from the current citation, it passes over every mark, and any that's
confirmed, reopened or outside the texts. As with `x`, a link that followed a dismissed citation is
reopened if it now resolves differently. One `u` takes it all back, and `r` returns just the current
one to the queue. The wording isn't remembered, so one that's added later is queued as usual.

## Marking what was missed
`m` shows the whole commentary, with its citations underlined. A commentary that has none opens there.

| Key | What it does while reading |
|-|-|
| ← →, ↑ ↓ | move by a word, or by a row |
| PgUp PgDn, Home End, g | move by a page, to the first or last word, or to a line |
| Space | start a selection, which the cursor extends within its paragraph |
| / | select the next occurrence of some words. Left empty, it repeats the last search |
| Enter | mark the selection, or else the cursor's word |
| Esc, q | back out, quit |

You're then asked what to read the words as. Type one citation, such as "Ps. 23", "verse 5" or
"ibid.", or nothing to read them as they stand. The mark joins the queue, and is treated as if its
reading were written there, but the links and the index give the commentary's own wording. If words
with no reading aren't a citation, only a quotation can give them a proposal.

A mark replaces every citation or mark that it overlaps, so it can mend one that's cut in the wrong
place. Their decisions go, and the question names them first. A found citation comes back undecided
once no mark overlaps it, and `u` brings it back with its decision.

## What it writes
These are saved in the `--out` folder about a second after each change, and when you quit.
- **links.csv** has each confirmed citation's line, byte range, exact wording and passage.
- **index.txt** is the reverse index. It lists each cited passage, with the lines that cite it. Its
  books are in the order in which the texts first give them.
- **decisions.json** lets the same command carry on where you left off.

If the folder has links.csv or index.txt but no decisions.json, the program won't start, even with
`--drop-stale`. Move the file, or choose another folder.

You can edit the inputs between sittings. A decision that no longer fits is stale. The program lists
it, and won't start unless you add `--drop-stale`, which drops it. A decision is also stale if it
could belong to either of two citations that read alike. Marks are saved even if they're undecided,
and go stale in the same way. Words that read just like a mark count for that, though they aren't
marked. A mark wins over a citation that's found later.

## What's proved, and what's only tested
The compiler proves these for every input:
- **Passages exist.** Every link and every proposal begins and ends at verses of the texts as they
  were read, in order and in one book.
- **Confirming** links the citation to the selected target. If that target came from an earlier
  citation, the link follows that one. With no target selected, nothing changes.
- **Reopening is exact.** When you decide a citation, dismiss repeats, or add or remove a mark,
  exactly those other links that now resolve differently are reopened. So are exactly those back
  references outside the texts that now come to a passage that they didn't before. No other link
  appears or moves. Which citation a phrase follows, and which verse it comes to, are only tested.
- **Dismissing repeats** takes the current citation, each undecided one with the same wording that
  isn't a mark, and no other. It's one step to undo. Which wordings count as the same is only tested.
- **Adding or removing a mark** leaves the other citations on their words. A new mark is undecided,
  and so is any citation that comes back. Which ones come back is only tested.
- **Marks cause no overlaps,** and each replaces just the citations that it overlaps. This assumes
  that the citations that the program found don't overlap, which is only tested.
- **Undo** puts every citation and mark back exactly as it was before the last change. Going all the
  way back to the start of the sitting is only tested.
- **The results,** links.csv and index.txt, are made from a list that has every confirmed citation
  once, and no other. The text of the files is only tested.
- **Work carries on.** Each decision or mark that's read from decisions.json is either listed as
  stale, or put back on the same wording between the same surrounding words. A mark keeps its
  reading, and no citation gets two decisions. A link that's put back keeps its passage or is
  reopened, and no other link appears. The rest of carrying on is only tested. That includes finding
  the surrounding words and a link's book, telling apart words that read alike, and which links an
  edit reopens. It's also only tested that nothing is stale needlessly, that no other mark appears,
  that the stale list is printed and stops the start, and that it lists both of two stale citations
  with the same wording on one line.

In all of these, which key does what, what the screen shows and where it moves on to are only tested.

The compiler also checks that only the two functions that set up and save the output folder can
change files. Each run checks that nothing outside that folder is written, and that no input is
inside it.

Everything else is only tested. That includes reading the inputs, finding citations and quotations,
the ranking, typed targets and readings, the cursor and the search, showing and exporting wording as
it was written, and writing and reading decisions.json. The scripts in test/ run 30,000 citations and
1,000 marks against texts the size of a Bible. Tests with generated inputs check the following:
- Citations never overlap, a list or a range gives the same passages as 3:16, 3.16 or iii. 16,
  spaced or not, and the passages are the same whether the book and chapter come before the numbers
  or after them.
- In a run of citations that each quote their own verse, none is proposed as its neighbor's.
- A range means the same with "to", "through" or an em dash as with a hyphen, each listed chapter is
  whole and in the list's book, and "the First Epistle of John" means what "1 John" does.
- Dismissing repeats leaves the same proposals as ranking every citation afresh.
- After any keys and clicks, Enter confirms the passage that's shown and highlighted.
- The text of links.csv and of index.txt has just the confirmed links. If the disk or the power
  fails during a save, the two never disagree, and the decisions are the old ones or the new ones.
- With no decisions.json, no file is replaced. A folder whose first save was cut short still opens.
- No citation is taken for another after one insertion, deletion or move of paragraphs, or one
  insertion or deletion of sentences, unless the text is left as it was.
- No such edit moves a mark to other words, and a selection is always whole words of one paragraph.
- A link keeps its passage, or is stale, when verses are dropped or reordered.
- If a list's book or chapter is edited, none of its links is left that the new words don't mean,
  even one that was typed, and even if the new name isn't read.
- Typing a passage as it's shown links that passage, whatever else the list says its title means.

## How citations are read
The program finds each of these forms.

| It finds | Such as |
|-|-|
| a book and its numbers | Jo. 3:16, Jo. 3.16, Jo. 3, 16, John iii. 16, Ps. 23, Jo. 3:16-4:2 |
| a book, a comma or a bracket, and a chapter and verse | Joel, 1:3; Joel, i. 3; Joel (1:3) |
| the same, with a whole chapter | John, chapter I; Jonah (chapter 2) |
| a numbered book, from 1 to 4 | 1 Jo. 1:5, 1. John 1:5, I. John i. 5, First John 1:5, 1 St. John i. 5 |
| the same, in full | the First Epistle of John 1:5, second letter to the Corinthians 5:17, ch. 1 of the Third Book of Kings |
| the same place | ibid., loc. cit., in the same place, ibid. 18 |
| a step | the next verse, the preceding verse, the same chapter, the following chapter |
| numbers alone | verse 18, vv. 3-5, ch. 4, CHAPTER I, 4:2, verse 4:2, and each item of "Jo. 1:1, 3; 3:16" |
| verses of a chapter | verse 2 of chapter 2, vv. 1-2 of the next chapter |
| a book after its chapter | chapter 2 of Jonah, chs. 1-2 of Jon., ch. 2:1 of the book of Jonah |
| the same, with a verse | 2:1 of Jonah; chapter 2, verse 1 of St. John; verse 2 of chapter 2 of the Gospel of John |
| a book and a chapter after a verse | verse 4 of Psalm 23, vv. 1-2 of Jonah ii. |
| a book after a verse, if only its chapter 1 is supplied | verse 21 of Jude |
| each verse of a list before its chapter | verses 1 and 2 of the next chapter; vv. 1, 3 & 5-6 of Psalm 23 |
| the same, before its book | chapter 2, verses 1 and 2 of Jonah; ch. 2:1, 2 of Jonah |
| each chapter of a list | chapters 1 and 2 of Jonah; Jonah, chs. i, ii; Jonah (chapters 1 & 2); chapters 1, 3-4 |
| another chapter in a list | "John 1.1, 3.16", "John i. 1 and iii. 16", "John i. 1f.; iii. 16" |
| a range | John 1:1-3, John 1:1—3, John i. 1 through 3, verses 2 to 4 of Psalm 23 |
| another chapter in a range | John 1.4-2.2, John i. 4-ii. 2, John i.-ii., John 1-2:1, vv. 4-2:2 |
| spaced numbers | "John 1: 3, 2: 1", "John 1 : 3 and 2 : 1", "John 1: 1-3: 16", "John 1. 1-3. 16" |

In "verses 1 and 2 of Psalm 23", the first item gets the chapter, and each later one follows the item
before it. So correct the first, and the rest come right. So it is with a list of chapters, which
needs the plural: "chs. 1, 2" is two chapters, but "chapter 1, 2" and "Ps. 23, 24" are each a chapter
and a verse. With no book straight before or after it, such a list is in the book cited last.

A quotation between two citations belongs to the first, if it's close enough to count and quotes a
passage which that one may mean as written. Failing that, it belongs to the second, if that's in a
bracket straight after it. Otherwise it goes to the closest citation that has none. A citation that
loses one quotation may take the one on its other side.

## Limits
### Your work
- Don't edit links.csv or index.txt by hand. Both are made again from decisions.json at every start
  and every save, and your changes are lost without a warning. Edit a copy.
- `--drop-stale` keeps no copy of what it drops.
- Decisions aren't looked at again when a book is supplied or an abbreviation's meaning changes.
  "Ecclus. 24:6" stays outside the texts once Sirach is added, and "Jon. 1:1" stays linked to Jonah
  once the list says "Jon. = John".
- Several edits of the commentary together can look like a different edit, and NOTES.md says what
  happens then.
- Alt-Backspace closes a question, and later keys then act on the queue.
- A mark's reading is refused if its book isn't in the texts or the list, and it's written like
  "Rom. 8", "Sirach 24", "Romans viii. 1", "II Kings 2:1" or "Song of Songs 1:1". "Romans 8:1" is
  taken.

### Books
- A name before a comma or a bracket is taken for the book, though in "the baptism of John (21:25)"
  John may be only a man. A lone number there, as in "John, 3 days later", isn't a citation, but
  "Job, 7,000 sheep" looks like a chapter and a verse.
- If the texts or the list have numbered books of a name, a number before that name or its
  abbreviation means the numbered book, even in "on p. 2. John 1:5". If that book wasn't supplied,
  the unnumbered one isn't proposed instead. But a number that ends a citation stays with it, as in
  "Gen. i. 1. John 1:5", and a figure with a full stop that begins a line doesn't number a book.
  Only the spellings in the table above count.
- "2nd John 1:5", "3rd John 1:2", "1 S. John i. 5" and "the First Epistle of Saint John 1:5" are
  proposed in the Gospel.
- A name that isn't in the list is queued, as in "Sir. 24:3" and "2 Cor. 5:17". But it isn't read in
  "Romans (3:16)", which is a back reference, or in "Romans iii. 16", which an "ibid." passes over.
- An ordinary word with a capital can be taken for an unlisted book, as in "The Word was God. V. 3"
  and "Then 2:1". That has no proposal, and nor have the back references after it.
- A known name after a numbered chapter and "of" is taken for the book, even in "chapter 1 of John
  the Baptist". Only "the book of", "the Gospel of", "the First Epistle of" or the like, and "St."
  may come between. The name is passed over if the verse has no chapter and more than chapter 1 is
  supplied ("verse 3 of John"), or if the chapter has no number ("the next chapter of John"). So is
  an unknown one ("chapter 1 of Adam"). Those are back references.
- So are the numbers before a name that begins a citation of its own, as in "verse 4 of John 3:16".
  That includes "verse 4 of Psalm 23, 3 days later" and "chapter 2 of Jonah, chapter 1".

### Numbers, lists and ranges
- If only chapter 1 of Genesis is supplied, "Gen. 3" is verse 3, like "Jude 21", even when typed.
- The I of "chapter I" is the pronoun if an apostrophe, or any word but "and" or "of", comes next in
  its paragraph. So "chapter I tells" isn't found, and "in this chapter I, too, find" is.
- "Ibid." at the end of a note takes the next note's number for its verse, unless that note begins
  with a word. So "2. Ibid." is read as verse 3 if the next line is "3. 1 John 1:5."
- In a list or a range, "v. 3" is chapter 5 only straight after a semicolon, and only if the list's
  latest chapter was in Roman numerals, as in "John i. 1; v. 3". Otherwise it's verse 3, even in
  "John iv. 1-v. 3". It's also a verse in "John (v. 3)" and "John, v. 3".
- "To", "through" and an em dash with no spaces join a range, so "compare John 1:1 to 3:16" is one.
  They don't if the numbers run backwards, as in "he read John 3:16 to 12 men", or if the second
  begins a numbered book's name, as in "John 1:1 to 1 John 1:5".
- Shortened ranges, such as "8:23-5", have no target.
- A later item, or a range's end, may be spaced as the first chapter and verse are. So the 4 of
  "John 1:3, 4: 2 things" is a verse, but that of "John 1: 3, 4: 2 things" is a chapter.
- A decimal that follows a citation, as in "John 1:1, 2.5 times", is taken for a chapter and a verse.
- In "John 1:14; 3:16", if 1:14 isn't supplied, 3:16 has no proposal either.
- A list that comes before its chapter or book has to be of plain numbers and ranges, with that
  chapter or book straight after it. "Verse 1 and verse 2 of Psalm 23" puts only verse 2 in the
  psalm, and "vv. 4-2:2 of John 1" is two citations. The 1 of "chapters 1 and 2:1 of Jonah" is in
  the book cited last, and so are the 1:17 of "chapters 1:17 and 2:1 of Jonah" and the 1:2 of "1:2
  and 2:1 of Jonah".

### Quotations
A quotation between two citations goes by the first as it's written, even after you correct it.
- A citation that's misprinted, numbered another way or not supplied can still lose its quotation to
  the next. In `Ps. 22:1, “The Lord is my shepherd;” John 1:1`, Psalms 23:1 is proposed for "John
  1:1".
- One that happens to fit takes the next one's. In `Jo. 1:3 is like “All things were made by him”
  (John 1:3)`, John is proposed for the first, even if Joel was meant.
- A dismissed citation keeps its quotation. So if a running head comes between a quotation and its
  citation, the words may count for neither, even after `x` or `X`.
