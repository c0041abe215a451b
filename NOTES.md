# Notes

## Open questions
- **Does a confirmed abbreviation depend on the citations that helped to rank it?** Taken as no.
  Once an editor confirms "Jo. 3:16" as John, a change of context doesn't reopen it. Only back
  references depend on other citations. A citation that nobody has decided is ranked again.
- **What do the library's files look like?** The brief doesn't say. Taken as UTF-8 plain text, with
  passages numbered by book, chapter and verse, and a commentary in English.

## Rules that must always hold
1. Every link points to a passage that exists in the supplied texts.
2. Changing a citation reopens exactly those that depended on it and now resolve differently.
3. The wording of the commentary and its sources is never altered.
4. Nothing is published as a link unless an editor confirmed that very passage.
5. The file of links and the reverse index list the same links.
6. An editor's decisions aren't lost, or moved to another citation, between sittings.
