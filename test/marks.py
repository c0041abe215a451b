#!/usr/bin/env python3
"""Marks words in a very large commentary."""
import signal
import sys

sys.dont_write_bytecode = True
from largest import abbreviations, commentary, expected
from sittings import books, sitting, write_inputs

MARKS = 1_000
signal.alarm(300)

# A mark near the start is made, removed and brought back. Then a thousand are saved, many of them on
# common words, and are all found again after an edit.
text = "The Shepherd Psalm. " + commentary
write_inputs(text, abbreviations)
reading = f"{books[0]} 1:1"
steps = [
    ("open the page", "m", "Reading, line 1 "),
    ("search all of it", "/shepherd psalm\r\r", "be read as"),
    ("mark", f"{reading}\r", "Citation 1 of 30001"),
    ("remove", "d", "Citation 1 of 30000"),
    ("undo", "u", "Citation 1 of 30001"),
] + [
    ("make each further mark", f"\rmg{count * 20 + 1}\r\rib\r", f" of {30001 + count} ")
    for count in range(1, MARKS)
]
linked = [reading] + expected[29::30][: MARKS - 1]
assert sitting("\r", steps) == linked
write_inputs(text + "\n\nThe end of it all.", abbreviations)
assert sitting("") == linked
