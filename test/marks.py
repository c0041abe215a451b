#!/usr/bin/env python3
"""Marks words in a very large commentary."""
import signal
import sys
from pathlib import Path

sys.dont_write_bytecode = True
from largest import expected, inputs
from sittings import books, sitting

MARKS = 1_000
signal.alarm(300)

# A mark near the start is made, removed and brought back. Then a thousand are saved, many of them on
# common words, and are all found again after an edit.
Path("commentary").write_text("The Shepherd Psalm. " + inputs["commentary"], encoding="utf-8")
reading = f"{books[0]} 1:1"
steps = [
    ("open for reading", "m", "Reading, line 1 "),
    ("search all of it", "/shepherd psalm\r\r", "be read as"),
    ("mark", f"{reading}\r", "Citation 1 of 30001"),
    ("remove", "d", "Citation 1 of 30000"),
    ("undo", "u", "Citation 1 of 30001"),
] + [
    ("make each further mark", f"\rmg{count * 20 + 1}\r\rib\r", f" of {30001 + count} ")
    for count in range(1, MARKS)
]
linked = [reading] + expected[29::30][: MARKS - 1]
assert sitting("\r", steps) == linked
with open("commentary", "a", encoding="utf-8") as commentary:
    commentary.write("\n\nThe end of it all.")
assert sitting("") == linked
