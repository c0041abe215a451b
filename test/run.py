#!/usr/bin/env python3
"""Reviews a very large commentary with the built program, $PROGRAM, on a pseudo-terminal."""
import json
import shutil
import signal
import sys
from pathlib import Path

sys.dont_write_bytecode = True
from largest import CHAINS, abbreviation, expected, inputs, paragraphs
from sittings import books, sitting

signal.alarm(300)


def count_undecided():
    records = json.loads(Path("out/decisions.json").read_bytes())["citations"]
    return sum(record["state"] == "open" for record in records)


assert sitting("\r" * 600) == expected[:600]
assert sitting(f"g1\re{books[0]} 1:1\r") == [f"{books[0]} 1:1"] + expected[3:600]
assert sitting("\r\r\ru") == [f"{books[0]} 1:{verse}" for verse in (1, 1, 2)] + expected[3:600]
assert all(Path(name).read_bytes() == text.encode() for name, text in inputs.items())

# Paragraphs are added, so every citation has to be found again. Then many twins are put before two
# that have been decided, which keep their own links.
linked = [f"{books[0]} 1:{verse}" for verse in (1, 1, 2)] + expected[3:600]
twin = f"As it is written in {abbreviation[books[0]]}. 1:3 and so we believe."
paragraphs += ["The end of it all.", twin, twin]
Path("commentary").write_text("\n\n".join(paragraphs), encoding="utf-8")
linked += [f"{books[1]} 1:3", f"{books[2]} 1:3"]
assert sitting(f"g99999\re{books[2]} 1:3\rg99999\rhe{books[1]} 1:3\r") == linked
Path("commentary").write_text("\n\n".join([twin] * 5000 + paragraphs), encoding="utf-8")
assert sitting("") == linked

# One key dismisses a citation in every paragraph, and one takes that back. That's done among the
# quotations, and then in paragraphs that are all alike.
dismiss = ("dismiss 10,000 repeats", "lX", "Dismissed")
undo = ("undo that", "u", "Undone.")
shutil.rmtree("out")
Path("commentary").write_text(inputs["commentary"], encoding="utf-8")
assert sitting("X\r\r", [dismiss, undo]) == expected[2:4]

shutil.rmtree("out")
alike = "See John 1:1. They met in the same place. Read the next verse."
Path("commentary").write_text("\n\n".join([alike] * CHAINS), encoding="utf-8")
Path("texts").write_text("John 1:1\tIn the beginning\nJohn 1:2\tThe same was\n", encoding="utf-8")
assert sitting("", [dismiss, undo]) == [] and count_undecided() == 30_000
assert sitting("", [dismiss]) == [] and count_undecided() == 20_000
assert sitting("\r\r") == ["John 1:1", "John 1:2"]
