#!/usr/bin/env python3
"""Carries decisions from sitting to sitting in a very large commentary, and through edits of it."""
import signal
import sys
from pathlib import Path

sys.dont_write_bytecode = True
from largest import abbreviation, abbreviations, commentary, expected, paragraphs
from sittings import books, sitting, write_inputs

signal.alarm(300)

inputs = write_inputs(commentary, abbreviations)
assert sitting("\r" * 600) == expected[:600]
assert sitting(f"g1\re{books[0]} 1:1\r") == [f"{books[0]} 1:1"] + expected[3:600]
assert sitting("\r\r\ru") == [f"{books[0]} 1:{verse}" for verse in (1, 1, 2)] + expected[3:600]
assert all(Path(name).read_bytes() == text.encode() for name, text in inputs.items())

# Paragraphs are added, so every citation has to be found again. Then many twins are put before two
# that have been decided, which keep their own links.
linked = [f"{books[0]} 1:{verse}" for verse in (1, 1, 2)] + expected[3:600]
twin = f"As it is written in {abbreviation[books[0]]}. 1:3 and so we believe."
longer = paragraphs + ["The end of it all.", twin, twin]
write_inputs("\n\n".join(longer), abbreviations)
linked += [f"{books[1]} 1:3", f"{books[2]} 1:3"]
assert sitting(f"g99999\re{books[2]} 1:3\rg99999\rhe{books[1]} 1:3\r") == linked
write_inputs("\n\n".join([twin] * 5000 + longer), abbreviations)
assert sitting("") == linked
