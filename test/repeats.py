#!/usr/bin/env python3
"""Dismisses 10,000 repeats of a citation with one key, and takes that back with another."""
import json
import shutil
import signal
import sys
from pathlib import Path

sys.dont_write_bytecode = True
from largest import CHAINS, abbreviations, commentary, expected
from sittings import sitting, write_inputs

signal.alarm(300)


def count_undecided():
    records = json.loads(Path("out/decisions.json").read_bytes())["citations"]
    return sum(record["state"] == "open" for record in records)


# One key dismisses a citation in every paragraph, and one takes that back. That's done among the
# quotations, and then in paragraphs that are all alike.
dismiss = ("dismiss 10,000 repeats", "lX", "Dismissed")
undo = ("undo that", "u", "Undone.")
write_inputs(commentary, abbreviations)
assert sitting("X\r\r", [dismiss, undo]) == expected[2:4]

shutil.rmtree("out")
alike = "See John 1:1. They met in the same place. Read the next verse."
library = "John 1:1\tIn the beginning\nJohn 1:2\tThe same was\n"
write_inputs("\n\n".join([alike] * CHAINS), abbreviations, library)
assert sitting("", [dismiss, undo]) == [] and count_undecided() == 30_000
assert sitting("", [dismiss]) == [] and count_undecided() == 20_000
assert sitting("\r\r") == ["John 1:1", "John 1:2"]
