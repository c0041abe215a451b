#!/usr/bin/env python3
"""Reviews one chain of 30,000 back references, each with a quotation that the next stands closer to."""
import signal
import sys

sys.dont_write_bytecode = True
from sittings import books, sitting, verses, write_inputs

signal.alarm(120)

numbers = [at % 26 + 1 for at in range(30_000)]
chain = " ".join(f"verse {n}, “{' '.join(verses[books[0], 1, n][:12])};”" for n in numbers)
write_inputs(f"So David. In {chain}", abbreviations="")

# Only the mark at its head says what they may mean.
linked = sitting(f"m/david\r\r{books[0]} 1:9\r" + "\r" * 31)
assert linked == [f"{books[0]} 1:{n}" for n in [9] + numbers[:30]]
assert sitting("\r") == linked + [f"{books[0]} 1:{numbers[30]}"]
