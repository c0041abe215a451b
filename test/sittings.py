"""What the scripts share: large texts, and sittings with $PROGRAM on a pseudo-terminal."""
import csv
import fcntl
import itertools
import os
import pty
import random
import statistics
import struct
import subprocess
import termios
import time
from pathlib import Path

# Texts the size of a Bible, whose words are about as unevenly used as real ones.
rng = random.Random(1)
vocabulary = ["w" + "".join(letters) for letters in itertools.product("abdeghknorst", repeat=4)]
weights = list(itertools.accumulate(1 / rank for rank in range(1, len(vocabulary) + 1)))
books = ["Book" + word for word in vocabulary[:60]]


def words(count):
    return rng.choices(vocabulary, cum_weights=weights, k=count)


verses = {place: words(25) for place in itertools.product(books, range(1, 21), range(1, 27))}
texts = "".join(f"{b} {c}:{v}\t{' '.join(text)}\n" for (b, c, v), text in verses.items())


def write_inputs(commentary, abbreviations, library=texts):
    """Writes the files that a sitting reads. Returns the contents of each, by its name."""
    inputs = {"commentary": commentary, "texts": library, "list": abbreviations}
    for name, text in inputs.items():
        Path(name).write_bytes(text.encode())
    return inputs


def wait_for(keyboard, text):
    screen = b""
    while text.encode() not in screen:
        screen += os.read(keyboard, 4096)


def sitting(keys, steps=()):
    """Types the keys and quits. Returns the passages in the file of links.

    The steps come first. Each has a name, its keys and what the screen then shows, and is timed.
    """
    keyboard, terminal = pty.openpty()
    fcntl.ioctl(terminal, termios.TIOCSWINSZ, struct.pack("4H", 24, 80, 0, 0))
    arguments = "commentary --texts texts --abbreviations list --out out".split()
    started = time.monotonic()
    program = subprocess.Popen([os.environ["PROGRAM"], *arguments], stdin=terminal, stdout=terminal)
    os.close(terminal)

    wait_for(keyboard, "waiting")
    print(f"{time.monotonic() - started:.1f} s to start")

    times = {}
    for name, typed, shown in steps:
        pressed = time.monotonic()
        os.write(keyboard, typed.encode())
        wait_for(keyboard, shown)
        times.setdefault(name, []).append(time.monotonic() - pressed)
    for name, seconds in times.items():
        print(f"{max(seconds):.2f} s at most to {name}")
        assert statistics.mean(seconds) < 1

    ready = time.monotonic()
    os.write(keyboard, keys.encode() + b"q")
    try:
        while os.read(keyboard, 4096):
            pass
    except OSError:
        pass  # On Linux, this is how a read says that the program has closed the terminal.

    assert program.wait() == 0
    print(f"{time.monotonic() - ready:.1f} s for {len(keys)} keys")
    with open("out/links.csv", encoding="utf-8", newline="") as links:
        return [row["passage"] for row in csv.DictReader(links)]
