"""The largest commentary, its abbreviations, and the passage that each of its citations means."""
from sittings import books, rng, verses, vocabulary, words

CHAINS = 10_000  # of three citations each

abbreviation = {book: "B" + vocabulary[at // 4] for at, book in enumerate(books)}

# Each abbreviation has four meanings, and only the quotation tells them apart.
paragraphs, expected = [], []
for _ in range(CHAINS):
    book, chapter, verse = rng.choice(books), rng.randint(2, 20), rng.randint(1, 25)
    quoted = " ".join(verses[book, chapter, verse][:12])
    paragraphs.append(
        f"{' '.join(words(80))} “{quoted}” ({abbreviation[book]}. {chapter}:{verse}), "
        f"and in the same place {' '.join(words(40))}, and in the next verse."
    )
    expected += [f"{book} {chapter}:{number}" for number in (verse, verse, verse + 1)]

commentary = "\n\n".join(paragraphs)
abbreviations = "".join(f"{short}. = {book}\n" for book, short in abbreviation.items())
