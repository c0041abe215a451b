// Tells whether a quotation is of a passage that a citation may mean as written. That goes by the
// commentary and its marks alone, so no decision moves a quotation.
import ./citations { Citation }
import ./commentary { Commentary }
import ./library { Library, Passage }
import ./quotes
import ./ranking { context_size }
import ./references
import ./tokens { Span }

// Returns the quoted words of the citations at `from..end`, which are those of whole paragraphs.
pub fn quotes_of(
  work: Commentary,
  cited: [Frozen<Citation>],
  from: Size,
  end: Size,
) -> List<Span?> {
  start = cited[..max(from - context_size, 0)].find_last_where(each => begins_chain(each)) else 0
  chains = cited[start..end]
  meant = plain_meanings(work.texts, chains)
  quotes.attach(
    cited[from..end].map(citation => citation.nearby_quotes),
    (at, words) => is_quoting(work, chains, meant, from - start + at, words),
  )
}

// The last citation whose meanings may depend on those before `end`.
pub fn last_affected(cited: [Frozen<Citation>], end: Size) -> Frozen<Citation>? {
  followers = cited[end..].find_where(each => begins_chain(each)) else (cited.size - end)
  cited.first_items(end + followers + context_size).last()
}

fn begins_chain(citation: Citation) -> Bool { citation.reference is not :back(_) }

// What each citation may mean, if every back reference follows the one just before it.
fn plain_meanings(texts: Library, cited: [Frozen<Citation>]) -> List<List<Passage>> {
  var meant = List<List<Passage>>()
  for citation in cited {
    meant.push(match citation.reference {
      :named(meanings, locator) => references.locate_each(texts, meanings, locator)
      :back(step) if meant.last() is some(before) =>
        before.filter_map(from => references.follow(texts, from, step))
      :back(_) | :unread => []
    })
  }

  meant
}

// The words are between this citation and the next.
fn is_quoting(
  work: Commentary,
  cited: [Frozen<Citation>],
  meant: [List<Passage>],
  at: Size,
  words: Span,
) -> Bool {
  // A back reference isn't taken past the nearest citation for words that fit the next one as well.
  start = cited[at].span.start
  any_percent = best_percent(work, words, all_meanings(work, cited, meant, at, start))
  next_percent = best_percent(work, words, all_meanings(work, cited, meant, at + 1, start))
  ranking.is_quoted(
    if any_percent > next_percent { any_percent } else { best_percent(work, words, meant[at]) },
    rival: best_percent(work, words, work.found_by(words) + meant[at + 1]),
  )
}

// As in the ranking, a back reference may follow any citation of its context, and a quotation may
// have put that one right. Only those that end before `quoted_by` count, so none vouches for
// itself.
fn all_meanings(
  work: Commentary,
  cited: [Frozen<Citation>],
  meant: [List<Passage>],
  at: Size,
  quoted_by: Size,
) -> List<Passage> {
  :back(step) = cited[at].reference else return meant[at]
  var followed = Set<Passage>()
  for earlier in max(at - context_size, 0)..at {
    followed.extend(meant[earlier])
    for near in cited[earlier].nearby_quotes {
      if near.words.end < quoted_by { followed.extend(work.found_by(near.words)) }
    }
  }

  followed.filter_map(from => references.follow(work.texts, from, step))
}

fn best_percent(work: Commentary, words: Span, passages: [Passage]) -> Int {
  passages.map(passage => work.percent(words, passage)).max() else 0
}
