// Lists the passages that a citation may mean, the likeliest first.
import ./commentary { Commentary }
import ./library { Library, Passage, is_supplied }
import ./references

// How many earlier citations count as context.
pub const context_size = 8

// A candidate also gets a point for each percent of the quotation that it has. So context settles
// an ambiguous abbreviation, and a good quotation outweighs both context and a misprinted number.
const as_written_points = 40
const follows_previous_points = 25
const same_book_points = 12  // less one for each citation in between
const same_chapter_points = 8

// Below this, shared words are taken for chance.
const min_quoted_percent = 30

// Whether words quote a passage that has this percent of them. They don't if another has so much
// more that it could be proposed in place of the one that's cited.
pub fn is_quoted(percent: Int, rival: Int) -> Bool {
  percent >= min_quoted_percent
    and percent + as_written_points >= rival + same_book_points + same_chapter_points
}

// Where a citation's target comes from.
pub type Basis =
  | nothing
  | fixed(Passage)
  // The nearest citation before it, whichever that comes to be.
  | previous
  // One further back, as when "verse 4" returns to the main text after an aside.
  | earlier(Size)

// An earlier citation, and what it means at present.
pub data Cited { at: Size, target: Passage? }

pub type Context = unrelated | same_book | same_chapter

pub data Candidate {
  target: Passage,
  basis: Basis,
  // False if only the quoted words lead here.
  is_as_written: Bool = true,
  context: Context = :unrelated,
  quoted_percent: Int = 0,
  points: Int = 0,
}

// Whether a candidate's basis leads to its target.
pub spec fn is_grounded(work: Commentary, at: Size, recent: [Cited], candidate: Candidate) -> Bool {
  match candidate.basis {
    :nothing => false
    :fixed(passage) => passage == candidate.target and is_supplied(work.texts, passage)
    :previous => recent.first() is some(cited) and leads_to(work, at, cited, candidate.target)
    :earlier(position) => any cited in recent {
      cited.at == position and leads_to(work, at, cited, candidate.target)
    }
  }
}

spec fn leads_to(work: Commentary, at: Size, cited: Cited, target: Passage) -> Bool {
  work.citations.get(at)?.reference is some(:back(step))
    and cited.target is some(from)
    and references.follow(work.texts, from, step) == target
}

// `recent` has the citations before this one, the nearest first. Ties keep the order of the
// abbreviation list, or of `recent`.
pub fn rank(work: Commentary, at: Size, recent: [Cited]) -> List<Candidate> {
  claim every candidate in result { is_grounded(work, at, recent, candidate) }

  var ranked = List<Candidate>()
  quoted = work.found_by_quote(at)
    .map(target => Candidate { target, basis: :fixed(target), is_as_written: false })

  for candidate in as_written(work, at, recent) + quoted {
    if ranked.any(other => other.target == candidate.target) { continue }
    ranked.push(scored(work, at, recent, candidate))
  }

  ranked.sort_by(candidate => -candidate.points)
  ranked
}

// The best candidate's basis. It takes a quotation to pass over the previous citation, since
// otherwise "ibid." after a work that the library lacks would be given to the wrong one.
pub fn proposal(ranked: [Candidate]) -> Basis {
  ranked.first_where(
    candidate => candidate.basis is not :earlier(_) or candidate.quoted_percent > 0
  )?.basis else :nothing
}

// Each passage that the citation's own words could stand for.
fn as_written(work: Commentary, at: Size, recent: [Cited]) -> List<Candidate> {
  claim every candidate in result { is_grounded(work, at, recent, candidate) }

  var found = List<Candidate>()
  match work.citations[at].reference {
    :named(meanings, locator) => for book in meanings.books {
      target = references.locate(work.texts, book, locator) else continue
      found.push(Candidate { target, basis: :fixed(target) })
    }
    :back(step) => for distance, cited in recent {
      target = references.follow(work.texts, cited.target else continue, step) else continue
      found.push(Candidate {
        target,
        basis: if distance == 0 { :previous } else { :earlier(cited.at) },
      })
    }
    :unread => {}
  }

  found
}

fn scored(work: Commentary, at: Size, recent: [Cited], candidate: Candidate) -> Candidate {
  claim result.target == candidate.target and result.basis == candidate.basis

  percent = work.quoted_percent(at, candidate.target)
  quoted_percent = if percent >= min_quoted_percent { percent } else { 0 }
  (context, context_points) = best_context(work.texts, recent, candidate.target)
  var points = quoted_percent + context_points
  if candidate.is_as_written { points += as_written_points }
  if candidate.basis is :previous { points += follows_previous_points }
  Candidate { ..candidate, context, quoted_percent, points }
}

fn best_context(texts: Library, recent: [Cited], target: Passage) -> (Context, Int) {
  place = texts.start(target)
  var best = (Context.unrelated, 0)
  for distance, cited in recent {
    earlier = texts.end(cited.target else continue)
    if earlier.book != place.book { continue }
    found = if earlier.chapter == place.chapter {
      (Context.same_chapter, same_book_points + same_chapter_points - distance)
    } else {
      (Context.same_book, same_book_points - distance)
    }

    if found.1 > best.1 { best = found }
  }

  best
}
