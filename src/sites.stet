// Finds each citation again after the commentary has been edited.
//
// A citation is known by its wording and the words around it. Twins have all of those in common, so
// they're told apart by where they stand. A decision that went to the wrong twin would be published
// unseen, so a citation that's in doubt isn't found at all.
import ./commentary { Commentary }
import ./pairing { Stretch }

const surrounding_words = 4

// How far to look for those words.
const surrounding_bytes = 400

pub data Site { before: Text, wording: Text, after: Text }

// Spacing doesn't count, so that a commentary can be wrapped again.
pub fn site_of(work: Commentary, at: Size) -> Site {
  span = work.citations[at].span
  before = work.text[..span.start].last_bytes(surrounding_bytes).words().list()
  after = work.text[span.end..].first_bytes(surrounding_bytes).words().list()
  Site {
    before: before.last_items(surrounding_words).join(" "),
    wording: work.wording(at).words().list().join(" "),
    after: after.first_items(surrounding_words).join(" "),
  }
}

// Returns the present position of each saved citation.
pub fn align(saved: [Site], present: [Site]) -> List<Size?> {
  if saved == present { return List.filled_by(saved.size, at => some(at)) }

  (before, after) = pairing.stretches(saved, present)
  var positions = pairing.landmarks(keys(saved, before), keys(present, after))
  unpaired = unpaired_halves(saved, present, positions)
  for at, site in saved {
    if halves(site).any(half => unpaired.has(half)) { positions[at] = none }
  }

  positions
}

fn keys(sites: [Site], stretches: [Stretch]) -> List<(Site, Stretch)> {
  List.filled_by(sites.size, at => (sites[at], stretches[at]))
}

// An edit beside a citation changes the words on one side of it. That may give it the very site of
// another that shares its other side, so such a match counts only if none like it came or went.
fn halves(site: Site) -> [Site; 2] { [Site { ..site, before: "" }, Site { ..site, after: "" }] }

fn unpaired_halves(saved: [Site], present: [Site], positions: [Size?]) -> Set<Site> {
  var found = Set<Site>()
  for site in unclaimed(present, positions) { found.extend(halves(site)) }
  for at, position in positions {
    if position is none { found.extend(halves(saved[at])) }
  }

  found
}

// The sites of the present citations that no saved one was taken for.
pub fn unclaimed(present: [Site], positions: [Size?]) -> Set<Site> {
  var found = Set<Site>()
  for at, origin in pairing.origins(positions, present.size) {
    if origin is none { found.add(present[at]) }
  }

  found
}
