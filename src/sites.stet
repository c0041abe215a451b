// Finds each citation again after the commentary has been edited.
//
// A citation is known by its wording and the words around it. Twins have all of those in common, so
// they're told apart by where they stand. A decision that went to the wrong twin would be published
// unseen, so a citation that's in doubt isn't found at all.
import xxh
import ./citations
import ./pairing { Stretch }
import ./tokens { Span, single_spaced }

const surrounding_words = 4

// How far to look for those words.
const surrounding_bytes = 400

pub data Site { before: Text, wording: Text, after: Text }

// `paragraph` is a position in the outline's list. `offset` counts that paragraph's bytes, apart
// from spacing, up to the citation's end.
pub data Spot { paragraph: Size, offset: Size }

// What's remembered of a commentary. Spacing doesn't count, so that it can be wrapped again.
pub data Outline {
  // A hash of each. Earlier releases saved none of these, and no spots.
  paragraphs: List<Text>,
  // Each citation has one of each.
  sites: List<Site>,
  spots: List<Spot?>,
}

// `cited` has the citations' spans, in the order of their ends.
pub fn outline(text: Str, cited: [Span]) -> Outline {
  require cited.all(span => text.slice(span.start, span.end) is not none)
  claim result.sites.size == cited.size
  claim every at in 0..cited.size { result.sites[at] == site_of(text, cited[at]) }

  var paragraphs = List<Text>(), spots = List<Spot?>()
  for paragraph in citations.paragraphs(text) {
    if text[paragraph.start..paragraph.end].is_blank() { continue }

    var unspaced = "", from = after_number(text, paragraph)
    while cited.get(spots.size) is some(span) and span.end <= paragraph.end {
      end = max(span.end, from)
      for word in text[from..end].words() { unspaced.add(word) }
      spots.push(Spot { paragraph: paragraphs.size, offset: unspaced.size })
      from = end
    }

    for word in text[from..paragraph.end].words() { unspaced.add(word) }
    paragraphs.push(xxh.xxh64(unspaced).hex(16))
  }

  Outline { paragraphs, sites: cited.map(span => site_of(text, span)), spots }
}

// A number such as "12." passes to the next paragraph when its own is deleted, so it doesn't count.
fn after_number(text: Str, paragraph: Span) -> Size {
  opening = text[paragraph.start..paragraph.end].trim_start()
  word = opening.words().first() else ""
  if word.strip_suffix(".")?.parse_digits(10) is none { return paragraph.start }
  paragraph.end - opening.size + word.size
}

pub fn site_of(text: Str, span: Span) -> Site {
  Site {
    before: last_words(text[..span.start].last_bytes(surrounding_bytes)),
    wording: single_spaced(text[span.start..span.end]),
    after: first_words(text[span.end..].first_bytes(surrounding_bytes)),
  }
}

// These two read no further than they have to, since every save with marks calls them many times.
fn first_words(text: Str) -> Text {
  var kept = List<Str>()
  for word in text.words() {
    kept.push(word)
    if kept.size == surrounding_words { break }
  }

  kept.join(" ")
}

fn last_words(text: Str) -> Text {
  var start = text.size
  for _ in 0..surrounding_words {
    start = text[..start].trim_end().bytes.find_last_where(byte => byte.is_space()) else 0
  }

  single_spaced(text[start..])
}

// What a citation has to have kept, besides its site. Positions are those of the saved version.
type Bearing =
  // Its paragraph is still there, word for word, and is known from any others like it.
  | unchanged(Spot)
  // It has no twin, so it may go anywhere.
  | alone
  // The paragraphs and the citations on each side of it that occur only once.
  | between(paragraphs: Stretch, citations: Stretch)
  // Nothing would show which one it is.
  | lost

// Returns the present position of each saved citation.
pub fn align(saved: Outline, present: Outline) -> List<Size?> {
  claim result.size == saved.sites.size
  claim every at in 0..result.size {
    if result[at] is some(now) { present.sites.get(now) == saved.sites[at] }
  }

  // No two are taken for the same one.
  claim every at in 0..result.size {
    every other in 0..at { result[at] is none or result[at] != result[other] }
  }

  is_same = saved.sites == present.sites
    and (saved.paragraphs.is_empty() or saved.paragraphs == present.paragraphs)
  if is_same { return List.filled_by(saved.sites.size, at => some(at)) }

  (before, after) = keys(saved, present)
  var positions = pairing.landmarks(before, after)
  for at, (_, bearing) in before {
    if bearing is :lost { positions[at] = none }
  }

  unpaired = unpaired_halves(saved.sites, present.sites, positions)
  for at, (site, bearing) in before {
    if bearing is :unchanged(_) { continue }
    if halves(site).any(half => unpaired.has(half)) { positions[at] = none }
  }

  positions
}

// A saved citation and a present one are the same if they alone have their key.
fn keys(saved: Outline, present: Outline) -> (List<(Site, Bearing)>, List<(Site, Bearing)>) {
  kept = pairing.in_order(saved.paragraphs, present.paragraphs)
  around = pairing.stretches(saved.paragraphs, present.paragraphs)
  before = fates(saved.paragraphs, present.paragraphs, pairing.own_origins(kept), around.0)
  origins = pairing.origins(kept, present.paragraphs.size)
  after = fates(present.paragraphs, saved.paragraphs, origins, around.1)
  cited = pairing.stretches(saved.sites, present.sites)
  (keys_in(saved, before, cited.0), keys_in(present, after, cited.1))
}

// What became of a paragraph.
type Fate =
  | kept(origin: Size)
  // The other version doesn't have its wording.
  | changed(Stretch)
  // The other version has its wording, but that's repeated, and this one may have moved.
  | repeated(Stretch)
  // It can't be told from a copy in the same stretch.
  | confused

fn fates(paragraphs: [Text], others: [Text], origins: [Size?], around: [Stretch]) -> List<Fate> {
  placed = List.filled_by(paragraphs.size, at => (paragraphs[at], around[at]))
  (distinct, known) = (pairing.landmarks(placed, placed), Set.of(others))
  List.filled_by(paragraphs.size, at => match origins[at] {
    some(origin) => Fate.kept(origin)
    none if distinct[at] is none => Fate.confused
    none if known.has(paragraphs[at]) => Fate.repeated(around[at])
    none => Fate.changed(around[at])
  })
}

fn keys_in(version: Outline, paragraphs: [Fate], cited: [Stretch]) -> List<(Site, Bearing)> {
  List.filled_by(version.sites.size, at => {
    (version.sites[at], bearing_of(version.spots[at], paragraphs, cited[at]))
  })
}

fn bearing_of(spot: Spot?, paragraphs: [Fate], cited: Stretch) -> Bearing {
  // With no paragraphs saved, none is a landmark, so the whole commentary is one stretch.
  own = spot else return in_changed(Stretch {}, cited)
  match paragraphs.get(own.paragraph) else :confused {
    :kept(paragraph) => :unchanged(Spot { ..own, paragraph })
    :changed(around) => in_changed(around, cited)
    :repeated(around) => :between(around, cited)
    :confused => :lost
  }
}

fn in_changed(around: Stretch, cited: Stretch) -> Bearing {
  if cited.is_landmark() { :alone } else { :between(around, cited) }
}

// An edit beside a citation changes the words on one side of it. That may give it the very site of
// another that shares its other side, so such a match counts only if none like it came or went.
fn halves(site: Site) -> [Site; 2] { [Site { ..site, before: "" }, Site { ..site, after: "" }] }

fn unpaired_halves(saved: [Site], present: [Site], positions: [Size?]) -> Set<Site> {
  var found = Set<Site>()
  for site in unclaimed(present, positions) { found.extend(halves(site)) }
  for at, position in positions {
    if position is none { found.extend(halves(saved[at])) }
  }

  found
}

// The sites of the present citations that no saved one was taken for.
pub fn unclaimed(present: [Site], positions: [Size?]) -> Set<Site> {
  var found = Set<Site>()
  for at, origin in pairing.origins(positions, present.size) {
    if origin is none { found.add(present[at]) }
  }

  found
}
