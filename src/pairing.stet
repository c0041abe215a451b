// Finds the items of one version of a list in the next. Where a diff would choose among equal
// items, this leaves them unpaired.

// A landmark is an item that each version has just once. A stretch lies between two of them, or an
// end of the list, and they're given by their positions in the earlier version.
pub data Stretch { from: Size? = none, to: Size? = none }

pub fn Stretch.is_landmark(self) -> Bool { @from is not none and @from == @to }

// For each item of `before` that's a landmark, its position in `after`.
pub fn landmarks<K: Key + Copy>(before: [K], after: [K]) -> List<Size?> {
  claim result.size == before.size
  claim every at in 0..before.size {
    if result[at] is some(now) {
      is_only_at(before, before[at], at) and is_only_at(after, before[at], now)
    }
  }

  (earlier, later) = (sole_positions(before), sole_positions(after))
  List.filled_by(before.size, at => {
    if earlier.get(before[at]) == some(some(at)) { try later.get(before[at]) } else { none }
  })
}

pub spec fn is_only_at<K: Exact>(items: [K], item: K, at: Int) -> Bool {
  0 <= at < items.size and every other in 0..items.size { (items[other] == item) == (other == at) }
}

// The position is none if the item is repeated.
fn sole_positions<K: Key + Copy>(items: [K]) -> Map<K, Size?> {
  claim every item: K {
    if result.get(item) is some(some(at)) { is_only_at(items, item, at) }
  }

  var positions = Map<K, Size?>()
  for at, item in items {
    positions[item] = if positions.has(item) { none } else { at }
  }

  positions
}

// Turns where each item went into where each of `count` items came from.
pub fn origins(positions: [Size?], count: Size) -> List<Size?> {
  claim result.size == count
  claim every now in 0..count {
    if result[now] is some(at) { at < positions.size and positions[at] == now }
  }

  var found = List.filled<Size?>(count, none)
  for at, position in positions {
    if position is some(now) { found[now] = at }
  }

  found
}

// The same for the earlier version, in which each item that's paired is its own origin.
pub fn own_origins(positions: [Size?]) -> List<Size?> {
  List.filled_by(positions.size, at => positions[at].map(_ => Size(at)))
}

// The stretch of each item, in each version. A landmark is a stretch by itself, wherever it goes.
pub fn stretches<K: Key + Copy>(before: [K], after: [K]) -> (List<Stretch>, List<Stretch>) {
  positions = landmarks(before, after)
  (between(own_origins(positions)), between(origins(positions, after.size)))
}

// `landmark_origins` has the origin of each item that's a landmark.
fn between(landmark_origins: [Size?]) -> List<Stretch> {
  var found = List<Stretch>(), from: Size? = none, to: Size? = none
  for origin in landmark_origins {
    from = origin else from
    found.push(Stretch { from })
  }

  for at, origin in reverse landmark_origins {
    to = origin else to
    found[at].to = to
  }

  found
}

// Pairs the landmarks, and the repeated items of each stretch that has the same ones in the same
// order. An item that only one version has makes no difference.
pub fn in_order<K: Key + Copy>(before: [K], after: [K]) -> List<Size?> {
  (earlier, later) = stretches(before, after)
  later_runs = runs(after, later, before)
  var positions = List.filled<Size?>(before.size, none)
  for stretch, run in runs(before, earlier, after) {
    later_run = later_runs.get(stretch) else continue
    if run.map(at => before[at]) != later_run.map(at => after[at]) { continue }
    for turn, at in run { positions[at] = later_run[turn] }
  }

  positions
}

// For each stretch, the positions of its items that the other version has too.
fn runs<K: Key + Copy>(items: [K], within: [Stretch], others: [K]) -> Map<Stretch, List<Size>> {
  known = Set.of(others)
  var found = Map<Stretch, List<Size>>()
  for at, item in items {
    if known.has(item) { found.get_or_insert(within[at], []).push(at) }
  }

  found
}
