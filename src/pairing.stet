// Finds the items of one version of a list in the next. Where a diff would choose among equal
// items, this leaves them unpaired.

// A landmark is an item that each version has just once. A stretch lies between two of them, or an
// end of the list, and they're given by their positions in the earlier version.
pub data Stretch { from: Size?, to: Size? }

// For each item of `before` that's a landmark, its position in `after`.
pub fn landmarks<K: Key + Copy>(before: [K], after: [K]) -> List<Size?> {
  (earlier, later) = (sole_positions(before), sole_positions(after))
  List.filled_by(before.size, at => {
    if earlier.get(before[at]) == some(some(at)) { try later.get(before[at]) } else { none }
  })
}

// The position is none if the item is repeated.
fn sole_positions<K: Key + Copy>(items: [K]) -> Map<K, Size?> {
  var positions = Map<K, Size?>()
  for at, item in items {
    positions[item] = if positions.has(item) { none } else { at }
  }

  positions
}

// Turns where each item went into where each of `count` items came from.
pub fn origins(positions: [Size?], count: Size) -> List<Size?> {
  var found = List.filled<Size?>(count, none)
  for at, position in positions {
    if position is some(now) { found[now] = at }
  }

  found
}

// The stretch of each item, in each version. A landmark is a stretch by itself, wherever it goes.
pub fn stretches<K: Key + Copy>(before: [K], after: [K]) -> (List<Stretch>, List<Stretch>) {
  positions = landmarks(before, after)
  marks: List<Size?> = List.filled_by(before.size, at => positions[at].map(_ => Size(at)))
  (between(marks), between(origins(positions, after.size)))
}

fn between(marks: [Size?]) -> List<Stretch> {
  var found = List<Stretch>(), from: Size? = none, to: Size? = none
  for mark in marks {
    from = mark else from
    found.push(Stretch { from, to: none })
  }

  for at, mark in reverse marks {
    to = mark else to
    found[at].to = to
  }

  found
}
