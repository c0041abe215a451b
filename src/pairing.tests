expect landmarks("abcdd".bytes, "dcbba".bytes) == [some(4), none, some(1), none, none]

test "a stretch is known by the landmarks at its ends, even if they've moved" {
  (before, after) = stretches("xaxbx".bytes, "bxaxn".bytes)
  expect before[2] == Stretch { from: 1, to: 3 } and after[1] == Stretch { from: 3, to: 1 }
  expect before[0] == Stretch { from: none, to: 1 } and after[4] == Stretch { from: 1, to: none }
  expect before[1] == after[2] and before[3] == after[0]
}

// Each item's new position, or a dash.
fn paired(before: Str, after: Str) -> Text {
  in_order(before.bytes, after.bytes)
    .map(at => if at is some(now) { "{now}" } else { "-" })
    .join("")
}

test paired {
  "xxaxx", "nxxaxnx" => "12346"
  "xaxb", "axb"      => "-012"
  "xxa", "xa"        => "--1"
  "xa", "xxa"        => "-2"
  "xyxy", "yxyx"     => "----"
  "axbx", "bxax"     => "2-0-"
}
