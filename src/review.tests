import ./fixtures { confirmed, passage, review_of, summary }

fn Review.change(edit self, at: Size, label: Str) { @decide(at, :confirm(:fixed(passage(label)))) }

test "proposals run along a chain, and follow a correction" {
  var queue = review_of("Jo. 1:1, ibid., the next verse, and Jo. 1:4")
  expect summary(queue) == "John 1:1?; John 1:1?; John 1:2?; John 1:4?"
  queue.change(0, "Joel 1:1")
  expect summary(queue) == "Joel 1:1; Joel 1:1?; Joel 1:2?; Joel 1:4?"
}

test "a correction reopens its chain, and nothing else" {
  var queue = confirmed("Gen. 1:1, Jo. 1:1, ibid., the next verse, Jo. 1:4, ibid.")
  queue.change(1, "Joel 1:1")
  expect summary(queue) == "Genesis 1:1; Joel 1:1; Joel 1:1!; Joel 1:2!; John 1:4; John 1:4"
  expect queue.entries[3].status == :reopened(passage("John 1:2"))
}

test "a dependent that resolves as before stays confirmed" {
  var queue = confirmed("Jo. 1:1, the next verse, verse 4, the next verse")
  queue.change(0, "John 1:2")
  expect summary(queue) == "John 1:2; John 1:3!; John 1:4; John 1:5"
}

test "a back reference that was set by hand depends on nothing" {
  var queue = confirmed("Jo. 1:1, ibid.")
  queue.change(1, "Genesis 1:1")
  queue.change(0, "Joel 1:1")
  expect summary(queue) == "Joel 1:1; Genesis 1:1"
}

test "a chain that runs off the texts is reopened with no target" {
  var queue = confirmed("Jo. 1:2, the next verse, ibid.")
  queue.change(0, "Job 1:2")
  expect summary(queue) == "Job 1:2; nothing!; nothing!"
}

test "back references pass over what isn't a citation, but not over an outside work" {
  var queue = confirmed("Gen. 1:1, Jo. 1:1, ibid.")
  queue.decide(1, :dismiss)
  expect summary(queue) == "Genesis 1:1; dismissed; Genesis 1:1!"
  queue.decide(2, :confirm(:previous))
  queue.decide(1, :mark_outside)
  expect summary(queue) == "Genesis 1:1; outside; nothing!"
}

test "a reference that returns from an aside depends on the main text" {
  var queue = confirmed("Jo. 1:1, Gen. 1:1, and then verse 4, “In him was life”")
  queue.change(1, "Jonah 1:1")
  expect summary(queue) == "John 1:1; Jonah 1:1; John 1:4"
  queue.change(0, "Joel 1:1")
  expect summary(queue) == "Joel 1:1; Jonah 1:1; Joel 1:4!"
}

test "a correction reaches the end of a long chain" {
  var queue = confirmed("Jo. 1:1" + ", ibid.".repeat(100))
  queue.change(0, "Joel 1:1")
  expect summary(queue) == "Joel 1:1" + "; Joel 1:1!".repeat(100)
}

test "context reaches eight citations ahead, not counting dismissed ones" {
  between = each(7, 8)
  var queue = review_of("Jo. 1:1, Ps. 23" + ", Gen. 1:1".repeat(between) + ", Jo. 1:2")
  queue.decide(1, :dismiss)
  queue.change(0, "Joel 1:1")
  expect summary(queue).ends_with(if between == 7 { "Joel 1:2?" } else { "John 1:2?" })
}

test "what doesn't exist can't be confirmed" {
  var queue = review_of("ibid.")
  basis = each(Basis.nothing, :previous, :earlier(0), :fixed(Passage { first: 0, last: 999 }))
  expect queue.decide(0, :confirm(basis)) fails NoSuchPassage {}
}
