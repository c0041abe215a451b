import ./fixtures { commentary_of, label_of, passage }

// `before` has the labels of the earlier citations, the nearest first.
fn candidates(text: Str, before: [Str]) -> List<Candidate> {
  recent = List.filled_by(before.size, at => {
    Cited { at, target: if before[at] == "nothing" { none } else { passage(before[at]) } }
  })

  rank(commentary_of(text), 0, recent)
}

fn ranked(text: Str, before: [Str] = []) -> Text {
  candidates(text, before).map(candidate => label_of(candidate.target)).join("; ")
}

test "with nothing to go on, the list's order holds" {
  expect ranked("Jo. 1:1") == "John 1:1; Joel 1:1; Jonah 1:1; Job 1:1"
}

test "only passages that exist are offered" {
  expect ranked("Jo. 1:17") == "Jonah 1:17"
  expect ranked(each("Jo. 9:9", "Ecclus. 1:1", "ibid.")) == ""
}

test "the nearest book in the context comes first, and its chapter counts too" {
  expect ranked("Jo. 1:3", ["Jonah 1:1", "Joel 1:1"]) == "Jonah 1:3; Joel 1:3; John 1:3"
  expect ranked("Jo. 1:3", ["Jonah 2:1", "Joel 1:1"]) == "Joel 1:3; Jonah 1:3; John 1:3"
}

test "quoted words outweigh context" {
  expect ranked("“Tell your children” (Jo. 1:3)", ["John 1:1"]) == "Joel 1:3; John 1:3; Jonah 1:3"
}

test "quoted words find a psalm that's numbered another way" {
  expect ranked("“The Lord is my shepherd” (Ps. 22:1)", ["Psalms 22:2"])
    == "Psalms 23:1; Psalms 22:1"
}

test "a parallel passage doesn't displace the one that's named" {
  expect ranked("“In the beginning” (Gen. 1:1)", ["John 1:1"]) == "Genesis 1:1; John 1:1; John 1:2"
}

test "a back reference follows the previous citation, unless its quotation says otherwise" {
  before = ["Genesis 1:1", "John 1:1", "John 1:2"]
  expect ranked("verse 4", before) == "Genesis 1:4; John 1:4"
  expect proposal(candidates("verse 4", before)) == :previous
  expect proposal(candidates("verse 4, “In him was life”", before)) == :earlier(1)
}

test "ibid. after a work that the library lacks has no proposal" {
  expect ranked("ibid.", ["nothing", "John 1:1"]) == "John 1:1"
  expect proposal(candidates("ibid.", ["nothing", "John 1:1"])) == :nothing
}
