import ./fixtures { label_of, passage, sample_library }

fn percent(quoted: Str, label: Str) -> Int {
  words = Concordance.new(sample_library())
  words.percent(words.quotation(quoted), passage(label))
}

fn search(quoted: Str) -> Text {
  words = Concordance.new(sample_library())
  words.search(words.quotation(quoted)).map(found => label_of(found)).join("; ")
}

expect percent("the Lord is my Shepherd!", "Psalms 23:1") == 100
expect percent("my shepherd, green pastures", "Psalms 23:1-2") == 100
expect percent("green pastures", "Psalms 23:1") == 0
expect percent("…", "Psalms 23:1") == 0

test "a rare word counts for more than a common one" {
  expect percent("the locust", "Psalms 23:1") < 25
}

expect search("the light shines in the darkness, and the darkness comprehended it not")
  == "John 1:5"

expect search("in the beginning") == "Genesis 1:1; John 1:1; John 1:2"
expect search("my shepherd") == ""

test "a search finds what trying every verse would" (verse: u8, start: u8, count: u8) {
  sample = sample_library()
  words = Concordance.new(sample)
  source = sample.verses[verse % sample.verses.size].text.words().list()
  quotation = words.quotation(
    source[start % source.size..].first_items(count % 8).join(" ") + " the light was"
  )
  var every_verse = List.filled_by(sample.verses.size, at => Passage { first: at, last: at })
  every_verse.retain(found => words.percent(quotation, found) >= 70)
  every_verse.sort_by(found => -words.percent(quotation, found))
  expect words.search(quotation) == every_verse.first_items(3)
}
