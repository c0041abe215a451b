import ./fixtures { confirmed, passage }

const text = "“Ἐν” Jo. 10, 11, and\nJo.\n1:1–3, ibid.\n\nGen. 1:1"

test "a link has the citation's own bytes, and where they are" {
  rows = csv.rows(links_csv(confirmed(text)), ',')
  expect rows.size == 5 and rows[0] == link_columns
  expect rows[2].join("|") == "2|28|39|Jo.\n1:1–3|John 1:1-3|John|1|1|1|3"
  for row in rows[1..] {
    (some(start), some(end)) = (row[1].to_int(), row[2].to_int()) else panic("they're numbers")
    expect text[start..end] == row[3]
  }
}

test "the index is in the library's order" {
  expect reverse_index(confirmed(text)) == """
    Genesis
      1:1
        line 5: Gen. 1:1

    John
      1:1-3
        line 2: Jo. 1:1–3
        line 3: ibid
      10:11
        line 1: Jo. 10, 11

    """
}

test "only what's confirmed is exported" {
  var queue = confirmed("Jo. 1:1, ibid., Gen. 1:1, Gen. 1:2, Gen. 1:3")
  queue.decide(0, :confirm(:fixed(passage("Job 1:1"))))
  queue.decide(2, :reset)
  queue.decide(3, :dismiss)
  queue.decide(4, :mark_outside)
  expect links_csv(queue).lines()[1..] == ["1,0,7,Jo. 1:1,Job 1:1,Job,1,1,1,1"]
  expect reverse_index(queue) == "Job\n  1:1\n    line 1: Jo. 1:1\n"
}
