fn expect_kept(rows: [[Int; 2]]) {
  var narrow = NarrowTable<2>.with_room(1)
  for count, added in rows {
    narrow.push(added)
    for at in 0..=count { expect [narrow.get(at, 0), narrow.get(at, 1)] == rows[at] }
  }
}

test "a table returns what it was given" (rows: [[Int; 2]]) { expect_kept(rows) }

test "small numbers can come before and after a large one" {
  expect_kept([[1, (1 << 32) - 1], [2, each(1 << 32, Int.max_value())], [3, 7]])
}
