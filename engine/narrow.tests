type Position = Int where 0 <= it < 3
type Number = Int where it >= 0

test "a table returns what it was last given" (steps: [(Position, Number, u32)]) {
  var narrow = NarrowTable<2>.zeros(3), expected = [[0, 0]; 3]
  for (at, first, second) in steps {
    expected[at] = [first, Int(second)]
    narrow.set(at, expected[at])
    for other in 0..3 { expect narrow.get(other) == expected[other] }
  }
}

test "a small number replaces a large one" {
  var narrow = NarrowTable<1>.zeros(1)
  for number in [(1 << 32) - 1, 1 << 32, Int.max_value(), 7] {
    narrow.set(0, [number])
    expect narrow.get(0) == [number]
  }
}
