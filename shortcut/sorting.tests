import random

test "each lane is sorted, whatever the number of rows" {
  size = each(0..=max_rows)
  var rng = random.new(u64(size))
  keys = List.filled_by(size, _ => words(k => u32(rng.below(4 << (2 * k)))))

  var sorted = copy keys, pairs = keys.map(key => Pair { key, value: words(k => ~key[k]) })
  sorted.grow_by(group_size, [0; width])
  pairs.grow_by(group_size, Pair { key: [0; width], value: [0; width] })
  sort(edit sorted, size)
  sort_pairs(edit pairs, size)

  for k in 0..width {
    expect sorted[..size].map(key => key[k]) == keys.map(key => key[k]).sorted()
  }

  expect pairs[..size] == sorted[..size].map(key => Pair { key, value: words(k => ~key[k]) })
}
