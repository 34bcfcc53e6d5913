import random
import ../tests/plain
import ./rows { unreachable, width }
import ./sorting

type LineCount = Int where 0 <= it <= max_lines

// The first lanes have small weights, which make ties common, and the last come near the limit.
test "each group is spread as the plain version spreads it" (seed: u32, size: LineCount) {
  var rng = random.new(seed)
  largest = unreachable / max(size, 1)
  weights = List.filled_by(size, _ => words(k => u32(rng.below(min(2 << (2 * k), largest)))))
  groups = List.filled_by(size, _ => words(_ => u32(rng.below(max_groups + 1))))

  var amounts = [zeros; max_groups], wholes = [zeros; max_groups]
  var expected = List.filled(size, zeros)
  for k in 0..width {
    for group in 0..max_groups {
      own = List.filled_by(size, at => if groups[at][k] == group { Int(weights[at][k]) } else { 0 })

      // A tax can be ten times the amount that it's on.
      amount = rng.below(min(own.sum() * (if rng.chance(0.8) { 1 } else { 10 }) + 1, unreachable))
      amounts[group][k] = F32(amount)
      wholes[group][k] = F32(own.sum())
      for at, share in plain.spread(amount, own) { expected[at][k] += F32(share) }
    }
  }

  var shares = List.filled(size, Share {})
  var keys = List.filled(size + sorting.group_size, rows.zero_words)
  floats = weights.map(weight => row(k => F32(weight[k])))
  spread(amounts, wholes, floats, edit shares, edit keys, at => groups[at])
  expect shares.map(share => share.amount) == expected
}
