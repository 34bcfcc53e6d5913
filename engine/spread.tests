import random
import ../pricing
import ../tests/plain

type LineCount = Int where 0 <= it <= 2 * max_lines_to_rank

// Small weights make ties common, and large ones make products that a float can't hold.
test "each lane is spread as the plain version spreads it" (seed: u32, size: LineCount) {
  var rng = random.new(seed)
  ceilings = [1, 2, 3, 5, 100, 10_000, 1 << 32, pricing.cart_limit / max(size, 1)]
  weights = ceilings.map(ceiling => List.filled_by(size, _ => rng.below(ceiling)))

  // A tax can be ten times the amount that it's on.
  amounts = weights.map(lane => rng.below(lane.sum() * (if rng.chance(0.8) { 1 } else { 10 }) + 1))

  var shares = List.filled_by(size, line => row(k => F64(weights[k][line])))
  var losses = List.filled(size, zeros)
  spread(row(k => F64(amounts[k])), row(k => F64(weights[k].sum())), edit shares, edit losses)
  for k, amount in amounts {
    expect shares.map(share => share[k])
      == plain.spread(amount, weights[k]).map(cents => F64(cents))
  }
}

// The search for a cutoff has to start from the highest bit that a loss can have.
test "every line can lose as much as is possible, with a sum near a power of two" {
  whole = (1 << each(1, 2, 7)) + each(0, 1, 2)
  weights = List.filled(whole, 1) + List.filled(max_lines_to_rank, 0)
  var shares = weights.map(weight => row(_ => F64(weight))), losses = copy shares
  spread(row(_ => F64(whole - 1)), row(_ => F64(whole)), edit shares, edit losses)
  expect shares.map(share => share[0]) == plain.spread(whole - 1, weights).map(cents => F64(cents))
}
