// Puts carts that are alike next to each other, since a block takes as long as its hardest cart.

import ../pricing { Cart }

// Returns these positions in the order that their carts should be tried.
//
// Carts with none of `perk_tags` come first, since their blocks can skip some promotions. They go
// from short to long, and the rest from long to short, so that neighbors are about the same size.
pub fn arrange(carts: [Cart], positions: [Size], perk_tags: u64) -> List<Size> {
  var longest = 0
  for at in positions { longest = max(longest, carts[at].lines.size) }
  last_bin = 2 * longest + 1

  var starts = List.filled(last_bin + 2, 0)
  for at in positions { starts[bin_of(carts[at], perk_tags, last_bin) + 1] += 1 }
  for bin in 1..starts.size { starts[bin] += starts[bin - 1] }

  var order = List<Size>.filled(positions.size, 0)
  for at in positions {
    bin = bin_of(carts[at], perk_tags, last_bin)
    order[starts[bin]] = at
    starts[bin] += 1
  }

  order
}

// This has no branch, since there's no foreseeing which carts have perks.
inline fn bin_of(cart: Cart, perk_tags: u64, last_bin: Int) -> Int {
  size = cart.lines.size
  size + Int((cart.tags & perk_tags) != 0) * (last_bin - 2 * size)
}
