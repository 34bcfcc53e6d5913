// Prices weekly shops against close deals, and compares each with every offer that's nearly as
// good.

import random
import ../pricing { Rules, work_limit }
import ../tests/close_deals { classes, sales }

data Mismatch { seed: Int }

fn main() {
  for (first, second) in [(5, 6), (10, 12)] {
    Console.print("weekly shops, with {first}% or {second}% off each group")
    deals = close_deals.deals(60, first, second)
    var rules = Rules.new(copy classes, deals + copy sales)
    rules.max_work = work_limit / 10  // That's well under a second.
    for seed in 0..40 {
      var rng = random.new(u32(seed))
      cart = close_deals.weekly_shop(edit rng)
      if rules.price(cart) != close_deals.cheapest_nearby(deals, cart, reach: 11) {
        fail Mismatch { seed }
      }
    }
  }
}
