// Prices weekly shops against close deals, and compares each with every offer that's nearly as
// good.

import random
import ../pricing { work_limit }
import ../tests/builders { rules_with_limit }
import ../tests/close_deals
import ../tests/weekly_shops { classes, sales, weekly_shop }

const quick_limit = work_limit / 10  // That's well under a second.

data Mismatch { seed: Int }

fn main() {
  for (first, second) in [(5, 6), (10, 12)] {
    Console.print("weekly shops, with {first}% or {second}% off each group")
    deals = close_deals.deals(60, first, second)
    rules = rules_with_limit(quick_limit, classes, deals + copy sales)
    for seed in 0..40 {
      var rng = random.new(u32(seed))
      cart = weekly_shop(edit rng)
      if rules.price(cart) != close_deals.cheapest_nearby(deals, cart, reach: 11) {
        fail Mismatch { seed }
      }
    }
  }
}
