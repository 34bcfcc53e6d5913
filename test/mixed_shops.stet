// Prices weekly shops against a mix and match on each of forty groups, within a small part of the
// limit on work.

import random
import ../pricing { Promotion, percent, work_limit }
import ../tests/builders { rules_with_limit }
import ../tests/mixed_deals { Kind }
import ../tests/plain
import ../tests/weekly_shops { classes, sales, weekly_shop }

const quick_limit = work_limit / 300  // That's about 10 ms.

data Mismatch { seed: Int }

fn check_sale_first(kind: Kind) {
  Console.print("5% off the cart, and then deals of the kind {kind}")
  rules = rules_with_limit(quick_limit, classes, mixed_deals.store(kind))
  for seed in 0..60 {
    var rng = random.new(u32(seed))
    cart = weekly_shop(edit rng)
    if rules.price(cart) != mixed_deals.cheapest_nearby(rules.promotions, cart, reach: 11) {
      fail Mismatch { seed }
    }
  }
}

// At these prices each promotion is worth far more than rounding could take back.
fn check_stacked_deals() {
  Console.print("10% off each group, and then a deal on it")
  deals = mixed_deals.deals(:buy_get)
  earlier = deals.map(deal => Promotion {
    ..deal,
    name: "before {deal.name}",
    discount: :percent_off(10 * percent),
  })

  rules = rules_with_limit(quick_limit, classes, earlier + deals + sales)
  all = List<Size>.filled_by(rules.promotions.size, at => at)
  for seed in 0..40 {
    var rng = random.new(u32(seed))
    var cart = weekly_shop(edit rng)
    for edit line in cart.lines { line.unit_price += 500 }

    var expected = plain.price_offer(classes, rules.promotions, cart, all)
    expected.offer.retain(saving => saving.amount > 0)
    if rules.price(cart) != expected { fail Mismatch { seed } }
  }
}

fn main() {
  for kind in Kind.all { check_sale_first(kind) }
  check_stacked_deals()
}
