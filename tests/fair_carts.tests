// Carts with a great many offers that have to be priced, and not refused as too hard.

import random
import ../pricing { Cart, Discount, Line, MixForPrice, Promotion, Totals, percent, work_limit }
import ./builders { added, rules_with_limit }
import ./plain

const quick_limit = work_limit / 20  // That's well under a second.

// Each line has a deal of its own, and then everything has a fixed price.
fn deals_then_price(deals: [Discount], set: MixForPrice) -> List<Promotion> {
  own = List.filled_by(deals.size, at => Promotion {
    name: "deal {at}",
    discount: deals[at],
    combines: :with_any,
    line_tags: u64(1) << at,
  })

  own + [Promotion { name: "everything", discount: :mix_for_price(set), combines: :with_any }]
}

test "everything at 0.99 follows each item's own 20% off" {
  (size, discount, tax, total) = each((21, 12_600, 78, 2157), (30, 20_700, 119, 3089))
  lines = List.filled_by(size, at => Line {
    unit_price: 499 + 20 * at,
    tax_class: at % 2,
    tags: u64(1) << at,
  })

  deals = List.filled(size, Discount.percent_off(20 * percent))
  promotions = deals_then_price(deals, MixForPrice { units: 1, price: 99 })
  rules = rules_with_limit(quick_limit, [added(0), added(88_750)], promotions)
  receipt = rules.price(Cart { lines })
  expect receipt.offer.map(saving => saving.promotion)
    == [0] + List.filled_by(size / 2, at => 2 * at + 1) + [size]
  expect receipt.totals == Totals { subtotal: discount + 99 * size, discount, tax, total }
}

// The sets cost the same with any of the deals, which only move that cost between the lines.
test "deals before a fixed price don't hold up a cart, and no offer nearby beats its own" (
  seed: u32,
) {
  var rng = random.new(seed)
  size = 18
  units = 1 + rng.below(3)
  deals = List.filled_by(size, _ => if rng.chance(0.5) {
    Discount.percent_off((20 + rng.below(30)) * percent)
  } else {
    Discount.amount_off(100 + rng.below(100))
  })

  set = MixForPrice { units, price: units * (99 + rng.below(100)) }
  classes = [added(0), added(88_750 + rng.below(10 * percent))]
  cart = Cart {
    lines: List.filled_by(size, at => Line {
      unit_price: 499 + rng.below(500),
      tax_class: rng.below(2),
      tags: u64(1) << at,
    }),
  }

  // With hardly any untaxed lines, a deal moves well under a cent of tax, and most offers nearly
  // tie.
  limit = if cart.lines.count(line => line.tax_class == 0) <= 3 { work_limit } else { quick_limit }
  rules = rules_with_limit(limit, classes, deals_then_price(deals, set))
  receipt = rules.price(cart)
  offer = receipt.offer.map(saving => saving.promotion)
  expect receipt == plain.price_offer(rules.tax_classes, rules.promotions, cart, offer)
  for changed in 0..size {
    nearby = if offer.has(changed) {
      offer.filter(at => at != changed)
    } else {
      (offer + [changed]).sorted()
    }

    total = plain.price_offer(rules.tax_classes, rules.promotions, cart, nearby).totals.total
    expect (receipt.totals.total, offer) < (total, nearby)
  }
}
