// Carts with a great many offers that have to be priced, and not refused as too hard.

import random
import ../pricing {
  Cart, Discount, Line, MixForPrice, MultiBuy, Promotion, Saving, Totals, percent, work_limit,
}
import ./builders { added, rival_deals, rules_with_limit }
import ./plain

const quick_limit = work_limit / 20  // That's well under a second.

const two_for_one = Discount.buy_get(MultiBuy { buy: 1, free: 1 })

fn cart_of(groups: Size, untaxed: Size, taxed: Size) -> Cart {
  var lines: List<Line> = [Line { unit_price: 300, tax_class: untaxed }]
  for group in 0..groups {
    lines.push(Line { quantity: 2, unit_price: 500, tax_class: taxed, tags: u64(1) << group })
    lines.push(Line { quantity: 1, unit_price: 2000, tax_class: taxed, tags: u64(1) << group })
  }

  Cart { lines }
}

test "a cart in a store's last tax classes is priced alone, and in any batch" {
  classes = [50_000, 60_000, 70_000, 80_000, 0, 88_750].map(added)
  rules = rules_with_limit(quick_limit, classes, rival_deals(22, two_for_one, :amount_off(504)))
  cart = cart_of(22, untaxed: 4, taxed: 5)
  receipt = rules.price(cart)
  expect receipt.offer == List.filled_by(22, at => Saving { promotion: 2 * at + 1, amount: 504 })
  expect receipt.totals.tax == 4873 and receipt.totals.total == 60_085

  for copies in [1, 15, 16, 17] {
    receipts = rules.price_all(List.filled(copies, cart))
    for at in 0..copies { expect receipts.receipt(at) == receipt }
  }

  neighbor = Cart { lines: List.filled(45, Line { unit_price: 100, tax_class: 5 }) }
  expect rules.price_all([cart] + List.filled(15, neighbor)).receipt(0) == receipt
}

test "a cart is priced alike beside a promotion that it doesn't qualify for" {
  sale = Promotion { name: "sale", discount: :percent_off(5 * percent), combines: :with_any }
  garden = Promotion { ..sale, name: "garden", line_tags: u64(1) << 63 }
  coupon = Promotion { ..sale, name: "coupon", line_tags: 3, cart_tags: 1 }
  own = rival_deals(24, two_for_one, :amount_off(520)) + [sale]
  promotions = each(own, own + [garden], [coupon] + own)
  rules = rules_with_limit(quick_limit, [added(0), added(88_750)], promotions)
  expect rules.price(cart_of(24, untaxed: 0, taxed: 1)).totals
    == Totals { subtotal: 72_300, discount: 15_471, tax: 5018, total: 61_847 }
}

// Each line has a deal of its own, and then everything has a fixed price.
fn deals_then_price(deals: [Discount], set: MixForPrice) -> List<Promotion> {
  own = List.filled_by(deals.size, at => Promotion {
    name: "deal {at}",
    discount: deals[at],
    combines: :with_any,
    line_tags: u64(1) << at,
  })

  own + [Promotion { name: "everything", discount: :mix_for_price(set), combines: :with_any }]
}

test "everything at 0.99 follows each item's own 20% off" {
  (size, discount, tax, total) = each((21, 12_600, 78, 2157), (30, 20_700, 119, 3089))
  lines = List.filled_by(size, at => Line {
    unit_price: 499 + 20 * at,
    tax_class: at % 2,
    tags: u64(1) << at,
  })

  deals = List.filled(size, Discount.percent_off(20 * percent))
  promotions = deals_then_price(deals, MixForPrice { units: 1, price: 99 })
  rules = rules_with_limit(quick_limit, [added(0), added(88_750)], promotions)
  receipt = rules.price(Cart { lines })
  expect receipt.offer.map(saving => saving.promotion)
    == [0] + List.filled_by(size / 2, at => 2 * at + 1) + [size]
  expect receipt.totals == Totals { subtotal: discount + 99 * size, discount, tax, total }
}

// The sets cost the same with any of the deals, which only move that cost between the lines.
test "deals before a fixed price don't hold up a cart, and no offer nearby beats its own" (
  seed: u32,
) {
  var rng = random.new(seed)
  size = 18
  units = 1 + rng.below(3)
  deals = List.filled_by(size, _ => if rng.chance(0.5) {
    Discount.percent_off((20 + rng.below(30)) * percent)
  } else {
    Discount.amount_off(100 + rng.below(100))
  })

  set = MixForPrice { units, price: units * (99 + rng.below(100)) }
  classes = [added(0), added(88_750 + rng.below(10 * percent))]
  cart = Cart {
    lines: List.filled_by(size, at => Line {
      unit_price: 499 + rng.below(500),
      tax_class: rng.below(2),
      tags: u64(1) << at,
    }),
  }

  // With hardly any untaxed lines, a deal moves well under a cent of tax, and most offers nearly
  // tie.
  limit = if cart.lines.count(line => line.tax_class == 0) <= 3 { work_limit } else { quick_limit }
  rules = rules_with_limit(limit, classes, deals_then_price(deals, set))
  receipt = rules.price(cart)
  offer = receipt.offer.map(saving => saving.promotion)
  expect receipt == plain.price_offer(rules.tax_classes, rules.promotions, cart, offer)
  for changed in 0..size {
    nearby = if offer.has(changed) {
      offer.filter(at => at != changed)
    } else {
      (offer + [changed]).sorted()
    }

    total = plain.price_offer(rules.tax_classes, rules.promotions, cart, nearby).totals.total
    expect (receipt.totals.total, offer) < (total, nearby)
  }
}
