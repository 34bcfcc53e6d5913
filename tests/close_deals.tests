import pricing { Receipt, Rules, Totals }
import random
import ./builders { one_of_each }
import ./plain
import ./weekly_shops { weekly_shop }

fn store_with_sales() -> Rules { Rules.new(classes, deals(40) + sales) }

// The offer has the second deal of every group after the first, and any sales.
fn expected(rules: Rules, cart: Cart, first_deal: Size) -> Receipt {
  later = List<Size>.filled_by(rules.promotions.size, at => at)[2..]
  offer = [first_deal] + later.filter(at => at % 2 == 1 or at >= 80)
  plain.price_offer(classes, rules.promotions, cart, offer)
}

test "forty deals are each a cent better than their rivals" {
  rules = Rules.new(classes, deals(40))
  cart = one_of_each(40, _ => 100, _ => 2)
  receipt = rules.price(cart)
  expect receipt == expected(rules, cart, first_deal: 1)
  expect receipt.totals == Totals { subtotal: 4000, discount: 240, tax: 334, total: 4094 }
}

test "forty close deals are followed by two sales" {
  rules = store_with_sales()
  receipt = rules.price(untaxed_cart())
  expect receipt == expected(rules, untaxed_cart(), first_deal: 1)
  expect receipt.totals == Totals { subtotal: 8000, discount: 1732, tax: 0, total: 6268 }
}

test "of forty smaller deals that a sale's rounding makes a tie, the first is taken" {
  rules = store_with_sales()
  receipt = rules.price(tied_cart())
  expect receipt == expected(rules, tied_cart(), first_deal: 0)
  expect receipt.totals == Totals { subtotal: 4004, discount: 1116, tax: 0, total: 2888 }
}

test "one smaller deal in forty saves a cent of tax" {
  rules = store_with_sales()
  cart = one_of_each(40, at => 49 + 20 * at, at => at % 3)
  receipt = rules.price(cart)
  expect receipt == expected(rules, cart, first_deal: 0)
  expect receipt.totals == Totals { subtotal: 17_560, discount: 3206, tax: 651, total: 15_005 }
  expect expected(rules, cart, first_deal: 1).totals.total == 15_006
}

// test/close_shops.stet looks further from the largest deals than there's time for here.
test "close deals don't hold up a weekly shop, and no offer nearby beats its own" (seed: u32) {
  var rng = random.new(seed)
  (first, second) = [(5, 6), (6, 5), (10, 12)][rng.below(3)]
  rivals = deals(60, first, second)
  cart = weekly_shop(edit rng)
  receipt = Rules.new(classes, rivals + sales).price(cart)
  nearby = cheapest_nearby(rivals, cart, reach: 2)

  offer = receipt.offer.map(saving => saving.promotion)
  expect receipt == plain.price_offer(classes, rivals + sales, cart, offer)
  expect (receipt.totals.total, offer)
    <= (nearby.totals.total, nearby.offer.map(saving => saving.promotion))
}

// With one class only the lines' sum matters, so no offer is cheaper than the largest deals.
test "close deals don't hold up a cart with one tax class, however many of them tie" (seed: u32) {
  var rng = random.new(seed)
  rules = Rules.new(classes, deals(60) + sales)
  class = rng.below(classes.size)
  least_price = 50 + rng.below(100)
  spread = 1 + rng.below(50)
  cart = one_of_each(30 + rng.below(31), _ => least_price + rng.below(spread), _ => class)

  largest = List<Size>.filled_by(cart.lines.size, group => 2 * group + 1) + [120, 121]
  expect rules.price(cart).totals.total
    == plain.price_offer(classes, rules.promotions, cart, largest).totals.total
}

// At these prices 5% and 6% both round to three cents.
test "deals that round to the same don't hold up a cart, and the earlier ones are taken" {
  rules = Rules.new(classes, deals(40) + sales)
  cart = one_of_each(40, at => 50 + at % 9, at => at % 3)
  earlier_only = rules.promotions.map(deal => if deal.discount == :percent_off(6 * percent) {
    Promotion { ..deal, line_tags: 0 }
  } else {
    deal
  })

  expect rules.price(cart) == Rules.new(classes, earlier_only).price(cart)
}
