// Carts that run into the limit on work. It's lowered here, and slow/too_hard.stet has the real
// one.

import ../pricing {
  Cart, CartError, InvalidCart, Line, MixBuyGet, MixForPrice, Promotion, Rules, percent,
}
import ./builders { one_of_each, promotion, receipt_alone, rules_with_limit }
import ./close_deals { deals }
import ./mixed_deals
import ./weekly_shops { classes, sales, voucher }

const empty = Cart { lines: [] }

test "a cart that's too hard has a subtotal, and fails its batch unless an earlier cart does" {
  rules = rules_with_limit(2_000_000, classes, deals(60) + sales)
  hard = one_of_each(60, _ => 100, at => at % 3)
  invalid = Cart { lines: [Line { unit_price: 100, tax_class: 3 }] }
  expect rules.price(hard) fails CartError.too_hard
  expect rules.subtotal(hard) == 6000
  expect rules.price_all([empty, hard, invalid]) fails InvalidCart {
    position: 1,
    reason: :too_hard,
  }

  expect rules.price_all([empty, invalid, hard]) fails InvalidCart {
    position: 1,
    reason: :unknown_tax_class(3),
  }

  // These are on different pages.
  far_apart = List.filled(1500, empty) + [hard] + List.filled(1500, empty) + [invalid]
  expect rules.price_all(far_apart) fails InvalidCart { position: 1500, reason: :too_hard }
}

// Each takes off a cent, as a voucher would, but weighing its sets takes several times as long.
test "a mix and match uses up more of the limit on work than a voucher that does the same" {
  vouchers = List.filled_by(13, at => Promotion { ..voucher, name: "p{at}", max_discount: 1 })
  mixes = vouchers.map(capped => Promotion {
    ..capped,
    discount: :mix_buy_get(MixBuyGet { buy: 1, get: 1, rate: 100 * percent }),
  })

  cart = one_of_each(20, at => 100 + at, _ => 0)
  var limit = 1000
  while receipt_alone(rules_with_limit(limit, classes, vouchers), cart) is none {
    limit += limit / 4
  }

  expect rules_with_limit(2 * limit, classes, mixes).price(cart) fails CartError.too_hard
  expect rules_with_limit(20 * limit, classes, mixes).price(cart)
    == Rules.new(classes, vouchers).price(cart)
}

test "a cart that's both hard and invalid is refused as invalid" {
  rules = rules_with_limit(0, classes, deals(60) + sales)
  cart = one_of_each(60, _ => 100, at => at % 4)
  expect rules.price(cart) fails CartError.unknown_tax_class(3)
}

// README.md offers this as a way out. The cart costs too much for the shortcut.
test "a cart that qualifies for twelve promotions is never too hard" {
  count = each(12, 13)
  rules = rules_with_limit(0, classes, List.filled_by(count, at => Promotion {
    ..voucher,
    name: "p{at}",
  }))

  cart = one_of_each(3, _ => 5_000_000, at => at)
  expect (receipt_alone(rules, cart) is not none) == (count == 12)
}

// The order of splits and the price of each job decide which carts are refused. These counts are
// just what the search takes today, so that neither can change by accident.
test "a cart takes the same work as it always has" {
  singles = one_of_each(14, at => 149 + 20 * at, at => at % 3)
  fours = Cart { lines: singles.lines.map(line => Line { ..line, quantity: 4 }) }
  fixed_price = promotion("set", :mix_for_price(MixForPrice { units: 1, price: 99 }))
  (promotions, cart, work) = each(
    (deals(14, first: 1, second: 2) + sales, singles, 62_254),
    (deals(9, first: 10, second: 30) + [fixed_price], fours, 727_068),
    (mixed_deals.store(:both), fours, 50_139),
  )

  expect rules_with_limit(work, classes, promotions).price(cart) succeeds
  expect rules_with_limit(work - 1, classes, promotions).price(cart) fails CartError.too_hard
}
