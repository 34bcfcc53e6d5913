// Carts that run into the limit on work. It's lowered here, and slow/too_hard.stet has the real
// one.

import random
import ../pricing { Cart, CartError, InvalidCart, Line, Promotion, Receipt, Rules }
import ./close_deals { classes, deals, one_of_each, sales }

const empty = Cart { lines: [] }

fn rules_with_limit(max_work: Int, take promotions: List<Promotion>) -> Rules {
  var rules = Rules.new(classes, promotions)
  rules.max_work = max_work
  rules
}

test "a cart that's too hard has a subtotal, and fails its batch unless an earlier cart does" {
  rules = rules_with_limit(2_000_000, deals(60) + sales)
  hard = one_of_each(60, _ => 100, at => at % 3)
  invalid = Cart { lines: [Line { unit_price: 100, tax_class: 3 }] }
  expect rules.price(hard) fails CartError.too_hard
  expect rules.subtotal(hard) == 6000
  expect rules.price_all([empty, hard, invalid]) fails InvalidCart {
    position: 1,
    reason: :too_hard,
  }

  expect rules.price_all([empty, invalid, hard]) fails InvalidCart {
    position: 1,
    reason: :unknown_tax_class(3),
  }

  // These are on different pages.
  far_apart = List.filled(1500, empty) + [hard] + List.filled(1500, empty) + [invalid]
  expect rules.price_all(far_apart) fails InvalidCart { position: 1500, reason: :too_hard }
}

test "a cart that's both hard and invalid is refused as invalid" {
  rules = rules_with_limit(0, deals(60) + sales)
  cart = one_of_each(60, _ => 100, at => at % 4)
  expect rules.price(cart) fails CartError.unknown_tax_class(3)
}

fn receipt_alone(rules: Rules, cart: Cart) -> Receipt? {
  rules.price(cart) catch _ { none }
}

// The limit is about what one of these carts needs, so it lets some through and not others.
test "each cart of a batch has the whole limit to itself" (seed: u32) {
  var rng = random.new(seed)
  rules = rules_with_limit(rng.below(1_000_000), deals(60) + sales)
  carts =
    List.filled_by(6, _ => Cart { lines: close_deals.weekly_shop(edit rng).lines[..rng.below(21)] })
  if carts.find_where(cart => receipt_alone(rules, cart) is none) is some(position) {
    expect rules.price_all(carts) fails InvalidCart { position, reason: :too_hard }
  }

  priced = carts.filter(cart => receipt_alone(rules, cart) is not none)
  receipts = rules.price_all(priced + priced.reversed())
  for at, cart in priced + priced.reversed() { expect receipts.receipt(at) == rules.price(cart) }
}
