import random
import ../pricing { Discount, Line, MultiBuy, Promotion, TaxClass, percent }
import ../tests/builders { added, one_of_each, promotion, rival_deals, rules_with_limit }
import ../tests/plain
import ../tests/shops { Scale, Shop }

fn split_offer(rules: Rules, cart: Cart) -> List<Size>? {
  best_offer(rules, cart, rules.conditions.met_by(cart))
}

// These carts have few enough offers for the plain version, so the package wouldn't split them.
fn expect_same_as_plain(shop: Shop) {
  rules = Rules.new(shop.classes, shop.promotions)
  for cart in shop.carts {
    expect split_offer(rules, cart)
      == plain.price(shop.classes, shop.promotions, cart).offer.map(saving => saving.promotion)
  }
}

test "splitting finds the plain version's offer" (seed: u32, scale: Scale) {
  var shop = shops.shop(seed, scale, carts: 3, max_lines: 4, max_promotions: 9)
  for edit promotion in shop.promotions {
    promotion = Promotion { ..promotion, cart_tags: 0, min_spend: 0, min_units: 0 }
  }

  expect_same_as_plain(shop)
}

test "splitting finds the plain version's offer among rival deals" (seed: u32, scale: Scale) {
  expect_same_as_plain(shops.regular_shop(seed, scale, carts: 3, max_lines: 6))
}

test "splitting finds the plain version's offer where leftover cents decide it" (seed: u32) {
  expect_same_as_plain(shops.close_shop(seed, carts: 10, max_lines: 6))
}

test "splitting finds the plain version's offer among stacks of mix and match" (
  seed: u32,
  scale: Scale,
) {
  expect_same_as_plain(shops.mixed_shop(seed, scale, carts: 3, max_lines: 4, count: 7))
}

test "splitting finds the plain version's offer where deals come before a fixed price" (
  seed: u32,
  scale: Scale,
) {
  expect_same_as_plain(shops.fixed_price_shop(seed, scale, carts: 3, max_lines: 5))
}

test "a cart that's short of work gets no offer, and never a dearer one" (seed: u32) {
  shop = shops.close_shop(seed, carts: 1, max_lines: 6)
  cart = shop.carts[0]
  var rules = rules_with_limit(0, shop.classes, shop.promotions)
  expect split_offer(rules, cart) is none
  while split_offer(rules, cart) is none { rules.max_work += 100 + rules.max_work / 10 }
  expect split_offer(rules, cart)
    == plain.price(shop.classes, shop.promotions, cart).offer.map(saving => saving.promotion)
}

test "a tie between shortlists goes to the first offer in dictionary order" (seed: u32) {
  var shop = shops.shop(seed, :pennies, carts: 3, max_lines: 3, max_promotions: 9)
  for at, edit promotion in shop.promotions {
    promotion = Promotion {
      name: promotion.name,
      discount: :amount_off(1 + (Int(seed) >> (2 * at)) % 4),
      combines: promotion.combines,
    }
  }

  expect_same_as_plain(shop)
}

// Deals on different lines can be applied out of the rules' order. The last one often makes a tie.
test "a tie goes to the first offer, whichever of its deals were applied first" (seed: u32) {
  var rng = random.new(seed)
  deals = List.filled_by(7, at => Promotion {
    name: "p{at}",
    discount: :amount_off(1 + rng.below(20)),
    combines: :except(List.filled_by(at, other => "p{other}").filter(_ => rng.chance(0.3))),
    line_tags: u64(1) << rng.below(4),
  })

  sale = Promotion { name: "sale", discount: :percent_off(90 * percent), combines: :with_any }
  carts = List.filled_by(5, _ => Cart {
    lines: List.filled_by(4, at => Line {
      unit_price: 20 + rng.below(30),
      tax_class: 0,
      tags: u64(1) << at,
    }),
  })

  untaxed = TaxClass { rate: 0, is_included: false }
  expect_same_as_plain(Shop { classes: [untaxed], promotions: deals + [sale], carts })
}

test "a rival that takes as much off is kept, if it takes that from other lines" {
  rules = Rules.new(
    [TaxClass { rate: 0, is_included: false }, TaxClass { rate: 10 * percent, is_included: false }],
    [
      Promotion { name: "a", discount: :amount_off(1100), combines: :with_none },
      Promotion { name: "b", discount: :amount_off_each(100), combines: :with_none },
    ],
  )

  cart = Cart {
    lines: [
      Line { unit_price: 20_000, tax_class: 0 },
      Line { quantity: 10, unit_price: 200, tax_class: 1 },
    ],
  }

  expect split_offer(rules, cart) == [1]
}

test "a promotion that's like an earlier one is kept wherever it could do better" (
  seed: u32,
  scale: Scale,
) {
  var rng = random.new(seed)
  var shop = shops.shop(seed, scale, carts: 3, max_lines: 4, max_promotions: 7)
  for at in 1..shop.promotions.size {
    earlier = shop.promotions[rng.below(at)]
    edit later = shop.promotions[at]
    if rng.chance(0.3) { continue }
    later = Promotion {
      name: later.name,
      discount: earlier.discount,
      combines: :except([earlier.name]),
      line_tags: if rng.chance(0.2) { later.line_tags } else { earlier.line_tags },
      max_discount: if rng.chance(0.2) { later.max_discount } else { earlier.max_discount },
    }
  }

  expect_same_as_plain(shop)
}

// Each of thirty products has two deals that exclude each other, and then there's a sale. The
// second deal is capped at 99 cents, so neither is left out as a repeat of the other.
fn offer_with_pairs(deal: Discount, sale: Discount) -> List<Size>? {
  var pairs = rival_deals(30, deal, deal)
  for at, edit rival in pairs {
    rival.max_discount = if at % 2 == 0 { 1000 } else { 99 }
  }

  rules = Rules.new([added(10 * percent)], pairs + [promotion("sale", sale)])
  split_offer(rules, one_of_each(30, _ => 999, _ => 0))
}

test "deals that take nothing off aren't split on" {
  two_for_one = Discount.buy_get(MultiBuy { buy: 1, free: 1 })
  expect offer_with_pairs(two_for_one, :percent_off(10 * percent)) == [60]
}

test "the first of a billion offers that make a cart free is found" {
  expect offer_with_pairs(:amount_off(100), :amount_off(50_000)) == List.filled_by(31, at => 2 * at)
}
