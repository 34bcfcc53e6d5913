// Carts that run into the limit on work. It's lowered here, and slow/too_hard.stet has the real
// one.

import random
import ../pricing {
  Cart, CartError, InvalidCart, Line, MixBuyGet, Promotion, Receipt, Rules, percent,
}
import ../shortcut/layout { max_rivals }
import ./builders { one_of_each, receipt_alone, rules_with_limit }
import ./close_deals { deals }
import ./shops { Shop }
import ./weekly_shops { classes, sale, sales, voucher, weekly_shop }

const empty = Cart { lines: [] }

test "a cart that's too hard has a subtotal, and fails its batch unless an earlier cart does" {
  rules = rules_with_limit(2_000_000, classes, deals(60) + sales)
  hard = one_of_each(60, _ => 100, at => at % 3)
  invalid = Cart { lines: [Line { unit_price: 100, tax_class: 3 }] }
  expect rules.price(hard) fails CartError.too_hard
  expect rules.subtotal(hard) == 6000
  expect rules.price_all([empty, hard, invalid]) fails InvalidCart {
    position: 1,
    reason: :too_hard,
  }

  expect rules.price_all([empty, invalid, hard]) fails InvalidCart {
    position: 1,
    reason: :unknown_tax_class(3),
  }

  // These are on different pages.
  far_apart = List.filled(1500, empty) + [hard] + List.filled(1500, empty) + [invalid]
  expect rules.price_all(far_apart) fails InvalidCart { position: 1500, reason: :too_hard }
}

// Each takes off a cent, as a voucher would, but weighing its sets takes several times as long.
test "a mix and match uses up more of the limit on work than a voucher that does the same" {
  vouchers = List.filled_by(13, at => Promotion { ..voucher, name: "p{at}", max_discount: 1 })
  mixes = vouchers.map(capped => Promotion {
    ..capped,
    discount: :mix_buy_get(MixBuyGet { buy: 1, get: 1, rate: 100 * percent }),
  })

  cart = one_of_each(20, at => 100 + at, _ => 0)
  var limit = 1000
  while receipt_alone(rules_with_limit(limit, classes, vouchers), cart) is none {
    limit += limit / 4
  }

  expect rules_with_limit(2 * limit, classes, mixes).price(cart) fails CartError.too_hard
  expect rules_with_limit(20 * limit, classes, mixes).price(cart)
    == Rules.new(classes, vouchers).price(cart)
}

test "a cart that's both hard and invalid is refused as invalid" {
  rules = rules_with_limit(0, classes, deals(60) + sales)
  cart = one_of_each(60, _ => 100, at => at % 4)
  expect rules.price(cart) fails CartError.unknown_tax_class(3)
}

// The limit is about what one of these carts needs, so it lets some through and not others.
test "each cart of a batch has the whole limit to itself" (seed: u32) {
  var rng = random.new(seed)
  rules = rules_with_limit(rng.below(1_000_000), classes, deals(60) + sales)
  carts = List.filled_by(6, _ => Cart { lines: weekly_shop(edit rng).lines[..rng.below(21)] })
  if carts.find_where(cart => receipt_alone(rules, cart) is none) is some(position) {
    expect rules.price_all(carts) fails InvalidCart { position, reason: :too_hard }
  }

  priced = carts.filter(cart => receipt_alone(rules, cart) is not none)
  receipts = rules.price_all(priced + priced.reversed())
  for at, cart in priced + priced.reversed() { expect receipts.receipt(at) == rules.price(cart) }
}

// With no work to spend, a cart is priced just if the shortcut takes it. Sixteen copies fill a
// block.
test "a cart gets the same receipt or refusal whatever else is in its batch" (seed: u32) {
  (carts, copies) = each((1, 16), (2, 8), (3, 1))
  shop = shops.crowded_shop(seed, carts)
  rules = rules_with_limit(0, shop.classes, shop.promotions)
  batch = shop.carts.flat_map(cart => List.filled(copies, cart))
  alone = shop.carts.flat_map(cart => List.filled(copies, receipt_alone(rules, cart)))
  if alone.find_where(receipt => receipt is none) is some(position) {
    expect rules.price_all(batch) fails InvalidCart { position, reason: :too_hard }
  } else {
    receipts = rules.price_all(batch)
    for at, receipt in alone { expect receipts.receipt(at) == receipt }
  }
}

// Returns a cart's receipt with each promotion's name in place of its position, or none if it's
// too hard.
fn named_receipt(shop: Shop, max_work: Int) -> (List<Text>, Receipt)? {
  rules = rules_with_limit(max_work, shop.classes, shop.promotions)
  receipt = try receipt_alone(rules, shop.carts[0])
  savings = receipt.offer.map(saving => "{shop.promotions[saving.promotion].name}: {saving.amount}")
  (savings, Receipt { ..receipt, offer: [] })
}

test "promotions that a cart doesn't qualify for change neither its receipt nor its refusal" (
  seed: u32,
) {
  var rng = random.new(seed), shop = shops.crowded_shop(seed, carts: 1)
  max_work = each(0, rng.below(200_000))
  expected = named_receipt(shop, max_work)
  for number in 0..4 {
    idle = shops.idle_promotion(edit rng, "idle {number}", shop.promotions)
    shop.promotions.insert(rng.below(shop.promotions.size + 1), idle)
    expect named_receipt(shop, max_work) == expected
  }
}

// These take up all of the shortcut's room for rivals, for stacks of sales, or for promotions.
test "that holds however many of them come first" {
  (line_tags, count) = each((u64.of(1), max_rivals), (none, 8), (u64.of(0), 1024))
  own = deals(13, first: 5, second: 50) + sales
  idle = List.filled_by(count, at => Promotion {
    ..voucher,
    name: "idle {at}",
    combines: :except(
      if line_tags == 1 { List.filled_by(at, rival => "idle {rival}") } else { [] }
    ),
    line_tags,
    cart_tags: 1,
  })

  shop = Shop { classes, promotions: own, carts: [one_of_each(13, _ => 1000, at => at % 3)] }
  at = if line_tags is none { 26 } else { 0 }
  crowded = Shop { ..shop, promotions: own[..at] + idle + own[at..] }
  expect named_receipt(shop, max_work: 0) is not none
  expect named_receipt(crowded, max_work: 0) == named_receipt(shop, max_work: 0)
}

// The shortcut prices this cart by itself, though the splitter has no work to spend on it.
test "a cart isn't refused because its batch has used up the shortcut's retrials" {
  promotions = List.filled_by(13, at => Promotion {
    name: "p{at}",
    discount: :amount_off(if at < 5 { 1 } else { 50 }),
    combines: :with_any,
    line_tags: u64(1) << at,
  })

  rules = rules_with_limit(0, classes, promotions + [sale])
  cart = one_of_each(13, at => 100 + at, at => at % 3)
  receipt = rules.price(cart)
  receipts = rules.price_all(List.filled(300, cart))
  for at in 0..receipts.size { expect receipts.receipt(at) == receipt }
}

test "a cart isn't refused because of its neighbors' tax classes" {
  promotions = List.filled_by(13, at => Promotion {
    name: "p{at}",
    discount: :amount_off(6),
    combines: :with_any,
    line_tags: u64(1) << at,
  })

  rules = rules_with_limit(0, List.filled(12, classes[1]), promotions)
  cart = one_of_each(13, _ => 100, _ => 0)
  neighbor = one_of_each(12, _ => 100, at => at)
  expect rules.price_all([cart, neighbor]).receipt(0) == rules.price(cart)
}

// README.md offers this as a way out. The cart costs too much for the shortcut.
test "a cart that qualifies for twelve promotions is never too hard" {
  count = each(12, 13)
  rules = rules_with_limit(0, classes, List.filled_by(count, at => Promotion {
    ..voucher,
    name: "p{at}",
  }))

  cart = one_of_each(3, _ => 5_000_000, at => at)
  expect (receipt_alone(rules, cart) is not none) == (count == 12)
}
