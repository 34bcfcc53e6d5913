// A cart gets the same receipt, or the same refusal, whatever else is in its batch, and whatever
// promotions its store has that it doesn't qualify for.

import pricing {
  Cart, Discount, InvalidCart, Line, MultiBuy, Promotion, Receipt, Rules, Saving, Totals, percent,
  work_limit,
}
import random
import ../shortcut/layout { max_rivals }
import ./builders { added, one_of_each, promotion, receipt_alone, rival_deals, rules_with_limit }
import ./close_deals { deals, tied_cart, untaxed_cart }
import ./shops { Shop }
import ./weekly_shops { classes, sale, sales, voucher, weekly_shop }

const quick_limit = work_limit / 20  // That's well under a second.

const two_for_one = Discount.buy_get(MultiBuy { buy: 1, free: 1 })

// Besides one untaxed line, each group has a pair at 5.00 and an item at 20.00.
fn cart_of(groups: Size, untaxed: Size, taxed: Size) -> Cart {
  var lines: List<Line> = [Line { unit_price: 300, tax_class: untaxed }]
  for group in 0..groups {
    lines.push(Line { quantity: 2, unit_price: 500, tax_class: taxed, tags: u64(1) << group })
    lines.push(Line { quantity: 1, unit_price: 2000, tax_class: taxed, tags: u64(1) << group })
  }

  Cart { lines }
}

// The rest of the batch

test "a cart in a store's last tax classes is priced alone, and in any batch" {
  six_classes = [50_000, 60_000, 70_000, 80_000, 0, 88_750].map(added)
  rules = rules_with_limit(quick_limit, six_classes, rival_deals(22, two_for_one, :amount_off(504)))
  cart = cart_of(22, untaxed: 4, taxed: 5)
  receipt = rules.price(cart)
  expect receipt.offer == List.filled_by(22, at => Saving { promotion: 2 * at + 1, amount: 504 })
  expect receipt.totals.tax == 4873 and receipt.totals.total == 60_085

  for copies in [1, 15, 16, 17] {
    receipts = rules.price_all(List.filled(copies, cart))
    for at in 0..copies { expect receipts.receipt(at) == receipt }
  }

  neighbor = Cart { lines: List.filled(45, Line { unit_price: 100, tax_class: 5 }) }
  expect rules.price_all([cart] + List.filled(15, neighbor)).receipt(0) == receipt
}

test "carts with close deals get the same receipts anywhere in a batch" {
  rules = Rules.new(classes, deals(40) + sales)
  carts = [untaxed_cart(), tied_cart(), Cart { lines: [] }]
  order = each([0, 1, 2], [0, 2, 1], [1, 0, 2], [1, 2, 0], [2, 0, 1], [2, 1, 0])
  receipts = rules.price_all(order.map(at => carts[at]))
  for position, at in order { expect receipts.receipt(position) == rules.price(carts[at]) }
}

// The limit is about what one of these carts needs, so it lets some through and not others.
test "each cart of a batch has the whole limit to itself" (seed: u32) {
  var rng = random.new(seed)
  rules = rules_with_limit(rng.below(1_000_000), classes, deals(60) + sales)
  carts = List.filled_by(6, _ => Cart { lines: weekly_shop(edit rng).lines[..rng.below(21)] })
  if carts.find_where(cart => receipt_alone(rules, cart) is none) is some(position) {
    expect rules.price_all(carts) fails InvalidCart { position, reason: :too_hard }
  }

  priced = carts.filter(cart => receipt_alone(rules, cart) is not none)
  receipts = rules.price_all(priced + priced.reversed())
  for at, cart in priced + priced.reversed() { expect receipts.receipt(at) == rules.price(cart) }
}

// With no work to spend, a cart is priced just if the shortcut takes it. Sixteen copies fill a
// block.
test "a cart gets the same receipt or refusal whatever else is in its batch" (seed: u32) {
  (carts, copies) = each((1, 16), (2, 8), (3, 1))
  shop = shops.crowded_shop(seed, carts)
  rules = rules_with_limit(0, shop.classes, shop.promotions)
  batch = shop.carts.flat_map(cart => List.filled(copies, cart))
  alone = shop.carts.flat_map(cart => List.filled(copies, receipt_alone(rules, cart)))
  if alone.find_where(receipt => receipt is none) is some(position) {
    expect rules.price_all(batch) fails InvalidCart { position, reason: :too_hard }
  } else {
    receipts = rules.price_all(batch)
    for at, receipt in alone { expect receipts.receipt(at) == receipt }
  }
}

// The shortcut prices this cart by itself, though the splitter has no work to spend on it.
test "a cart isn't refused because its batch has used up the shortcut's retrials" {
  promotions = List.filled_by(13, at => Promotion {
    name: "p{at}",
    discount: :amount_off(if at < 5 { 1 } else { 50 }),
    combines: :with_any,
    line_tags: u64(1) << at,
  })

  rules = rules_with_limit(0, classes, promotions + [sale])
  cart = one_of_each(13, at => 100 + at, at => at % 3)
  receipt = rules.price(cart)
  receipts = rules.price_all(List.filled(300, cart))
  for at in 0..receipts.size { expect receipts.receipt(at) == receipt }
}

test "a cart isn't refused because of its neighbors' tax classes" {
  promotions = List.filled_by(13, at => Promotion {
    name: "p{at}",
    discount: :amount_off(6),
    combines: :with_any,
    line_tags: u64(1) << at,
  })

  rules = rules_with_limit(0, List.filled(12, classes[1]), promotions)
  cart = one_of_each(13, _ => 100, _ => 0)
  neighbor = one_of_each(12, _ => 100, at => at)
  expect rules.price_all([cart, neighbor]).receipt(0) == rules.price(cart)
}

// The rest of the store

test "a cart is priced alike beside a promotion that it doesn't qualify for" {
  small_sale = promotion("sale", :percent_off(5 * percent))
  garden = Promotion { ..small_sale, name: "garden", line_tags: u64(1) << 63 }
  coupon = Promotion { ..small_sale, name: "coupon", line_tags: 3, cart_tags: 1 }
  own = rival_deals(24, two_for_one, :amount_off(520)) + [small_sale]
  promotions = each(own, own + [garden], [coupon] + own)
  rules = rules_with_limit(quick_limit, [added(0), added(88_750)], promotions)
  expect rules.price(cart_of(24, untaxed: 0, taxed: 1)).totals
    == Totals { subtotal: 72_300, discount: 15_471, tax: 5018, total: 61_847 }
}

// Returns a cart's receipt with each promotion's name in place of its position, or none if it's
// too hard.
fn named_receipt(shop: Shop, max_work: Int) -> (List<Text>, Receipt)? {
  rules = rules_with_limit(max_work, shop.classes, shop.promotions)
  receipt = try receipt_alone(rules, shop.carts[0])
  savings = receipt.offer.map(saving => "{shop.promotions[saving.promotion].name}: {saving.amount}")
  (savings, Receipt { ..receipt, offer: [] })
}

test "promotions that a cart doesn't qualify for change neither its receipt nor its refusal" (
  seed: u32,
) {
  var rng = random.new(seed), shop = shops.crowded_shop(seed, carts: 1)
  max_work = each(0, rng.below(200_000))
  expected = named_receipt(shop, max_work)
  for number in 0..4 {
    idle = shops.idle_promotion(edit rng, "idle {number}", shop.promotions)
    shop.promotions.insert(rng.below(shop.promotions.size + 1), idle)
    expect named_receipt(shop, max_work) == expected
  }
}

// These take up all of the shortcut's room for rivals, for stacks of sales, or for promotions.
test "promotions that a cart doesn't qualify for can't crowd its own out of the shortcut" {
  (line_tags, count) = each((u64.of(1), max_rivals), (none, 8), (u64.of(0), 1024))
  own = deals(13, first: 5, second: 50) + sales
  idle = List.filled_by(count, at => Promotion {
    ..voucher,
    name: "idle {at}",
    combines: :except(
      if line_tags == 1 { List.filled_by(at, rival => "idle {rival}") } else { [] }
    ),
    line_tags,
    cart_tags: 1,
  })

  shop = Shop { classes, promotions: own, carts: [one_of_each(13, _ => 1000, at => at % 3)] }
  at = if line_tags is none { 26 } else { 0 }
  crowded = Shop { ..shop, promotions: own[..at] + idle + own[at..] }
  expect named_receipt(shop, max_work: 0) is not none
  expect named_receipt(crowded, max_work: 0) == named_receipt(shop, max_work: 0)
}
