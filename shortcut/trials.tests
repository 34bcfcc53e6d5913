import random
import ../bench/supermarket { MultiBuys }
import ../pricing {
  CartError, Discount, Line, MixBuyGet, MixForPrice, MultiBuy, Promotion, Rules, TaxClass, percent,
}
import ../tests/builders { added, chosen, line, promotion, taxed }
import ../tests/plain
import ../tests/shops { Scale }
import ./block { max_classes }
import ./pricer { max_cost }
import ./layout

const classes: List<TaxClass> = [added(0), added(10 * percent)]

fn with_sale(take deals: List<Promotion>) -> Rules {
  Rules.new(classes, deals + [promotion("sale", :percent_off(10 * percent))])
}

fn declined(rules: Rules, carts: [Cart]) -> List<Size> {
  var trials = Trials.new()
  trials.price(rules.shortcut, carts)
}

// Compares a cart's receipt with the plain version's, and returns whether the shortcut made it.
fn takes_shortcut(rules: Rules, take lines: List<Line>) -> Bool {
  cart = Cart { lines }
  expect rules.price(cart) == plain.price(rules.tax_classes, rules.promotions, cart)
  declined(rules, [cart]).is_empty()
}

fn shortcut_offer(rules: Rules, lines: [Line]) -> List<Int> {
  expect takes_shortcut(rules, lines)
  chosen(rules.price(Cart { lines }))
}

test "the supermarket's carts take the shortcut, and its small ones match the plain version" {
  rules = supermarket.rules(each(MultiBuys.all))
  carts = supermarket.carts(200)
  expect declined(rules, carts) == []

  receipts = rules.price_all(carts)
  for at, cart in carts {
    if cart.lines.size > 8 { continue }
    expect receipts.receipt(at) == plain.price(rules.tax_classes, rules.promotions, cart)
  }
}

test "a garden deal after the supermarket's sales doesn't keep its carts from the shortcut" {
  rules = supermarket.rules()
  with_garden = Rules.new(rules.tax_classes, rules.promotions + [supermarket.garden])
  expect declined(with_garden, supermarket.carts(200)) == []
}

test "no last promotion on lines that a cart lacks keeps it from the shortcut" (
  seed: u32,
  scale: Scale,
) {
  var rng = random.new(seed)
  shop = shops.regular_shop(seed, scale, carts: 8, max_lines: 6)
  last = Promotion {
    ..shops.idle_promotion(edit rng, "last", shop.promotions),
    line_tags: shops.on_no_line,
  }

  before = declined(Rules.new(shop.classes, shop.promotions), shop.carts)
  after = declined(Rules.new(shop.classes, shop.promotions + [last]), shop.carts)
  expect after.all(cart => before.has(cart))
}

// Otherwise the tests that draw on these shops could pass without trying the shortcut.
test "most carts of the shops that are made for the shortcut do take it" {
  scale = each(Scale.pennies, Scale.everyday)
  var searched = 0
  for seed in 0..50 {
    shop = shops.regular_shop(u32(seed), scale, carts: 4, max_lines: 6)
    searched += declined(Rules.new(shop.classes, shop.promotions), shop.carts).size
  }

  expect searched < 200 / 3
}

test "a cart just past one of the shortcut's limits goes to the search" {
  rules = with_sale([promotion("a", :percent_off(333_333), line_tags: 1)])
  past = each(0, 1)
  expect takes_shortcut(rules, [line(65_535 + past, 7, tags: 1)]) == (past == 0)
  expect takes_shortcut(rules, [line(1, max_cost - 9 + past, tags: 1), line(1, 9, tags: 1)])
    == (past == 0)
  expect takes_shortcut(rules, List.filled(rows.max_lines + past, line(1, 101, taxed, tags: 1)))
    == (past == 0)

  many = Rules.new(List.filled(max_classes + 1, classes[taxed]), rules.promotions)
  expect takes_shortcut(many, [line(1, 999, max_classes - 1 + past, tags: 1)]) == (past == 0)
}

test "a cart goes to the search if it has both a sale and a line with a later deal" {
  sale = Promotion { ..promotion("sale", :percent_off(10 * percent)), min_spend: 1000 }
  rules = Rules.new(classes, [
    promotion("a", :amount_off(100), line_tags: 1),
    sale,
    promotion("b", :amount_off(100), line_tags: 2),
  ])
  expect takes_shortcut(rules, [line(1, 1000, tags: 1)])
  expect takes_shortcut(rules, [line(1, 500, tags: 1), line(1, 499, tags: 2)])
  expect not takes_shortcut(rules, [line(1, 500, tags: 1), line(1, 500, tags: 2)])
}

test "a line isn't mistaken for one with the same low bits" {
  rules = with_sale([])
  large = each(1 << 22, 1 << 32) + 1
  expect not takes_shortcut(rules, [line(large, 1, tags: 1)])
    and not takes_shortcut(rules, [line(1, large, tags: 1)])
  misfiled = Cart { lines: [line(1, 1, large, tags: 1)] }
  expect rules.price(misfiled) fails CartError.unknown_tax_class(_)
  expect rules.price(Cart { lines: [line(1, 1, 2, tags: 1)] }) fails CartError.unknown_tax_class(2)
}

test "a cart needs every tag that a deal or a sale asks for, in both halves of its tags" {
  bits = [0, 31, 32, 63].map(bit => u64(1) << bit)
  cart_tags = bits.sum()
  rules = Rules.new(classes, [
    Promotion { ..promotion("deal", :amount_off(100), line_tags: 1), cart_tags },
    Promotion { ..promotion("sale", :percent_off(10 * percent)), cart_tags },
  ])

  missing = each(bits + [0])
  cart = Cart { lines: [line(1, 2000, tags: 1)], tags: cart_tags & ~missing }
  expect declined(rules, [cart]) == []
  expect rules.price(cart).totals.total == if missing == 0 { 1710 } else { 2000 }
}

test "a promotion's numbers can be larger than any that the shortcut holds" {
  large = each((1 << 22) + 1, (1 << 32) + 1, Int.max_value())
  discount = each(
    Discount.amount_off(large),
    Discount.amount_off_each(large),
    Discount.buy_get(MultiBuy { buy: 1, free: large }),
    Discount.buy_get(MultiBuy { buy: large, free: 1 }),
    Discount.mix_buy_get(MixBuyGet { buy: 1, get: large, rate: 333_333, max_sets: large }),
    Discount.mix_buy_get(MixBuyGet { buy: large, get: large, rate: 100 * percent }),
    Discount.mix_for_price(MixForPrice { units: large, price: 0 }),
    Discount.mix_for_price(MixForPrice { units: 2, price: large }),
  )

  rules = with_sale([
    Promotion { ..promotion("a", discount, line_tags: 1), max_discount: large },
    Promotion { ..promotion("b", :amount_off(100), line_tags: 2), min_spend: large },
    Promotion { ..promotion("c", :amount_off(100)), min_units: min(large, 1 << 56) },
  ])

  expect takes_shortcut(rules, [line(65_535, 60, tags: 1), line(1, 900, tags: 2)])
}

test "free units fill a set, even where there are more of them than any amount" {
  units = rows.max_lines * 65_535
  size = each(rows.unreachable + 1, units / 2, units / 2 + 1, units, units + 1, (1 << 24) + 1)
  rules = with_sale([
    promotion("a", :mix_for_price(MixForPrice { units: size, price: 1000 }), line_tags: 1),
  ])
  lines = List.filled(rows.max_lines - 1, line(65_535, 0, tags: 1)) + [line(65_535, 50, tags: 1)]
  expect shortcut_offer(rules, lines) == if size <= units { [0, 1] } else { [1] }
}

// Many lines share a department and a price, and a set can span several of them.
test "a block makes each department's sets as the plain version does" (seed: u32) {
  var rng = random.new(seed)
  scale = each(Scale.pennies, Scale.everyday)
  tags: List<u64> = [1, 1 << 33, 1 << 63]
  deals = tags.map(tag => promotion("p{tag}", shops.mix(edit rng, scale), line_tags: tag))
  rules = Rules.new(classes, deals)
  carts = List.filled_by(8, _ => Cart {
    lines: List.filled_by(rng.below(16), _ => {
      price = scale.max_price * rng.below(7) / 6
      line(1 + rng.below(4), price, tags: (tags + [2])[rng.below(4)])
    }),
  })

  expect declined(rules, carts) == []
  receipts = rules.price_all(carts)
  for at, cart in carts {
    expect receipts.receipt(at) == plain.price(classes, deals, cart)
  }
}

test "a deal past the most rivals that a department can have goes to the search" {
  count = each(layout.max_rivals, layout.max_rivals + 1)
  deals = List.filled_by(count, at => {
    promotion(
      "p{at}",
      :amount_off(100 * (at + 1)),
      :except(List.filled_by(at, rival => "p{rival}")),
      line_tags: 1,
    )
  })

  expect takes_shortcut(with_sale(deals), [line(1, 5000, tags: 1)]) == (count == layout.max_rivals)
}

test "a promotion too far down the list goes to the search" {
  count = each(1021, 1022)
  idle = List.filled_by(count, at => Promotion {
    ..promotion("p{at}", :amount_off(1), line_tags: 2),
    cart_tags: 1,
  })

  rules = with_sale(idle + [promotion("a", :amount_off(50), line_tags: 1)])
  expect takes_shortcut(rules, [line(1, 500, tags: 1)]) == (count == 1021)
}

// The cent off moves the sale's leftover cent away from the taxed line, which tips its tax up.
test "a deal is left out if it would make the cart cost more" {
  lines = [line(1, 100, tags: 1), line(1, 100, tags: 2), line(1, 105, taxed, tags: 2)]
  expect shortcut_offer(with_sale([promotion("cent", :amount_off(1), line_tags: 1)]), lines) == [1]
}

test "a smaller deal that comes earlier wins if the sale's rounding makes it a tie" {
  rules = with_sale([
    promotion("a", :amount_off(95), line_tags: 1),
    promotion("b", :amount_off(96), :except(["a"]), line_tags: 1),
  ])
  expect shortcut_offer(rules, [line(1, 1000, tags: 1)]) == [0, 2]
  expect shortcut_offer(rules, [line(1, 1001, tags: 1)]) == [1, 2]
}

test "an equal or smaller deal wins if more of it comes off taxed lines" {
  rules = with_sale([
    promotion("a", :amount_off(each(1100, 1120)), line_tags: 1),
    promotion("b", :amount_off_each(100), :except(["a"]), line_tags: 1),
  ])
  expect shortcut_offer(rules, [line(1, 20_000, tags: 1), line(10, 200, taxed, tags: 1)]) == [1, 2]
}

test "a smaller deal that saves more tax wins wherever the taxed line is in its department" {
  rules = with_sale([
    promotion("a", :amount_off(1220), line_tags: 1),
    promotion("b", :amount_off_each(100), :except(["a"]), line_tags: 1),
  ])

  var lines: List<Line> = [line(1, 20_000, tags: 1), line(1, 5000, tags: 1)]
  lines.insert(each(0..=2), line(10, 200, taxed, tags: 1))
  expect shortcut_offer(rules, lines) == [1, 2]
}

test "a close rival isn't forgotten for a distant one that comes later" {
  rules = with_sale([
    promotion("a", :amount_off(95), line_tags: 1),
    promotion("b", :amount_off(96), :except(["a"]), line_tags: 1),
    promotion("c", :amount_off(10), :except(["a", "b"]), line_tags: 1),
  ])
  expect shortcut_offer(rules, [line(1, 1000, tags: 1)]) == [0, 3]
}

// The third promotion is there for the second to combine with, or that wouldn't count as a deal.
test "an earlier offer that looks dearer wins if the rounding of tax makes it a tie" {
  rules = Rules.new(classes, [
    promotion("a", :amount_off(102), :with_none),
    promotion("b", :amount_off(108), line_tags: 1),
    promotion("c", :amount_off(1), line_tags: 4),
  ])
  expect shortcut_offer(rules, [line(1, 1000, tags: 1), line(1, 1005, taxed, tags: 2)]) == [0]
}

test "carts go to the search once their sheet has had its share of retrials" {
  rules =
    with_sale(List.filled_by(5, at => promotion("p{at}", :amount_off(1), line_tags: u64(1) << at)))
  cart = Cart { lines: List.filled_by(5, at => line(1, 100 + at, at % 2, tags: u64(1) << at)) }
  carts = List.filled(300, cart)
  expect 0 < declined(rules, carts).size < carts.size

  receipts = rules.price_all(carts)
  expected = plain.price(classes, rules.promotions, cart)
  for at in 0..carts.size { expect receipts.receipt(at) == expected }
}

test "a sheet isn't affected by the carts that the one before it gave up on" {
  rules =
    with_sale(List.filled_by(5, at => promotion("p{at}", :amount_off(1), line_tags: u64(1) << at)))
  close = Cart { lines: List.filled_by(5, at => line(1, 100 + at, at % 2, tags: u64(1) << at)) }
  var trials = Trials.new()
  expect not trials.price(rules.shortcut, List.filled(300, close)).is_empty()
  expect trials.price(rules.shortcut, [close]) == []
}

// Otherwise a batch could price a cart that's refused as too hard by itself.
test "a cart that takes the shortcut in a batch also takes it alone" (seed: u32, scale: Scale) {
  shop = if seed % 2 == 0 {
    shops.regular_shop(seed, scale, carts: 20, max_lines: 6)
  } else {
    shops.close_shop(seed, carts: 20, max_lines: 6)
  }

  rules = Rules.new(shop.classes, shop.promotions)
  in_batch = declined(rules, shop.carts)
  for at, cart in shop.carts {
    expect in_batch.has(at) or declined(rules, [cart]).is_empty()
  }
}
