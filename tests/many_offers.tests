// Carts with far too many offers for the plain version, whose cheapest is known or can be checked
// another way. The package has to find it without trying them all, and without refusing the cart.

import pricing {
  Cart, Discount, Line, MixForPrice, Promotion, Receipt, Rules, TaxClass, Totals, percent,
  work_limit,
}
import random { Rng }
import ./builders {
  added, chosen, included, line, one_of_each, promotion, rival_deals, rules_with_limit,
  simple_classes, taxed, vat,
}
import ./close_deals { cheapest_nearby, deals, tied_cart, untaxed_cart }
import ./plain
import ./weekly_shops { classes, sales, weekly_shop }

// Offers that were worked out by hand

test "the best of 2^70 offers is found without trying them all" {
  promotions = List.filled_by(
    70,
    at => promotion("p{at}", if at % 2 == 0 { :amount_off(500) } else { :percent_off(percent) }),
  )
  cart = Cart { lines: [line(1, 40_000, taxed), line(3, 9999, vat), line(2, 7500)] }
  everything = List<Size>.filled_by(70, at => at)
  expect Rules.new(simple_classes, promotions).price(cart)
    == plain.price_offer(simple_classes, promotions, cart, everything)
}

test "the better of two deals is found for each of thirty products" {
  promotions = rival_deals(30, :amount_off(200), :percent_off(10 * percent))

  // Every third product costs enough for the percentage to be better.
  lines =
    List.filled_by(30, at => line(1, if at % 3 == 0 { 3000 } else { 1000 }, tags: u64(1) << at))
  receipt = Rules.new(simple_classes, promotions).price(Cart { lines })
  expect chosen(receipt) == List.filled_by(30, at => 2 * at + if at % 3 == 0 { 1 } else { 0 })
}

test "a choice of two coupons doesn't hold up a cart with forty other deals" {
  own_deals =
    List.filled_by(40, at => promotion("p{at}", :amount_off(100), line_tags: u64(1) << at))

  coupons = [
    promotion("kettle", :amount_off(3000), line_tags: 1 << 40),
    promotion("toaster", :amount_off(4000), :except(["kettle"]), line_tags: 1 << 41),
  ]

  lines = List.filled_by(42, at => line(1, if at < 40 { 500 } else { 9000 }, tags: u64(1) << at))
  receipt = Rules.new(simple_classes, own_deals + coupons).price(Cart { lines })
  expect chosen(receipt) == List.filled_by(40, at => at) + [41]
  expect receipt.totals.total == 40 * 400 + 9000 + 5000
}

test "a sale doesn't hold up a long cart with forty small deals" {
  own_deals = List.filled_by(40, at => promotion("p{at}", :amount_off(10), line_tags: u64(1) << at))

  promotions = own_deals + [promotion("sale", :percent_off(5 * percent))]
  cart = Cart { lines: List.filled_by(320, at => line(1, 205, tags: u64(1) << (at % 40))) }
  receipt = Rules.new(simple_classes, promotions).price(cart)
  expect chosen(receipt) == List.filled_by(41, at => at)
  expect receipt.totals.total == (320 * 205 - 40 * 10) * 95 / 100
}

test "forty small vouchers are all taken" {
  vouchers = List.filled_by(40, at => promotion("p{at}", :amount_off(25)))
  receipt = Rules.new(simple_classes, vouchers).price(Cart { lines: List.filled(60, line(1, 300)) })
  expect receipt.offer.size == 40 and receipt.totals.total == 60 * 300 - 40 * 25
}

// The cart costs too much for the shortcut, which has its own way with these.
test "the same deal on offer twice, for each of thirty products, goes to the earlier" {
  twins = rival_deals(30, :percent_off(10 * percent), :percent_off(10 * percent))
  lines = List.filled_by(30, at => line(1, 200_000, taxed, tags: u64(1) << at))
  receipt = Rules.new(simple_classes, twins + [promotion("sale", :percent_off(5 * percent))])
    .price(Cart { lines })
  expect chosen(receipt) == List.filled_by(31, at => 2 * at)
  expect receipt.totals.total == 30 * 188_100
}

// Drawn crowds of promotions, most of which are sure to be in the offer

const products = 36

const crowd_classes: List<TaxClass> = [added(0), added(88_750), included(20 * percent)]

// A promotion is sure if it excludes nothing and nothing names it. These tests make each worth far
// more than rounding could take back, so only the choices among the others need pricing.
fn cheapest(promotions: [Promotion], cart: Cart) -> Receipt {
  named = promotions.flat_map(promotion => match promotion.combines {
    :except(names) => names
    :with_any | :with_none => []
  })

  all = List<Size>.filled_by(promotions.size, at => at)
  sure =
    all.filter(at => promotions[at].combines is :with_any and not named.has(promotions[at].name))
  others = all.filter(at => not sure.has(at))
  receipts = plain.permitted_offers(others.map(at => promotions[at]), cart).map(choice => {
    offer = choice.map(at => others[at])
    is_alone = offer.any(at => promotions[at].combines is :with_none)
    plain.price_offer(
      crowd_classes,
      promotions,
      cart,
      if is_alone { offer } else { (offer + sure).sorted() },
    )
  })

  best = receipts.min_by(receipt => (receipt.totals.total, chosen(receipt)))
  best else panic("the empty choice is always permitted")
}

fn drawn_deals(edit rng: Rng, least: Int) -> List<Promotion> {
  List.filled_by(products, product => Promotion {
    name: "deal {product}",
    discount: :amount_off(least + rng.below(least)),
    combines: :with_any,
    line_tags: u64(1) << product,
  })
}

// It covers the whole cart, or at least eight products.
fn drawn_sale(edit rng: Rng, number: Int, most: Int) -> Promotion {
  Promotion {
    name: "sale {number}",
    discount: if rng.chance(0.5) {
      :percent_off((5 + rng.below(16)) * percent)
    } else {
      :amount_off(most - rng.below(most / 2))
    },
    combines: :with_any,
    line_tags: if rng.chance(0.5) { none } else { rng.next() | (0xff << rng.below(products - 8)) },
  }
}

fn drawn_cart(edit rng: Rng, size: Int, least_price: Int) -> Cart {
  Cart {
    lines: List.filled_by(size, at => Line {
      unit_price: least_price + rng.below(least_price),
      tax_class: rng.below(crowd_classes.size),
      tags: u64(1) << (at % products),
    }),
  }
}

test "a few exclusions don't hold up the other promotions, wherever they are" (seed: u32) {
  var rng = random.new(seed), promotions = drawn_deals(edit rng, least: 500)
  for number in 0..3 {
    excluded = List.filled_by(rng.below(2), _ => promotions[rng.below(promotions.size)].name)
      + List.filled_by(min(number, 1), _ => "sale {rng.below(number)}")
    extra_sale = Promotion {
      ..drawn_sale(edit rng, number, most: 50_000),
      combines: if rng.chance(0.1) { :with_none } else { :except(excluded) },
    }

    promotions.insert(
      if rng.chance(0.5) { promotions.size } else { rng.below(promotions.size) },
      extra_sale,
    )
  }

  cart = drawn_cart(edit rng, products, least_price: 50_000)
  expect Rules.new(crowd_classes, promotions).price(cart) == cheapest(promotions, cart)
}

type ExtraLines = Int where 0 <= it <= 120

test "small promotions don't hold up a cart, however long it is" (seed: u32, extra: ExtraLines) {
  var rng = random.new(seed), promotions = drawn_deals(edit rng, least: 20)
  for edit deal in promotions {
    if rng.chance(0.2) { deal.line_tags = none }
  }

  for number in 0..1 + rng.below(3) {
    promotions.insert(rng.below(promotions.size + 1), drawn_sale(edit rng, number, most: 1000))
  }

  cart = drawn_cart(edit rng, products + extra, least_price: 500)
  expect Rules.new(crowd_classes, promotions).price(cart) == cheapest(promotions, cart)
}

test "deals that are on offer twice don't hold up a cart" (seed: u32) {
  var rng = random.new(seed), promotions = drawn_deals(edit rng, least: 500)
  for edit deal in promotions {
    if rng.chance(0.5) { deal.discount = :percent_off((1 + rng.below(30)) * percent) }
  }

  // The earlier of two wins their tie, so the later might as well cover nothing.
  var idle = copy promotions
  for deal in copy promotions {
    first = promotions.find_where(other => other.name == deal.name) else panic("it's in the list")
    at = first + 1 + rng.below(promotions.size - first)
    again = Promotion { ..deal, name: "{deal.name} again", combines: :except([deal.name]) }
    promotions.insert(at, again)
    idle.insert(at, Promotion { ..again, combines: :except([]), line_tags: 0 })
  }

  for number in 0..1 + rng.below(2) {
    at = if rng.chance(0.5) { promotions.size } else { 0 }
    extra_sale = drawn_sale(edit rng, number, most: 50_000)
    promotions.insert(at, extra_sale)
    idle.insert(at, extra_sale)
  }

  cart = drawn_cart(edit rng, products, least_price: 200_000)
  expect Rules.new(crowd_classes, promotions).price(cart) == cheapest(idle, cart)
}

// Rival deals that come to nearly the same

fn store_with_sales() -> Rules { Rules.new(classes, deals(40) + sales) }

// The offer has the second deal of every group after the first, and any sales.
fn with_larger_deals(rules: Rules, cart: Cart, first_deal: Size) -> Receipt {
  later = List<Size>.filled_by(rules.promotions.size, at => at)[2..]
  offer = [first_deal] + later.filter(at => at % 2 == 1 or at >= 80)
  plain.price_offer(classes, rules.promotions, cart, offer)
}

test "forty deals are each a cent better than their rivals" {
  rules = Rules.new(classes, deals(40))
  cart = one_of_each(40, _ => 100, _ => 2)
  receipt = rules.price(cart)
  expect receipt == with_larger_deals(rules, cart, first_deal: 1)
  expect receipt.totals == Totals { subtotal: 4000, discount: 240, tax: 334, total: 4094 }
}

test "forty close deals are followed by two sales" {
  rules = store_with_sales()
  receipt = rules.price(untaxed_cart())
  expect receipt == with_larger_deals(rules, untaxed_cart(), first_deal: 1)
  expect receipt.totals == Totals { subtotal: 8000, discount: 1732, tax: 0, total: 6268 }
}

test "of forty smaller deals that a sale's rounding makes a tie, the first is taken" {
  rules = store_with_sales()
  receipt = rules.price(tied_cart())
  expect receipt == with_larger_deals(rules, tied_cart(), first_deal: 0)
  expect receipt.totals == Totals { subtotal: 4004, discount: 1116, tax: 0, total: 2888 }
}

test "one smaller deal in forty saves a cent of tax" {
  rules = store_with_sales()
  cart = one_of_each(40, at => 49 + 20 * at, at => at % 3)
  receipt = rules.price(cart)
  expect receipt == with_larger_deals(rules, cart, first_deal: 0)
  expect receipt.totals == Totals { subtotal: 17_560, discount: 3206, tax: 651, total: 15_005 }
  expect with_larger_deals(rules, cart, first_deal: 1).totals.total == 15_006
}

// test/close_shops.stet looks further from the largest deals than there's time for here.
test "close deals don't hold up a weekly shop, and no offer nearby beats its own" (seed: u32) {
  var rng = random.new(seed)
  (first, second) = [(5, 6), (6, 5), (10, 12)][rng.below(3)]
  rivals = deals(60, first, second)
  cart = weekly_shop(edit rng)
  receipt = Rules.new(classes, rivals + sales).price(cart)
  nearby = cheapest_nearby(rivals, cart, reach: 2)

  offer = chosen(receipt)
  expect receipt == plain.price_offer(classes, rivals + sales, cart, offer)
  expect (receipt.totals.total, offer) <= (nearby.totals.total, chosen(nearby))
}

// With one class only the lines' sum matters, so no offer is cheaper than the largest deals.
test "close deals don't hold up a cart with one tax class, however many of them tie" (seed: u32) {
  var rng = random.new(seed)
  rules = Rules.new(classes, deals(60) + sales)
  class = rng.below(classes.size)
  least_price = 50 + rng.below(100)
  spread = 1 + rng.below(50)
  cart = one_of_each(30 + rng.below(31), _ => least_price + rng.below(spread), _ => class)

  largest = List<Size>.filled_by(cart.lines.size, group => 2 * group + 1) + [120, 121]
  expect rules.price(cart).totals.total
    == plain.price_offer(classes, rules.promotions, cart, largest).totals.total
}

// At these prices 5% and 6% both round to three cents.
test "deals that round to the same don't hold up a cart, and the earlier ones are taken" {
  rules = Rules.new(classes, deals(40) + sales)
  cart = one_of_each(40, at => 50 + at % 9, at => at % 3)
  earlier_only = rules.promotions.map(deal => if deal.discount == :percent_off(6 * percent) {
    Promotion { ..deal, line_tags: 0 }
  } else {
    deal
  })

  expect rules.price(cart) == Rules.new(classes, earlier_only).price(cart)
}

// Deals before a fixed price

const quick_limit = work_limit / 20  // That's well under a second.

// Each line has a deal of its own, and then everything has a fixed price.
fn deals_then_price(discounts: [Discount], set: MixForPrice) -> List<Promotion> {
  own = List.filled_by(discounts.size, at => Promotion {
    name: "deal {at}",
    discount: discounts[at],
    combines: :with_any,
    line_tags: u64(1) << at,
  })

  own + [Promotion { name: "everything", discount: :mix_for_price(set), combines: :with_any }]
}

test "everything at 0.99 follows each item's own 20% off" {
  (size, discount, tax, total) = each((21, 12_600, 78, 2157), (30, 20_700, 119, 3089))
  lines = List.filled_by(size, at => Line {
    unit_price: 499 + 20 * at,
    tax_class: at % 2,
    tags: u64(1) << at,
  })

  discounts = List.filled(size, Discount.percent_off(20 * percent))
  promotions = deals_then_price(discounts, MixForPrice { units: 1, price: 99 })
  rules = rules_with_limit(quick_limit, [added(0), added(88_750)], promotions)
  receipt = rules.price(Cart { lines })
  expect chosen(receipt) == [0] + List.filled_by(size / 2, at => 2 * at + 1) + [size]
  expect receipt.totals == Totals { subtotal: discount + 99 * size, discount, tax, total }
}

// The sets cost the same with any of the deals, which only move that cost between the lines.
test "deals before a fixed price don't hold up a cart, and no offer nearby beats its own" (
  seed: u32,
) {
  var rng = random.new(seed)
  size = 18
  units = 1 + rng.below(3)
  discounts = List.filled_by(size, _ => if rng.chance(0.5) {
    Discount.percent_off((20 + rng.below(30)) * percent)
  } else {
    Discount.amount_off(100 + rng.below(100))
  })

  set = MixForPrice { units, price: units * (99 + rng.below(100)) }
  two_classes = [added(0), added(88_750 + rng.below(10 * percent))]
  cart = Cart {
    lines: List.filled_by(size, at => Line {
      unit_price: 499 + rng.below(500),
      tax_class: rng.below(2),
      tags: u64(1) << at,
    }),
  }

  // With hardly any untaxed lines, a deal moves well under a cent of tax, and most offers nearly
  // tie.
  limit = if cart.lines.count(line => line.tax_class == 0) <= 3 { work_limit } else { quick_limit }
  rules = rules_with_limit(limit, two_classes, deals_then_price(discounts, set))
  receipt = rules.price(cart)
  offer = chosen(receipt)
  expect receipt == plain.price_offer(rules.tax_classes, rules.promotions, cart, offer)
  for changed in 0..size {
    nearby = if offer.has(changed) {
      offer.filter(at => at != changed)
    } else {
      (offer + [changed]).sorted()
    }

    total = plain.price_offer(rules.tax_classes, rules.promotions, cart, nearby).totals.total
    expect (receipt.totals.total, offer) < (total, nearby)
  }
}
