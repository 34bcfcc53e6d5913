// Times the loads that the replay leaves out: single carts, and carts that need the search.

import pricing { Cart, Line, Promotion, Rules, percent }
import random
import ../tests/mixed_deals { Kind }
import ../tests/weekly_shops { classes, weekly_shop }
import ./supermarket

fn main() {
  rules = supermarket.rules()
  carts = supermarket.carts(2000)
  small = carts.filter(cart => cart.lines.size <= 8).repeat(10)
  time(
    "preparing the rules",
    100,
    _ => Rules.new(rules.tax_classes, rules.promotions).promotions.size,
  )
  time("one small cart", small.size, at => rules.price(small[at]).totals.total)

  clearance = Promotion {
    name: "clearance",
    discount: :percent_off(30 * percent),
    combines: :with_any,
    line_tags: 0xf,
  }

  overlapping = Rules.new(rules.tax_classes, rules.promotions + [clearance])
  time("2,000 carts with a promotion across four deals", 1, _ => total(overlapping, carts))

  year = supermarket.carts(200_000)
  with_garden = Rules.new(rules.tax_classes, rules.promotions + [supermarket.garden])
  time("200,000 carts", 20, _ => total(rules, year))
  time("the same, with a last deal that none qualifies for", 20, _ => total(with_garden, year))

  costly = carts.map(cart => Cart {
    ..cart,
    lines: cart.lines + [Line { unit_price: 5_000_000, tax_class: 0 }],
  })

  time("2,000 carts of over $50,000", 1, _ => total(rules, costly))

  long = [Cart { lines: carts.flat_map(cart => cart.lines).repeat(10) }]
  few_rules = Rules.new(rules.tax_classes, rules.promotions[..4])
  time("a cart of {long[0].lines.size.with_commas()} lines", 1, _ => total(few_rules, long))

  vouchers = List.filled_by(18, at => Promotion {
    name: "{at}",
    discount: :amount_off(25),
    combines: :with_any,
  })

  stacked = Rules.new(rules.tax_classes, vouchers)
  time("18 small vouchers on 60 lines", 1, _ => total(stacked, [
    Cart { lines: long[0].lines[..60] },
  ]))

  for kind in Kind.all { time_weekly_shops(kind) }
}

// The store has 5% off the cart, then a mix and match on each of forty groups, and then two sales.
fn time_weekly_shops(kind: Kind) {
  rules = Rules.new(classes, mixed_deals.store(kind))
  var rng = random.new(1), micros = List<Int>()
  for _ in 0..8000 {
    cart = weekly_shop(edit rng)
    start = Clock.monotonic()
    _ = rules.price(cart)
    micros.push((Clock.monotonic() - start).micros())
  }

  micros.sort()
  Console.print(
    "a weekly shop with {kind} deals: {micros[micros.size / 2]} us, and at worst {micros[micros.size - 1]}"
  )
}

fn total(rules: Rules, carts: [Cart]) -> Int {
  receipts = rules.price_all(carts)
  List.filled_by(receipts.size, at => receipts.totals(at).total).sum()
}

fn time<E>(name: Str, repeats: Int, work: fn(Int) -> Int fails E) fails E {
  start = Clock.monotonic()
  var checksum = 0
  for at in 0..repeats { checksum += work(at) }
  micros = F64((Clock.monotonic() - start).micros()) / F64(repeats)
  Console.print("{name}: {micros.to_fixed(1)} us, checksum {checksum}")
}
