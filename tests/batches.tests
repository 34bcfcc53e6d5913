// Compares whole batches with the plain version.

import pricing {
  Cart, CartError, InvalidCart, Line, Promotion, Rules, TaxClass, cart_limit, percent,
}
import random
import ../engine/pages { sheet_size }
import ../engine/routes
import ./builders { added, line }
import ./plain
import ./shops { Scale, Shop }

fn expect_same_as_plain(shop: Shop) {
  rules = Rules.new(shop.classes, shop.promotions)
  receipts = rules.price_all(shop.carts)
  expect receipts.size == shop.carts.size

  // The search is also tried on the carts that the shortcut took.
  searched = routes.price_declined(rules, shop.carts, List<Size>.filled_by(receipts.size, at => at))
  for at, cart in shop.carts {
    expected = plain.price(shop.classes, shop.promotions, cart)
    expect receipts.receipt(at) == expected

    (_, place) = searched.carts[at]
    expect searched.page.receipt(place) == expected
  }
}

type FewCarts = Int where 0 <= it <= 20

test "short carts match the plain version" (seed: u32, scale: Scale, carts: FewCarts) {
  expect_same_as_plain(shops.shop(seed, scale, carts, max_lines: 6, max_promotions: 7))
}

test "long carts match the plain version" (seed: u32, scale: Scale) {
  expect_same_as_plain(shops.shop(seed, scale, carts: 3, max_lines: 90, max_promotions: 4))
}

test "carts that suit the shortcut match the plain version" (
  seed: u32,
  scale: Scale,
  carts: FewCarts,
) {
  expect_same_as_plain(shops.regular_shop(seed, scale, carts, max_lines: 8))
}

test "a store that lists its deals and sales in any order matches the plain version" (
  seed: u32,
  scale: Scale,
) {
  var rng = random.new(seed), shop = shops.regular_shop(seed, scale, carts: 8, max_lines: 4)
  rng.shuffle(edit shop.promotions)
  expect_same_as_plain(shop)
}

test "long carts that suit the shortcut match the plain version" (seed: u32) {
  scale = each(Scale.pennies, Scale.everyday)
  expect_same_as_plain(shops.regular_shop(seed, scale, carts: 2, max_lines: 90))
}

test "close calls match the plain version" (seed: u32) {
  expect_same_as_plain(shops.close_shop(seed, carts: 20, max_lines: 6))
}

// These qualify for enough promotions that the search skips some offers.
test "carts with many offers match the plain version" (seed: u32, scale: Scale) {
  var shop = shops.shop(seed, scale, carts: 3, max_lines: 4, max_promotions: 8)
  for edit promotion in shop.promotions {
    promotion = Promotion { ..promotion, cart_tags: 0, min_spend: 0, min_units: 0 }
  }

  expect_same_as_plain(shop)
}

test "stacks of mix and match match the plain version" (seed: u32, scale: Scale) {
  expect_same_as_plain(shops.mixed_shop(seed, scale, carts: 3, max_lines: 4, count: 7))
}

test "a batch of several pages matches the plain version" {
  expect_same_as_plain(
    shops.shop(1, :everyday, carts: 2 * sheet_size + 5, max_lines: 2, max_promotions: 3)
  )
}

test "a page of several sheets matches the plain version, and names its invalid cart" {
  var shop = shops.shop(1, :everyday, carts: sheet_size + 50, max_lines: 2, max_promotions: 3)
  rules = Rules.new(shop.classes, shop.promotions)
  page = pages.price_page(rules, shop.carts, 0)
  for at, cart in shop.carts {
    expect page.receipt(at) == plain.price(shop.classes, shop.promotions, cart)
  }

  shop.carts[sheet_size + 7].lines.push(Line { unit_price: cart_limit + 1, tax_class: 0 })
  position = 100 + sheet_size + 7
  expect pages.price_page(rules, shop.carts, 100) fails InvalidCart { position, reason: :too_large }
}

test "the largest cart at the highest tax is exact" {
  rules = Rules.new([TaxClass { rate: 1000 * percent, is_included: false }], [])
  receipt = rules.price(Cart {
    lines: [
      Line { unit_price: cart_limit - 1, tax_class: 0 },
      Line { unit_price: 1, tax_class: 0 },
    ],
  })

  expect receipt.lines.map(line => line.paid) == [11 * cart_limit - 11, 11]
}

test "a batch names its first invalid cart" {
  rules = Rules.new([], [])
  var carts = List.filled(3 * sheet_size, Cart { lines: [] })
  first = sheet_size + 100
  for at in [first, first + sheet_size] {
    carts[at].lines.push(Line { unit_price: 1, tax_class: 7 })
  }

  expect rules.price_all(carts) fails InvalidCart { position: first, reason: :unknown_tax_class(7) }
  expect rules.price(carts[first]) fails CartError.unknown_tax_class(7)
}

fn failure_of_batch(lines: [Line]) -> Text {
  carts = [Cart { lines: [] }, Cart { lines }]
  _ = Rules.new([added(0)], []).price_all(carts) catch invalid { return "{invalid}" }
  "it was priced"
}

test "a cart with two faults is refused for the one on its earlier line" {
  too_dear = line(1, cart_limit + 1)
  misfiled = line(1, 100, tax_class: 7)
  expect failure_of_batch([too_dear, misfiled])
    == "cart 1: a cart can have at most 100,000,000,000,000 cents, and as many units"
  expect failure_of_batch([misfiled, too_dear]) == "cart 1: there's no tax class 7"
}
