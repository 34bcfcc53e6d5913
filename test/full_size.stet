// Runs the package at sizes that are too slow for the ordinary tests, with real threads.

import random
import ../bench/orders
import ../bench/supermarket { MultiBuys }
import ../engine/routes
import ../engine/shortlists
import ../pricing { Cart, Rules }
import ../tests/plain
import ../tests/shops { Scale }

data Mismatch { cart: Size }

// Compares one cart in every `stride` with the plain version.
fn compare(rules: Rules, carts: [Cart], stride: Int = 1) {
  receipts = rules.price_all(carts)
  for at in 0..carts.size by stride {
    if receipts.receipt(at) != plain.price(rules.tax_classes, rules.promotions, carts[at]) {
      fail Mismatch { cart: at }
    }
  }
}

// A weekly shop has too many offers for the plain version, so the search and the splitter check
// those.
fn compare_with_search(rules: Rules, carts: [Cart], stride: Int) {
  receipts = rules.price_all(carts)
  sample = List<Size>.filled_by(carts.size / stride, at => at * stride)
  searched = routes.price_declined(rules, carts, sample)
  for (cart, place) in searched.carts {
    if receipts.receipt(cart) != searched.page.receipt(place) { fail Mismatch { cart } }

    offer = shortlists.best_offer(rules, carts[cart], rules.conditions.met_by(carts[cart]))
    if offer != receipts.offer(cart).map(saving => saving.promotion) { fail Mismatch { cart } }
  }
}

fn main() {
  Console.print("a supermarket's orders, in pages of the largest size")
  compare_with_search(supermarket.rules(), supermarket.carts(1_100_000), stride: 499)

  Console.print("the same supermarket with mix and match")
  for kind in [MultiBuys.mix_buy_get, MultiBuys.mix_for_price] {
    compare_with_search(supermarket.rules(kind), supermarket.carts(100_000), stride: 49)
  }

  Console.print("a million orders")
  compare(orders.rules(), orders.carts(1_000_000), stride: 37)

  Console.print("a cart of 10,000 lines")
  var rng = random.new(1)
  compare(orders.rules(), [Cart { lines: List.filled_by(10_000, _ => orders.line(edit rng)) }])

  for scale in Scale.all {
    Console.print("shops with many promotions, at the scale {scale}")
    for seed in 0..300 {
      shop = shops.shop(u32(seed), scale, carts: 20, max_lines: 8, max_promotions: 16)
      compare(Rules.new(shop.classes, shop.promotions), shop.carts)
    }

    Console.print("shops with stacks of mix and match, at the scale {scale}")
    for seed in 0..100 {
      shop = shops.mixed_shop(u32(seed), scale, carts: 10, max_lines: 6, count: 9)
      compare(Rules.new(shop.classes, shop.promotions), shop.carts)
    }

    Console.print("shops that suit the shortcut, at the scale {scale}")
    for seed in 0..300 {
      shop = shops.regular_shop(u32(seed), scale, carts: 40, max_lines: 2 << (seed % 6))
      compare(Rules.new(shop.classes, shop.promotions), shop.carts)
    }
  }
}
