// The supermarket's longest carts have to be priced, and not refused as too hard.

import pricing { Cart }
import ../bench/supermarket { MultiBuys }

fn main() {
  lines = supermarket.carts(10_000).flat_map(cart => cart.lines)

  // The tags make it a member's cart, and give it either code or both.
  for kind in MultiBuys.all {
    rules = supermarket.rules(kind)
    for tags in 0..8 {
      receipt = rules.price(Cart { lines: copy lines[8000 * tags..][..8000], tags: u64(tags) })
      Console.print("with {kind}, a cart of 8,000 lines costs {receipt.totals.total}")
    }
  }
}
