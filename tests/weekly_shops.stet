// A grocer's tax classes, its sales and its customers' carts, which tests combine with their own
// deals on groups.

import pricing { Cart, Line, Promotion, TaxClass, percent }
import random { Rng }
import ./builders { added, promotion }

pub const classes: List<TaxClass> = [added(0), added(5 * percent), added(88_750)]

pub const sale = promotion("sale", :percent_off(10 * percent))
pub const voucher = promotion("voucher", :amount_off(500))
pub const sales: List<Promotion> = [sale, voucher]

// Draws 20 to 60 cheap lines from sixty groups. In half of these carts, lines can share a group.
pub fn weekly_shop(edit rng: Rng) -> Cart {
  has_repeats = rng.chance(0.5)
  Cart {
    lines: List.filled_by(20 + rng.below(41), at => Line {
      quantity: 1 + rng.below(3),
      unit_price: 49 + 10 * rng.below(60),
      tax_class: rng.below(classes.size),
      tags: u64(1) << if has_repeats { rng.below(60) } else { at },
    }),
  }
}
