// Makes up shops and their carts for the tests, with few enough values that things often collide.

import pricing {
  Cart, Combines, Discount, Line, MultiBuy, Promotion, TaxClass, cart_limit, percent,
}
import random { Rng }

// Rounding decides everything at the smallest scale, and the largest comes close to `cart_limit`.
pub table Scale | max_price: Int | max_quantity: Int {
  pennies       | 6              | 3
  everyday      | 5000           | 6
  bulk          | 200            | 100_000
  huge          | cart_limit / 5 | 5
}

pub data Shop { classes: List<TaxClass>, promotions: List<Promotion>, carts: List<Cart> }

pub fn shop(
  seed: u32,
  scale: Scale,
  carts: Size,
  max_lines: Size,
  max_promotions: Size = 0,
) -> Shop {
  var rng = random.new(seed)
  classes = List.filled_by(1 + rng.below(4), _ => tax_class(edit rng))
  count = rng.below(max_promotions + 1)
  Shop {
    classes,
    promotions: List.filled_by(count, at => promotion(edit rng, scale, at, count)),
    carts: List.filled_by(carts, _ => cart(edit rng, scale, classes.size, max_lines)),
  }
}

fn tax_class(edit rng: Rng) -> TaxClass {
  rates = [0, 88_750, 20 * percent, 50 * percent, 1000 * percent, rng.below(1000 * percent)]
  TaxClass { rate: rates[rng.below(rates.size)], is_included: rng.chance(0.4) }
}

fn promotion(edit rng: Rng, scale: Scale, position: Size, count: Size) -> Promotion {
  combines: Combines = match rng.below(6) {
    0 => :with_none
    1 | 2 => :except(List.filled_by(2, _ => "p{rng.below(count)}"))
    else => :with_any
  }

  Promotion {
    name: "p{position}",
    discount: discount(edit rng, scale),
    combines,
    line_tags: if rng.chance(0.5) { tags(edit rng) } else { none },
    cart_tags: if rng.chance(0.3) { tags(edit rng) } else { 0 },
    min_spend: if rng.chance(0.3) { 3 * amount(edit rng, scale) } else { 0 },
    min_units: if rng.chance(0.3) { rng.below(2 * scale.max_quantity) } else { 0 },
    max_discount: if rng.chance(0.3) { amount(edit rng, scale) } else { none },
  }
}

fn discount(edit rng: Rng, scale: Scale) -> Discount {
  match rng.below(9) {
    0 | 1 => :percent_off(rng.below(60 * percent))
    2 => :percent_off(rng.below(11) * 10 * percent)
    3 | 4 => :amount_off(amount(edit rng, scale))
    5 => :amount_off(1 + rng.below(3))
    6 => :amount_off_each(amount(edit rng, scale) / 2)
    else => :buy_get(MultiBuy { buy: 1 + rng.below(3), free: 1 + rng.below(2) })
  }
}

fn amount(edit rng: Rng, scale: Scale) -> Int { rng.below(scale.max_price + 1) }

fn cart(edit rng: Rng, scale: Scale, classes: Size, max_lines: Size) -> Cart {
  size = rng.below(max_lines + 1)
  lines = List.filled_by(size, _ => {
    quantity = 1 + rng.below(scale.max_quantity)
    max_price = min(scale.max_price, cart_limit / size / quantity)
    Line {
      quantity,
      unit_price: if rng.chance(0.2) { max_price } else { rng.below(max_price + 1) },
      tax_class: rng.below(classes),
      tags: tags(edit rng),
    }
  })

  Cart { lines, tags: tags(edit rng) | tags(edit rng) }
}

// Returns some of three bits, which include the lowest and the highest.
fn tags(edit rng: Rng) -> u64 { rng.next() & 0x8000_0001_0000_0001 }
