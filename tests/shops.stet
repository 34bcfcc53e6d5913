// Makes up shops and their carts for the tests, with few enough values that things often collide.

import pricing { Cart, Line, Promotion, TaxClass, cart_limit, percent }
import random { Rng }

// Rounding decides everything at the smallest scale, and the largest comes close to `cart_limit`.
pub table Scale | max_price: Int | max_quantity: Int {
  pennies       | 6              | 3
  everyday      | 5000           | 6
  bulk          | 200            | 100_000
  huge          | cart_limit / 5 | 5
}

pub data Shop { classes: List<TaxClass>, promotions: List<Promotion>, carts: List<Cart> }

pub fn shop(seed: u32, scale: Scale, carts: Size, max_lines: Size) -> Shop {
  var rng = random.new(seed)
  classes = List.filled_by(1 + rng.below(4), _ => tax_class(edit rng))
  Shop {
    classes,
    promotions: [],
    carts: List.filled_by(carts, _ => cart(edit rng, scale, classes.size, max_lines)),
  }
}

fn tax_class(edit rng: Rng) -> TaxClass {
  rates = [0, 88_750, 20 * percent, 50 * percent, 1000 * percent, rng.below(1000 * percent)]
  TaxClass { rate: rates[rng.below(rates.size)], is_included: rng.chance(0.4) }
}

fn cart(edit rng: Rng, scale: Scale, classes: Size, max_lines: Size) -> Cart {
  size = rng.below(max_lines + 1)
  lines = List.filled_by(size, _ => {
    quantity = 1 + rng.below(scale.max_quantity)
    max_price = min(scale.max_price, cart_limit / size / quantity)
    Line {
      quantity,
      unit_price: if rng.chance(0.2) { max_price } else { rng.below(max_price + 1) },
      tax_class: rng.below(classes),
      tags: tags(edit rng),
    }
  })

  Cart { lines, tags: tags(edit rng) | tags(edit rng) }
}

// Returns some of three bits, which include the lowest and the highest.
fn tags(edit rng: Rng) -> u64 { rng.next() & 0x8000_0001_0000_0001 }
