// Stores that have two deals on each group of products, which come to nearly the same.

import pricing { Cart, Line, Promotion, TaxClass, percent }

pub const classes: List<TaxClass> = [
  TaxClass { rate: 0, is_included: false },
  TaxClass { rate: 5 * percent, is_included: false },
  TaxClass { rate: 88_750, is_included: false },
]

pub const sales: List<Promotion> = [
  Promotion { name: "sale", discount: :percent_off(10 * percent), combines: :with_any },
  Promotion { name: "voucher", discount: :amount_off(500), combines: :with_any },
]

// Group by group, it lists two percentages that exclude each other.
pub fn deals(groups: Size, first: Int = 5, second: Int = 6) -> List<Promotion> {
  List.filled_by(2 * groups, at => Promotion {
    name: "deal {at}",
    discount: :percent_off(percent * if at % 2 == 0 { first } else { second }),
    combines: :except(["deal {at ^ 1}"]),
    line_tags: u64(1) << (at / 2),
  })
}

// Makes a cart with one unit from each group.
pub fn one_of_each(groups: Size, price: fn(Int) -> Int, class: fn(Int) -> Int) -> Cart {
  Cart {
    lines: List.filled_by(groups, at => Line {
      unit_price: price(at),
      tax_class: class(at),
      tags: u64(1) << at,
    }),
  }
}
