// Stores that have two deals on each group of products, which come to nearly the same.

import pricing { Cart, Line, Promotion, Receipt, TaxClass, percent }
import random { Rng }
import ./plain

pub const classes: List<TaxClass> = [
  TaxClass { rate: 0, is_included: false },
  TaxClass { rate: 5 * percent, is_included: false },
  TaxClass { rate: 88_750, is_included: false },
]

pub const sales: List<Promotion> = [
  Promotion { name: "sale", discount: :percent_off(10 * percent), combines: :with_any },
  Promotion { name: "voucher", discount: :amount_off(500), combines: :with_any },
]

// Group by group, it lists two percentages that exclude each other.
pub fn deals(groups: Size, first: Int = 5, second: Int = 6) -> List<Promotion> {
  List.filled_by(2 * groups, at => Promotion {
    name: "deal {at}",
    discount: :percent_off(percent * if at % 2 == 0 { first } else { second }),
    combines: :except(["deal {at ^ 1}"]),
    line_tags: u64(1) << (at / 2),
  })
}

// Makes a cart with one unit from each group.
pub fn one_of_each(groups: Size, price: fn(Int) -> Int, class: fn(Int) -> Int) -> Cart {
  Cart {
    lines: List.filled_by(groups, at => Line {
      unit_price: price(at),
      tax_class: class(at),
      tags: u64(1) << at,
    }),
  }
}

// Draws 20 to 60 cheap lines from sixty groups. In half of these carts, lines can share a group.
pub fn weekly_shop(edit rng: Rng) -> Cart {
  has_repeats = rng.chance(0.5)
  Cart {
    lines: List.filled_by(20 + rng.below(41), at => Line {
      quantity: 1 + rng.below(3),
      unit_price: 49 + 10 * rng.below(60),
      tax_class: rng.below(classes.size),
      tags: u64(1) << if has_repeats { rng.below(60) } else { at },
    }),
  }
}

// Some deals, what they leave on each line, and how many cents less they take than the largest do.
data Choice { offer: List<Size>, left: List<Int>, shortfall: Int }

// Returns the best receipt that has both sales, and deals that come within `reach` cents of the
// largest. A few cents further on, rounding can no longer make up the difference.
pub fn cheapest_nearby(deals: [Promotion], cart: Cart, reach: Int) -> Receipt {
  listed: List<Int> = cart.lines.map(line => line.quantity * line.unit_price)
  var choices: List<Choice> = [Choice { offer: [], left: listed, shortfall: 0 }]
  for first in 0..deals.size by 2 {
    options: List<List<Size>> = [[], [first], [first + 1]]
    cuts = options.map(offer => match offer {
      [deal] => plain.discounts(deals[deal], cart.lines, listed)
      else => List.filled(listed.size, 0)
    })

    largest = max(cuts[1].sum(), cuts[2].sum())
    var longer = List<Choice>()
    for at, offer in options {
      if not offer.is_empty() and cuts[at].sum() == 0 { continue }
      for choice in choices {
        shortfall = choice.shortfall + largest - cuts[at].sum()
        if shortfall > reach { continue }
        left = List.filled_by(listed.size, line => choice.left[line] - cuts[at][line])
        longer.push(Choice { offer: choice.offer + offer, left, shortfall })
      }
    }

    choices = longer
  }

  both_sales: List<Size> = [deals.size, deals.size + 1]
  offers = choices.map(choice => (total_after_sales(cart, choice.left), choice.offer + both_sales))
  plain.price_offer(classes, deals + sales, cart, offers.sorted()[0].1)
}

fn total_after_sales(cart: Cart, left: [Int]) -> Int {
  lines = List.filled_by(left.size, at => Line {
    unit_price: left[at],
    tax_class: cart.lines[at].tax_class,
  })

  plain.price_offer(classes, sales, Cart { lines }, [0, 1]).totals.total
}
