// Stores that have two deals on each group of products, which come to nearly the same.

import pricing { Cart, Line, Promotion, Receipt, percent }
import ./builders { line, one_of_each, rival_deals }
import ./plain
import ./weekly_shops { classes, sales }

// Each group has a choice of two percentages.
pub fn deals(groups: Size, first: Int = 5, second: Int = 6) -> List<Promotion> {
  rival_deals(groups, :percent_off(first * percent), :percent_off(second * percent))
}

// In this cart, each of forty groups is best off with its larger deal.
pub fn untaxed_cart() -> Cart { one_of_each(40, _ => 200, _ => 0) }

// In this one, the sales' rounding makes the first group's two deals tie.
pub fn tied_cart() -> Cart {
  Cart { lines: one_of_each(40, _ => 100, _ => 0).lines + [line(1, 4)] }
}

// Some deals, what they leave on each line, and how many cents less they take than the largest do.
data Choice { offer: List<Size>, left: List<Int>, shortfall: Int }

// Returns the best receipt that has both sales, and deals that come within `reach` cents of the
// largest. A few cents further on, rounding can no longer make up the difference.
pub fn cheapest_nearby(deals: [Promotion], cart: Cart, reach: Int) -> Receipt {
  listed: List<Int> = cart.lines.map(line => line.quantity * line.unit_price)
  var choices: List<Choice> = [Choice { offer: [], left: listed, shortfall: 0 }]
  for first in 0..deals.size by 2 {
    options: List<List<Size>> = [[], [first], [first + 1]]
    cuts = options.map(offer => match offer {
      [deal] => plain.discounts(deals[deal], cart.lines, listed)
      else => List.filled(listed.size, 0)
    })

    largest = max(cuts[1].sum(), cuts[2].sum())
    var longer = List<Choice>()
    for at, offer in options {
      if not offer.is_empty() and cuts[at].sum() == 0 { continue }
      for choice in choices {
        shortfall = choice.shortfall + largest - cuts[at].sum()
        if shortfall > reach { continue }
        left = List.filled_by(listed.size, line => choice.left[line] - cuts[at][line])
        longer.push(Choice { offer: choice.offer + offer, left, shortfall })
      }
    }

    choices = longer
  }

  both_sales: List<Size> = [deals.size, deals.size + 1]
  offers = choices.map(choice => (total_after_sales(cart, choice.left), choice.offer + both_sales))
  plain.price_offer(classes, deals + sales, cart, offers.sorted()[0].1)
}

fn total_after_sales(cart: Cart, left: [Int]) -> Int {
  lines = List.filled_by(left.size, at => Line {
    unit_price: left[at],
    tax_class: cart.lines[at].tax_class,
  })

  plain.price_offer(classes, sales, Cart { lines }, [0, 1]).totals.total
}
