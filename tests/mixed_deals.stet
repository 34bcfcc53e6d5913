// Stores that have a mix and match on each of forty groups, with other promotions before and after.

import pricing { Cart, Discount, MixBuyGet, MixForPrice, Promotion, Receipt, Saving, percent }
import ./plain
import ./weekly_shops { classes, sales }

pub type Kind = buy_get | for_price | both

// The prices of the sets are near what a weekly shop's lines list at.
pub fn deals(kind: Kind) -> List<Promotion> {
  List.filled_by(40, group => {
    units = 2 + group % 3
    rate = [100, 50][group / 2 % 2] * percent
    discount: Discount = if kind is :buy_get or (kind is :both and group % 2 == 0) {
      :mix_buy_get(MixBuyGet { buy: units - 1, get: 1, rate })
    } else {
      :mix_for_price(MixForPrice { units, price: units * (100 + 10 * group) })
    }

    Promotion { name: "mix {group}", discount, combines: :with_any, line_tags: u64(1) << group }
  })
}

// It has 5% off the cart, then the deals, and then two sales.
pub fn store(kind: Kind) -> List<Promotion> {
  first = Promotion { name: "first", discount: :percent_off(5 * percent), combines: :with_any }
  [first] + deals(kind) + sales
}

// Returns that store's best receipt that has both sales, and each deal that would take off more
// than `reach` cents. Rounding can't make up for leaving one of those out.
pub fn cheapest_nearby(promotions: [Promotion], cart: Cart, reach: Int) -> Receipt {
  all = List<Size>.filled_by(promotions.size, at => at)
  both_sales = all.last_items(2).list()
  var offers = List<List<Size>>()
  for start in [all[..0], all[..1]] {
    var choices: List<List<Size>> = [start.list()]
    with_every_deal = plain.price_offer(classes, promotions, cart, start + all[1..all.size - 2])
    for Saving { promotion, amount } in with_every_deal.offer[start.size..] {
      if amount == 0 { continue }
      with_it = choices.map(choice => choice + [promotion])
      choices = if amount > reach { with_it } else { choices + with_it }
    }

    offers.append(choices.map(choice => choice + both_sales))
  }

  receipts = offers.sorted().map(offer => plain.price_offer(classes, promotions, cart, offer))
  receipts.min_by(receipt => receipt.totals.total) else panic("there's an offer for each start")
}
