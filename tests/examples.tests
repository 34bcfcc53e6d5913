// Carts whose receipts were worked out by hand, for both the package and the plain version.

import pricing { Discount, MultiBuy, Promotion, Receipt, Saving, Totals, percent }
import ./builders { chosen, line, promotion, savings, taxed, vat }
import ./checked { price }

fn paid(receipt: Receipt) -> List<Int> { receipt.lines.map(priced => priced.paid) }

test "an empty cart costs nothing" {
  receipt = price([promotion("a", :amount_off(500))], [])
  expect receipt.totals == Totals { subtotal: 0, discount: 0, tax: 0, total: 0 }
  expect receipt.offer == [] and receipt.lines == []
}

test "tax is added or included, after the discount" {
  receipt =
    price([promotion("a", :percent_off(50 * percent))], [line(2, 1000, taxed), line(1, 2400, vat)])
  expect receipt.totals == Totals { subtotal: 4400, discount: 2200, tax: 300, total: 2300 }
  expect paid(receipt) == [1100, 1200] and receipt.lines.map(priced => priced.tax) == [100, 200]
}

test "tax is rounded once for a class, with a half going up" {
  expect paid(price([], [line(1, 5, taxed), line(1, 5, taxed), line(1, 5, taxed)])) == [6, 6, 5]
}

test "leftover cents go to the lines that lost most in rounding, and then to the earliest" {
  expect paid(price([promotion("a", :amount_off(10))], [line(1, 400), line(1, 200), line(1, 100)]))
    == [394, 197, 99]
  expect paid(price([promotion("a", :amount_off(100))], [line(1, 500), line(1, 500), line(1, 500)]))
    == [466, 467, 467]
}

test "a discount stops at zero, and stays on the lines that it covers" {
  lines = [line(2, 150, tags: 1), line(1, 900)]
  discount = each(Discount.amount_off(5000), Discount.amount_off_each(Int.max_value()))
  receipt = price([promotion("a", discount, line_tags: 3)], lines)
  expect paid(receipt) == [0, 900] and receipt.offer == [Saving { promotion: 0, amount: 300 }]
}

test "a promotion's own limit caps it" {
  capped = Promotion { ..promotion("a", :amount_off_each(100)), max_discount: 200 }
  expect paid(price([capped], [line(3, 500), line(1, 500)])) == [1350, 450]
}

test "a free unit is worth what earlier promotions left of it" {
  two_for_one = promotion("b", :buy_get(MultiBuy { buy: 1, free: 1 }))
  expect paid(price([two_for_one], [line(5, 100), line(1, 100)])) == [300, 100]
  expect paid(price([promotion("a", :percent_off(50 * percent)), two_for_one], [line(2, 100)]))
    == [50]
}

test "a cart has to meet each condition, at list prices" {
  half = promotion("a", :percent_off(50 * percent))
  coupon = Promotion {
    ..promotion("b", :amount_off(1)),
    line_tags: 1,
    cart_tags: 6,
    min_spend: 1000,
    min_units: 2,
  }

  expect chosen(price([half, coupon], [line(2, 500, tags: 1)], tags: 7)) == [0, 1]
  expect chosen(price([half, coupon], [line(2, 500, tags: 1)], tags: 5)) == [0]
  expect chosen(price([half, coupon], [line(2, 499, tags: 1), line(1, 500)], tags: 7)) == [0]
  expect chosen(price([half, coupon], [line(1, 1000, tags: 1), line(1, 500)], tags: 7)) == [0]
}

test "two small promotions can beat a large one that excludes them" {
  promotions = [
    promotion("a", :amount_off(500), :with_none),
    promotion("b", :amount_off(300)),
    promotion("c", :amount_off(300)),
  ]
  expect chosen(price(promotions, [line(1, 2000)])) == [1, 2]
}

test "the smaller discount wins if it saves more tax" {
  promotions = [
    promotion("a", :amount_off(105), :with_none, line_tags: 1),
    promotion("b", :amount_off(100), line_tags: 2),
  ]

  expect chosen(price(promotions, [line(1, 1000, tags: 1), line(1, 1000, taxed, tags: 2)])) == [1]
}

test "a tie goes to the earlier promotion, and one that takes nothing off is left out" {
  rivals = [
    promotion("a", :amount_off(100), :with_none),
    promotion("b", :percent_off(10 * percent)),
  ]
  expect chosen(price(rivals, [line(1, 1000)])) == [0]

  idle = [
    promotion("a", :percent_off(1)),
    promotion("b", :amount_off(1000)),
    promotion("c", :amount_off(1)),
  ]
  expect chosen(price(idle, [line(1, 1000)])) == [1]
}

// The cent off moves one of the sale's leftover cents away from the taxed line, which tips its tax
// up. The other promotions are there to make the search prune.
test "a promotion is left out if it would make the cart cost more" {
  cent = promotion("cent", :amount_off(1), line_tags: 1)
  sale = promotion("sale", :percent_off(10 * percent), line_tags: 3)
  others = List.filled_by(8, at => promotion("p{at}", :amount_off(100), line_tags: 4))
  lines = [
    line(1, 100, tags: 1),
    line(1, 100, tags: 2),
    line(1, 105, taxed, tags: 2),
    line(1, 1000, tags: 4),
  ]
  receipt = price([cent, sale] + others, lines)
  expect chosen(receipt) == [1, 2, 3, 4, 5, 6, 7, 8, 9] and paid(receipt) == [90, 90, 103, 200]
}

test "promotions apply in the order that the store lists them" {
  sale = promotion("sale", :percent_off(10 * percent))
  garden = promotion("garden", :amount_off(500), line_tags: 1)
  lines = [line(1, 2000, taxed, tags: 1), line(1, 1000)]
  sale_first = price([sale, garden], lines)
  expect savings(sale_first) == [300, 500]
  expect sale_first.totals.total == 2330 and sale_first.totals.tax == 130

  garden_first = price([garden, sale], lines)
  expect savings(garden_first) == [500, 250]
  expect garden_first.totals.total == 2385 and garden_first.totals.tax == 135
}

test "a promotion that excludes its own name still combines with others" {
  promotions = [promotion("a", :amount_off(500), :except(["a"])), promotion("b", :amount_off(300))]
  receipt = price(promotions, [line(1, 2000)])
  expect savings(receipt) == [500, 300] and receipt.totals.total == 1200
}

test "an earlier coupon is used even if the next promotion would make the cart free by itself" {
  promotions = [promotion("a", :amount_off(500)), promotion("b", :percent_off(100 * percent))]
  receipt = price(promotions, [line(1, 2000)])
  expect savings(receipt) == [500, 1500] and receipt.totals.total == 0
}
