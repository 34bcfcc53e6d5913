// Carts with a mix and match whose receipts were worked out by hand, for both the package and the
// plain version.

import pricing { Cart, Line, MixBuyGet, MixForPrice, Promotion, Receipt, Returns, Saving, percent }
import random
import ./builders { added, chosen, line, promotion, savings, taxed }
import ./checked { price }
import ./plain

const books: u64 = 1
const clearance: u64 = 2

fn singles(prices: [Int]) -> List<Line> {
  prices.map(unit_price => line(1, unit_price, tags: books))
}

fn buy_get(buy: Int, get: Int, percentage: Int = 100, max_sets: Int? = none) -> Promotion {
  mix = MixBuyGet { buy, get, rate: percentage * percent, max_sets }
  promotion("buy, get", :mix_buy_get(mix), line_tags: books)
}

fn any_for(units: Int, set_price: Int, max_sets: Int? = none) -> Promotion {
  mix = MixForPrice { units, price: set_price, max_sets }
  promotion("any for", :mix_for_price(mix), line_tags: books)
}

fn discounts(receipt: Receipt) -> List<Int> { receipt.lines.map(priced => priced.discount) }

test "the free book comes off all three of its set, and so do their refunds" {
  receipt = price([buy_get(2, 1)], singles([1299, 999, 899, 499]) + [line(1, 200)])
  expect savings(receipt) == [899] and discounts(receipt) == [365, 281, 253, 0, 0]
  expect receipt.totals.total == 2997

  var returns = Returns.new(receipt.lines)
  expect returns.refund(2).amount == 646
  expect returns.refund(3).amount == 499
}

test "a line's units can fall in several sets, up to a limit or a cap" {
  lines = [line(2, 500, tags: books), line(4, 1000, tags: books), line(1, 800, tags: books)]
  expect discounts(price([buy_get(2, 1)], lines)) == [142, 1132, 226]
  expect discounts(price([buy_get(2, 1, max_sets: 1)], lines)) == [0, 1000, 0]
  expect discounts(price([Promotion { ..buy_get(2, 1), max_discount: 1200 }], lines))
    == [113, 906, 181]
}

test "the same units on seven lines get as much off, in any order" (seed: u32) {
  var rng = random.new(seed), lines = singles([500, 500, 1000, 1000, 1000, 1000, 800])
  rng.shuffle(edit lines)
  expect savings(price([buy_get(2, 1)], lines)) == [1500]
}

test "a percentage is rounded once, and at the same price the earlier line is in the set" {
  receipt = price([buy_get(1, 1, 50)], singles([999, 999, 499, 299, 299]))
  expect savings(receipt) == [649] and discounts(receipt) == [232, 232, 116, 69, 0]
  expect savings(price([buy_get(1, 1, 50)], singles([999, 999]))) == [500]
}

test "a short last set counts if it has a unit to reduce" {
  expect discounts(price([buy_get(2, 2)], singles([600, 500, 400]))) == [160, 133, 107]
  expect price([buy_get(2, 2)], singles([600, 500])).offer == []
}

test "a set for a price counts only if it's full and lists at more" {
  dearer = [line(2, 450, tags: books), line(2, 400, tags: books)]
  expect discounts(price([any_for(3, 1000)], dearer + [line(3, 300, tags: books)])) == [208, 92, 0]
  expect discounts(price([any_for(3, 1000)], dearer + [line(3, 301, tags: books)]))
    == [118, 105, 79]
  expect discounts(price([any_for(3, 1000, max_sets: 1)], dearer + [line(3, 301, tags: books)]))
    == [208, 92, 0]
  expect price([any_for(3, 1000)], [line(2, 5000, tags: books)]).offer == []
  expect discounts(price([any_for(3, 0)], dearer)) == [900, 400]
}

test "a set for a price stacks before or after a sale, unless that leaves it nothing to take" {
  lines = [line(4, 433, tags: books), line(1, 500, tags: books)]
  sale = promotion("sale", :percent_off(10 * percent))
  after = price([sale, any_for(3, 1000)], lines)
  expect savings(after) == [223, 229]
    and discounts(after) == [318, 134]
    and after.totals.total == 1780

  before = price([any_for(3, 1000), sale], lines)
  expect savings(before) == [366, 187] and before.totals.total == 1679

  alone = price([promotion("sale", :percent_off(30 * percent)), any_for(3, 1000)], lines)
  expect alone.offer == [Saving { promotion: 0, amount: 670 }] and alone.totals.total == 1562
}

test "an earlier promotion doesn't change which unit is free" {
  receipt = price(
    [promotion("clearance", :percent_off(50 * percent), line_tags: clearance), buy_get(2, 1)],
    [line(1, 1200, tags: books | clearance), line(1, 1000, tags: books), line(1, 800, tags: books)],
  )
  expect savings(receipt) == [600, 800] and receipt.totals.total == 1600
  expect receipt.lines.map(priced => priced.paid) == [400, 667, 533]
}

test "an earlier coupon is left out if it would take the set's discount away from taxed lines" {
  promotions = [promotion("coupon", :amount_off(300), line_tags: clearance), buy_get(2, 1)]
  lines = [line(2, 1000, taxed, tags: books), line(1, 600, tags: books | clearance)]
  classes = [added(0), added(20 * percent)]
  receipt = price(promotions, lines, classes: classes)
  expect receipt.offer == [Saving { promotion: 1, amount: 600 }]
    and discounts(receipt) == [462, 138]
  expect receipt.totals.tax == 308 and receipt.totals.total == 2308
  expect plain.price_offer(classes, promotions, Cart { lines }, [0, 1]).totals.total == 2348
}

test "a deal before a fixed price is only taken if it saves tax, unless the set is capped" {
  lines = [line(1, 1000, tags: books), line(1, 1000, taxed, tags: clearance)]
  deals = [
    promotion("books", :percent_off(20 * percent), line_tags: books),
    promotion("clearance", :percent_off(20 * percent), line_tags: clearance),
  ]

  pair = promotion("any 2", :mix_for_price(MixForPrice { units: 2, price: 1000 }))
  receipt = price(deals + [pair], lines)
  expect chosen(receipt) == [1, 2] and savings(receipt) == [200, 800]
  expect receipt.lines.map(priced => priced.paid) == [556, 488]

  capped = price(deals + [Promotion { ..pair, max_discount: 500 }], lines)
  expect chosen(capped) == [0, 1, 2] and capped.lines.map(priced => priced.paid) == [550, 605]
}

test "a unit can be in the sets of two promotions" {
  receipt = price([buy_get(2, 1), any_for(2, 1000)], singles([1200, 1000, 800]))
  expect savings(receipt) == [800, 613] and discounts(receipt) == [320 + 334, 267 + 279, 213]
}

test "trillions of units are priced exactly, and at once" {
  lines = [line(10_000_000_000_000, 3, tags: books), line(10_000_000_000_000, 5, tags: books)]
  expect discounts(price([buy_get(2, 1)], lines)) == [9_999_999_999_998, 16_666_666_666_666]
  expect discounts(price([any_for(3, 10)], lines)) == [2, 16_666_666_666_664]
}
