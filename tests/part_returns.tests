// Returns of some of a line's units, whose refunds were worked out by hand.

import pricing {
  Cart, Discount, Line, PricedLine, Promotion, Refund, Returns, Rules, TaxClass, cart_limit,
  percent,
}

// Prices a cart of one line, whose tax is added.
fn bought(quantity: Int, unit_price: Int, rate: Int, discounts: [Discount] = []) -> PricedLine {
  promotions = discounts.map(discount => Promotion { name: "deal", discount, combines: :with_any })
  rules = Rules.new([TaxClass { rate, is_included: false }], promotions)
  rules.price(Cart { lines: [Line { quantity, unit_price, tax_class: 0 }] }).lines[0]
}

test "half the screws refund half the money" {
  var returns = Returns.new([bought(10_000, 3, rate: 0, discounts: [:percent_off(50 * percent)])])
  expect returns.refund(0, units: 5000).amount == 7500
  expect returns.refund(0, units: 5000).amount == 7500
}

test "screws at a cent and a half refund two cents and one in turn" {
  screws = bought(10_000, 3, rate: 0, discounts: [:percent_off(50 * percent)])
  var returns = Returns.new([screws])
  expect List.filled_by(4, _ => returns.refund(0).amount) == [2, 1, 2, 1]
  expect List.filled_by(4, unit => screws.unit_refund(unit).amount) == [2, 1, 2, 1]
}

test "half the goods refund half the tax" {
  var returns = Returns.new([bought(1000, 10, rate: 5 * percent)])
  expect returns.refund(0, units: 500) == Refund { amount: 5250, tax: 250 }
}

test "a credit starts the count afresh" {
  var returns = Returns.new([bought(1000, 10, rate: 5 * percent)])
  expect returns.refund(0, units: 100) == Refund { amount: 1050, tax: 50 }
  expect returns.credit(0, 500) == Refund { amount: 500, tax: 24 }
  expect returns.refund(0, units: 450) == Refund { amount: 4475, tax: 213 }
  expect returns.refund(0, units: 450) == Refund { amount: 4475, tax: 213 }
  expect returns.refunded == 10_500
}

test "the only cent of tax goes back once over half the money has" {
  line = bought(5, 1, rate: 50 * percent, discounts: [:amount_off(3)])
  expect line.paid == 3 and line.tax == 1

  var returns = Returns.new([line])
  refunds = List.filled_by(5, _ => returns.refund(0))
  expect refunds.map(refund => refund.amount) == [1, 1, 0, 1, 0]
  expect refunds.map(refund => refund.tax) == [0, 1, 0, 0, 0]
  expect refunds == List.filled_by(5, unit => line.unit_refund(unit))
}

test "a part return is exact at a cart's limits" {
  var returns = Returns.new([bought(cart_limit, 1, rate: 88_750)])
  expect returns.refund(0, units: 33_333_333_333_333)
    == Refund { amount: 36_291_666_666_667, tax: 2_958_333_333_333 }
  expect returns.refund(0, units: 66_666_666_666_667)
    == Refund { amount: 72_583_333_333_333, tax: 5_916_666_666_667 }
}

test "a bad return is refused with the first reason that applies, and changes nothing" {
  var returns = Returns.new([bought(2, 600, rate: 0)])
  too_few = each(0, -1, Int.min_value())
  expect returns.refund(0, units: too_few) fails :too_few_units
  expect returns.refund(1, units: too_few) fails :no_such_line
  expect returns.refund(0, units: each(3, Int.max_value())) fails :too_many_units
  expect returns.refunded == 0 and returns.units_left(0) == 2
  expect returns.refund(0, units: 2).amount == 1200
}
