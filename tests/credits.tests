// Credits on goods that the customer keeps, and what later returns then refund.

import pricing {
  Cart, Discount, Line, MixBuyGet, Refund, Returns, Rules, TaxClass, cart_limit, percent,
}
import ./builders { added, included, line, promotion }

fn order(lines: [Line], class: TaxClass = added(0), discounts: [Discount] = []) -> Returns {
  promotions = discounts.map(discount => promotion("deal", discount))
  Returns.new(Rules.new([class], promotions).price(Cart { lines }).lines)
}

test "a credit counts as refunded, and takes back no unit" {
  var returns = order([line(1, 4000), line(2, 600)])
  expect returns.credit(0, 500) == Refund { amount: 500, tax: 0 }
  expect returns.refunded == 500
  expect returns.units_left(0) == 1 and returns.units_left(1) == 2 and not returns.is_complete()
}

test "a credit has its share of an included tax" {
  var returns = order([line(3, 1000)], included(20 * percent), [:amount_off(500)])
  expect returns.credit(0, 600) == Refund { amount: 600, tax: 100 }
  expect returns.refund(0, units: 3) == Refund { amount: 2500 - 600, tax: 417 - 100 }
}

test "each credit on a line has its share of an added tax" {
  var returns = order([line(2, 1999)], added(88_750))
  expect returns.credit(0, 1000) == Refund { amount: 1000, tax: 82 }
  expect returns.credit(0, 250) == Refund { amount: 250, tax: 20 }
  expect returns.refunded == 1250
  expect returns.refund(0, units: 2) == Refund { amount: 4353 - 1250, tax: 355 - 102 }
}

test "a half cent of tax goes up, and a credit can be all that the line cost" {
  var returns = order([line(1, 1000)], added(20 * percent))
  expect returns.credit(0, 1201) fails :too_large

  (amount, tax) = each((2, 0), (3, 1), (1200, 200))
  expect returns.credit(0, amount) == Refund { amount, tax }
}

test "a credit is limited by what its line cost after a mix and match" {
  three_for_two = Discount.mix_buy_get(MixBuyGet { buy: 2, get: 1, rate: 100 * percent })
  var returns = order([line(1, 1299), line(1, 999), line(1, 899)], added(0), [three_for_two])
  expect returns.credit(0, 200).amount == 200
  expect returns.credit(1, 719) fails :too_large
  expect returns.refund(2).amount == 646
  expect returns.refunded == 846
}

test "a bad credit is refused with the first reason that applies" {
  var returns = order([line(1, 500), line(1, 0)])
  expect returns.credit(each(0, 1), each(0, -100, Int.min_value())) fails :too_small
  expect returns.credit(1, 1) fails :too_large
  expect returns.credit(0, Int.max_value()) fails :too_large
  expect returns.credit(each(2, -1), each(0, 1, 501)) fails :no_such_line
  expect returns.refunded == 0
}

test "a credit is exact at a cart's limits" {
  var returns = order([each(line(1, cart_limit), line(cart_limit, 1))], added(1000 * percent))
  expect returns.credit(0, 1_000_000_000_000_000).tax == 909_090_909_090_909
}

test "the units that are kept share a credit when they come back" {
  var returns = order([line(4, 600), line(1, 4000)])
  expect returns.refund(0).amount == 600
  expect returns.credit(0, 301).amount == 301
  expect List.filled_by(3, _ => returns.refund(0).amount) == [500, 500, 499]
  expect returns.refund(1).amount == 4000
  expect returns.is_complete() and returns.refunded == 6400
}

test "money that has gone back can't be credited again" {
  var returns = order([line(3, 600), line(1, 4000)])
  _ = returns.refund(1)
  expect returns.credit(1, 1) fails :too_large

  _ = returns.refund(0)
  expect returns.credit(0, 1201) fails :too_large
  _ = returns.credit(0, 700)
  expect returns.credit(0, 501) fails :too_large
  _ = returns.credit(0, 500)

  expect returns.refunded == 5800 and not returns.is_complete()
  expect returns.refund(0, units: 2) == Refund { amount: 0, tax: 0 }
  expect returns.is_complete()
}

test "credits whose tax rounds up stop giving tax once it has all gone back" {
  var returns = order([line(1, 1000)], added(20 * percent))
  taxes = List.filled_by(400, _ => returns.credit(0, 3).tax)
  expect taxes == List.filled(200, 1) + List.filled(200, 0)
}

test "credits whose tax rounds down give tax once nothing else is left" {
  var returns = order([line(1, 1000)], added(20 * percent))
  taxes = List.filled_by(600, _ => returns.credit(0, 2).tax)
  expect taxes == List.filled(500, 0) + List.filled(100, 2)
}

test "a credit of what a return left has just the tax that it left" {
  var returns = order([line(2, 600)], included(20 * percent), [:amount_off(200)])
  expect returns.refund(0) == Refund { amount: 500, tax: 84 }

  // In the line's proportion, this would have 84 cents of tax too.
  expect returns.credit(0, 500) == Refund { amount: 500, tax: 83 }
}
