// Returns and credits. The cases that were worked out by hand come first, and then the drawn ones.

import pricing {
  Cart, Discount, Line, MixBuyGet, PricedLine, Refund, Returns, Rules, TaxClass, cart_limit,
  percent,
}
import ./builders { added, included, line, promotion }
import ./plain_returns { PlainLine, total }

// Prices lines in a store that has one tax class.
fn bought(
  lines: [Line],
  class: TaxClass = added(0),
  discounts: [Discount] = [],
) -> List<PricedLine> {
  promotions = discounts.map(discount => promotion("deal", discount))
  Rules.new([class], promotions).price(Cart { lines }).lines
}

fn returns_of(lines: [Line], class: TaxClass = added(0), discounts: [Discount] = []) -> Returns {
  Returns.new(bought(lines, class, discounts))
}

// Returns

test "a unit is worth the rise in its line's rounded totals" {
  line = PricedLine { quantity: 3, discount: 0, tax: 167, paid: 1000 }
  expect line.unit_refund(0) == Refund { amount: 334, tax: 56 }
  expect line.unit_refund(1) == Refund { amount: 333, tax: 55 }
  expect line.unit_refund(2) == Refund { amount: 333, tax: 56 }
}

test "a line can have more units than cents" {
  line = PricedLine { quantity: 4, discount: 0, tax: 1, paid: 2 }
  expect List.filled_by(4, unit => line.unit_refund(unit).amount) == [1, 0, 1, 0]
}

const three_lines: List<PricedLine> = [
  PricedLine { quantity: 3, discount: 200, tax: 167, paid: 1000 },
  PricedLine { quantity: 1, discount: 500, tax: 0, paid: 0 },
  PricedLine { quantity: 7, discount: 0, tax: 4, paid: 24 },
]

test "a unit can't be refunded twice" {
  var returns = Returns.new(three_lines)
  expect returns.refund(0, units: 2) == Refund { amount: 667, tax: 111 }
  expect returns.refund(0, units: 2) fails :too_many_units
  expect returns.refund(0) == Refund { amount: 333, tax: 56 }
  expect returns.refund(0) fails :too_many_units
  expect returns.refund(each(-1, 3)) fails :no_such_line
  expect returns.refunded == 1000 and not returns.is_complete()
}

test "half the screws refund half the money" {
  var returns = returns_of([line(10_000, 3)], added(0), [:percent_off(50 * percent)])
  expect returns.refund(0, units: 5000).amount == 7500
  expect returns.refund(0, units: 5000).amount == 7500
}

test "screws at a cent and a half refund two cents and one in turn" {
  screws = bought([line(10_000, 3)], added(0), [:percent_off(50 * percent)])[0]
  var returns = Returns.new([screws])
  expect List.filled_by(4, _ => returns.refund(0).amount) == [2, 1, 2, 1]
  expect List.filled_by(4, unit => screws.unit_refund(unit).amount) == [2, 1, 2, 1]
}

test "half the goods refund half the tax" {
  var returns = returns_of([line(1000, 10)], added(5 * percent))
  expect returns.refund(0, units: 500) == Refund { amount: 5250, tax: 250 }
}

test "the only cent of tax goes back once over half the money has" {
  priced = bought([line(5, 1)], added(50 * percent), [:amount_off(3)])[0]
  expect priced.paid == 3 and priced.tax == 1

  var returns = Returns.new([priced])
  refunds = List.filled_by(5, _ => returns.refund(0))
  expect refunds.map(refund => refund.amount) == [1, 1, 0, 1, 0]
  expect refunds.map(refund => refund.tax) == [0, 1, 0, 0, 0]
  expect refunds == List.filled_by(5, unit => priced.unit_refund(unit))
}

test "a part return is exact at a cart's limits" {
  var returns = returns_of([line(cart_limit, 1)], added(88_750))
  expect returns.refund(0, units: 33_333_333_333_333)
    == Refund { amount: 36_291_666_666_667, tax: 2_958_333_333_333 }
  expect returns.refund(0, units: 66_666_666_666_667)
    == Refund { amount: 72_583_333_333_333, tax: 5_916_666_666_667 }
}

test "a bad return is refused with the first reason that applies, and changes nothing" {
  var returns = returns_of([line(2, 600)])
  too_few = each(0, -1, Int.min_value())
  expect returns.refund(0, units: too_few) fails :too_few_units
  expect returns.refund(1, units: too_few) fails :no_such_line
  expect returns.refund(0, units: each(3, Int.max_value())) fails :too_many_units
  expect returns.refunded == 0 and returns.units_left(0) == 2
  expect returns.refund(0, units: 2).amount == 1200
}

// Credits

test "a credit starts the count afresh" {
  var returns = returns_of([line(1000, 10)], added(5 * percent))
  expect returns.refund(0, units: 100) == Refund { amount: 1050, tax: 50 }
  expect returns.credit(0, 500) == Refund { amount: 500, tax: 24 }
  expect returns.refund(0, units: 450) == Refund { amount: 4475, tax: 213 }
  expect returns.refund(0, units: 450) == Refund { amount: 4475, tax: 213 }
  expect returns.refunded == 10_500
}

test "a credit counts as refunded, and takes back no unit" {
  var returns = returns_of([line(1, 4000), line(2, 600)])
  expect returns.credit(0, 500) == Refund { amount: 500, tax: 0 }
  expect returns.refunded == 500
  expect returns.units_left(0) == 1 and returns.units_left(1) == 2 and not returns.is_complete()
}

test "a credit has its share of an included tax" {
  var returns = returns_of([line(3, 1000)], included(20 * percent), [:amount_off(500)])
  expect returns.credit(0, 600) == Refund { amount: 600, tax: 100 }
  expect returns.refund(0, units: 3) == Refund { amount: 2500 - 600, tax: 417 - 100 }
}

test "each credit on a line has its share of an added tax" {
  var returns = returns_of([line(2, 1999)], added(88_750))
  expect returns.credit(0, 1000) == Refund { amount: 1000, tax: 82 }
  expect returns.credit(0, 250) == Refund { amount: 250, tax: 20 }
  expect returns.refunded == 1250
  expect returns.refund(0, units: 2) == Refund { amount: 4353 - 1250, tax: 355 - 102 }
}

test "a half cent of tax goes up, and a credit can be all that the line cost" {
  var returns = returns_of([line(1, 1000)], added(20 * percent))
  expect returns.credit(0, 1201) fails :too_large

  (amount, tax) = each((2, 0), (3, 1), (1200, 200))
  expect returns.credit(0, amount) == Refund { amount, tax }
}

test "a credit is limited by what its line cost after a mix and match" {
  three_for_two = Discount.mix_buy_get(MixBuyGet { buy: 2, get: 1, rate: 100 * percent })
  var returns = returns_of([line(1, 1299), line(1, 999), line(1, 899)], added(0), [three_for_two])
  expect returns.credit(0, 200).amount == 200
  expect returns.credit(1, 719) fails :too_large
  expect returns.refund(2).amount == 646
  expect returns.refunded == 846
}

test "a bad credit is refused with the first reason that applies" {
  var returns = returns_of([line(1, 500), line(1, 0)])
  expect returns.credit(each(0, 1), each(0, -100, Int.min_value())) fails :too_small
  expect returns.credit(1, 1) fails :too_large
  expect returns.credit(0, Int.max_value()) fails :too_large
  expect returns.credit(each(2, -1), each(0, 1, 501)) fails :no_such_line
  expect returns.refunded == 0
}

test "a credit is exact at a cart's limits" {
  var returns = returns_of([each(line(1, cart_limit), line(cart_limit, 1))], added(1000 * percent))
  expect returns.credit(0, 1_000_000_000_000_000).tax == 909_090_909_090_909
}

test "the units that are kept share a credit when they come back" {
  var returns = returns_of([line(4, 600), line(1, 4000)])
  expect returns.refund(0).amount == 600
  expect returns.credit(0, 301).amount == 301
  expect List.filled_by(3, _ => returns.refund(0).amount) == [500, 500, 499]
  expect returns.refund(1).amount == 4000
  expect returns.is_complete() and returns.refunded == 6400
}

test "money that has gone back can't be credited again" {
  var returns = returns_of([line(3, 600), line(1, 4000)])
  _ = returns.refund(1)
  expect returns.credit(1, 1) fails :too_large

  _ = returns.refund(0)
  expect returns.credit(0, 1201) fails :too_large
  _ = returns.credit(0, 700)
  expect returns.credit(0, 501) fails :too_large
  _ = returns.credit(0, 500)

  expect returns.refunded == 5800 and not returns.is_complete()
  expect returns.refund(0, units: 2) == Refund { amount: 0, tax: 0 }
  expect returns.is_complete()
}

test "credits whose tax rounds up stop giving tax once it has all gone back" {
  var returns = returns_of([line(1, 1000)], added(20 * percent))
  taxes = List.filled_by(400, _ => returns.credit(0, 3).tax)
  expect taxes == List.filled(200, 1) + List.filled(200, 0)
}

test "credits whose tax rounds down give tax once nothing else is left" {
  var returns = returns_of([line(1, 1000)], added(20 * percent))
  taxes = List.filled_by(600, _ => returns.credit(0, 2).tax)
  expect taxes == List.filled(500, 0) + List.filled(100, 2)
}

test "a credit of what a return left has just the tax that it left" {
  var returns = returns_of([line(2, 600)], included(20 * percent), [:amount_off(200)])
  expect returns.refund(0) == Refund { amount: 500, tax: 84 }

  // In the line's proportion, this would have 84 cents of tax too.
  expect returns.credit(0, 500) == Refund { amount: 500, tax: 83 }
}

test "an order with both kinds of tax gets all its money back, by returns and a credit" {
  rules = Rules.new([included(20 * percent), added(88_750)], [promotion("a", :amount_off(1000))])
  receipt = rules.price(Cart { lines: [line(3, 1299, tax_class: 0), line(2, 850, tax_class: 1)] })
  expect receipt.lines == [
    PricedLine { quantity: 3, discount: 696, tax: 534, paid: 3201 },
    PricedLine { quantity: 2, discount: 304, tax: 124, paid: 1520 },
  ]

  var returns = Returns.new(receipt.lines)
  expect returns.refund(0) == Refund { amount: 1067, tax: 178 }
  expect returns.credit(1, 300) == Refund { amount: 300, tax: 24 }
  expect returns.refund(1) == Refund { amount: 610, tax: 50 }
  expect returns.refund(0, units: 2) == Refund { amount: 2134, tax: 356 }
  expect returns.refund(1) == Refund { amount: 610, tax: 50 }
  expect returns.is_complete() and returns.refunded == 4721
}

// Drawn returns

type OneOfThree = Int where 0 <= it < 3
type UpToFour = Int where 1 <= it <= 4

test "returns in any order come to what was paid, and all its tax" (
  steps: [(OneOfThree, UpToFour)],
) {
  var returns = Returns.new(three_lines), refunds = List<Refund>()
  for (line, units) in steps {
    refunds.push(returns.refund(line, units) catch _ { continue })
  }

  for line, priced in three_lines {
    while returns.units_left(line) is some(left) and left > 0 {
      refund = returns.refund(line)
      expect refund == priced.unit_refund(priced.quantity - left)
      refunds.push(refund)
    }
  }

  expect returns.is_complete() and returns.refunded == 1024
  expect refunds.sum(refund => refund.amount) == 1024
  expect refunds.sum(refund => refund.tax) == 171
}

test "units that come back together refund what each was worth at checkout" (
  paid: u16,
  tax: u16,
  steps: [UpToFour],
) {
  quantity = steps.sum() + 1
  priced = PricedLine { quantity, discount: 0, tax: min(tax, paid), paid: max(tax, paid) }
  var returns = Returns.new([priced]), returned = 0
  for units in steps + [1] {
    worth = List.filled_by(units, unit => priced.unit_refund(returned + unit))
    refund = returns.refund(0, units)
    expect refund.amount == worth.sum(unit => unit.amount)
    expect refund.tax == worth.sum(unit => unit.tax)
    returned += units
  }
}

// Drawn returns and credits together

// Amounts are small, so that lines run out and rounding matters.
type FewCents = Int where 0 <= it <= 20
type FewUnits = Int where 1 <= it <= 3
type LineUnits = Int where 1 <= it <= 6
type OrderLine = Int where 0 <= it < 2
type Amount = Int where -1 <= it <= 12
type Step = credit(Amount) | refund(FewUnits)

data Purchase { quantity: LineUnits, net: FewCents, tax: FewCents }

fn Purchase.priced(self) -> PricedLine {
  PricedLine { quantity: @quantity, discount: 0, tax: @tax, paid: @net + @tax }
}

test "credits and returns in any order agree with the plain version" (
  purchases: [Purchase; 2],
  steps: [(OrderLine, Step)],
) {
  order = purchases.map(line => line.priced())
  var returns = Returns.new(order), paid_out = List<Refund>()
  var plain = order.map(priced => PlainLine.new(priced))

  for (line, step) in steps {
    match step {
      :credit(amount) => {
        expected = plain[line].credit(amount) catch reason {
          expect returns.credit(line, amount) fails reason
          continue
        }

        expect returns.credit(line, amount) == expected
        paid_out.push(expected)
      }
      :refund(units) if units > plain[line].units.size => {
        expect returns.refund(line, units) fails :too_many_units
      }
      :refund(units) => {
        expected = plain[line].refund(units)
        expect returns.refund(line, units) == expected
        paid_out.push(expected)
      }
    }

    expect returns.refunded == total(paid_out).amount
    expect returns.is_complete() == plain.all(each => each.units.is_empty())
  }

  for line, rest in plain {
    expect returns.units_left(line) == rest.units.size
    for unit in rest.units { expect returns.refund(line) == unit }
    paid_out.extend(rest.units)
  }

  expect total(paid_out) == total(order.map(line => Refund { amount: line.paid, tax: line.tax }))
}

// This is what README.md tells a store to save about a credit, and how to bring an order back.
data SavedCredit { line: Int, amount: Int, units_left: Int }

fn restore(order: [PricedLine], credits: [SavedCredit], units_left: [Int]) -> Returns {
  var returns = Returns.new(order)
  for credit in credits {
    return_down_to(edit returns, credit.line, credit.units_left)
    _ = returns.credit(credit.line, credit.amount)
  }

  for line, left in units_left { return_down_to(edit returns, line, left) }
  returns
}

fn units_left(returns: Returns, line: Int) -> Int {
  returns.units_left(line) else panic("the order has that line")
}

fn return_down_to(edit returns: Returns, line: Int, left: Int) {
  units = units_left(returns, line) - left
  if units > 0 { _ = returns.refund(line, units) }
}

test "an order that's restored from what was saved goes on as it would have" (
  purchases: [Purchase; 2],
  steps: [(OrderLine, Step)],
) {
  order = purchases.map(line => line.priced())
  var returns = Returns.new(order), credits = List<SavedCredit>()
  for (line, step) in steps {
    match step {
      :credit(amount) => {
        _ = returns.credit(line, amount) catch _ { continue }
        credits.push(SavedCredit { line, amount, units_left: units_left(returns, line) })
      }
      :refund(units) => {
        _ = returns.refund(line, units) catch _ { continue }
      }
    }
  }

  var restored = restore(order, credits, [units_left(returns, 0), units_left(returns, 1)])
  expect restored.refunded == returns.refunded
  for line in 0..order.size {
    for _ in 0..units_left(returns, line) { expect restored.refund(line) == returns.refund(line) }
  }

  expect restored.is_complete()
}
