test "a unit is worth the rise in its line's rounded totals" {
  line = PricedLine { quantity: 3, discount: 0, tax: 167, paid: 1000 }
  expect line.unit_refund(0) == Refund { amount: 334, tax: 56 }
  expect line.unit_refund(1) == Refund { amount: 333, tax: 55 }
  expect line.unit_refund(2) == Refund { amount: 333, tax: 56 }
}

test "a line can have more units than cents" {
  line = PricedLine { quantity: 4, discount: 0, tax: 1, paid: 2 }
  expect List.filled_by(4, unit => line.unit_refund(unit).amount) == [1, 0, 1, 0]
}

const order: List<PricedLine> = [
  PricedLine { quantity: 3, discount: 200, tax: 167, paid: 1000 },
  PricedLine { quantity: 1, discount: 500, tax: 0, paid: 0 },
  PricedLine { quantity: 7, discount: 0, tax: 4, paid: 24 },
]

test "a unit can't be refunded twice" {
  var returns = Returns.new(order)
  expect returns.refund(0, units: 2) == Refund { amount: 667, tax: 111 }
  expect returns.refund(0, units: 2) fails :too_many_units
  expect returns.refund(0) == Refund { amount: 333, tax: 56 }
  expect returns.refund(0) fails :too_many_units
  expect returns.refund(each(-1, 3)) fails :no_such_line
  expect returns.refunded == 1000 and not returns.is_complete()
}

type OrderLine = Int where 0 <= it < 3
type FewUnits = Int where 1 <= it <= 4

test "returns in any order come to what was paid, and all its tax" (
  steps: [(OrderLine, FewUnits)],
) {
  var returns = Returns.new(order), refunds = List<Refund>()
  for (line, units) in steps {
    refunds.push(returns.refund(line, units) catch _ { continue })
  }

  for line, priced in order {
    while returns.units_left(line) is some(left) and left > 0 {
      refund = returns.refund(line)
      expect refund == priced.unit_refund(priced.quantity - left)
      refunds.push(refund)
    }
  }

  expect returns.is_complete() and returns.refunded == 1024
  expect refunds.sum(refund => refund.amount) == 1024
  expect refunds.sum(refund => refund.tax) == 171
}

test "units that come back together refund what each was worth at checkout" (
  paid: u16,
  tax: u16,
  steps: [FewUnits],
) {
  quantity = steps.sum() + 1
  priced = PricedLine { quantity, discount: 0, tax: min(tax, paid), paid: max(tax, paid) }
  var returns = Returns.new([priced]), returned = 0
  for units in steps + [1] {
    worth = List.filled_by(units, unit => priced.unit_refund(returned + unit))
    refund = returns.refund(0, units)
    expect refund.amount == worth.sum(unit => unit.amount)
    expect refund.tax == worth.sum(unit => unit.tax)
    returned += units
  }
}
