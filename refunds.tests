test "the first units get the leftover cents" {
  line = PricedLine { quantity: 3, discount: 0, tax: 167, paid: 1000 }
  expect line.unit_refund(0) == Refund { amount: 334, tax: 56 }
  expect line.unit_refund(1) == Refund { amount: 333, tax: 56 }
  expect line.unit_refund(2) == Refund { amount: 333, tax: 55 }
}

test "a line can have more units than cents" {
  line = PricedLine { quantity: 4, discount: 0, tax: 1, paid: 2 }
  expect List.filled_by(4, unit => line.unit_refund(unit).amount) == [1, 1, 0, 0]
}
