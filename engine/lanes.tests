const largest = 1 << 50

type Amount = Int where 0 <= it <= largest

fn all_lanes(value: Int) -> Row { [F64(value); width] }

fn expect_exact(amount: Int, numerator: Int, denominator: Int) {
  fraction = Fraction.new(all_lanes(numerator), all_lanes(denominator))
  product = i128(amount) * numerator
  (quotient, rest) = fraction.divide(all_lanes(amount))
  expect quotient == all_lanes(Int(product / denominator))
  expect rest == all_lanes(Int(product % denominator))

  nearest = Int((2 * product + denominator) / (2 * denominator))
  expect fraction.rounded(all_lanes(amount)) == all_lanes(nearest)
}

test "a fraction of an amount is exact" (amount: Amount, a: Amount, b: Amount) {
  expect_exact(amount, min(a, b), max(max(a, b), 1))
}

test "it's exact where the product is next to a multiple of the denominator" {
  denominator = largest - each(0, 1, 2, 27, 123_456_789_012_345)
  amount = denominator - each(0..4)
  expect_exact(amount, each(1, denominator / 2, denominator / 3, denominator - 1), denominator)
}

test "it's exact for the highest tax on the largest cart" {
  expect_exact(100_000_000_000_000 - each(0..3), 10_000_000 - each(0..3), 1_000_000)
}
