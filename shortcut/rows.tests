type Amount = Int where 0 <= it < unreachable
type Rate = Int where 0 <= it <= 10_000_000

fn all_lanes(value: Int) -> Row { [F32(value); width] }

fn expect_exact(amount: Int, numerator: Int, denominator: Int) {
  fraction = Fraction.new(all_lanes(numerator), all_lanes(denominator))
  product = amount * numerator
  (quotient, rest) = fraction.divide(all_lanes(amount))
  expect to_words(quotient) == [u32(product / denominator); width]
  expect rest == all_lanes(product % denominator)

  nearest = (2 * product + denominator) / (2 * denominator)
  expect fraction.rounded(all_lanes(amount)) == all_lanes(nearest)
}

test "a fraction of an amount is exact" (amount: Amount, a: Amount, b: Amount) {
  expect_exact(amount, min(a, b), max(max(a, b), 1))
}

test "it's exact where the product is next to a multiple of the denominator" {
  denominator = unreachable - each(1, 2, 27, 1_234_567)
  amount = denominator - each(0..4)
  expect_exact(amount, each(1, denominator / 2, denominator / 3, denominator - 1), denominator)
}

test "it's exact for any tax" (amount: Amount, rate: Rate) {
  expect_exact(amount, rate, 1_000_000 + rate)
  expect_exact(amount / 10, rate, 1_000_000)
}
