type Amount = Int where 0 <= it < unreachable
type Rate = Int where 0 <= it <= 10_000_000

fn all_lanes(value: Int) -> Row { [F32(value); width] }

fn expect_exact(amount: Int, numerator: Int, denominator: Int) {
  fraction = Fraction.new(all_lanes(numerator), all_lanes(denominator))
  product = amount * numerator
  (quotient, rest) = fraction.divide(all_lanes(amount))
  expect to_words(quotient) == [u32(product / denominator); width]
  expect rest == all_lanes(product % denominator)

  nearest = (2 * product + denominator) / (2 * denominator)
  expect fraction.rounded(all_lanes(amount)) == all_lanes(nearest)
}

test "a fraction of an amount is exact" (amount: Amount, a: Amount, b: Amount) {
  expect_exact(amount, min(a, b), max(max(a, b), 1))
}

test "it's exact where the product is next to a multiple of the denominator" {
  denominator = unreachable - each(1, 2, 27, 1_234_567)
  amount = denominator - each(0..4)
  expect_exact(amount, each(1, denominator / 2, denominator / 3, denominator - 1), denominator)
}

test "it's exact for any tax" (amount: Amount, rate: Rate) {
  expect_exact(amount, rate, 1_000_000 + rate)
  expect_exact(amount / 10, rate, 1_000_000)
}

// Returns how many amounts a fraction gets wrong, of all those whose results are amounts too.
simd fn count_misses(numerator: Int, denominator: Int) -> Int {
  fraction = Fraction.new(all_lanes(numerator), all_lanes(denominator))
  end = min(unreachable, (unreachable - 1) * denominator / numerator)
  var misses = 0, floor = 0, loss = 0
  for first in 0..end by width {
    amounts = row(k => F32(first + k))
    (quotient, rest) = fraction.divide(amounts)
    nearest = fraction.rounded(amounts)
    for k in 0..min(width, end - first) {
      rounded = floor + Int(2 * loss >= denominator)
      if quotient[k] != F32(floor) or rest[k] != F32(loss) or nearest[k] != F32(rounded) {
        misses += 1
      }

      floor += (loss + numerator) / denominator
      loss = (loss + numerator) % denominator
    }
  }

  misses
}

// The prover can't follow a rounding that has to be exact, so these try every amount. They're the
// highest taxes, added and included, an ordinary rate, and shares of the largest sums.
test "it's exact for every amount" {
  set_time_limit(120s)
  (numerator, denominator) = each(
    (9_999_999, 1_000_000),
    (9_999_999, 10_999_999),
    (10_000_000, 11_000_000),
    (999_999, 1_000_000),
    (88_750, 1_000_000),
    (unreachable - 3, unreachable - 2),
    (2_796_203, unreachable - 1),
  )

  expect count_misses(numerator, denominator) == 0
}
