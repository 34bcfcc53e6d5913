import random

const largest = max_amount

type Amount = Int where 0 <= it <= largest

fn all_lanes(value: Int) -> Row { [F64(value); width] }

fn expect_exact(amount: Int, numerator: Int, denominator: Int) {
  fraction = Fraction.new(all_lanes(numerator), all_lanes(denominator))
  product = i128(amount) * numerator
  (quotient, rest) = fraction.divide(all_lanes(amount))
  expect quotient == all_lanes(Int(product / denominator))
  expect rest == all_lanes(Int(product % denominator))

  nearest = Int((2 * product + denominator) / (2 * denominator))
  expect fraction.rounded(all_lanes(amount)) == all_lanes(nearest)
}

test "a fraction of an amount is exact" (amount: Amount, a: Amount, b: Amount) {
  expect_exact(amount, min(a, b), max(max(a, b), 1))
}

test "it's exact where the product is next to a multiple of the denominator" {
  denominator = largest - each(0, 1, 2, 27, 123_456_789_012_345)
  amount = denominator - each(0..4)
  expect_exact(amount, each(1, denominator / 2, denominator / 3, denominator - 1), denominator)
}

test "it's exact for the highest tax on the largest cart" {
  expect_exact(100_000_000_000_000 - each(0..3), 10_000_000 - each(0..3), 1_000_000)
}

// Returns the x for which `x * number % modulus` is 1, if there is one.
fn inverse(number: Int, modulus: Int) -> Int? {
  var a = modulus, b = number % modulus, x = 0, y = 1
  while b != 0 { (a, b, x, y) = (b, a % b, y, x - a / b * y) }
  if a == 1 { x.floor_mod(modulus) } else { none }
}

// Random numbers almost never have a remainder that's next to a boundary, so this solves for them.
test "it's exact on each side of a whole cent and a half cent, at any size" (seed: u32) {
  var rng = random.new(seed)
  for _ in 0..20 {
    denominator = 4 + rng.below((largest >> [0, 0, 3, 25][rng.below(4)]) - 3)
    numerator = 1 + rng.below(min(denominator * [1, 1, 10][rng.below(3)], largest))
    step = inverse(numerator, denominator) else continue
    most = Int(min(i128(largest) * denominator / numerator, largest))
    half = denominator / 2
    for rest in [0, 1, half - 1, half, half + 1, denominator - 1] {
      least = Int(i128(step) * rest % denominator)
      if least > most { continue }
      expect_exact(least, numerator, denominator)
      expect_exact(most - (most - least) % denominator, numerator, denominator)
    }
  }
}
