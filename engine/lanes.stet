// Exact arithmetic on eight amounts at a time.
//
// Amounts are whole numbers that are held in floats, because vectors can multiply and divide those,
// but not 64-bit integers. None is negative or over 2^50, and within that range nothing here loses
// a cent to a float's rounding.

pub const width = 8
pub const max_amount = 1 << 50

pub type Lane = Int where 0 <= it < width

// An amount for each lane.
pub type Row = [F64; width]

// A bit for each lane.
pub type Mask = u8

pub const zeros: Row = [0.0; width]

pub inline fn row(value: fn(Lane) -> F64) -> Row {
  var out = [0.0; width]
  for k in 0..width { out[k] = value(k) }
  out
}

pub inline fn mask(is_set: fn(Lane) -> Bool) -> Mask {
  var out: Mask = 0
  for k in 0..width {
    out |= if is_set(k) { Mask(1) << k } else { 0 }
  }

  out
}

pub spec fn has_lane(lanes: Mask, k: Lane) -> Bool { ((lanes >> k) & 1) == 1 }

// Takes the lanes that are in the mask from one row, and the others from another.
pub inline fn choose(chosen: Mask, inside: Row, outside: Row) -> Row {
  row(k => if ((chosen >> k) & 1) != 0 { inside[k] } else { outside[k] })
}

// This is one instruction, where `min` takes three in order to handle NaN.
pub inline fn lesser(a: Row, b: Row) -> Row {
  row(k => if a[k] < b[k] { a[k] } else { b[k] })
}

// Returns how far one amount is above another, or 0 if it isn't.
pub inline fn excess(a: Row, b: Row) -> Row {
  row(k => if a[k] > b[k] { a[k] - b[k] } else { 0.0 })
}

pub inline fn sum(amounts: [Row]) -> Row {
  var total = zeros
  for amount in amounts { total = row(k => total[k] + amount[k]) }
  total
}

// Makes a denominator of a sum that may be 0, where there's then nothing to divide.
pub inline fn at_least_one(sum: Row) -> Row {
  row(k => if sum[k] > 1.0 { sum[k] } else { 1.0 })
}

// A numerator that's at most 2^50 times its denominator, which is at least 1. The ratio is kept so
// that many amounts can be scaled for the cost of one division.
pub type Fraction { numerator: Row, denominator: Row, ratio: Row }

pub inline fn Fraction.new(numerator: Row, denominator: Row) -> Fraction {
  Fraction { numerator, denominator, ratio: row(k => numerator[k] / denominator[k]) }
}

// Returns the quotient and remainder of `amount * numerator / denominator`. The quotient has to be
// at most 2^50.
pub inline fn Fraction.divide(self, amount: Row) -> (Row, Row) {
  // Two roundings leave the product within 1/4 of the truth, so the guess is right or 1 too high.
  guess = row(k => (amount[k] * @ratio[k]).round_half_even())

  // The product may need 100 bits. A fused multiply-add recovers those that `high` lost, and the
  // other one is exact because its result is small.
  rest = row(k => {
    high = amount[k] * @numerator[k]
    low = amount[k].mul_add(@numerator[k], -high)
    (-guess[k]).mul_add(@denominator[k], high) + low
  })

  quotient = row(k => if rest[k] < 0.0 { guess[k] - 1.0 } else { guess[k] })
  (quotient, row(k => if rest[k] < 0.0 { rest[k] + @denominator[k] } else { rest[k] }))
}

// Returns this fraction of an amount, to the nearest cent. A half goes up.
pub inline fn Fraction.rounded(self, amount: Row) -> Row {
  (quotient, rest) = @divide(amount)
  row(k => if rest[k] + rest[k] >= @denominator[k] { quotient[k] + 1.0 } else { quotient[k] })
}

// Returns this fraction of an amount, rounded up.
pub inline fn Fraction.rounded_up(self, amount: Row) -> Row {
  (quotient, rest) = @divide(amount)
  row(k => if rest[k] > 0.0 { quotient[k] + 1.0 } else { quotient[k] })
}
