// Exact arithmetic on sixteen amounts at a time.
//
// This is the arithmetic of engine/lanes.stet in floats of half the size, so a vector holds twice
// as many. Amounts are whole numbers that fit in `amount_bits`.

import masks

pub const width = 16
pub const amount_bits = 22
pub const amount_mask: u32 = (1 << amount_bits) - 1

// No amount reaches this, so a promotion's larger numbers all act as this one does.
pub const unreachable = 1 << amount_bits

// The most that a Fraction's numerator or denominator may be.
pub const max_term = 11_000_000

// Past these, `Fraction.estimate` would have to round.
claim unreachable <= 1 << 22 and unreachable * max_term < 1 << 46

// A line's position fits in these bits.
pub const line_bits = 8
pub const max_lines = 1 << line_bits

pub type Lane = Int where 0 <= it < width

// An amount for each lane.
pub type Row = [F32; width]

// A position, or several numbers packed together, for each lane.
pub type Words = [u32; width]

// A bit for each lane.
pub type Mask = u16

pub const zeros: Row = [0.0; width]
pub const zero_words: Words = [0; width]

// Floats from this one to twice as much are 1 apart, so adding it rounds to a whole number, and
// leaves that number in the low bits.
const integer_bias: F32 = 8_388_608.0

pub inline fn row(value: fn(Lane) -> F32) -> Row {
  var out = [F32(0); width]
  for k in 0..width { out[k] = value(k) }
  out
}

pub inline fn words(value: fn(Lane) -> u32) -> Words {
  var out = [u32(0); width]
  for k in 0..width { out[k] = value(k) }
  out
}

pub inline fn mask(is_set: fn(Lane) -> Bool) -> Mask {
  var out: Mask = 0
  for k in 0..width {
    out |= if is_set(k) { Mask(1) << k } else { 0 }
  }

  out
}

pub spec fn has_lane(lanes: Mask, k: Lane) -> Bool { ((lanes >> k) & 1) == 1 }

pub inline fn for_lanes_in(chosen: Mask, visit: fn(Lane)) {
  var left = u64(chosen)
  while left != 0 {
    invariant (left & ~u64(chosen)) == 0

    visit(masks.first_set_bit(left))
    left = masks.clear_first_set_bit(left)
  }
}

// These are one instruction each, where `min` and `max` take three in order to handle NaN.
pub inline fn lesser(a: Row, b: Row) -> Row {
  row(k => if a[k] < b[k] { a[k] } else { b[k] })
}

pub inline fn greater(a: Row, b: Row) -> Row {
  row(k => if a[k] > b[k] { a[k] } else { b[k] })
}

// Converts whole numbers from 0 up to 2^23.
pub inline fn to_words(amounts: Row) -> Words {
  words(k => (amounts[k] + integer_bias).bits() & 0x7f_ffff)
}

// Both numbers are whole and at most `max_term`, and the denominator is at least 1. The ratio is
// kept so that many amounts can be scaled for the cost of one division.
pub data Fraction { numerator: Row, denominator: Row, ratio: Row }

pub inline fn Fraction.new(numerator: Row, denominator: Row) -> Fraction {
  Fraction { numerator, denominator, ratio: row(k => numerator[k] / denominator[k]) }
}

// The whole may be 0, where there's then nothing to divide.
pub inline fn Fraction.of_whole(amount: Row, whole: Row) -> Fraction {
  Fraction.new(amount, greater(whole, [1.0; width]))
}

// Returns a quotient of `amount * numerator / denominator` that's right or 1 too high, and the
// remainder, which is then negative. The quotient has to be an amount too.
inline fn Fraction.estimate(self, amount: Row) -> (Row, Row) {
  // The ratio's rounding leaves the product within 1/4 of the truth.
  guess = row(k => amount[k].mul_add(@ratio[k], integer_bias) - integer_bias)

  // A fused multiply-add recovers the bits that `high` lost, which come to at most 2^21. The other
  // one is exact because its result is under 2^24.
  rest = row(k => {
    high = amount[k] * @numerator[k]
    low = amount[k].mul_add(@numerator[k], -high)
    (-guess[k]).mul_add(@denominator[k], high) + low
  })

  (guess, rest)
}

// Returns this fraction of an amount, rounded down, and the remainder.
pub inline fn Fraction.divide(self, amount: Row) -> (Row, Row) {
  (guess, rest) = @estimate(amount)
  quotient = row(k => if rest[k] < 0.0 { guess[k] - 1.0 } else { guess[k] })
  (quotient, row(k => if rest[k] < 0.0 { rest[k] + @denominator[k] } else { rest[k] }))
}

// Returns this fraction of an amount, to the nearest cent. A half goes up.
pub inline fn Fraction.rounded(self, amount: Row) -> Row {
  (guess, rest) = @estimate(amount)
  raised = row(k => if rest[k] >= 0.5 * @denominator[k] { guess[k] + 1.0 } else { guess[k] })
  row(k => if rest[k] < -0.5 * @denominator[k] { raised[k] - 1.0 } else { raised[k] })
}

// Converts one of a promotion's numbers, which can be of any size.
pub fn threshold(number: Int) -> F32 { F32(min(number, unreachable)) }

// This is `grow_to`, which is slow for large items because it first tests whether they're all
// zeros.
pub inline fn grow<T: Plain>(edit items: List<T>, size: Int, blank: T) {
  if size <= items.size { return }
  items.reserve(size - items.size)
  for _ in items.size..size { items.push(blank) }
}
