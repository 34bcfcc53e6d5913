// Applies a promotion to each cart of a block. The lanes needn't have the same one, or even the
// same kind, since every kind fits one formula: each line has a weight, and a capped fraction of
// their sum is spread over them. No weight is more than what's left on its line, so no line goes
// below zero.

import ../pricing { Promotion, cart_limit, percent }
import ./block { LineRow }
import ./eligibility { Coverage }
import ./lanes { Fraction, Lane, Row, row, width, zeros }
import ./spread { spread }

// No discount can reach this.
const unlimited = F64(cart_limit)
const whole_rate = F64(100 * percent)

// A promotion for each lane. Each field's default has no effect, and an unused lane covers no
// lines.
pub type DiscountRow {
  coverage: Coverage = Coverage {},
  rate: Row = [whole_rate; width],
  cap: Row = [unlimited; width],
  unit_cap: Row = [unlimited; width],

  // Only the free units of a line count toward its weight. By default they all do.
  buy: Row = zeros,
  free: Row = [1.0; width],
  has_multi_buy: Bool = false,
}

pub fn DiscountRow.new() -> DiscountRow { DiscountRow {} }

// Puts a promotion in an unused lane.
pub inline fn DiscountRow.set(edit self, k: Lane, promotion: Promotion) {
  @coverage.set(k, promotion.line_tags)
  if promotion.max_discount is some(cap) { @cap[k] = F64(cap) }
  match promotion.discount {
    :percent_off(rate) => @rate[k] = F64(rate)
    :amount_off(amount) => @cap[k] = min(@cap[k], F64(amount))
    :amount_off_each(amount) => @unit_cap[k] = F64(amount)
    :buy_get(deal) => {
      @buy[k] = F64(deal.buy)
      @free[k] = F64(deal.free)
      @has_multi_buy = true
    }
  }
}

pub inline fn DiscountRow.covers(self, k: Lane, line: LineRow) -> Bool {
  @coverage.has(k, line.tags[k])
}

// Takes the discount off `before`, which is what's left on each line, and puts the result in
// `after`. It returns the amount that it took. `scratch` is overwritten.
pub simd fn DiscountRow.apply(
  self,
  lines: [LineRow],
  before: [Row],
  edit after: [Row],
  edit scratch: [Row],
) -> Row {
  require before.size == lines.size, after.size == lines.size, scratch.size == lines.size

  whole = @weigh(lines, before, edit after)
  amount = lanes.lesser(@uncapped(whole), @cap)
  spread(amount, whole, edit after, edit scratch)
  for at, left in before { after[at] = row(k => left[k] - after[at][k]) }
  amount
}

// Works out the least that `apply` could leave on each line, if every line has at least `before`.
//
// From larger weights `apply` takes no larger a fraction than this does, apart from the half cent
// that it may round up, which the extra cent here covers. And a line that starts higher can't end
// lower, since each cent on it adds at most a cent to its share.
pub inline fn DiscountRow.least_left(self, lines: [LineRow], before: [Row], edit after: [Row]) {
  require before.size == lines.size, after.size == lines.size

  whole = @weigh(lines, before, edit after)
  rounded = @uncapped(whole)
  most = lanes.lesser(row(k => rounded[k] + 1.0), lanes.lesser(whole, @cap))
  fraction = Fraction.new(most, lanes.at_least_one(whole))
  for at, left in before {
    (share, loss) = fraction.divide(after[at])
    after[at] = row(k => left[k] - share[k] - if loss[k] > 0.0 { 1.0 } else { 0.0 })
  }
}

// Works out the least that `apply` could leave on all the lines together, if each has from `low` to
// `high`, and they have at least `sum` between them. `scratch` is overwritten.
//
// The cents above `low` may be on any line, so it takes them to add to the weights, as far as
// `high` has room for them. A larger sum can't end lower, since each cent adds at most a cent to
// the amount.
pub inline fn DiscountRow.least_sum(
  self,
  lines: [LineRow],
  low: [Row],
  high: [Row],
  sum: Row,
  edit scratch: [Row],
) -> Row {
  require low.size == lines.size, high.size == lines.size, scratch.size == lines.size

  low_sum = lanes.sum(low)
  spare = lanes.excess(sum, low_sum)
  low_whole = @weigh(lines, low, edit scratch)
  whole = lanes.lesser(row(k => low_whole[k] + spare[k]), @weigh(lines, high, edit scratch))
  amount = lanes.lesser(@uncapped(whole), @cap)
  row(k => low_sum[k] + spare[k] - amount[k])
}

inline fn DiscountRow.uncapped(self, whole: Row) -> Row {
  Fraction.new(@rate, [whole_rate; width]).rounded(whole)
}

// Works out each line's weight, and returns their sum.
inline fn DiscountRow.weigh(self, lines: [LineRow], left: [Row], edit weights: [Row]) -> Row {
  var whole = zeros
  for at, line in lines {
    var worth = left[at]
    if @has_multi_buy { worth = @worth_of_free_units(line.quantity, worth) }

    // This product may be inexact, but only when it's far more than the line is worth.
    capped = lanes.lesser(worth, row(k => line.quantity[k] * @unit_cap[k]))
    weight = row(k => if @covers(k, line) { capped[k] } else { 0.0 })
    weights[at] = weight
    whole = row(k => whole[k] + weight[k])
  }

  whole
}

inline fn DiscountRow.worth_of_free_units(self, quantity: Row, left: Row) -> Row {
  (groups, rest) = Fraction.new([1.0; width], row(k => @buy[k] + @free[k])).divide(quantity)
  extra = row(k => if rest[k] > @buy[k] { rest[k] - @buy[k] } else { 0.0 })
  free_units = row(k => groups[k].mul_add(@free[k], extra[k]))
  Fraction.new(free_units, lanes.at_least_one(quantity)).divide(left).0
}
