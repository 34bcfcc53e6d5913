// Applies a promotion to each cart of a block. The lanes needn't have the same one, or even the
// same kind, since every kind fits one formula: each line has a weight, and a capped fraction of
// their sum is spread over them. No weight is more than what's left on its line, so no line goes
// below zero.
//
// A mix and match weighs a line by its units in sets. Its amount comes from just the reduced ones,
// less what the sets cost, so it's still no more than the weights.

import ../pricing { Line, Promotion, cart_limit, percent }
import ./block { LineRow }
import ./eligibility { Coverage }
import ./lanes { Fraction, Lane, Mask, Row, row, width, zeros }
import ./sets { Mix }
import ./spread { spread }

// No discount can reach this.
const unlimited = F64(cart_limit)
const whole_rate = F64(100 * percent)

// A line that has units in the sets of a mix and match, and the lanes where it does.
data MemberRow { lanes: Mask, line: Size, in_sets: F64, reduced: F64 }

// A promotion for each lane. Each field's default has no effect, and an unused lane covers no
// lines.
pub type DiscountRow {
  coverage: Coverage = Coverage {},
  rate: Row = [whole_rate; width],
  cap: Row = [unlimited; width],
  unit_cap: Row = [unlimited; width],

  // Only the free units of a line count toward its weight. By default they all do.
  buy: Row = zeros,
  free: Row = [1.0; width],
  has_multi_buy: Bool = false,

  pub readonly mixed: Mask = 0,  // The lanes that have members.
  members: List<MemberRow> = [],
  cost_of_sets: Row = zeros,
}

pub fn DiscountRow.new() -> DiscountRow { DiscountRow {} }

// Puts a promotion in an unused lane, whose cart has these lines.
pub inline fn DiscountRow.set(edit self, k: Lane, promotion: Promotion, lines: [Line]) {
  @set_numbers(k, promotion)
  if Mix.of(promotion.discount) is some(mix) { @make_sets(Mask(1) << k, mix, lines) }
}

pub fn DiscountRow.in_every_lane(promotion: Promotion, lines: [Line]) -> DiscountRow {
  var discount = DiscountRow {}
  for k in 0..width { discount.set_numbers(k, promotion) }
  if Mix.of(promotion.discount) is some(mix) { discount.make_sets(0xff, mix, lines) }
  discount
}

inline fn DiscountRow.set_numbers(edit self, k: Lane, promotion: Promotion) {
  @coverage.set(k, promotion.line_tags)
  if promotion.max_discount is some(cap) { @cap[k] = F64(cap) }
  match promotion.discount {
    :percent_off(rate) => @rate[k] = F64(rate)
    :amount_off(amount) => @cap[k] = min(@cap[k], F64(amount))
    :amount_off_each(amount) => @unit_cap[k] = F64(amount)
    :buy_get(deal) => {
      @buy[k] = F64(deal.buy)
      @free[k] = F64(deal.free)
      @has_multi_buy = true
    }

    // All of their weight comes from their members.
    :mix_buy_get(deal) => {
      @unit_cap[k] = 0.0
      @rate[k] = F64(deal.rate)
    }

    :mix_for_price(_) => @unit_cap[k] = 0.0
  }
}

// The lanes all have the same cart and promotion.
fn DiscountRow.make_sets(edit self, chosen: Mask, mix: Mix, lines: [Line]) {
  sets = mix.sets(lines, @covered_lines(chosen.trailing_zeros(), lines))
  cost = F64(sets.count * (mix.price else 0))
  @cost_of_sets = lanes.choose(chosen, [cost; width], @cost_of_sets)
  for member in sets.members {
    @mixed |= chosen
    @members.push(MemberRow {
      lanes: chosen,
      line: member.line,
      in_sets: F64(member.in_sets),
      reduced: F64(member.reduced),
    })
  }
}

pub inline fn DiscountRow.covers(self, k: Lane, line: LineRow) -> Bool {
  @coverage.has(k, line.tags[k])
}

// Counts the lines that have units in sets.
pub fn DiscountRow.member_count(self) -> Size { @members.size }

// Returns the positions of the lines that a lane covers, in order.
pub fn DiscountRow.covered_lines(self, k: Lane, lines: [Line]) -> List<Size> {
  var covered = List<Size>()
  for at, line in lines {
    if @coverage.has(k, line.tags) { covered.push(at) }
  }

  covered
}

// Returns the same discount for a cart that has only the lines that it covers.
pub fn DiscountRow.for_only(self, covered: [Size]) -> DiscountRow {
  members = @members.map(member => MemberRow {
    ..member,
    line: covered.partition_point(line => line < member.line),
  })

  DiscountRow { ..self, members }
}

// Takes the discount off `before`, which is what's left on each line, and puts the result in
// `after`. It returns the amount that it took. `scratch` is overwritten.
pub simd fn DiscountRow.apply(
  self,
  lines: [LineRow],
  before: [Row],
  edit after: [Row],
  edit scratch: [Row],
) -> Row {
  require before.size == lines.size, after.size == lines.size, scratch.size == lines.size

  whole = @weigh(lines, before, edit after)
  amount = lanes.lesser(@uncapped(@basis(whole, lines, before)), @cap)
  spread(amount, whole, edit after, edit scratch)
  for at, left in before { after[at] = row(k => left[k] - after[at][k]) }
  amount
}

// Works out the least that `apply` could leave on each line, if each has from `low` to `high`. It
// takes the largest fraction that `apply` could from each line's lowest weight. A line that starts
// higher can't end lower, since each cent on it adds at most a cent to its share.
pub inline fn DiscountRow.least_left(
  self,
  lines: [LineRow],
  low: [Row],
  high: [Row],
  edit after: [Row],
) {
  require low.size == lines.size, high.size == lines.size, after.size == lines.size

  whole = @weigh(lines, low, edit after)
  fraction = @largest_fraction(whole, @basis(whole, lines, high))
  for at, left in low {
    share = fraction.rounded_up(after[at])
    after[at] = row(k => left[k] - share[k])
  }
}

// Returns the most of its weight that `apply` could take from a line. `whole` is the sum of the
// lowest weights. So is `basis`, except for a mix and match, which can take more off one line
// because of what's left on another, and so has its highest basis.
inline fn DiscountRow.largest_fraction(self, whole: Row, basis: Row) -> Fraction {
  amount = @uncapped(basis)

  // From larger weights, `apply` takes no larger a fraction than this amount is of the whole.
  // That's apart from the half cent that it may round up, which the extra cent covers.
  most = lanes.lesser(row(k => amount[k] + 1.0), lanes.lesser(whole, @cap))

  // Sets with a price take all of their weights but that price, so their fraction is largest at the
  // highest basis. Unless a cap gets in the way, that closer bound leaves each line its share of
  // the price.
  at_price = lanes.mask(k => (@cost_of_sets[k] > 0.0) & (amount[k] <= @cap[k]))
  Fraction.new(
    lanes.choose(at_price, amount, most),
    lanes.at_least_one(lanes.choose(at_price, basis, whole)),
  )
}

// Works out the least that `apply` could leave on all the lines together, if each has from `low` to
// `high`, and they have at least `sum` between them. `scratch` is overwritten.
//
// The cents above `low` may be on any line, so it takes them to add to the weights, as far as
// `high` has room for them. A larger sum can't end lower, since each cent adds at most a cent to
// the amount.
pub inline fn DiscountRow.least_sum(
  self,
  lines: [LineRow],
  low: [Row],
  high: [Row],
  sum: Row,
  edit scratch: [Row],
) -> Row {
  require low.size == lines.size, high.size == lines.size, scratch.size == lines.size

  low_sum = lanes.sum(low)
  spare = lanes.excess(sum, low_sum)
  low_basis = @basis(@weigh(lines, low, edit scratch), lines, low)
  high_basis = @basis(@weigh(lines, high, edit scratch), lines, high)
  basis = lanes.lesser(row(k => low_basis[k] + spare[k]), high_basis)
  amount = lanes.lesser(@uncapped(basis), @cap)
  row(k => low_sum[k] + spare[k] - amount[k])
}

inline fn DiscountRow.uncapped(self, basis: Row) -> Row {
  lanes.excess(Fraction.new(@rate, [whole_rate; width]).rounded(basis), @cost_of_sets)
}

// Returns what the amount is worked out from. For a mix and match that's what its reduced units are
// worth, and for any other kind it's `whole`, the sum of the weights.
inline fn DiscountRow.basis(self, whole: Row, lines: [LineRow], left: [Row]) -> Row {
  if @mixed == 0 { return whole }

  var sum = zeros
  for member in @members {
    worth = member.worth_of(member.reduced, lines, left)
    sum = row(k => sum[k] + worth[k])
  }

  lanes.choose(@mixed, sum, whole)
}

// Works out each line's weight, and returns their sum.
inline fn DiscountRow.weigh(self, lines: [LineRow], left: [Row], edit weights: [Row]) -> Row {
  var whole = zeros
  for at, line in lines {
    var worth = left[at]
    if @has_multi_buy { worth = @worth_of_free_units(line.quantity, worth) }

    // This product may be inexact, but only when it's far more than the line is worth.
    capped = lanes.lesser(worth, row(k => line.quantity[k] * @unit_cap[k]))
    weight = row(k => if @covers(k, line) { capped[k] } else { 0.0 })
    weights[at] = weight
    whole = row(k => whole[k] + weight[k])
  }

  for member in @members {
    weight = member.worth_of(member.in_sets, lines, left)
    weights[member.line] = lanes.choose(member.lanes, weight, weights[member.line])
    whole = row(k => whole[k] + weight[k])
  }

  whole
}

// Returns some units' share of what's left on the line, rounded down. It's 0 in the other lanes.
inline fn MemberRow.worth_of(self, units: F64, lines: [LineRow], left: [Row]) -> Row {
  own_units = lanes.choose(@lanes, [units; width], zeros)
  Fraction.new(own_units, lanes.at_least_one(lines[@line].quantity)).divide(left[@line]).0
}

inline fn DiscountRow.worth_of_free_units(self, quantity: Row, left: Row) -> Row {
  (groups, rest) = Fraction.new([1.0; width], row(k => @buy[k] + @free[k])).divide(quantity)
  extra = row(k => if rest[k] > @buy[k] { rest[k] - @buy[k] } else { 0.0 })
  free_units = row(k => groups[k].mul_add(@free[k], extra[k]))
  Fraction.new(free_units, lanes.at_least_one(quantity)).divide(left).0
}
