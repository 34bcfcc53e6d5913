// The plain version of mix and match. It numbers the covered units from the dearest, so each line
// has a range of them, and each set has another.

import pricing { Cents, DiscountRate, Line, MixBuyGet, MixForPrice, Promotion, Quantity }
import ../model/mixes
import ../model/spreads { is_in_proportion }
import ./plain { scale }

const million = 1_000_000

// How many of a line's units are in sets, and how many of those are reduced.
pub data Units { quantity: Quantity, in_sets: Int, reduced: Int }
  where 0 <= reduced <= in_sets <= quantity

// What a mix and match makes of a cart. In sets with a price every unit is reduced, at a rate of
// 100%, and `cost` is the price of them all.
pub data Sets { lines: List<Units>, rate: DiscountRate, cost: Cents, cap: Cents? }

// The numbers of some units, counting from 0.
data Span { from: i128, to: i128 }

fn Span.overlap(self, other: Span) -> Int {
  Int(max(min(@to, other.to) - max(@from, other.from), 0))
}

pub fn sets_of(promotion: Promotion, lines: [Line]) -> Sets {
  spans = List.filled_by(lines.size, at => span_of(promotion, lines, at))
  match promotion.discount {
    :mix_buy_get(deal) => buy_get(deal, lines, spans, promotion.max_discount)
    :mix_for_price(deal) => for_price(deal, lines, spans, promotion.max_discount)
    else => panic("only a mix and match has sets")
  }
}

fn span_of(promotion: Promotion, lines: [Line], at: Size) -> Span {
  own = lines[at]
  if not plain.covers(promotion, own) { return Span { from: 0, to: 0 } }

  var from: i128 = 0
  for other, line in lines {
    is_ahead = (-line.unit_price, other) < (-own.unit_price, at)
    if is_ahead and plain.covers(promotion, line) { from += line.quantity }
  }

  Span { from, to: from + own.quantity }
}

fn buy_get(deal: MixBuyGet, lines: [Line], spans: [Span], cap: Cents?) -> Sets {
  size = i128(deal.buy) + deal.get
  count = count_sets(spans, deal.max_sets, size, set => {
    spans.sum(span => span.overlap(set)) > deal.buy
  })

  counted = Span { from: 0, to: count * size }
  units = List.filled_by(lines.size, at => {
    in_sets = spans[at].overlap(counted)
    paid = paid_before(spans[at].from + in_sets, deal) - paid_before(spans[at].from, deal)
    Units { quantity: lines[at].quantity, in_sets, reduced: in_sets - paid }
  })

  Sets { lines: units, rate: deal.rate, cost: 0, cap }
}

// Counts the units with lower numbers that are among the first `buy` of their set.
fn paid_before(unit: i128, deal: MixBuyGet) -> Int {
  size = i128(deal.buy) + deal.get
  Int(unit / size * deal.buy + min(unit % size, i128(deal.buy)))
}

fn for_price(deal: MixForPrice, lines: [Line], spans: [Span], cap: Cents?) -> Sets {
  count = count_sets(spans, deal.max_sets, deal.units, set => {
    costs = List.filled_by(lines.size, at => spans[at].overlap(set) * lines[at].unit_price)
    spans.sum(span => span.overlap(set)) == deal.units and costs.sum() > deal.price
  })

  counted = Span { from: 0, to: i128(count) * deal.units }
  units = List.filled_by(lines.size, at => {
    in_sets = spans[at].overlap(counted)
    Units { quantity: lines[at].quantity, in_sets, reduced: in_sets }
  })

  Sets { lines: units, rate: million, cost: count * deal.price, cap }
}

// The sets that count come first, since no set is fuller or dearer than the one before it. There
// can be trillions, so this finds the last by halving.
fn count_sets(spans: [Span], limit: Quantity?, size: i128, counts: fn(Span) -> Bool) -> Int {
  units = spans.sum(span => span.overlap(span))
  var least = 0, most = min(units, limit else units)
  while least < most {
    middle = (least + most + 1) / 2
    if counts(Span { from: (middle - 1) * size, to: middle * size }) {
      least = middle
    } else {
      most = middle - 1
    }
  }

  least
}

// Returns what the promotion takes off each line, given what earlier ones have left on them.
pub fn Sets.discounts(self, left: [Int]) -> List<Int> {
  require left.size == @lines.size and left.all(amount => amount >= 0)
  claim is_in_proportion(result, @weights(left))
  claim result.sum() == mixes.capped(self, mixes.uncapped(self, @reduced_worths(left).sum()))
  claim result.sum() <= @weights(left).sum()

  // No line goes below zero, and one that has no unit in a set gets nothing.
  claim result.size == left.size and every at, cut in result { 0 <= cut <= left[at] }
  claim every at, line in @lines { line.in_sets > 0 or result[at] == 0 }

  weights = @weights(left)
  worths = @reduced_worths(left)
  prove every at, worth in worths { worth <= weights[at] }
  proof mixes.amount_grows_slowly(self, worths.sum(), worths.sum())
  cuts = plain.spread(@capped(@uncapped(worths.sum())), weights)
  prove every at, cut in cuts { 0 <= cut <= weights[at] } by {
    spreads.share_is_within_weight(cuts, weights, at)
  }

  cuts
}

// Returns what the search's floor allows for the promotion to leave on each line.
pub fn Sets.least_left(self, low: [Int], high: [Int]) -> List<Int> {
  spec weighed = @weights(low)
  spec largest = mixes.largest_part(self, weighed.sum(), @reduced_worths(high).sum())
  claim result.size == low.size and every at, least in result {
    least == low[at] - mixes.most_cut(largest.most, weighed[at], largest.over)
  }

  weights = @weights(low)
  reduced = @reduced_worths(high).sum()
  amount = @uncapped(reduced)
  (most, whole) = if @cost > 0 and @capped(amount) == amount {
    (amount, reduced)
  } else {
    (@capped(min(amount + 1, weights.sum())), weights.sum())
  }

  List.filled_by(low.size, at => low[at] - most_cut(most, weights[at], whole))
}

fn most_cut(most: Int, weight: Int, whole: Int) -> Int {
  claim result == mixes.most_cut(most, weight, whole)

  if whole <= 0 { 0 } else { Int((i128(most) * weight + whole - 1) / whole) }
}

// If earlier promotions left from `low` to `high` on each line, this one leaves at least the floor.
pub fn Sets.keeps_to_floor(self, low: [Int], high: [Int], left: [Int]) -> Bool {
  require @cost == 0 or (@rate == million and @lines.all(line => line.reduced == line.in_sets))
  require low.size == left.size and high.size == left.size
  require every at, amount in left { low[at] <= amount <= high[at] }
  claim result

  floor = @least_left(low, high)
  cuts = @discounts(left)

  spec low_weights = @weights(low)
  spec weights = @weights(left)
  spec worths = @reduced_worths(left)
  spec high_worths = @reduced_worths(high)
  prove every at, line in @lines {
    0 <= low_weights[at] <= weights[at] <= low_weights[at] + left[at] - low[at]
      and worths[at] <= high_worths[at]
  } by {
    mixes.worth_grows_slowly(line, line.in_sets, low[at], left[at])
    mixes.worth_grows_slowly(line, line.reduced, left[at], high[at])
  }

  // The amount is largest at `high`.
  proof mixes.amount_grows_slowly(self, worths.sum(), high_worths.sum())
  prove if @cost > 0 { worths == weights }
  proof mixes.part_is_largest(
    self,
    low_weights.sum(),
    weights.sum(),
    worths.sum(),
    high_worths.sum(),
  )
  spec largest = mixes.largest_part(self, low_weights.sum(), high_worths.sum())
  proof mixes.floor_is_below(largest.most, largest.over, low, low_weights, left, weights, cuts)
  every at, least in floor { least <= left[at] - cuts[at] }
}

// Returns what the search's floor allows for the promotion to leave on all the lines together.
pub fn Sets.least_sum(self, low: [Int], high: [Int], sum: Int) -> Int {
  spare = max(sum - low.sum(), 0)
  worth = min(@reduced_worths(low).sum() + spare, @reduced_worths(high).sum())
  low.sum() + spare - @capped(@uncapped(worth))
}

// If they also left at least `sum` in all, this one leaves at least the floor's sum.
pub fn Sets.keeps_to_sum(self, low: [Int], high: [Int], sum: Int, left: [Int]) -> Bool {
  require low.size == left.size and high.size == left.size and sum <= left.sum()
  require every at, amount in left { low[at] <= amount <= high[at] }
  claim result

  floor = @least_sum(low, high, sum)
  cuts = @discounts(left)

  spec low_worths = @reduced_worths(low)
  spec worths = @reduced_worths(left)
  spec high_worths = @reduced_worths(high)
  prove every at, line in @lines {
    0 <= low_worths[at] <= worths[at] <= low_worths[at] + left[at] - low[at]
      and worths[at] <= high_worths[at]
  } by {
    mixes.worth_grows_slowly(line, line.reduced, low[at], left[at])
    mixes.worth_grows_slowly(line, line.reduced, left[at], high[at])
  }

  // Each cent above `low` adds at most a cent to the reduced units, and so to the amount.
  prove worths.sum() <= low_worths.sum() + left.sum() - low.sum()
  spec allowed = min(low_worths.sum() + max(sum - low.sum(), 0), high_worths.sum())
  proof mixes.amount_grows_slowly(self, min(allowed, worths.sum()), max(allowed, worths.sum()))
  floor <= left.sum() - cuts.sum()
}

fn Sets.weights(self, left: [Int]) -> List<Int> {
  require left.size == @lines.size and left.all(amount => amount >= 0)
  claim mixes.are_weights(result, self, left)
  claim every at, weight in result { 0 <= weight <= left[at] }

  List.filled_by(left.size, at => @lines[at].worth(@lines[at].in_sets, left[at]))
}

fn Sets.reduced_worths(self, left: [Int]) -> List<Int> {
  require left.size == @lines.size and left.all(amount => amount >= 0)
  claim mixes.are_reduced(result, self, left)
  claim every worth in result { worth >= 0 }

  List.filled_by(left.size, at => @lines[at].worth(@lines[at].reduced, left[at]))
}

fn Units.worth(self, units: Int, left: Int) -> Int {
  require 0 <= units <= @quantity and left >= 0
  claim result == mixes.worth(self, units, left) and 0 <= result <= left

  scale(left, units, @quantity, :down)
}

fn Sets.uncapped(self, worth: Int) -> Int {
  claim if worth >= 0 { result == mixes.uncapped(self, worth) }

  max(scale(worth, @rate, million, :half_up) - @cost, 0)
}

fn Sets.capped(self, amount: Int) -> Int { min(amount, @cap else amount) }
