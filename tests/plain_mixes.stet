// The plain version of mix and match. It numbers the covered units from the dearest, so each line
// has a range of them, and each set has another.

import pricing { Cents, DiscountRate, Line, MixBuyGet, MixForPrice, Promotion, Quantity }
import ./plain { scale }

const million = 1_000_000

// How many of a line's units are in sets, and how many of those are reduced.
pub data Units { quantity: Quantity, in_sets: Int, reduced: Int }
  where 0 <= reduced <= in_sets <= quantity

// What a mix and match makes of a cart. In sets with a price every unit is reduced, at a rate of
// 100%, and `cost` is the price of them all.
pub data Sets { lines: List<Units>, rate: DiscountRate, cost: Cents, cap: Cents? }

// The numbers of some units, counting from 0.
data Span { from: i128, to: i128 }

fn Span.overlap(self, other: Span) -> Int {
  Int(max(min(@to, other.to) - max(@from, other.from), 0))
}

pub fn sets_of(promotion: Promotion, lines: [Line]) -> Sets {
  spans = List.filled_by(lines.size, at => span_of(promotion, lines, at))
  match promotion.discount {
    :mix_buy_get(deal) => buy_get(deal, lines, spans, promotion.max_discount)
    :mix_for_price(deal) => for_price(deal, lines, spans, promotion.max_discount)
    else => panic("only a mix and match has sets")
  }
}

fn span_of(promotion: Promotion, lines: [Line], at: Size) -> Span {
  own = lines[at]
  if not plain.covers(promotion, own) { return Span { from: 0, to: 0 } }

  var from: i128 = 0
  for other, line in lines {
    is_ahead = (-line.unit_price, other) < (-own.unit_price, at)
    if is_ahead and plain.covers(promotion, line) { from += line.quantity }
  }

  Span { from, to: from + own.quantity }
}

fn buy_get(deal: MixBuyGet, lines: [Line], spans: [Span], cap: Cents?) -> Sets {
  size = i128(deal.buy) + deal.get
  count = count_sets(spans, deal.max_sets, size, set => {
    spans.sum(span => span.overlap(set)) > deal.buy
  })

  counted = Span { from: 0, to: count * size }
  units = List.filled_by(lines.size, at => {
    in_sets = spans[at].overlap(counted)
    paid = paid_before(spans[at].from + in_sets, deal) - paid_before(spans[at].from, deal)
    Units { quantity: lines[at].quantity, in_sets, reduced: in_sets - paid }
  })

  Sets { lines: units, rate: deal.rate, cost: 0, cap }
}

// Counts the units with lower numbers that are among the first `buy` of their set.
fn paid_before(unit: i128, deal: MixBuyGet) -> Int {
  size = i128(deal.buy) + deal.get
  Int(unit / size * deal.buy + min(unit % size, i128(deal.buy)))
}

fn for_price(deal: MixForPrice, lines: [Line], spans: [Span], cap: Cents?) -> Sets {
  count = count_sets(spans, deal.max_sets, deal.units, set => {
    costs = List.filled_by(lines.size, at => spans[at].overlap(set) * lines[at].unit_price)
    spans.sum(span => span.overlap(set)) == deal.units and costs.sum() > deal.price
  })

  counted = Span { from: 0, to: i128(count) * deal.units }
  units = List.filled_by(lines.size, at => {
    in_sets = spans[at].overlap(counted)
    Units { quantity: lines[at].quantity, in_sets, reduced: in_sets }
  })

  Sets { lines: units, rate: million, cost: count * deal.price, cap }
}

// The sets that count come first, since no set is fuller or dearer than the one before it. There
// can be trillions, so this finds the last by halving.
fn count_sets(spans: [Span], limit: Quantity?, size: i128, counts: fn(Span) -> Bool) -> Int {
  units = spans.sum(span => span.overlap(span))
  var least = 0, most = min(units, limit else units)
  while least < most {
    middle = (least + most + 1) / 2
    if counts(Span { from: (middle - 1) * size, to: middle * size }) {
      least = middle
    } else {
      most = middle - 1
    }
  }

  least
}

// Returns what the promotion takes off each line, given what earlier ones have left on them.
pub fn Sets.discounts(self, left: [Int]) -> List<Int> {
  require left.size == @lines.size and left.all(amount => amount >= 0)

  plain.spread(@capped(@uncapped(@reduced_worths(left).sum())), @weights(left))
}

// Returns what the search's floor allows for the promotion to leave on each line.
pub fn Sets.least_left(self, low: [Int], high: [Int]) -> List<Int> {
  weights = @weights(low)
  whole = weights.sum()
  most = @capped(min(@uncapped(@reduced_worths(high).sum()) + 1, whole))
  List.filled_by(low.size, at => low[at] - most_cut(most, weights[at], whole))
}

fn most_cut(amount: Int, weight: Int, whole: Int) -> Int {
  if whole <= 0 { 0 } else { Int((i128(amount) * weight + whole - 1) / whole) }
}

// If earlier promotions left from `low` to `high` on each line, this one leaves at least the floor.
pub fn Sets.keeps_to_floor(self, low: [Int], high: [Int], left: [Int]) -> Bool {
  floor = @least_left(low, high)
  cuts = @discounts(left)
  every at, least in floor { least <= left[at] - cuts[at] }
}

// Returns what the search's floor allows for the promotion to leave on all the lines together.
pub fn Sets.least_sum(self, low: [Int], high: [Int], sum: Int) -> Int {
  spare = max(sum - low.sum(), 0)
  worth = min(@reduced_worths(low).sum() + spare, @reduced_worths(high).sum())
  low.sum() + spare - @capped(@uncapped(worth))
}

// If they also left at least `sum` in all, this one leaves at least the floor's sum.
pub fn Sets.keeps_to_sum(self, low: [Int], high: [Int], sum: Int, left: [Int]) -> Bool {
  @least_sum(low, high, sum) <= left.sum() - @discounts(left).sum()
}

fn Sets.weights(self, left: [Int]) -> List<Int> {
  List.filled_by(left.size, at => scale(left[at], @lines[at].in_sets, @lines[at].quantity, :down))
}

fn Sets.reduced_worths(self, left: [Int]) -> List<Int> {
  List.filled_by(left.size, at => scale(left[at], @lines[at].reduced, @lines[at].quantity, :down))
}

fn Sets.uncapped(self, worth: Int) -> Int { max(scale(worth, @rate, million, :half_up) - @cost, 0) }

fn Sets.capped(self, amount: Int) -> Int { min(amount, @cap else amount) }
