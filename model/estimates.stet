// How far the shortcut's estimate of a plan can be from its total.

import ./spreads { is_in_proportion, item, weighted }

// Rates are in millionths.
pub const million = 1_000_000

// The tax that's added to a cart. A class whose tax is included has a rate of 0.
pub spec data Taxing { class_rates: List<Int>, line_classes: List<Int> }

spec fn Taxing.line_rates(self) -> [Int] { @line_classes.map(class => item(@class_rates, class)) }

// The tax on what's left of each line, in millionths of a cent, before any rounding.
pub spec fn Taxing.unrounded(self, left: [Int]) -> Int {
  weighted(left, @line_rates(), @line_classes.size)
}

// What the customer pays. The tax is rounded once for each class, and a half goes up.
pub spec fn Taxing.total(self, left: [Int]) -> Int {
  left.sum() + range_list(0, @class_rates.size).sum(class => @class_tax(left, class))
}

spec fn Taxing.class_tax(self, left: [Int], class: Int) -> Int {
  (@in_class(left, class, @line_classes.size) * item(@class_rates, class) + million / 2) / million
}

// What's left of a class, on the first `count` lines.
spec fn Taxing.in_class(self, left: [Int], class: Int, count: Int) -> Int {
  claim result >= 0 or any amount in left { amount < 0 }
  claim result == 0 or @line_classes.has(class)

  if count <= 0 { return 0 }
  @in_class(left, class, count - 1)
    + if @line_classes.get(count - 1) == class { item(left, count - 1) } else { 0 }
}

spec fn Taxing.adds_tax(self, class: Int) -> Bool {
  item(@class_rates, class) > 0 and @line_classes.has(class)
}

// The most that a cart has of each thing that can make an estimate wrong.
pub spec data Bounds { sales: Int, lines: Int, rate: Int, classes: Int }

// How far an estimate can be from its total, in quarters of a millionth of a cent. Each sale moves
// a quarter of a cent for each line, at the highest rate, and each class rounds by half a cent.
pub spec fn Bounds.error(self) -> Int { @sales * @lines * @rate + 2 * million * @classes }

// A plan's stages are what's on each line before its sales, and then after each of them.
pub spec fn Bounds.cover(self, taxing: Taxing, stages: [List<Int>]) -> Bool {
  1 <= stages.size <= @sales + 1
    and @cover_taxing(taxing)
    and (every stage in stages {
      stage.size == @lines and every left in stage { left >= 0 }
    })
    and every at in 1..stages.size {
      is_in_proportion(stages[at], stages[at - 1]) and stages[at].sum() <= stages[at - 1].sum()
    }
}

spec fn Bounds.cover_taxing(self, taxing: Taxing) -> Bool {
  taxing.line_classes.size == @lines
    and @rate >= 0
    and (every rate in taxing.class_rates { 0 <= rate <= @rate })
    and range_list(0, taxing.class_rates.size).count(class => taxing.adds_tax(class)) <= @classes
}

// The estimate takes the cart's cost with tax, and scales it by what the sales leave of its sum.
// This is that estimate in millionths of a cent, times the sum before the sales.
pub spec fn scaled_estimate(taxing: Taxing, before: [Int], after: [Int]) -> Int {
  (before.sum() * million + taxing.unrounded(before)) * after.sum()
}

pub proof fn estimate_is_close(bounds: Bounds, taxing: Taxing, stages: [List<Int>]) {
  require bounds.cover(taxing, stages)

  spec first = stages[0]
  spec last = stages[stages.size - 1]
  spec miss = taxing.total(last) * million * first.sum() - scaled_estimate(taxing, first, last)
  claim -bounds.error() * first.sum() <= 4 * miss <= bounds.error() * first.sum()

  sales_move_little(bounds, taxing, stages, stages.size - 1)
  tax_rounds_little(bounds, taxing, last)
  rounding = (taxing.total(last) - last.sum()) * million - taxing.unrounded(last)
  moved = taxing.unrounded(last) * first.sum() - taxing.unrounded(first) * last.sum()
  prove first.sum() >= 0 and miss == rounding * first.sum() + moved
}

proof fn sales_move_little(bounds: Bounds, taxing: Taxing, stages: [List<Int>], count: Int) {
  require bounds.cover(taxing, stages) and 0 <= count < stages.size

  spec first = stages[0]
  spec last = stages[count]
  spec moved = taxing.unrounded(last) * first.sum() - taxing.unrounded(first) * last.sum()
  spec most = count * bounds.lines * bounds.rate * first.sum()
  claim -most <= 4 * moved <= most

  if count == 0 { return }
  before = stages[count - 1]
  sales_move_little(bounds, taxing, stages, count - 1)
  prove is_in_proportion(last, before) and 0 <= last.sum() <= before.sum() and first.sum() >= 0
  if before.sum() == 0 {
    tax_is_bounded(bounds, taxing, last)
    return
  }

  spreads.rounding_moves_little(last, before, taxing.line_rates(), bounds.rate)
  errors_add(
    (first.sum(), taxing.unrounded(first)),
    (before.sum(), taxing.unrounded(before)),
    (last.sum(), taxing.unrounded(last)),
    (count - 1) * bounds.lines * bounds.rate,
    bounds.lines * bounds.rate,
  )
}

// Each pair is a sum and its tax. A later sale only shrinks the error that the earlier ones made.
proof fn errors_add(a: (Int, Int), b: (Int, Int), c: (Int, Int), earlier: Int, later: Int) {
  require a.0 >= 0 and b.0 > 0 and 0 <= c.0 <= b.0 and earlier >= 0 and later >= 0
  require -earlier * a.0 <= 4 * (b.1 * a.0 - a.1 * b.0) <= earlier * a.0
  require -later * b.0 <= 4 * (c.1 * b.0 - b.1 * c.0) <= later * b.0
  claim -(earlier + later) * a.0 <= 4 * (c.1 * a.0 - a.1 * c.0) <= (earlier + later) * a.0

  // The whole error is the first one scaled by what the later sale leaves, and then the second.
  prove (c.1 * a.0 - a.1 * c.0) * b.0
    == (b.1 * a.0 - a.1 * b.0) * c.0 + (c.1 * b.0 - b.1 * c.0) * a.0
}

pub proof fn tax_is_bounded(bounds: Bounds, taxing: Taxing, left: [Int]) {
  require bounds.cover_taxing(taxing) and left.size == bounds.lines
  require every amount in left { amount >= 0 }
  claim 0 <= taxing.unrounded(left) <= bounds.rate * left.sum()

  spreads.weighted_is_bounded(left, taxing.line_rates(), bounds.rate, left.size)
}

pub proof fn tax_rounds_little(bounds: Bounds, taxing: Taxing, left: [Int]) {
  require bounds.cover_taxing(taxing) and every amount in left { amount >= 0 }

  spec rounding = (taxing.total(left) - left.sum()) * million - taxing.unrounded(left)
  claim -million * bounds.classes <= 2 * rounding <= million * bounds.classes

  classes_round_little(taxing, left, taxing.class_rates.size)
  classes_hold_all_tax(taxing, left, taxing.line_classes.size)
}

// The unrounded tax of the first `classes` classes, on the first `lines` lines.
spec fn Taxing.by_class(self, left: [Int], classes: Int, lines: Int) -> Int {
  if classes <= 0 { return 0 }
  @by_class(left, classes - 1, lines)
    + @in_class(left, classes - 1, lines) * item(@class_rates, classes - 1)
}

proof fn classes_round_little(taxing: Taxing, left: [Int], count: Int) {
  require count >= 0
    and (every amount in left { amount >= 0 })
    and every rate in taxing.class_rates { rate >= 0 }

  spec tax = range_list(0, count).sum(class => taxing.class_tax(left, class))
  spec most = million * range_list(0, count).count(class => taxing.adds_tax(class))
  claim -most
    <= 2 * (tax * million - taxing.by_class(left, count, taxing.line_classes.size))
    <= most

  if count == 0 { return }
  classes_round_little(taxing, left, count - 1)
  exact =
    taxing.in_class(left, count - 1, taxing.line_classes.size) * item(taxing.class_rates, count - 1)
  prove exact >= 0 and (exact == 0 or taxing.adds_tax(count - 1))
}

proof fn classes_hold_all_tax(taxing: Taxing, left: [Int], lines: Int) {
  require 0 <= lines <= taxing.line_classes.size
  claim taxing.by_class(left, taxing.class_rates.size, lines)
    == weighted(left, taxing.line_rates(), lines)

  if lines == 0 {
    prove every classes in 0..=taxing.class_rates.size { taxing.by_class(left, classes, 0) == 0 }
  } else {
    classes_hold_all_tax(taxing, left, lines - 1)
    one_more_line(taxing, left, taxing.class_rates.size, lines - 1)
  }
}

proof fn one_more_line(taxing: Taxing, left: [Int], classes: Int, at: Int) {
  require 0 <= at < taxing.line_classes.size and classes >= 0

  spec class = taxing.line_classes[at]
  spec tax = if 0 <= class < classes { item(left, at) * item(taxing.class_rates, class) } else { 0 }
  claim taxing.by_class(left, classes, at + 1) == taxing.by_class(left, classes, at) + tax

  if classes > 0 { one_more_line(taxing, left, classes - 1, at) }
}
