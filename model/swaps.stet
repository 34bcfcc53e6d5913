// When a smaller deal is sure to make a cart cost more, whatever its sales then do.

import ./estimates { Bounds, Taxing, million }

// An amount off is a sale whose rate is 100%, and whose cap is that amount.
pub spec data Sale { rate: Int, cap: Int }

spec fn Sale.uncapped(self, sum: Int) -> Int { (sum * @rate + million / 2) / million }

// What the first `count` sales leave of a sum.
spec fn left_after(sum: Int, sales: [Sale], count: Int) -> Int {
  if not 0 < count <= sales.size { return sum }
  before = left_after(sum, sales, count - 1)
  before - min(sales[count - 1].uncapped(before), sales[count - 1].cap)
}

// How much of an extra cent on that sum they leave, in millionths. One that has reached its cap
// takes no more.
spec fn passed_on(sum: Int, sales: [Sale], count: Int) -> Int {
  if not 0 < count <= sales.size { return million }
  sale = sales[count - 1]
  before = passed_on(sum, sales, count - 1)
  is_capped = sale.uncapped(left_after(sum, sales, count - 1)) >= sale.cap
  if is_capped { before } else { before * (million - sale.rate) / million }
}

spec fn are_valid(sales: [Sale]) -> Bool {
  every sale in sales { 0 <= sale.rate <= million and sale.cap >= 0 }
}

spec fn follows(stages: [List<Int>], sales: [Sale]) -> Bool {
  stages.size == sales.size + 1
    and stages[sales.size].sum() == left_after(stages[0].sum(), sales, sales.size)
}

// A deal is swapped for one that takes `gap` cents less off, but may save more tax. That and
// `passed_on` are in millionths of a cent.
pub spec data Swap { gap: Int, saved_tax: Int, passed_on: Int }

// The sales may take back the part of the gap that they don't pass on, and a cent each in rounding,
// and all of that may come off lines with the highest tax. What remains has to be more than the
// errors of two estimates.
pub spec fn Swap.is_ruled_out(self, bounds: Bounds) -> Bool {
  taken_back = (million - @passed_on) * @gap + bounds.sales * million
  rise = (@gap * million - @saved_tax) * million - (million + bounds.rate) * taken_back
  2 * rise > bounds.error() * million
}

// `least` is the sum with every department's largest deal, which is where the shortcut measures
// `passed_on`. So this holds whichever deals the other departments have.
pub proof fn smaller_deal_costs_more(
  bounds: Bounds,
  taxing: Taxing,
  sales: [Sale],
  swap: Swap,
  least: Int,
  larger: [List<Int>],
  smaller: [List<Int>],
) {
  require are_valid(sales) and follows(larger, sales) and follows(smaller, sales)
  require bounds.cover(taxing, larger) and bounds.cover(taxing, smaller)
  require swap.gap >= 0 and smaller[0].sum() == larger[0].sum() + swap.gap
  require swap.saved_tax >= max(taxing.unrounded(larger[0]) - taxing.unrounded(smaller[0]), 0)
  require 0 <= least <= larger[0].sum() and swap.passed_on <= passed_on(least, sales, sales.size)
  require swap.is_ruled_out(bounds)
  claim taxing.total(smaller[sales.size]) > taxing.total(larger[sales.size])

  a = Run.of(taxing, larger[0], larger[sales.size])
  b = Run.of(taxing, smaller[0], smaller[sales.size])
  run_is_close(bounds, taxing, larger)
  run_is_close(bounds, taxing, smaller)
  gap_is_passed_on(least, a.sum, b.sum, sales, sales.size)

  taken_back = swap.gap - (b.left - a.left)
  tax_falls_little(a, b, bounds.rate, bounds.error(), swap.saved_tax)
  prove swap.passed_on * swap.gap <= passed_on(least, sales, sales.size) * swap.gap
  prove taken_back * million <= (million - swap.passed_on) * swap.gap + bounds.sales * million
  prove (million + bounds.rate) * (taken_back * million)
    <= (million + bounds.rate) * ((million - swap.passed_on) * swap.gap + bounds.sales * million)
}

proof fn gap_is_passed_on(least: Int, sum: Int, more: Int, sales: [Sale], count: Int) {
  require are_valid(sales) and 0 <= count <= sales.size and 0 <= least <= sum <= more

  spec gap = left_after(more, sales, count) - left_after(sum, sales, count)
  claim 0 <= left_after(least, sales, count) <= left_after(sum, sales, count) <= sum
  claim 0 <= passed_on(least, sales, count) <= million
  claim 0 <= gap <= more - sum
  claim (gap + count) * million >= passed_on(least, sales, count) * (more - sum)

  if count == 0 { return }
  gap_is_passed_on(least, sum, more, sales, count - 1)
  sale = sales[count - 1]
  low = left_after(least, sales, count - 1)
  middle = left_after(sum, sales, count - 1)
  high = left_after(more, sales, count - 1)
  takes_in_proportion(sale, middle, high)
  if sale.uncapped(low) < sale.cap {
    passed = passed_on(least, sales, count - 1)
    kept = million - sale.rate
    prove kept * ((high - middle + count - 1) * million) >= kept * (passed * (more - sum))
  }
}

proof fn takes_in_proportion(sale: Sale, sum: Int, more: Int) {
  require 0 <= sale.rate <= million and 0 <= sum <= more

  spec extra = sale.uncapped(more) - sale.uncapped(sum)
  claim 0 <= extra <= more - sum and (extra - 1) * million < (more - sum) * sale.rate
}

// A cart's sum before and after its sales, and its tax then, in millionths of a cent. Only the tax
// after them is rounded.
spec data Run { sum: Int, tax: Int, left: Int, final_tax: Int }

spec fn Run.of(taxing: Taxing, before: [Int], after: [Int]) -> Run {
  Run {
    sum: before.sum(),
    tax: taxing.unrounded(before),
    left: after.sum(),
    final_tax: (taxing.total(after) - after.sum()) * million,
  }
}

spec fn Run.is_close(self, rate: Int, error: Int) -> Bool {
  rate >= 0
    and error >= 0
    and 0 <= @tax <= rate * @sum
    and -error * @sum <= 4 * (@final_tax * @sum - @tax * @left) <= error * @sum
    and (@left > 0 or -error <= 4 * @final_tax <= error)
}

proof fn run_is_close(bounds: Bounds, taxing: Taxing, stages: [List<Int>]) {
  require bounds.cover(taxing, stages)
  claim Run.of(taxing, stages[0], stages[stages.size - 1]).is_close(bounds.rate, bounds.error())

  estimates.estimate_is_close(bounds, taxing, stages)
  estimates.tax_is_bounded(bounds, taxing, stages[0])
  estimates.tax_rounds_little(bounds, taxing, stages[stages.size - 1])
}

proof fn tax_falls_little(a: Run, b: Run, rate: Int, error: Int, saved: Int) {
  spec gap = b.sum - a.sum
  spec taken_back = gap - (b.left - a.left)

  require a.is_close(rate, error) and b.is_close(rate, error)
  require 0 <= a.left <= a.sum and a.left <= b.left and taken_back >= 0
  require saved >= 0 and b.tax >= a.tax - saved

  claim 4 * (b.final_tax - a.final_tax) >= -2 * error - 4 * (saved + rate * taken_back)

  if a.sum == 0 { return }

  // The larger sum leaves a larger part of itself, but for what's taken back.
  prove b.tax * taken_back <= rate * b.sum * taken_back
  prove (b.tax + saved - a.tax) * (a.left + gap) >= 0 and saved * (a.left + gap) <= saved * b.sum
  lost = saved + rate * taken_back
  prove (4 * b.final_tax + error + 4 * lost) * b.sum * a.sum >= 4 * a.tax * (a.left + gap) * a.sum
  prove a.tax * ((a.left + gap) * a.sum) >= a.tax * (a.left * b.sum)
}
