// Ties the margins' floats to the exact bounds that model/ proves. That the shortcut's measures of
// a cart meet these lemmas' requirements is only tested, in margins.tests.

part of margins

const most_cents = 4_000_000
const most_sales = 8

// These lemmas reach the shortcut's limits. Every subset of a plan is a plan too.
claim pricer.max_cost <= most_cents and layout.max_plans <= 1 << most_sales

// What `Margins.new` is given, and the lane that's being looked at.
pub spec data Measures { line_counts: Words, survey: Survey, ranking: Ranking, k: Lane }

spec fn Measures.are(self, bounds: Bounds) -> Bool {
  is_count(@ranking.most_promotions[@k], bounds.sales, most_sales)
    and is_count(@survey.added_classes[@k], bounds.classes, rows.max_lines)
    and is_rate(@survey.highest_rate[@k], bounds.rate)
    and @line_counts[@k] == bounds.lines
    and bounds.lines <= rows.max_lines
}

spec fn is_count(float: F32, exact: Int, most: Int) -> Bool {
  0 <= exact <= most <= most_cents and F64(float) == F64(exact)
}

spec fn is_amount(float: F32) -> Bool { 0.0 <= float <= F32(most_cents) }

// The float may have been rounded down.
spec fn is_rate(float: F32, exact: Int) -> Bool {
  0 <= exact <= 10 * million and 0.0 <= float <= 10.0 and F64(float) * 1_000_000.1 >= F64(exact)
}

// A cost is as close to its total as model/estimates.stet proves, but for the floats' own drift.
spec fn Measures.is_estimate(self, bounds: Bounds, cost: F32, total: u32) -> Bool {
  drift = most_drift(@survey.subtotal[@k], @survey.added_tax[@k], @line_counts[@k])
  0.0 <= cost <= 5e6 and is_within(cost, total, F64(bounds.error()), drift)
}

spec fn is_within(cost: F32, total: u32, error: F64, drift: F64) -> Bool {
  (F64(cost) - F64(total)).abs() <= error / 4e6 + drift / 2.0
}

spec fn most_drift(subtotal: F32, added_tax: F32, lines: u32) -> F64 {
  (F64(subtotal) + F64(added_tax)) * (F64(lines) + 7.0) * F64(F32.epsilon())
}

// A plan that the margins rule out costs more than the one that looked best.
pub proof fn ruled_out_plan_costs_more(
  seen: Measures,
  bounds: Bounds,
  best_cost: F32,
  best_total: u32,
  cost: F32,
  total: u32,
) {
  spec k = seen.k
  spec subtotal = seen.survey.subtotal[k]
  spec added_tax = seen.survey.added_tax[k]
  spec margins = Margins.new(seen.line_counts, seen.survey, seen.ranking)

  require seen.are(bounds) and is_amount(subtotal) and is_amount(added_tax)
  require seen.is_estimate(bounds, best_cost, best_total) and seen.is_estimate(bounds, cost, total)

  claim margins.may_plan_win(k, best_cost, cost) or total > best_total

  lines = seen.line_counts[k]
  errors = errors_in(seen)
  drift = drift_of(subtotal, added_tax, lines)
  errors_are_covered(seen, bounds)
  drift_is_covered(subtotal, added_tax, lines)
  prove identical(margins.plan[k], errors + drift)
  if not (cost - best_cost <= errors + drift) {
    gap_is_real(best_cost, cost, errors, drift)
    most = most_drift(subtotal, added_tax, lines)
    totals_are_apart(best_cost, best_total, cost, total, F64(bounds.error()), most, errors, drift)
  }
}

spec fn errors_in(seen: Measures) -> F32 {
  errors_of(
    seen.ranking.most_promotions[seen.k],
    seen.survey.highest_rate[seen.k],
    seen.line_counts[seen.k],
    seen.survey.added_classes[seen.k],
  )
}

proof fn errors_are_covered(seen: Measures, bounds: Bounds) {
  require seen.are(bounds)
  claim 0 <= bounds.error() <= 21_000 * million
  claim 0.0 <= errors_in(seen) <= 10_500.0
  claim F64(errors_in(seen)) >= F64(bounds.error()) / 2e6 + 0.003

  sales = seen.ranking.most_promotions[seen.k]
  rate = seen.survey.highest_rate[seen.k]
  classes = seen.survey.added_classes[seen.k]
  errors_round_little(bounds, sales, rate, seen.line_counts[seen.k], classes)
}

proof fn errors_round_little(bounds: Bounds, sales: F32, rate: F32, lines: u32, classes: F32) {
  require is_count(sales, bounds.sales, most_sales)
    and is_count(classes, bounds.classes, rows.max_lines)
  require is_rate(rate, bounds.rate) and lines == bounds.lines and lines <= rows.max_lines

  spec errors = errors_of(sales, rate, lines, classes)
  claim 0 <= bounds.error() <= 21_000 * million
  claim 0.0 <= errors <= 10_500.0 and F64(errors) >= F64(bounds.error()) / 2e6 + 0.003

  moved = bounds.sales * bounds.lines * bounds.rate
  prove 0.0 <= sales <= 8.0 and 0.0 <= classes <= 256.0
  prove F64(errors) >= F64(sales) * F64(rate) * F64(lines) / 2.0 + F64(classes) + 0.005
  prove 0 <= moved <= 8 * 256 * 10 * million
  prove F64(sales) * F64(rate) * F64(lines) * 1e6 + 2100.0 >= F64(moved)
}

proof fn drift_is_covered(subtotal: F32, added_tax: F32, lines: u32) {
  require is_amount(subtotal) and is_amount(added_tax) and lines <= rows.max_lines

  spec drift = drift_of(subtotal, added_tax, lines)
  spec most = most_drift(subtotal, added_tax, lines)
  claim 0.0 <= drift <= 256.0 and 0.0 <= most <= 256.0 and F64(drift) + 1e-9 >= most
}

proof fn gap_is_real(best_cost: F32, cost: F32, errors: F32, drift: F32) {
  require 0.0 <= best_cost <= 5e6 and 0.0 <= cost <= 5e6
  require 0.0 <= errors <= 10_500.0 and 0.0 <= drift <= 256.0
  require not (cost - best_cost <= errors + drift)
  claim F64(cost) - F64(best_cost) > F64(errors) + F64(drift) - 0.002
}

proof fn totals_are_apart(
  best_cost: F32,
  best_total: u32,
  cost: F32,
  total: u32,
  error: F64,
  most: F64,
  errors: F32,
  drift: F32,
) {
  require 0.0 <= best_cost <= 5e6 and 0.0 <= cost <= 5e6 and 0.0 <= error <= 3e10
  require 0.0 <= errors <= 10_500.0 and 0.0 <= drift <= 256.0 and 0.0 <= most <= 256.0
  require is_within(best_cost, best_total, error, most) and is_within(cost, total, error, most)
  require F64(errors) >= error / 2e6 + 0.003 and F64(drift) + 1e-9 >= most
  require F64(cost) - F64(best_cost) > F64(errors) + F64(drift) - 0.002
  claim total > best_total
}

pub spec data Amount { float: F32, cents: Int }

spec fn Amount.is_exact(self) -> Bool { is_count(@float, @cents, most_cents) }

// A deal that the margins rule out is one that model/swaps.stet proves to cost more. The float for
// what's passed on may be a little over the exact one, which is rounded down at each sale.
pub proof fn ruled_out_deal_costs_more(
  seen: Measures,
  bounds: Bounds,
  swap: Swap,
  best: Amount,
  amount: Amount,
  is_mixed: Bool,
) {
  spec k = seen.k
  spec margins = Margins.new(seen.line_counts, seen.survey, seen.ranking)

  require seen.are(bounds) and is_passed_on(seen.ranking.least_passed_on[k], swap.passed_on)
  require best.is_exact() and amount.is_exact() and 0 <= swap.gap == best.cents - amount.cents
  require swap.saved_tax == if is_mixed { amount.cents * bounds.rate } else { 0 }

  claim margins.may_deal_win(k, best.float, amount.float, is_mixed) or swap.is_ruled_out(bounds)

  rate = seen.survey.highest_rate[k]
  sales = seen.ranking.most_promotions[k]
  slope = slope_of(rate, seen.ranking.least_passed_on[k])
  deal = errors_in(seen) + (1.0 + rate) * sales
  saved: F32 = if is_mixed { amount.float * rate } else { 0.0 }
  prove identical(margins.slope[k], slope) and identical(margins.deal[k], deal)
  prove identical(margins.highest_rate[k], rate)

  errors_are_covered(seen, bounds)
  slope_is_low(rate, bounds.rate, seen.ranking.least_passed_on[k], swap.passed_on)
  rounding_is_covered(errors_in(seen), bounds.error(), rate, bounds.rate, sales, bounds.sales)
  saving_is_covered(amount, rate, bounds.rate)
  fixed = bounds.error() + 2 * (million + bounds.rate) * bounds.sales
  sum_is_covered(deal, fixed, saved, 2 * swap.saved_tax)
  if not ((best.float - amount.float) * slope <= deal + saved) {
    exact_slope = million * million - (million + bounds.rate) * (million - swap.passed_on)
    rise_is_real(best, amount, slope, exact_slope, deal + saved, fixed + 2 * swap.saved_tax)
  }
}

spec fn is_passed_on(float: F32, exact: Int) -> Bool {
  0 <= exact <= million and 0.0 <= float <= 1.0 and F64(float) * 1e6 <= F64(exact) + 20.0
}

proof fn slope_is_low(rate: F32, exact_rate: Int, passed_on: F32, exact_passed_on: Int) {
  require is_rate(rate, exact_rate) and is_passed_on(passed_on, exact_passed_on)

  spec exact = million * million - (million + exact_rate) * (million - exact_passed_on)
  claim is_slope(slope_of(rate, passed_on), exact)
}

spec fn is_slope(float: F32, exact: Int) -> Bool {
  -10 * million * million <= exact <= million * million
    and -11.0 <= float <= 1.0
    and F64(float) <= F64(exact) / 1e12 - 0.005
}

// A float of cents is at least an exact number of half millionths, to within this part of itself.
spec fn covers(float: F32, exact: Int, factor: F64) -> Bool {
  0 <= exact <= 1 << 50 and 0.0 <= float <= 1e8 and F64(float) * factor + 1e-9 >= F64(exact) / 2e6
}

proof fn rounding_is_covered(
  errors: F32,
  error: Int,
  rate: F32,
  exact_rate: Int,
  sales: F32,
  count: Int,
) {
  require 0 <= error <= 21_000 * million and 0.0 <= errors <= 10_500.0
  require F64(errors) >= F64(error) / 2e6 + 0.003
  require is_rate(rate, exact_rate) and is_count(sales, count, most_sales)

  spec deal = errors + (1.0 + rate) * sales
  claim 0.002 <= deal <= 11_000.0
  claim covers(deal, error + 2 * (million + exact_rate) * count, 1.000_001)
}

proof fn saving_is_covered(amount: Amount, rate: F32, exact_rate: Int) {
  require amount.is_exact() and is_rate(rate, exact_rate)
  claim amount.float * rate <= 5e7
  claim covers(amount.float * rate, 2 * amount.cents * exact_rate, 1.000_001)
}

proof fn sum_is_covered(deal: F32, fixed: Int, saved: F32, exact_saved: Int) {
  require 0.002 <= deal <= 11_000.0 and saved <= 5e7 and fixed + exact_saved <= 1 << 50
  require covers(deal, fixed, 1.000_001) and covers(saved, exact_saved, 1.000_001)
  claim deal + saved >= 0.001 and covers(deal + saved, fixed + exact_saved, 1.000_01)
}

proof fn rise_is_real(
  best: Amount,
  amount: Amount,
  slope: F32,
  exact_slope: Int,
  needed: F32,
  exact: Int,
) {
  spec gap = best.cents - amount.cents

  require best.is_exact() and amount.is_exact() and gap >= 0 and is_slope(slope, exact_slope)
  require needed >= 0.001 and covers(needed, exact, 1.000_01)
  require not ((best.float - amount.float) * slope <= needed)

  claim 2 * gap * exact_slope > exact * million

  prove 0.0 <= amount.float <= best.float <= 4e6
  prove 0.0 <= best.float - amount.float <= 5e6
  prove F64(best.float - amount.float) <= F64(gap) * 1.000_001 + 1e-8
  prove slope > 0.0
  prove F64(gap) * F64(slope) * 1.000_1 > F64(needed)
  prove F64(gap) * F64(exact_slope) / 1e12 > F64(needed) * 1.001
}
