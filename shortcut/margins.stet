// Says how much better one choice has to look than another, to be cheaper for certain.
//
// An estimate ignores where the leftover cents go, and the rounding of tax. model/estimates.stet
// proves how far off that can make it, and two plans are in the order of their estimates if those
// differ by more than twice that. model/swaps.stet proves when a smaller deal, or none, costs more
// whatever else is in the offer. proofs/margins.stet ties the floats here to both.

import ../model/estimates { Bounds, million }
import ../model/swaps { Swap }
import ./layout
import ./plans { Ranking }
import ./pricer
import ./rows { Lane, Row, Words, row }
import ./taxes { Survey }

part proofs/margins

// This is more than floats can lose in working out a margin or a slope.
const allowance: F32 = 0.01

pub data Margins { plan: Row, deal: Row, slope: Row, highest_rate: Row }

pub inline fn Margins.new(line_counts: Words, survey: Survey, ranking: Ranking) -> Margins {
  rate = survey.highest_rate
  sales = ranking.most_promotions
  errors = row(k => errors_of(sales[k], rate[k], line_counts[k], survey.added_classes[k]))
  drift = row(k => drift_of(survey.subtotal[k], survey.added_tax[k], line_counts[k]))
  Margins {
    plan: row(k => errors[k] + drift[k]),
    deal: row(k => errors[k] + (1.0 + rate[k]) * sales[k]),
    slope: row(k => slope_of(rate[k], ranking.least_passed_on[k])),
    highest_rate: rate,
  }
}

inline fn errors_of(sales: F32, rate: F32, lines: u32, classes: F32) -> F32 {
  sales * rate * F32(lines) * 0.5 + classes + allowance
}

// Each of two estimates is rounded to a float once for each line, and a few times more.
inline fn drift_of(subtotal: F32, added_tax: F32, lines: u32) -> F32 {
  (subtotal + added_tax) * (F32(lines) + 8.0) * F32.epsilon()
}

// How much each cent less of a deal adds to the total, at least.
inline fn slope_of(rate: F32, passed_on: F32) -> F32 {
  1.0 - (1.0 + rate) * (1.0 - passed_on) - allowance
}

pub inline fn Margins.may_plan_win(self, k: Lane, best_cost: F32, cost: F32) -> Bool {
  cost - best_cost <= @plan[k]
}

// `is_mixed` is whether the department's lines are in several tax classes.
pub inline fn Margins.may_deal_win(
  self,
  k: Lane,
  best_amount: F32,
  amount: F32,
  is_mixed: Bool,
) -> Bool {
  saved_tax = if is_mixed { amount * @highest_rate[k] } else { 0.0 }
  (best_amount - amount) * @slope[k] <= @deal[k] + saved_tax
}
