// Says how much better one choice has to look than another, to be cheaper for certain.
//
// An estimate ignores where the leftover cents go, and the rounding of tax. Spreading an amount
// over n lines moves at most n/4 cents between them, which changes the tax by at most that times
// the highest rate. Each class that adds tax rounds it by at most half a cent. So two plans are in
// the order of their estimates if those differ by more than twice that error.
//
// Suppose that a deal is replaced by one that takes d cents less off, or by none, and that all else
// in the offer stays. The sales then leave at least `passed_on * d` cents more, less a cent for
// each one's rounding. The rest of the d cents, which they take off, may come off lines with the
// highest tax. So the estimate rises by at least `d - markup * ((1 - passed_on) * d + sales)`,
// where markup is 1 plus the highest rate. If the department has lines in several classes, the
// other deal may also save more tax, but no more than the highest rate on its amount. Where the
// rise is still more than twice the error, no offer with that other deal is the cheapest.

import ./plans { Ranking }
import ./rows { Lane, Row, Words, row }
import ./taxes { Survey }

// This is far more than floats can lose in working out a margin or a slope.
const allowance: F32 = 0.002

pub data Margins { plan: Row, deal: Row, slope: Row, highest_rate: Row }

pub inline fn Margins.new(line_counts: Words, survey: Survey, ranking: Ranking) -> Margins {
  rate = survey.highest_rate
  sales = ranking.most_promotions
  errors =
    row(k => sales[k] * rate[k] * F32(line_counts[k]) * 0.5 + survey.added_classes[k] + allowance)

  // Each of two estimates is rounded to a float once for each line, and a few times more.
  drift = row(
    k => (survey.subtotal[k] + survey.added_tax[k]) * (F32(line_counts[k]) + 8.0) * F32.epsilon()
  )
  Margins {
    plan: row(k => errors[k] + drift[k]),
    deal: row(k => errors[k] + (1.0 + rate[k]) * sales[k]),
    slope: row(k => 1.0 - (1.0 + rate[k]) * (1.0 - ranking.least_passed_on[k]) - allowance),
    highest_rate: rate,
  }
}

pub inline fn Margins.may_plan_win(self, k: Lane, best_cost: F32, cost: F32) -> Bool {
  cost - best_cost <= @plan[k]
}

// `is_mixed` is whether the department's lines are in several tax classes.
pub inline fn Margins.may_deal_win(
  self,
  k: Lane,
  best_amount: F32,
  amount: F32,
  is_mixed: Bool,
) -> Bool {
  saved_tax = if is_mixed { amount * @highest_rate[k] } else { 0.0 }
  (best_amount - amount) * @slope[k] <= @deal[k] + saved_tax
}
