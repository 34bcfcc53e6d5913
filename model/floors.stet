// What a promotion takes off a cart's lines, and why the search's floor is never above what it
// leaves on them.

import ../pricing { Line, Promotion }
import ./estimates { million }
import ./spreads { is_in_proportion }

// The part of what's left on a line that counts toward a promotion.
pub spec fn weight(promotion: Promotion, line: Line, left: Int) -> Int {
  if promotion.line_tags is some(tags) and (line.tags & tags) == 0 { return 0 }
  match promotion.discount {
    :percent_off(_) | :amount_off(_) => left
    :amount_off_each(cents) => min(left, cents * line.quantity)
    :buy_get(deal) => left * free_units(line.quantity, deal.buy, deal.free) / line.quantity
    :mix_buy_get(_) | :mix_for_price(_) => 0  // mixes.stet has these.
  }
}

spec fn free_units(quantity: Int, buy: Int, free: Int) -> Int {
  claim if quantity >= 0 and buy > 0 and free > 0 { 0 <= result <= quantity }

  if buy + free <= 0 { return 0 }
  quantity / (buy + free) * free + max(quantity % (buy + free) - buy, 0)
}

pub spec fn are_weights(weights: [Int], promotion: Promotion, lines: [Line], left: [Int]) -> Bool {
  weights.size == lines.size and left.size == lines.size and every at, line in lines {
    left[at] >= 0 and weights[at] == weight(promotion, line, left[at])
  }
}

// What it takes off lines whose weights come to `whole`, before any cap.
pub spec fn uncapped(promotion: Promotion, whole: Int) -> Int {
  if promotion.discount is :percent_off(rate) {
    (whole * rate + million / 2) / million
  } else {
    whole
  }
}

pub spec fn capped(promotion: Promotion, amount: Int) -> Int {
  limited = if promotion.discount is :amount_off(cents) { min(amount, cents) } else { amount }
  if promotion.max_discount is some(cap) { min(limited, cap) } else { limited }
}

pub spec fn are_cuts(cuts: [Int], promotion: Promotion, weights: [Int]) -> Bool {
  is_in_proportion(cuts, weights)
    and cuts.sum() == capped(promotion, uncapped(promotion, weights.sum()))
}

// The floor takes a cent more than the promotion would, and rounds every share up.
pub spec fn most_cut(promotion: Promotion, weight: Int, whole: Int) -> Int {
  if whole <= 0 { return 0 }
  (most_taken(promotion, whole) * weight + whole - 1) / whole
}

pub spec fn most_taken(promotion: Promotion, whole: Int) -> Int {
  capped(promotion, min(uncapped(promotion, whole) + 1, whole))
}

// If every line has at least `low`, a promotion leaves at least what the floor works out from that.
pub proof fn floor_is_below(
  promotion: Promotion,
  lines: [Line],
  low: [Int],
  low_weights: [Int],
  left: [Int],
  weights: [Int],
  cuts: [Int],
) {
  require are_weights(low_weights, promotion, lines, low)
    and are_weights(weights, promotion, lines, left)
  require are_cuts(cuts, promotion, weights) and every at, least in low { least <= left[at] }
  claim every at, least in low {
    least - most_cut(promotion, low_weights[at], low_weights.sum()) <= left[at] - cuts[at]
  }

  prove every at, line in lines {
    0 <= low_weights[at] <= weights[at] <= low_weights[at] + left[at] - low[at]
  } by {
    weight_grows_slowly(promotion, line, low[at], left[at])
  }

  low_whole = low_weights.sum()
  whole = weights.sum()
  larger_takes_no_greater_part(promotion, low_whole, whole)
  prove every at, cut in cuts {
    cut - (weights[at] - low_weights[at]) <= most_cut(promotion, low_weights[at], low_whole)
  } by {
    spreads.share_is_within_weight(cuts, weights, at)
    if low_whole > 0 {
      cut_grows_slowly(
        cut,
        (cuts.sum(), weights[at], whole),
        (most_taken(promotion, low_whole), low_weights[at], low_whole),
      )
    }
  }
}

// The floor under a cart's sum, after a promotion. Before it the lines have at least `sum`, and
// their own floors come to `low`. Their weights come to `low_whole` there, and at most
// `high_whole`.
pub spec fn least_sum(
  promotion: Promotion,
  sum: Int,
  low: Int,
  low_whole: Int,
  high_whole: Int,
) -> Int {
  spare = max(sum - low, 0)
  low + spare - capped(promotion, uncapped(promotion, min(low_whole + spare, high_whole)))
}

// If every line has from `low` to `high`, and together they have at least `sum`, a promotion leaves
// them at least what the floor works out from that.
pub proof fn sum_is_below(
  promotion: Promotion,
  lines: [Line],
  sum: Int,
  low: [Int],
  low_weights: [Int],
  high: [Int],
  high_weights: [Int],
  left: [Int],
  weights: [Int],
  cuts: [Int],
) {
  require are_weights(low_weights, promotion, lines, low)
    and are_weights(high_weights, promotion, lines, high)
    and are_weights(weights, promotion, lines, left)
  require are_cuts(cuts, promotion, weights) and sum <= left.sum()
  require every at, amount in left { low[at] <= amount <= high[at] }
  claim least_sum(promotion, sum, low.sum(), low_weights.sum(), high_weights.sum())
    <= left.sum() - cuts.sum()

  prove every at, line in lines {
    0 <= low_weights[at] <= weights[at] <= low_weights[at] + left[at] - low[at]
      and weights[at] <= high_weights[at]
  } by {
    weight_grows_slowly(promotion, line, low[at], left[at])
    weight_grows_slowly(promotion, line, left[at], high[at])
  }

  // Each cent above `low` adds at most a cent to the weights, and so to what the promotion takes.
  prove weights.sum() <= low_weights.sum() + left.sum() - low.sum()
}

// Each cent more on a line adds at most a cent to its weight.
pub proof fn weight_grows_slowly(promotion: Promotion, line: Line, low: Int, left: Int) {
  require 0 <= low <= left
  claim 0 <= weight(promotion, line, low) <= low
  claim 0 <= weight(promotion, line, left) - weight(promotion, line, low) <= left - low
}

pub proof fn larger_takes_no_greater_part(promotion: Promotion, low: Int, whole: Int) {
  require 0 <= low <= whole

  spec taken = capped(promotion, uncapped(promotion, whole))
  claim 0 <= taken <= uncapped(promotion, whole) <= whole and 0 <= most_taken(promotion, low) <= low
  claim taken * low <= most_taken(promotion, low) * whole

  if promotion.discount is :percent_off(rate) {
    prove uncapped(promotion, whole) * million * low <= (whole * rate + million / 2) * low
  }
}

// Each triple is an amount, a line's weight and the sum of the weights.
pub proof fn cut_grows_slowly(cut: Int, real: (Int, Int, Int), low: (Int, Int, Int)) {
  require 0 < low.2 and 0 < real.2 and 0 <= low.1 <= real.1 and 0 <= low.0 <= low.2
  require real.0 * low.2 <= low.0 * real.2 and cut * real.2 - real.0 * real.1 < real.2
  claim cut - (real.1 - low.1) <= (low.0 * low.1 + low.2 - 1) / low.2
}
