// What a mix and match takes off a cart's lines once its sets are made, and why the search's floor
// is never above what it leaves on them.

import ../tests/plain_mixes { Sets, Units }
import ./estimates { million }
import ./spreads { is_in_proportion }

// What some of a line's units are worth.
pub spec fn worth(line: Units, units: Int, left: Int) -> Int { left * units / line.quantity }

pub spec fn are_weights(weights: [Int], sets: Sets, left: [Int]) -> Bool {
  weights.size == sets.lines.size
    and left.size == sets.lines.size
    and every at, line in sets.lines {
      left[at] >= 0 and weights[at] == worth(line, line.in_sets, left[at])
    }
}

pub spec fn are_reduced(worths: [Int], sets: Sets, left: [Int]) -> Bool {
  worths.size == sets.lines.size and left.size == sets.lines.size and every at, line in sets.lines {
    left[at] >= 0 and worths[at] == worth(line, line.reduced, left[at])
  }
}

// What it takes off if its reduced units are worth this much, before any cap.
pub spec fn uncapped(sets: Sets, reduced: Int) -> Int {
  max((reduced * sets.rate + million / 2) / million - sets.cost, 0)
}

pub spec fn capped(sets: Sets, amount: Int) -> Int {
  if sets.cap is some(cap) { min(amount, cap) } else { amount }
}

// The floor takes this off a line, if it spreads `most` over weights that come to `whole`.
pub spec fn most_cut(most: Int, weight: Int, whole: Int) -> Int {
  if whole <= 0 { 0 } else { (most * weight + whole - 1) / whole }
}

// Each cent more on a line adds at most a cent to what its units are worth.
pub proof fn worth_grows_slowly(line: Units, units: Int, low: Int, left: Int) {
  require 0 <= low <= left and 0 <= units <= line.quantity
  claim 0 <= worth(line, units, low) <= low
  claim 0 <= worth(line, units, left) - worth(line, units, low) <= left - low
}

// Each cent more on the reduced units adds at most a cent to the amount.
pub proof fn amount_grows_slowly(sets: Sets, low: Int, reduced: Int) {
  require 0 <= low <= reduced
  claim 0 <= uncapped(sets, low) <= low
  claim 0 <= uncapped(sets, reduced) - uncapped(sets, low) <= reduced - low
}

// If the amount is at most `most`, or that's all of the weights at `low`, each line keeps at least
// what it would if `most` were spread over those.
pub proof fn floor_is_below(
  most: Int,
  low: [Int],
  low_weights: [Int],
  left: [Int],
  weights: [Int],
  cuts: [Int],
) {
  spec low_whole = low_weights.sum()
  spec whole = weights.sum()

  require low.size == weights.size
    and low_weights.size == weights.size
    and left.size == weights.size
  require every at, weight in weights {
    0 <= low_weights[at] <= weight <= low_weights[at] + left[at] - low[at]
  }

  require is_in_proportion(cuts, weights) and cuts.sum() <= whole
  require min(cuts.sum(), low_whole) <= most <= low_whole

  claim every at, least in low {
    least - most_cut(most, low_weights[at], low_whole) <= left[at] - cuts[at]
  }

  prove 0 <= low_whole <= whole and cuts.sum() >= 0

  // So it takes no larger a fraction of the weights than the floor does.
  prove cuts.sum() * low_whole <= most * whole
  prove every at, cut in cuts {
    cut - (weights[at] - low_weights[at]) <= most_cut(most, low_weights[at], low_whole)
  } by {
    spreads.share_is_within_weight(cuts, weights, at)
  }
}
