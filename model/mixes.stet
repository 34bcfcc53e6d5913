// What a mix and match takes off a cart's lines once its sets are made, and why the search's floor
// is never above what it leaves on them.

import ../tests/plain_mixes { Sets, Units }
import ./estimates { million }
import ./floors
import ./spreads { is_in_proportion }

// What some of a line's units are worth.
pub spec fn worth(line: Units, units: Int, left: Int) -> Int { left * units / line.quantity }

pub spec fn are_weights(weights: [Int], sets: Sets, left: [Int]) -> Bool {
  weights.size == sets.lines.size
    and left.size == sets.lines.size
    and every at, line in sets.lines {
      left[at] >= 0 and weights[at] == worth(line, line.in_sets, left[at])
    }
}

pub spec fn are_reduced(worths: [Int], sets: Sets, left: [Int]) -> Bool {
  worths.size == sets.lines.size and left.size == sets.lines.size and every at, line in sets.lines {
    left[at] >= 0 and worths[at] == worth(line, line.reduced, left[at])
  }
}

// What it takes off if its reduced units are worth this much, before any cap.
pub spec fn uncapped(sets: Sets, reduced: Int) -> Int {
  max((reduced * sets.rate + million / 2) / million - sets.cost, 0)
}

pub spec fn capped(sets: Sets, amount: Int) -> Int {
  if sets.cap is some(cap) { min(amount, cap) } else { amount }
}

// The floor takes this off a line, if it spreads `most` over weights that come to `whole`.
pub spec fn most_cut(most: Int, weight: Int, whole: Int) -> Int {
  if whole <= 0 { 0 } else { (most * weight + whole - 1) / whole }
}

pub spec data Part { most: Int, over: Int }

// The floor takes this fraction of each weight, given their sum at `low`, and what the reduced
// units are worth at `high`.
pub spec fn largest_part(sets: Sets, low_whole: Int, high_reduced: Int) -> Part {
  most = uncapped(sets, high_reduced)
  if sets.cost > 0 and capped(sets, most) == most { return Part { most, over: high_reduced } }
  Part { most: capped(sets, min(most + 1, low_whole)), over: low_whole }
}

// From any amounts between those, the promotion takes no larger a fraction.
pub proof fn part_is_largest(
  sets: Sets,
  low_whole: Int,
  whole: Int,
  reduced: Int,
  high_reduced: Int,
) {
  require 0 <= low_whole <= whole and 0 <= reduced <= min(whole, high_reduced)
  require sets.cost == 0 or (sets.rate == million and reduced == whole)

  spec largest = largest_part(sets, low_whole, high_reduced)
  claim 0 <= largest.most <= largest.over and low_whole <= largest.over
  claim capped(sets, uncapped(sets, reduced)) * largest.over <= largest.most * whole

  amount_grows_slowly(sets, reduced, high_reduced)
}

// Each cent more on a line adds at most a cent to what its units are worth.
pub proof fn worth_grows_slowly(line: Units, units: Int, low: Int, left: Int) {
  require 0 <= low <= left and 0 <= units <= line.quantity
  claim 0 <= worth(line, units, low) <= low
  claim 0 <= worth(line, units, left) - worth(line, units, low) <= left - low
}

// Each cent more on the reduced units adds at most a cent to the amount.
pub proof fn amount_grows_slowly(sets: Sets, low: Int, reduced: Int) {
  require 0 <= low <= reduced
  claim 0 <= uncapped(sets, low) <= low
  claim 0 <= uncapped(sets, reduced) - uncapped(sets, low) <= reduced - low
}

// If the amount is at most `most / over` of the weights, each line keeps at least what it would if
// that fraction were taken of its weight at `low`.
pub proof fn floor_is_below(
  most: Int,
  over: Int,
  low: [Int],
  low_weights: [Int],
  left: [Int],
  weights: [Int],
  cuts: [Int],
) {
  spec low_whole = low_weights.sum()
  spec whole = weights.sum()

  require low.size == weights.size
    and low_weights.size == weights.size
    and left.size == weights.size
  require every at, weight in weights {
    0 <= low_weights[at] <= weight <= low_weights[at] + left[at] - low[at]
  }

  require is_in_proportion(cuts, weights) and cuts.sum() <= whole
  require 0 <= most <= over and low_whole <= over and cuts.sum() * over <= most * whole

  claim every at, least in low {
    least - most_cut(most, low_weights[at], over) <= left[at] - cuts[at]
  }

  prove every at, cut in cuts {
    cut - (weights[at] - low_weights[at]) <= most_cut(most, low_weights[at], over)
  } by {
    if whole > 0 and over > 0 {
      floors.cut_grows_slowly(cut, (cuts.sum(), weights[at], whole), (most, low_weights[at], over))
    }
  }
}
