// What it means to spread an amount over some lines, and what follows from that. Like the rest of
// model/, this is in exact numbers, is only read by proofs, and isn't built.

// Each share is less than a cent from its exact value, and moving a cent from one line to another
// couldn't bring them closer.
pub spec fn is_in_proportion(shares: [Int], weights: [Int]) -> Bool {
  whole = weights.sum()
  shares.size == weights.size
    and (every weight in weights { weight >= 0 })
    and (every share in shares { share >= 0 and (whole > 0 or share == 0) })
    and (whole == 0 or every i in 0..shares.size {
      -whole < excess(shares, weights, i) < whole and every j in 0..shares.size {
        excess(shares, weights, i) - excess(shares, weights, j) <= whole
      }
    })
}

// How far a share is over its exact value, in parts of a cent. A cent has `weights.sum()` of them.
pub spec fn excess(shares: [Int], weights: [Int], at: Int) -> Int {
  item(shares, at) * weights.sum() - shares.sum() * item(weights, at)
}

pub spec fn item(numbers: [Int], at: Int) -> Int { numbers.get(at) else 0 }

// Rounding every share down, and then giving the leftover cents to the lines that lost most, makes
// shares that are in proportion.
pub proof fn largest_losses_win(
  amount: Int,
  weights: [Int],
  floors: [Int],
  losses: [Int],
  by_loss: [Int],
  shares: [Int],
) {
  spec size = weights.size
  spec whole = weights.sum()
  spec leftover = amount - floors.sum()

  require whole > 0 and floors.size == size and losses.size == size and shares.size == size
  require every at, weight in weights {
    weight >= 0
      and floors[at] >= 0
      and 0 <= losses[at] < whole
      and floors[at] * whole + losses[at] == amount * weight
  }

  require is_permutation(by_loss, range_list(0, size)) and 0 <= leftover <= size
  require every j in 0..size {
    every i in 0..j { item(losses, by_loss[i]) >= item(losses, by_loss[j]) }
  }

  require shares.sum() == amount and every at, floor in floors {
    shares[at] == floor + if by_loss[..leftover].has(at) { 1 } else { 0 }
  }

  claim is_in_proportion(shares, weights)

  prove losses.sum() == leftover * whole
  prove range_list(0, size).map(at => item(losses, at)) == losses
  prove by_loss.sum(at => item(losses, at)) == leftover * whole

  // The losses add up to the leftover cents, so each line that gets one has lost something.
  if leftover > 0 and item(losses, by_loss[leftover - 1]) == 0 {
    sum_bounds(by_loss[..leftover - 1], at => item(losses, at), 0, whole)
    sum_bounds(by_loss[leftover - 1..], at => item(losses, at), 0, 0)
    prove by_loss.sum(at => item(losses, at)) <= (leftover - 1) * whole
  }

  cutoff = if leftover > 0 { item(losses, by_loss[leftover - 1]) } else { whole }
  prove every at in 0..size {
    -min(cutoff, whole - 1) <= excess(shares, weights, at) <= whole - cutoff
  }
}

// A discount takes no line below zero, and what it leaves is in proportion too.
pub proof fn rest_is_in_proportion(before: [Int], shares: [Int], after: [Int]) {
  require is_in_proportion(shares, before) and shares.sum() <= before.sum()
  require after.size == before.size and every at, left in after { left == before[at] - shares[at] }
  claim after.sum() == before.sum() - shares.sum()
  claim is_in_proportion(after, before)

  prove every at in 0..after.size { excess(after, before, at) == -excess(shares, before, at) }
}

pub proof fn share_is_within_weight(shares: [Int], weights: [Int], at: Int) {
  require is_in_proportion(shares, weights) and shares.sum() <= weights.sum()
  require 0 <= at < shares.size
  claim 0 <= shares[at] <= weights[at]
}

// The tax on the first `count` amounts at these rates, before any rounding.
pub spec fn weighted(amounts: [Int], rates: [Int], count: Int) -> Int {
  if count <= 0 { return 0 }
  weighted(amounts, rates, count - 1) + item(amounts, count - 1) * item(rates, count - 1)
}

pub proof fn weighted_is_bounded(amounts: [Int], rates: [Int], highest: Int, count: Int) {
  require 0 <= count <= amounts.size and every amount in amounts { amount >= 0 }
  require highest >= 0 and every rate in rates { 0 <= rate <= highest }
  claim 0 <= weighted(amounts, rates, count) <= highest * amounts[..count].sum()

  if count > 0 { weighted_is_bounded(amounts, rates, highest, count - 1) }
}

// Rounding the shares of n lines changes their tax by at most n/4 cents at the highest rate.
pub proof fn rounding_moves_little(shares: [Int], weights: [Int], rates: [Int], highest: Int) {
  require is_in_proportion(shares, weights) and weights.sum() > 0
  require highest >= 0 and every rate in rates { 0 <= rate <= highest }

  spec size = shares.size
  spec whole = weights.sum()
  spec moved = weighted(shares, rates, size) * whole - shares.sum() * weighted(weights, rates, size)
  claim -size * highest * whole <= 4 * moved <= size * highest * whole

  // The excesses all lie in a range that's one cent wide, and has 0 in it.
  below = deepest(shares, weights, size)
  above = whole - below
  moved_so_far(shares, weights, rates, highest, below, size)
  quarter_at_most(moved, size, highest, below, above)
  quarter_at_most(-moved, size, highest, below, above)
}

// The furthest that any of the first `count` shares is under its exact value.
spec fn deepest(shares: [Int], weights: [Int], count: Int) -> Int {
  claim result >= 0 and every i in 0..count { -result <= excess(shares, weights, i) }
  claim result == 0 or any i in 0..count { -result == excess(shares, weights, i) }

  if count <= 0 { return 0 }
  max(deepest(shares, weights, count - 1), -excess(shares, weights, count - 1))
}

proof fn moved_so_far(
  shares: [Int],
  weights: [Int],
  rates: [Int],
  highest: Int,
  below: Int,
  count: Int,
) {
  spec whole = weights.sum()
  spec above = whole - below

  require 0 <= count <= shares.size and shares.size == weights.size and 0 <= below <= whole
  require highest >= 0 and every rate in rates { 0 <= rate <= highest }
  require every i in 0..count { -below <= excess(shares, weights, i) <= above }

  spec moved =
    weighted(shares, rates, count) * whole - shares.sum() * weighted(weights, rates, count)
  spec net = shares[..count].sum() * whole - shares.sum() * weights[..count].sum()
  claim moved * whole <= highest * above * (net + count * below)
  claim -moved * whole <= highest * below * (count * above - net)

  if count == 0 { return }
  last = count - 1
  moved_so_far(shares, weights, rates, highest, below, last)
  over = excess(shares, weights, last)
  prove net == shares[..last].sum() * whole - shares.sum() * weights[..last].sum() + over
  prove moved
    == weighted(shares, rates, last) * whole
      - shares.sum() * weighted(weights, rates, last)
      + over * item(rates, last)
  one_line_moves(over, item(rates, last), highest, below, above)
  one_line_moves(-over, item(rates, last), highest, above, below)
}

proof fn one_line_moves(over: Int, rate: Int, highest: Int, below: Int, above: Int) {
  require 0 <= rate <= highest and below >= 0 and above >= 0 and -below <= over <= above
  claim over * rate * (below + above) <= highest * above * (over + below)
}

proof fn quarter_at_most(moved: Int, size: Int, highest: Int, below: Int, above: Int) {
  require size >= 0 and highest >= 0 and below >= 0 and above > 0
  require moved * (below + above) <= size * highest * below * above
  claim 4 * moved <= size * highest * (below + above)

  prove (below - above) * (below - above) >= 0
}
