// Divides an amount among a cart's lines so that not a cent is lost, for a cart in each lane.

import ../pricing { cart_limit }
import ./lanes { Fraction, Row, mask, row, zeros }

// Up to this many lines, comparing every pair is faster than searching for a cutoff.
const max_lines_to_rank = 64
const lines_per_pass = 4

// A loss with a position in its low bits still fits in a float exactly.
claim cart_limit * max_lines_to_rank <= 1 << 53

// Replaces each line's weight with its share of `amount`. `whole` is the sum of the weights, and if
// that's 0 then so is the amount. It's at most `cart_limit`. `losses` is scratch space.
//
// Each share is rounded down, and the leftover cents go to the lines that lost the most by that, or
// to the earlier of two that lost the same. So if the amount is at most `whole`, no share is more
// than its weight.
pub simd fn spread(amount: Row, whole: Row, edit shares: [Row], edit losses: [Row]) {
  require losses.size == shares.size

  fraction = Fraction.new(amount, lanes.at_least_one(whole))
  var leftover = amount
  for line in 0..shares.size {
    (share, loss) = fraction.divide(shares[line])
    shares[line] = share
    losses[line] = loss
    leftover = row(k => leftover[k] - share[k])
  }

  if mask(k => leftover[k] > 0.0) == 0 { return }
  if shares.size <= max_lines_to_rank {
    place_by_rank(leftover, edit shares, edit losses)
  } else {
    place_by_cutoff(leftover, whole, edit shares, losses)
  }
}

// Gives a cent to each line that has fewer than `leftover` lines ahead of it.
inline fn place_by_rank(leftover: Row, edit shares: [Row], edit losses: [Row]) {
  // With its position in its low bits, no loss ties with another.
  var position = 0.0
  for edit loss in losses {
    loss = row(k => loss[k].mul_add(F64(max_lines_to_rank), -position))
    position += 1.0
  }

  // Several lines are ranked in each pass, so that one count doesn't wait for another.
  last = losses.size - 1
  for first in 0..losses.size by lines_per_pass {
    var ranked = [zeros; lines_per_pass], ahead = [zeros; lines_per_pass]
    for at in 0..lines_per_pass { ranked[at] = losses[min(first + at, last)] }
    for other in losses {
      for at in 0..lines_per_pass {
        ahead[at] = count_where(ahead[at], k => other[k] > ranked[at][k])
      }
    }

    for at in 0..lines_per_pass {
      if first + at <= last {
        shares[first + at] = count_where(shares[first + at], k => ahead[at][k] < leftover[k])
      }
    }
  }
}

// Finds the smallest loss that earns a cent, one bit at a time. Every line above that cutoff gets
// one, and the lines that are exactly on it take the rest in order.
inline fn place_by_cutoff(leftover: Row, whole: Row, edit shares: [Row], losses: [Row]) {
  var bit = 1.0
  while mask(k => whole[k] > bit * 2.0) != 0 { bit *= 2.0 }

  var cutoff = zeros
  while bit >= 1.0 {
    trial = row(k => cutoff[k] + bit)
    var reached = zeros
    for loss in losses { reached = count_where(reached, k => loss[k] >= trial[k]) }
    cutoff = row(k => if reached[k] >= leftover[k] { trial[k] } else { cutoff[k] })
    bit /= 2.0
  }

  var ahead = zeros
  for loss in losses { ahead = count_where(ahead, k => loss[k] > cutoff[k]) }
  for line, loss in losses {
    shares[line] = count_where(shares[line], k => {
      (loss[k] > cutoff[k]) | ((loss[k] == cutoff[k]) & (ahead[k] < leftover[k]))
    })

    ahead = count_where(ahead, k => loss[k] == cutoff[k])
  }
}

// Adds 1 in the lanes that pass a test.
inline fn count_where(counts: Row, passes: fn(lanes.Lane) -> Bool) -> Row {
  row(k => if passes(k) { counts[k] + 1.0 } else { counts[k] })
}
