// Divides an amount among a cart's lines so that not a cent is lost, for a cart in each lane.

import ./lanes { Fraction, Row, mask, row, zeros }

// Up to this many lines, comparing every pair is faster than searching for a cutoff.
const max_lines_to_rank = 24

// Replaces each line's weight with its share of `amount`. `whole` is the sum of the weights, and if
// that's 0 then so is the amount. `losses` is scratch space.
//
// Each share is rounded down, and the leftover cents go to the lines that lost the most by that, or
// to the earlier of two that lost the same. So if the amount is at most `whole`, no share is more
// than its weight.
pub simd fn spread(amount: Row, whole: Row, edit shares: [Row], edit losses: [Row]) {
  require losses.size == shares.size

  fraction = Fraction.new(amount, lanes.at_least_one(whole))
  var leftover = amount
  for line in 0..shares.size {
    (share, loss) = fraction.divide(shares[line])
    shares[line] = share
    losses[line] = loss
    leftover = row(k => leftover[k] - share[k])
  }

  if mask(k => leftover[k] > 0.0) == 0 { return }
  if shares.size <= max_lines_to_rank {
    place_by_rank(leftover, edit shares, losses)
  } else {
    place_by_cutoff(leftover, whole, edit shares, losses)
  }
}

// Gives a cent to each line that has fewer than `leftover` lines ahead of it.
inline fn place_by_rank(leftover: Row, edit shares: [Row], losses: [Row]) {
  for line, loss in losses {
    var ahead = zeros
    for earlier in losses[..line] { ahead = count_where(ahead, k => earlier[k] >= loss[k]) }
    for later in losses[line + 1..] { ahead = count_where(ahead, k => later[k] > loss[k]) }
    shares[line] = count_where(shares[line], k => ahead[k] < leftover[k])
  }
}

// Finds the smallest loss that earns a cent, one bit at a time. Every line above that cutoff gets
// one, and the lines that are exactly on it take the rest in order.
inline fn place_by_cutoff(leftover: Row, whole: Row, edit shares: [Row], losses: [Row]) {
  var bit = 1.0
  while mask(k => whole[k] > bit * 2.0) != 0 { bit *= 2.0 }

  var cutoff = zeros
  while bit >= 1.0 {
    trial = row(k => cutoff[k] + bit)
    var reached = zeros
    for loss in losses { reached = count_where(reached, k => loss[k] >= trial[k]) }
    cutoff = row(k => if reached[k] >= leftover[k] { trial[k] } else { cutoff[k] })
    bit /= 2.0
  }

  var ahead = zeros
  for loss in losses { ahead = count_where(ahead, k => loss[k] > cutoff[k]) }
  for line, loss in losses {
    shares[line] = count_where(shares[line], k => {
      (loss[k] > cutoff[k]) | ((loss[k] == cutoff[k]) & (ahead[k] < leftover[k]))
    })

    ahead = count_where(ahead, k => loss[k] == cutoff[k])
  }
}

// Adds 1 in the lanes that pass a test.
inline fn count_where(counts: Row, passes: fn(lanes.Lane) -> Bool) -> Row {
  row(k => if passes(k) { counts[k] + 1.0 } else { counts[k] })
}
