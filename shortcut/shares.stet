// Divides amounts among a cart's lines so that not a cent is lost, for a cart in each lane.

import ./rows {
  Fraction, Row, Words, amount_bits, amount_mask, line_bits, max_lines, row, words, zeros,
}
import ./sorting

// A line's group fits in a word beside its loss and its position.
pub const max_groups = 1 << (32 - amount_bits - line_bits)

// Works out each line's share of its group's amount. `wholes` has the sum of each group's weights.
// A line whose group is `groups` or more gets nothing. `keys` is scratch space for sorting.
//
// Each share is rounded down, and the leftover cents go to the lines that lost the most by that, or
// to the earlier of two that lost the same.
pub inline fn spread<groups>(
  amounts: [Row; groups],
  wholes: [Row; groups],
  weights: [Row],
  edit shares: [Share],
  edit keys: [Words],
  group_of: fn(Int) -> Words,
) {
  require 0 < groups <= max_groups
  require weights.size <= max_lines, shares.size == weights.size, keys.size >= weights.size

  var ratios = [zeros; groups], divisors = [zeros; groups]
  for group in 0..groups {
    fraction = Fraction.of_whole(amounts[group], wholes[group])
    ratios[group] = fraction.ratio
    divisors[group] = fraction.denominator
  }

  // Once the lines are sorted by group and then by loss, this is where each group's cents run out.
  var ends = amounts
  for line, weight in weights {
    own = group_of(line)
    fraction = Fraction {
      numerator: pick(amounts, own),
      denominator: pick(divisors, own),
      ratio: pick(ratios, own),
    }

    (floor, loss) = fraction.divide(row(k => if own[k] < u32(groups) { weight[k] } else { 0.0 }))
    key = sort_key(words(k => min(own[k], u32(groups - 1))), rows.to_words(loss), u8(line))
    shares[line] = Share { amount: floor, key }
    keys[line] = key
    for group in 0..groups {
      end = row(k => if own[k] == u32(group) { ends[group][k] - floor[k] } else { ends[group][k] })
      ends[group] = row(k => if own[k] < u32(group) { end[k] + 1.0 } else { end[k] })
    }
  }

  sorting.sort(edit keys, weights.size)
  cutoffs = keys_at(keys[..weights.size], ends)
  for line, edit share in shares {
    own = group_of(line)
    var cutoff = cutoffs[0]
    for group in 1..groups {
      cutoff = words(k => if own[k] >= u32(group) { cutoffs[group][k] } else { cutoff[k] })
    }

    Share { amount, key } = share
    share.amount = row(k => if key[k] < cutoff[k] { amount[k] + 1.0 } else { amount[k] })
  }
}

pub data Share { amount: Row = zeros, key: Words = rows.zero_words }

// Lines with lower keys come first for a cent. A line in no group sorts with the last one, behind
// any that lost something.
inline fn sort_key(group: Words, loss: Words, line: u8) -> Words {
  words(k => {
    (group[k] <<% (amount_bits + line_bits)) | ((~loss[k] & amount_mask) << line_bits) | u32(line)
  })
}

// Returns the value for each lane's group, or the last group's for a lane in none.
inline fn pick<groups>(values: [Row; groups], own: Words) -> Row {
  var found = values[0]
  for group in 1..groups {
    found = row(k => if own[k] >= u32(group) { values[group][k] } else { found[k] })
  }

  found
}

inline fn keys_at<groups>(keys: [Words], positions: [Row; groups]) -> [Words; groups] {
  var found = [rows.zero_words; groups], position: F32 = 0.0
  for key in keys {
    for group in 0..groups {
      found[group] =
        words(k => if positions[group][k] == position { key[k] } else { found[group][k] })
    }

    position += 1.0
  }

  found
}
