// Sorts the words in each lane, with a network of comparisons that's the same for all lanes.
//
// Rows are taken four at a time, which stay in registers while they're sorted or merged.

import ./rows { Words, max_lines, width, words }

pub const group_size = 4

// This sorts after any other word.
pub const last_word: u32 = u32.max_value()
pub const last_words: Words = [last_word; width]

// There's room for a row for each line, and a few more.
pub const max_rows = max_lines + 4 * group_size

// For each number of groups, the pairs of them to merge.
const networks: List<List<(u8, u8)>> = List.filled_by(max_rows / group_size + 1, network)

// Returns the pairs that Batcher's merge exchange compares (Knuth's algorithm 5.2.2M).
fn network(size: Int) -> List<(u8, u8)> {
  var pairs = List<(u8, u8)>()
  levels = max(size - 1, 0).bit_width()
  for level in reverse 0..levels {
    bit = 1 << level
    for first in 0..size - bit {
      if (first & bit) == 0 { pairs.push((u8(first), u8(first + bit))) }
    }

    for above in reverse level + 1..levels {
      distance = (1 << above) - bit
      for first in 0..size - distance {
        if (first & bit) != 0 { pairs.push((u8(first), u8(first + distance))) }
      }
    }
  }

  pairs
}

// A word to sort by, and one that goes along with it.
pub data Pair { key: Words, value: Words }

// Sorts the first `size` rows, lowest first. It overwrites the rest of their last group.
pub simd fn sort(edit keys: [Words], size: Int) {
  sort_by_network(edit keys, size, last_words, (a, b) => {
    low = words(k => min(a[k], b[k]))
    (low, other(a, b, low))
  })
}

pub simd fn sort_pairs(edit pairs: [Pair], size: Int) {
  padding = Pair { key: last_words, value: [0; width] }
  sort_by_network(edit pairs, size, padding, (a, b) => {
    low = Pair {
      key: words(k => min(a.key[k], b.key[k])),
      value: words(k => if a.key[k] < b.key[k] { a.value[k] } else { b.value[k] }),
    }

    (low, Pair { key: other(a.key, b.key, low.key), value: other(a.value, b.value, low.value) })
  })
}

// Returns whichever of two words wasn't chosen. Intel's processors do this faster than a maximum.
inline fn other(a: Words, b: Words, chosen: Words) -> Words { words(k => a[k] ^ b[k] ^ chosen[k]) }

inline fn sort_by_network<T: Plain>(
  edit items: [T],
  size: Int,
  padding: T,
  order: fn(T, T) -> (T, T),
) {
  require size <= max_rows

  if size < 2 { return }
  groups = size.ceil_div(group_size)
  for at in size..groups * group_size { items[at] = padding }

  for number in 0..groups {
    edit group = items.chunk(number, group_size)
    (a, b) = order(group[0], group[1])
    (c, d) = order(group[2], group[3])
    (group[0], group[1], group[2], group[3]) = merge_pairs(a, b, c, d, order)
  }

  for (first, second) in networks[groups] {
    low = Int(first) * group_size
    high = Int(second) * group_size
    a = items[low..low + group_size]
    b = items[high..high + group_size]
    even = merge_pairs(a[0], a[2], b[0], b[2], order)
    odd = merge_pairs(a[1], a[3], b[1], b[3], order)
    items[low] = even.0
    (items[low + 1], items[low + 2]) = order(even.1, odd.0)
    (items[low + 3], items[high]) = order(even.2, odd.1)
    (items[high + 1], items[high + 2]) = order(even.3, odd.2)
    items[high + 3] = odd.3
  }
}

// Sorts four items, of which `a` and `b` are already in order, and so are `c` and `d`.
inline fn merge_pairs<T: Plain>(a: T, b: T, c: T, d: T, order: fn(T, T) -> (T, T)) -> (T, T, T, T) {
  (first, x) = order(a, c)
  (y, fourth) = order(b, d)
  (second, third) = order(x, y)
  (first, second, third, fourth)
}
