// Stores rows of numbers in four bytes each, until one of them needs more.

import arrays
import hint

// `high` has the upper halves of the numbers, and is empty as long as they're all 0.
pub type NarrowTable<columns> { low: List<[u32; columns]>, high: List<[u32; columns]> }

pub fn NarrowTable.zeros(rows: Size) -> NarrowTable<columns> {
  NarrowTable { low: List.filled(rows, [u32(0); columns]), high: [] }
}

pub inline fn NarrowTable.get(self, at: Size) -> [Int; columns] {
  low = @low[at]
  if @high.is_empty() { return arrays.map(low, half => Int(half)) }

  hint.cold_path()
  var numbers = [0; columns]
  for k in 0..columns { numbers[k] = (Int(@high[at][k]) << 32) | Int(low[k]) }
  numbers
}

// The numbers can't be negative.
pub inline fn NarrowTable.set(edit self, at: Size, numbers: [Int; columns]) {
  var bits = 0
  for k in 0..columns {
    @low[at][k] = u32(numbers[k] & 0xffff_ffff)
    bits |= numbers[k]
  }

  if (bits >> 32) == 0 and @high.is_empty() { return }

  hint.cold_path()
  @high.grow_to(@low.size, [u32(0); columns])
  @high[at] = arrays.map(numbers, number => u32(number >> 32))
}
