// Finds a floor under what any extension of an offer could leave on each line, so that the search
// can skip the ones that can't win.
//
// It isn't safe to assume that more promotions cost less. One that takes off a cent can move
// another one's leftover cents to lines with less tax. So the floor rounds every share up instead.

import ./block { LineRow }
import ./discounts { DiscountRow }
import ./lanes { Mask, Row }

// Promotions that come one after another and all exclude each other are rivals. An offer has at
// most one of them, so each starts from the same base, and the floor keeps the lowest result.
pub type Floor {
  pub readonly left: List<Row> = [],
  base: List<Row> = [],     // The floor before the current rivals.
  rivals: List<Mask> = [],  // For each slot so far, the lanes where it's one of those.
  scratch: List<Row> = [],
}

pub fn Floor.new() -> Floor { Floor {} }

// Starts from what an offer leaves on each line.
pub inline fn Floor.reset(edit self, left: [Row]) {
  @left.clear()
  @left.extend(left)
  @base.clear()
  @base.extend(left)
  @rivals.clear()
  block.make_room(edit @scratch, left.size)
}

// Allows for the next slot in the lanes that may add it. `combinable` has the lanes where it can go
// with each slot that was allowed for before it.
pub simd fn Floor.allow_for(
  edit self,
  discount: DiscountRow,
  addable: Mask,
  combinable: [Mask],
  lines: [LineRow],
) {
  require combinable.size == @rivals.size, lines.size == @left.size

  // Where it can go with one of the current rivals, it starts a new set of them.
  var starts: Mask = 0
  for earlier, rival in @rivals { starts |= addable & rival & combinable[earlier] }
  for edit rival in @rivals { rival &= ~starts }
  @rivals.push(addable)
  if addable == 0 { return }

  for at, left in @left { @base[at] = lanes.choose(starts, left, @base[at]) }
  edit least = @scratch[..lines.size]
  discount.least_left(lines, @base, edit least)
  for at, edit left in @left {
    left = lanes.choose(addable, lanes.lesser(least[at], left), left)
  }
}
