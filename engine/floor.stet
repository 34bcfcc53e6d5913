// Finds a floor under what any extension of an offer could leave on each line, so that the search
// can skip the ones that can't win.
//
// It isn't safe to assume that more promotions cost less. One that takes off a cent can move
// another one's leftover cents to lines with less tax. So the floor rounds every share up instead.
// That can take a cent too much off every line for each promotion, though only some lines can
// really get a leftover cent. So there's also a floor under the lines' sum, which puts those cents
// back.

import ./block { LineRow }
import ./candidates { Cut }
import ./discounts { DiscountRow }
import ./lanes { Mask, Row, row, width, zeros }
import ./taxes { Taxes }

// A bit for each of some slots, in each lane. Past 64 the bits are shared, which can only make two
// slots seem to combine, and so lower the floor.
type Slots = [u64; width]

// Promotions that come one after another on a line and all exclude each other are its rivals, even
// if others come between them in the rules. An offer has at most one of them, so each starts from
// the same base, and the floor keeps the lowest result.
pub type Floor {
  pub readonly left: List<Row> = [],
  pub readonly sum: Row = zeros,
  start: List<Row> = [],  // No extension leaves more than this on a line.
  base: List<Row> = [],   // The floor before each line's current rivals.
  rivals: List<Slots> = [],
  scratch: List<Row> = [],
}

pub fn Floor.new() -> Floor { Floor {} }

// Starts from what an offer leaves on each line.
pub inline fn Floor.reset(edit self, left: [Row]) {
  @left.clear()
  @left.extend(left)
  @sum = lanes.sum(left)
  @start.clear()
  @start.extend(left)
  @base.clear()
  @base.extend(left)
  @rivals.clear()
  @rivals.grow_to(left.size, [0; width])
  block.make_room(edit @scratch, left.size)
}

// Allows for a promotion whose cut is known, since nothing can come before it on its lines. These
// come before any slot. `sum` is the floor's, from before this one and any others that it excludes.
pub simd fn Floor.allow_for_cut(edit self, cut: Cut, addable: Mask, covered: [Size], sum: Row) {
  @sum = lanes.choose(addable, lanes.lesser(row(k => sum[k] - cut.amount), @sum), @sum)
  for at, line in covered {
    left = @left[line]
    least = lanes.choose(addable, lanes.lesser([cut.left[at]; width], left), left)
    @left[line] = least
    @base[line] = least
  }
}

// Allows for the next slot in the lanes that may add it. `combinable` has the lanes where it can go
// with each slot that was allowed for before it.
pub simd fn Floor.allow_for(
  edit self,
  discount: DiscountRow,
  addable: Mask,
  combinable: [Mask],
  lines: [LineRow],
) {
  require lines.size == @left.size

  if addable == 0 { return }

  var partners = [u64(0); width]
  for earlier, allowed in combinable { partners = add_slot(partners, earlier, allowed) }

  // Where it can go with one of a line's current rivals, it starts a new set of them.
  for at, line in lines {
    rivals = @rivals[at]
    covered = addable & lanes.mask(k => discount.covers(k, line))
    starts = covered & lanes.mask(k => (rivals[k] & partners[k]) != 0)
    @base[at] = lanes.choose(starts, @left[at], @base[at])

    var kept = [u64(0); width]
    for k in 0..width {
      kept[k] = if ((starts >> k) & 1) != 0 { 0 } else { rivals[k] }
    }

    @rivals[at] = add_slot(kept, combinable.size, covered)
  }

  edit least = @scratch[..lines.size]
  @sum = lanes.choose(addable, discount.least_sum(lines, @left, @start, @sum, edit least), @sum)
  discount.least_left(lines, @base, @start, edit least)
  for at, edit left in @left {
    left = lanes.choose(addable, lanes.lesser(least[at], left), left)
  }
}

// Returns a floor under each cart's cost, with the tax on the cents that are put back.
pub inline fn Floor.total(self, lines: [LineRow], taxes: Taxes) -> Row {
  taxes.least_total(lines, @left, lanes.excess(@sum, lanes.sum(@left)))
}

inline fn add_slot(slots: Slots, slot: Size, chosen: Mask) -> Slots {
  bit = u64(1) << (slot % 64)
  var added = [u64(0); width]
  for k in 0..width {
    added[k] = if ((chosen >> k) & 1) != 0 { slots[k] | bit } else { slots[k] }
  }

  added
}
