// Finds a floor under what any extension of an offer could leave on each line, so that the search
// can skip the ones that can't win.
//
// It isn't safe to assume that more promotions cost less. One that takes off a cent can move
// another one's leftover cents to lines with less tax. So the floor rounds every share up instead.
// That can take a cent too much off every line for each promotion, though only some lines can
// really get a leftover cent. So there's also a floor under the lines' sum, which puts those cents
// back.
//
// A mix and match that follows another promotion puts back far more than cents. That's known to be
// on its own lines, so it's held there, and promotions on other lines can't be supposed to take it.

import ./block { LineRow }
import ./candidates { Cut }
import ./discounts { DiscountRow }
import ./lanes { Mask, Row, row, width, zeros }
import ./taxes { Taxes }

// A bit for each of some slots, in each lane. Past 64 the bits are shared, which can only make two
// slots seem to combine, and so lower the floor.
type Slots = [u64; width]

// Promotions that come one after another on a line and all exclude each other are its rivals, even
// if others come between them in the rules. An offer has at most one of them, so each starts from
// the same base, and the floor keeps the lowest result.
pub type Floor {
  pub readonly left: List<Row> = [],
  pub readonly sum: Row = zeros,
  start: List<Row> = [],  // No extension leaves more than this on a line.
  base: List<Row> = [],   // The floor before each line's current rivals.
  rivals: List<Slots> = [],
  scratch: List<Row> = [],

  // The lines in `holders` have at least this much between them, above `left`.
  held: Row = zeros,
  holders: List<Mask> = [],  // For each line. It's empty until there's a mix and match.
}

pub fn Floor.new() -> Floor { Floor {} }

// Starts from what an offer leaves on each line.
pub inline fn Floor.reset(edit self, left: [Row]) {
  @left.clear()
  @left.extend(left)
  @sum = lanes.sum(left)
  @start.clear()
  @start.extend(left)
  @base.clear()
  @base.extend(left)
  @rivals.clear()
  @rivals.grow_to(left.size, [0; width])
  block.make_room(edit @scratch, left.size)
  @held = zeros
  @holders.clear()
}

// Allows for a promotion whose cut is known, since nothing can come before it on its lines. These
// come before any slot. `sum` is the floor's, from before this one and any others that it excludes.
pub simd fn Floor.allow_for_cut(edit self, cut: Cut, addable: Mask, covered: [Size], sum: Row) {
  @sum = lanes.choose(addable, lanes.lesser(row(k => sum[k] - cut.amount), @sum), @sum)
  for at, line in covered {
    left = @left[line]
    least = lanes.choose(addable, lanes.lesser([cut.left[at]; width], left), left)
    @left[line] = least
    @base[line] = least
  }
}

// Counts on a known cut in the lanes whose offers all have it, so none leaves more than it does.
pub inline fn Floor.count_on(edit self, cut: Cut, sure: Mask, covered: [Size]) {
  for at, line in covered {
    @start[line] = lanes.choose(sure, [cut.left[at]; width], @start[line])
  }
}

// Allows for the next slot in the lanes that may add it. `combinable` has the lanes where it can go
// with each slot that was allowed for before it.
pub simd fn Floor.allow_for(
  edit self,
  discount: DiscountRow,
  addable: Mask,
  combinable: [Mask],
  lines: [LineRow],
) {
  require lines.size == @left.size

  if addable == 0 { return }

  var partners = [u64(0); width]
  for earlier, allowed in combinable { partners = add_slot(partners, earlier, allowed) }

  // Where it can go with one of a line's current rivals, it starts a new set of them.
  for at, line in lines {
    rivals = @rivals[at]
    covered = addable & lanes.mask(k => discount.covers(k, line))
    starts = covered & lanes.mask(k => (rivals[k] & partners[k]) != 0)
    @base[at] = lanes.choose(starts, @left[at], @base[at])

    var kept = [u64(0); width]
    for k in 0..width {
      kept[k] = if ((starts >> k) & 1) != 0 { 0 } else { rivals[k] }
    }

    @rivals[at] = add_slot(kept, combinable.size, covered)
  }

  if not @holders.is_empty() { @release(discount, addable, lines) }

  edit least = @scratch[..lines.size]
  unheld = discount.least_sum(lines, @left, @start, lanes.excess(@sum, @held), edit least)
  @sum = lanes.choose(addable, row(k => unheld[k] + @held[k]), @sum)

  mixed = addable & discount.mixed
  own_sum = if mixed == 0 {
    zeros
  } else {
    discount.least_sum(lines, @left, @left, zeros, edit least)
  }

  discount.least_left(lines, @base, @start, edit least)
  for at, edit left in @left {
    left = lanes.choose(addable, lanes.lesser(least[at], left), left)
  }

  if mixed != 0 { @hold(discount, mixed, own_sum, lines) }
}

// Holds what a mix and match puts back. `sum` is what it would leave if each line had been at its
// floor.
inline fn Floor.hold(edit self, discount: DiscountRow, mixed: Mask, sum: Row, lines: [LineRow]) {
  put_back = lanes.choose(mixed, lanes.excess(sum, lanes.sum(@left)), zeros)
  @held = row(k => @held[k] + put_back[k])
  @holders.grow_to(lines.size, 0)
  for at, line in lines {
    @holders[at] |= mixed & lanes.mask(k => discount.covers(k, line))
  }
}

// Gives up all that's held, in the lanes where a promotion covers any of its lines.
inline fn Floor.release(edit self, discount: DiscountRow, addable: Mask, lines: [LineRow]) {
  for at, line in lines {
    touched = addable & @holders[at] & lanes.mask(k => discount.covers(k, line))
    if touched == 0 { continue }
    @held = lanes.choose(touched, zeros, @held)
    for edit holder in @holders { holder &= ~touched }
  }
}

// Returns a floor under each cart's cost, with the tax on the cents that are put back.
pub inline fn Floor.total(self, lines: [LineRow], taxes: Taxes) -> Row {
  taxes.least_total(lines, @left, lanes.excess(@sum, lanes.sum(@left)))
}

inline fn add_slot(slots: Slots, slot: Size, chosen: Mask) -> Slots {
  bit = u64(1) << (slot % 64)
  var added = [u64(0); width]
  for k in 0..width {
    added[k] = if ((chosen >> k) & 1) != 0 { slots[k] | bit } else { slots[k] }
  }

  added
}
