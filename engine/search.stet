// Finds the cheapest offer for each cart of a block.
//
// Slot 0 holds each cart's first candidate, which is a promotion that it qualifies for, slot 1
// holds its second, and so on. All lanes walk through the combinations of slots together, depth
// first, so that an offer costs just one discount more than the offer that it extends. A mask says
// which lanes may have the current one. The walk is in dictionary order, and a tie goes to the
// first.

import ../pricing { Cart, Rules }
import ./block { LineRow, make_room }
import ./discounts { DiscountRow }
import ./floor { Floor }
import ./lanes { Lane, Mask, Row, has_lane, mask, width, zeros }
import ./taxes { Taxes }

part proofs/search

// If a slot goes with fewer later ones than this, it's quicker to try them all.
const min_partners_to_prune = 4

// An offer on the way from the empty one to the current one.
type Level {
  left: List<Row> = [],      // What it leaves on each line.
  addable: List<Mask> = [],  // For each slot, the lanes that may add it to this offer.
  slot: Size = 0,            // The slot that's being added, or the next to try.
}

// The cheapest offer so far.
pub data Best {
  total: Row = zeros,
  left: List<Row> = [],   // What it leaves on each line.
  taken: List<Row> = [],  // What each slot takes off, or 0 if it's not in the offer.
}

pub type Search {
  slots: List<DiscountRow> = [],
  combinable: List<Mask> = [],  // For each slot and earlier slot, the lanes that may have both.
  levels: List<Level> = [Level {}],
  taken: List<Row> = [],  // As in Best, for the current offer.
  scratch: List<Row> = [],
  floor: Floor = Floor.new(),
  pub readonly best: Best = Best {},
}

pub fn Search.new() -> Search { Search {} }

// Starts on a block whose carts have at most this many candidates each.
pub inline fn Search.reset(edit self, slots: Size) {
  claim @is_ready() and @room() == slots and every k in 0..width { @is_unused(k) }

  @slots.clear()
  @slots.grow_to(slots, DiscountRow.new())
  @combinable.clear()
  @combinable.grow_to(slots * slots, 0)
  @levels[0].addable.clear()
  @levels[0].addable.grow_to(slots, 0)
  @taken.clear()
  @taken.grow_to(slots, zeros)
}

// Gives a lane its candidates, as positions in the rules.
pub inline fn Search.add_cart(edit self, k: Lane, rules: Rules, cart: Cart, candidates: [Size]) {
  proved require @is_unused(k)
  claim @keeps_rules(k, rules, candidates) and @is_ready() == (old self).is_ready()
  claim every other in 0..width { other == k or @has_lane_of(old self, other) }

  lane = Mask(1) << k
  for slot, promotion in candidates {
    invariant every at in 0..slot { candidates[at] < rules.promotions.size }
    invariant every at, allowed in @combinable {
      at < slot * @slots.size or not has_lane(allowed, k)
    }

    @slots[slot].set(k, rules.promotions[promotion], cart.lines)
    @levels[0].addable[slot] |= lane

    for earlier in 0..slot {
      is_combinable = rules.may_combine(promotion, candidates[earlier])
      @combinable[slot * @slots.size + earlier] |= lane * Mask(Int(is_combinable))
    }
  }
}

// Leaves each cart's cheapest offer in `best`. In a `settled` lane that's known to be all of its
// slots, which the walk comes to before it first turns back.
pub simd fn Search.run(edit self, lines: [LineRow], taxes: Taxes, settled: Mask) {
  proved require @is_ready()
  claim @is_best_sound() and @has_table_of(old self)

  @start(lines, taxes)

  var depth = 0, has_turned_back = false
  loop {
    invariant @is_on_course(depth) and @has_table_of(old self)

    slot = @levels[depth].slot
    if slot == @slots.size {
      if depth == 0 { return }
      depth -= 1
      has_turned_back = true
      @taken[@levels[depth].slot] = zeros
      @levels[depth].slot += 1
    } else if @levels[depth].addable[slot] == 0
        or (has_turned_back
          and ((@levels[depth].addable[slot] & ~settled) == 0
            or @prune(depth, slot, lines, taxes))) {
      @levels[depth].slot += 1
    } else {
      @add_slot(depth, slot, lines, taxes)
      depth += 1
    }
  }
}

// Makes the empty offer both the current one and the best.
inline fn Search.start(edit self, lines: [LineRow], taxes: Taxes) {
  proved require @is_ready()
  claim @is_on_course(0)

  make_room(edit @scratch, lines.size)
  make_room(edit @levels[0].left, lines.size)
  make_room(edit @best.left, lines.size)
  make_room(edit @best.taken, @slots.size)
  @best.taken[..@slots.size].fill(zeros)
  for at, line in lines {
    @levels[0].left[at] = line.listed
    @best.left[at] = line.listed
  }

  @levels[0].slot = 0
  @best.total = taxes.total(lines, @best.left[..lines.size])
}

// Stops extending the offer at `depth` in the lanes where no choice of the slots from this one on
// could beat the best. Returns whether that leaves no lane to add this slot.
inline fn Search.prune(edit self, depth: Size, slot: Size, lines: [LineRow], taxes: Taxes) -> Bool {
  proved require @is_on_course(depth)
  claim @is_on_course(depth) and @levels[depth].slot == (old @levels)[depth].slot

  addable = @levels[depth].addable[slot..@slots.size]
  var partners = 0
  for at in 1..addable.size {
    partners += Int((addable[0] & addable[at] & @combinable[(slot + at) * @slots.size + slot]) != 0)
  }

  if partners < min_partners_to_prune { return false }

  least = @least_from(depth, slot, lines, taxes)
  hopeful = mask(k => least[k] < @best.total[k])
  for edit chosen in @levels[depth].addable[slot..@slots.size] { chosen &= hopeful }
  @levels[depth].addable[slot] == 0
}

// Returns a floor under the cost of the offer at `depth`, with any of the slots from this one on.
inline fn Search.least_from(
  edit self,
  depth: Size,
  slot: Size,
  lines: [LineRow],
  taxes: Taxes,
) -> Row {
  @floor.reset(@levels[depth].left[..lines.size])
  for at, chosen in @levels[depth].addable[slot..@slots.size] {
    first_pair = (slot + at) * @slots.size + slot
    @floor.allow_for(@slots[slot + at], chosen, @combinable[first_pair..first_pair + at], lines)
  }

  @floor.total(lines, taxes)
}

// Adds a slot to the offer at `depth`, which makes the offer on the next level, and prices that.
inline fn Search.add_slot(edit self, depth: Size, slot: Size, lines: [LineRow], taxes: Taxes) {
  proved require @is_on_course(depth) and slot == @levels[depth].slot and slot < @slots.size
  claim @is_on_course(depth + 1)

  size = lines.size
  if @levels.size == depth + 1 { @levels.push(Level {}) }
  make_room(edit @levels[depth + 1].left, size)

  taken = @slots[slot].apply(
    lines,
    @levels[depth].left[..size],
    edit @levels[depth + 1].left[..size],
    edit @scratch[..size],
  )
  @taken[slot] = taken
  prove every j in 0..=depth { @levels[j].is_sound(@combinable, @slots.size, @taken) } by {
    prove (old @levels)[j].is_sound(@combinable, @slots.size, old @taken)
    earlier_slots_stay(@combinable, @slots.size, old @taken, @taken, slot, @levels[j].slot)
  }

  // A promotion that takes nothing off has no place in an offer.
  permitted = @levels[depth].addable[slot] & mask(k => taken[k] > 0.0)

  spec path = @levels[..depth + 1]
  @levels[depth + 1].slot = slot + 1
  @levels[depth + 1].addable.grow_to(@slots.size, 0)
  for later in slot + 1..@slots.size {
    invariant @levels.size > depth + 1
      and identical(@levels[..depth + 1], path)
      and @levels[depth + 1].slot == slot + 1
    invariant every at in slot + 1..later {
      @levels[depth + 1].addable.get(at) is some(chosen) and every k in 0..width {
        if has_lane(chosen, k) {
          has_lane(permitted, k) and fits_with(@combinable, @slots.size, @taken, k, at, slot + 1)
        }
      }
    }

    @levels[depth + 1].addable[later] =
      permitted & @levels[depth].addable[later] & @combinable[later * @slots.size + slot]
  }

  prove @levels[depth + 1].is_sound(@combinable, @slots.size, @taken)
  prove is_clear(@taken, slot + 1, @slots.size)
  prove @is_on_course(depth + 1)
  prove every k in 0..width {
    if has_lane(permitted, k) { all_fit(@combinable, @slots.size, @taken, k, @slots.size) }
  }

  left = @levels[depth + 1].left[..size]
  @best.consider(permitted, taxes.total(lines, left), left, @taken)
}

// Keeps an offer in the lanes that may have it, and where it's cheaper.
inline fn Best.consider(edit self, permitted: Mask, total: Row, left: [Row], taken: [Row]) {
  claim every k in 0..width {
    (every slot in 0..taken.size { is_taken(@taken, k, slot) == is_taken(old @taken, k, slot) })
      or (has_lane(permitted, k)
        and every slot in 0..taken.size { is_taken(@taken, k, slot) == is_taken(taken, k, slot) })
  }

  cheaper = permitted & mask(k => total[k] < @total[k])
  if cheaper == 0 { return }

  @total = lanes.choose(cheaper, total, @total)
  for at, amounts in left { @left[at] = lanes.choose(cheaper, amounts, @left[at]) }
  for slot, amounts in taken { @taken[slot] = lanes.choose(cheaper, amounts, @taken[slot]) }
}
