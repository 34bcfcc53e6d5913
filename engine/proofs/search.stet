// Why the search never puts two promotions in an offer unless they may combine.

part of search

// Whether a lane may have both a slot and an earlier one.
spec fn fits(combinable: [Mask], count: Int, k: Lane, later: Int, earlier: Int) -> Bool {
  combinable.get(later * count + earlier) is some(allowed) and has_lane(allowed, k)
}

pub spec fn is_taken(taken: [Row], k: Lane, slot: Int) -> Bool {
  taken.get(slot) is some(amounts) and amounts[k] > 0.0
}

// The slots before `end` that take something off a lane's cart may all combine.
spec fn all_fit(combinable: [Mask], count: Int, taken: [Row], k: Lane, end: Int) -> Bool {
  every later in 0..end {
    if is_taken(taken, k, later) { fits_with(combinable, count, taken, k, later, later) }
  }
}

spec fn fits_with(
  combinable: [Mask],
  count: Int,
  taken: [Row],
  k: Lane,
  slot: Int,
  end: Int,
) -> Bool {
  every earlier in 0..end {
    if is_taken(taken, k, earlier) { fits(combinable, count, k, slot, earlier) }
  }
}

// A lane may only add a slot to an offer that it may have, and that the slot fits with.
spec fn Level.is_sound(self, combinable: [Mask], count: Int, taken: [Row]) -> Bool {
  every later in @slot..count {
    every k in 0..width {
      if @addable.get(later) is some(chosen) and has_lane(chosen, k) {
        all_fit(combinable, count, taken, k, @slot)
          and fits_with(combinable, count, taken, k, later, @slot)
      }
    }
  }
}

pub spec fn Search.is_best_sound(self) -> Bool {
  every k in 0..width {
    all_fit(@combinable, @slots.size, @best.taken, k, @slots.size)
  }
}

spec fn Search.is_on_course(self, depth: Int) -> Bool {
  0 <= depth < @levels.size
    and @taken.size == @slots.size
    and @levels[depth].slot <= @slots.size
    and @is_best_sound()
    and (every j in 0..=depth { @levels[j].is_sound(@combinable, @slots.size, @taken) })
    and (every j in 0..=depth {
      every i in 0..j { @levels[i].slot < @levels[j].slot }
    })
    and (every j in 0..depth {
      @levels[j].slot < @slots.size and is_clear(@taken, @levels[j].slot + 1, @levels[j + 1].slot)
    })
    and is_clear(@taken, @levels[depth].slot, @slots.size)
}

spec fn is_clear(taken: [Row], from: Int, to: Int) -> Bool {
  every slot in from..to {
    every k in 0..width { not is_taken(taken, k, slot) }
  }
}

// Taking a slot changes nothing about the offer before it.
proof fn earlier_slots_stay(
  combinable: [Mask],
  count: Int,
  before: [Row],
  after: [Row],
  slot: Int,
  end: Int,
) {
  require end <= slot and before.size == after.size
  require every at in 0..before.size { at == slot or identical(before[at], after[at]) }
  claim every k in 0..width {
    all_fit(combinable, count, after, k, end) == all_fit(combinable, count, before, k, end)
      and every later in 0..count {
        fits_with(combinable, count, after, k, later, end)
          == fits_with(combinable, count, before, k, later, end)
      }
  }
}

// A lane's table only lets these candidates combine where both allow it.
pub spec fn Search.keeps_rules(self, k: Lane, rules: Rules, candidates: [Size]) -> Bool {
  candidates.size <= @slots.size and every later, second in candidates {
    every earlier in 0..later {
      if fits(@combinable, @slots.size, k, later, earlier) {
        rules.allow_together(second, candidates[earlier])
      }
    }
  }
}

pub spec fn Search.is_unused(self, k: Lane) -> Bool {
  every allowed in @combinable { not has_lane(allowed, k) }
}

// The candidates in a lane's best offer all allow each other.
pub spec fn Best.is_permitted(self, k: Lane, rules: Rules, candidates: [Size]) -> Bool {
  every later, second in candidates {
    every earlier in 0..later {
      if is_taken(@taken, k, later) and is_taken(@taken, k, earlier) {
        rules.allow_together(second, candidates[earlier])
      }
    }
  }
}

pub spec fn Search.room(self) -> Int { @slots.size }

pub spec fn Search.is_ready(self) -> Bool {
  @taken.size == @slots.size and is_clear(@taken, 0, @slots.size)
}

pub spec fn Search.has_table_of(self, other: Search) -> Bool {
  @combinable == other.combinable and @slots.size == other.slots.size
}

pub spec fn Search.has_lane_of(self, other: Search, k: Lane) -> Bool {
  @slots.size == other.slots.size
    and @combinable.size == other.combinable.size
    and every at, allowed in @combinable {
      has_lane(allowed, k) == has_lane(other.combinable[at], k)
    }
}
