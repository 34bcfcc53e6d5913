// Takes a sheet of carts through the shortcut, sixteen at a time.
//
// A cart's first trial prices the offer that looks best. Where others come too close to rule out,
// each gets a retrial in a lane of a later block, and replaces the receipt if it wins.

import ../pricing { Cart }
import ./doubts { Doubt }
import ./margins { Margins }
import ./packed { Packed, Place }
import ./plans { Ranking }
import ./pricer { Pricer }
import ./queue
import ./rows { Lane, Mask, for_lanes_in, mask, width }
import ./store { Store }

// Beyond these a cart goes to the search, which can skip offers. That also bounds the memory that a
// sheet's losing receipts take up.
const max_variants_per_line = 8
const max_retrials_per_sheet = 8192

data Retrial {
  cart: Size,

  // The cart's doubts, and how to settle them.
  doubts_from: Size = 0,
  doubts_to: Size = 0,
  variant: Size = 0,

  plan: Size? = none,  // If none, it's the one that looks best after those deals.
}

pub type Trials {
  pub readonly receipts: Packed = Packed.new(),
  pub readonly places: List<Place?> = [],  // A cart that needs the search has none.

  pricer: Pricer = Pricer {},
  doubts: List<Doubt> = [],
  waiting: List<Retrial> = [],
  given_up: List<Size> = [],  // Carts that had a trial, but need too many more.
  retrial_count: Size = 0,

  // The cart in each lane of the block. The retrials have the first lanes.
  positions: List<Size> = [],
  retrials: List<Retrial> = [],
}

pub fn Trials.new() -> Trials { Trials {} }

// Writes the receipts of the carts that suit the shortcut, and returns the positions of the others,
// in order. Those include any that are invalid.
pub fn Trials.price(edit self, store: Store, carts: [Cart]) -> List<Size> {
  claim is_placed_well(@places, carts, store)
  claim result.is_sorted()
  claim every at, place in @places { result.has(at) == (place is none) }

  @retrial_count = 0
  @given_up.clear()
  @doubts.clear()
  @receipts.clear()
  @places.clear()
  @places.grow_to(carts.size, none)

  order = queue.arrange(carts, store.admit(carts), store.perk_tags)
  var done = 0
  while done < order.size or not @waiting.is_empty() {
    done += @fill_lanes(order[done..])
    @price_block(store, carts, order[done..])
  }

  for cart in @given_up { @places[cart] = none }

  var declined = List<Size>()
  for at, place in @places {
    invariant declined.is_sorted() and every cart in declined { cart < at }
    invariant every cart in 0..at { declined.has(cart) == (@places[cart] is none) }

    if place is none { declined.push(at) }
  }

  declined
}

// Only valid carts have places, and each has its own.
spec fn is_placed_well(places: [Place?], carts: [Cart], store: Store) -> Bool {
  packed.are_places_for(places, carts) and every at, cart in carts {
    places[at] is none or cart.is_valid(store.catalog.class_count)
  }
}

// Chooses the next block's trials, and returns how many of the new carts it took.
fn Trials.fill_lanes(edit self, untried: [Size]) -> Size {
  @positions.clear()
  @retrials.clear()
  while @retrials.size < width and @waiting.pop() is some(retrial) {
    @retrials.push(retrial)
    @positions.push(retrial.cart)
  }

  taken = untried.first_items(width - @retrials.size)
  @positions.extend(taken)
  taken.size
}

simd fn Trials.price_block(edit self, store: Store, carts: [Cart], upcoming: [Size]) {
  proved require is_placed_well(@places, carts, store)
  claim is_placed_well(@places, carts, store)

  var used = @pricer.carts.load_all(carts, @positions, store.catalog, upcoming)
  used &= @pricer.choose_deals(store)
  for k, retrial in @retrials {
    doubts.settle(
      @doubts[retrial.doubts_from..retrial.doubts_to],
      retrial.variant,
      k,
      edit @pricer.deals,
    )
  }

  var ranking = @pricer.rank_plans(store)
  for k, retrial in @retrials {
    if retrial.plan is some(plan) { ranking.plan[k] = u32(plan) }
  }

  @call_retrials(ranking, used)
  start = @receipts.next_place()
  sizes = @pricer.finish(store, ranking.plan, used, edit @receipts)
  for_lanes_in(used, k => {
    // A cart only gets a place from a lane that loaded it, which is how it's known to be valid.
    invariant is_placed_well(@places, carts, store)

    place = Place {
      ..start,
      subtotal: @pricer.carts.subtotals[k],
      line_count: @pricer.carts.line_counts[k],
      saving_count: u16(sizes[k]),
      lane: u8(k),
    }

    edit held = @places[@positions[k]]
    if held is not some(earlier) or @receipts.beats(place, earlier) { held = place }
  })
}

inline fn first_lanes(count: Size) -> Mask { Mask((1 << count) - 1) }

inline fn Trials.call_retrials(edit self, ranking: Ranking, used: Mask) {
  margins = Margins.new(@pricer.carts.line_counts, @pricer.survey, ranking)
  close_plans = mask(k => margins.may_plan_win(k, ranking.cost[k], ranking.runner_up[k]))
  for_lanes_in(close_plans & used, k => @retry_plans(k, ranking.cost[k], ranking.plan[k], margins))

  close_deals = doubts.suspects(@pricer.deals, @pricer.carts.lines, margins)
  for_lanes_in(close_deals & used & ~first_lanes(@retrials.size), k => @retry_deals(k, margins))
}

fn Trials.retry_plans(edit self, k: Lane, best_cost: F32, best_plan: Size, margins: Margins) {
  trial = @retrials.get(k) else Retrial { cart: @positions[k] }
  if trial.plan is not none { return }

  for plan in copy @pricer.plans.open {
    if plan != best_plan and margins.may_plan_win(k, best_cost, @pricer.plans.cost(plan, k)) {
      @call(Retrial { ..trial, plan })
    }
  }
}

fn Trials.retry_deals(edit self, k: Lane, margins: Margins) {
  cart = @positions[k]
  doubts_from = @doubts.size
  doubts.find(@pricer.deals, @pricer.carts.lines, margins, k, edit @doubts)

  // Without a slope, as when a sale makes the cart free, a larger deal may be no better at all.
  limit = max_variants_per_line * Int(@pricer.carts.line_counts[k])
  if margins.slope[k] > 0.0
      and doubts.count_variants(@doubts[doubts_from..], limit) is some(count) {
    for variant in 1..count {
      @call(Retrial { cart, doubts_from, doubts_to: @doubts.size, variant })
    }
  } else {
    @doubts.truncate(doubts_from)
    @given_up.push(cart)
  }
}

fn Trials.call(edit self, retrial: Retrial) {
  if @retrial_count < max_retrials_per_sheet {
    @retrial_count += 1
    @waiting.push(retrial)
  } else if @given_up.last() != retrial.cart {
    @given_up.push(retrial.cart)
  }
}
