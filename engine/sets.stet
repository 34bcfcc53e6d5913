// Makes the sets of a mix and match. They depend only on list prices, so a cart's are made once,
// and hold for every offer. Units are counted a line at a time, however many it has.

import ../pricing { Cents, Discount, Line, Quantity, cart_limit }

// Both kinds of mix and match in one form. A set has `paid` units, and then up to `reduced` more.
pub data Mix {
  paid: Int where it >= 0,
  reduced: Quantity,
  price: Cents? = none,  // If there's one, a set has to be full and list at more than this.
  max_sets: Quantity? = none,
}

// Returns none for a discount of any other kind.
pub inline fn Mix.of(discount: Discount) -> Mix? {
  match discount {
    :percent_off(_) | :amount_off(_) | :amount_off_each(_) | :buy_get(_) => none
    :mix_buy_get(deal) => Mix { paid: deal.buy, reduced: deal.get, max_sets: deal.max_sets }
    :mix_for_price(deal) => Mix {
      paid: 0,
      reduced: deal.units,
      price: deal.price,
      max_sets: deal.max_sets,
    }
  }
}

// A line that has units in sets, and how many of those are reduced.
pub data Member { line: Size, in_sets: Int, reduced: Int }

// It's a covered line, and has no more units in sets than were bought, or more reduced than in
// sets.
spec fn Member.is_within(self, lines: [Line], covered: [Size]) -> Bool {
  covered.has(@line)
    and lines.get(@line) is some(line)
    and 0 <= @reduced <= @in_sets
    and 0 < @in_sets <= line.quantity
}

// The members are in the cart's order.
pub data Sets { count: Int, members: List<Member> }

// `covered` has the positions of the covered lines, in order.
pub fn Mix.sets(self, lines: [Line], covered: [Size]) -> Sets {
  require covered.sum(at => lines[at].quantity) <= cart_limit
  claim if @max_sets is some(most) { result.count <= most }
  claim result.members.sum(member => member.in_sets) <= result.count * (@paid + @reduced)
  claim every member in result.members { member.is_within(lines, covered) }

  lineup = covered.sorted_by(at => -lines[at].unit_price)
  prove lineup.sum(at => lines[at].quantity) <= cart_limit
  possible = if @price is some(price) {
    @count_dearer_sets(lines, lineup, price)
  } else {
    units = covered.sum(at => lines[at].quantity)
    units / @size() + Int(units % @size() > @paid)
  }

  count = min(possible, @max_sets else possible)
  end = count * @size()
  var members = List<Member>(), ahead = 0
  for done, line in lineup {
    invariant ahead <= lineup[..done].sum(at => lines[at].quantity)
    invariant ahead == members.sum(member => member.in_sets) and 0 <= ahead <= end

    if ahead >= end { break }
    in_sets = min(lines[line].quantity, end - ahead)
    proof reduced_grows_slowly(self, ahead, ahead + in_sets)
    reduced = @reduced_among(ahead + in_sets) - @reduced_among(ahead)
    members.push(Member { line, in_sets, reduced })
    ahead += in_sets
  }

  members.sort_by_int(member => member.line)
  Sets { count, members }
}

// No cart comes near filling a set whose size doesn't fit in an Int, so those all act alike.
fn Mix.size(self) -> Quantity { @paid.saturating_add(@reduced) }

// Returns how many of the first units of the lineup would be reduced.
fn Mix.reduced_among(self, units: Int) -> Int {
  units / @size() * @reduced + max(units % @size() - @paid, 0)
}

proof fn reduced_grows_slowly(mix: Mix, fewer: Int, more: Int) {
  require 0 <= fewer <= more <= cart_limit
  claim 0 <= mix.reduced_among(more) - mix.reduced_among(fewer) <= more - fewer

  // The size may have been cut short, but then no set is full.
  if mix.size() > cart_limit { return }
}

// Counts the full sets that list at more than a price. None lists at more than the one before it.
fn Mix.count_dearer_sets(self, lines: [Line], lineup: [Size], price: Cents) -> Int {
  var count = 0, open_units = 0, open_cost = 0
  for at in lineup {
    Line { quantity, unit_price, .. } = lines[at]
    missing = @size() - open_units
    if quantity < missing {
      open_units += quantity
      open_cost += quantity * unit_price
      continue
    }

    if open_cost + missing * unit_price <= price { break }
    count += 1

    // The rest of the line may fill sets by itself, and then starts the next one.
    rest = quantity - missing
    if rest >= @size() and @size() * unit_price <= price { break }
    count += rest / @size()
    open_units = rest % @size()
    open_cost = open_units * unit_price
  }

  count
}
