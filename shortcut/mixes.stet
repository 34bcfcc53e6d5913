// Makes the sets of each department's mix and match, for a cart in each lane.
//
// A department's lines are a run of rows, in the cart's order. Runs are short, so this compares
// each pair of rows in a run, and doesn't sort them by price.

import ../engine/sets { Mix }
import ./block { no_department }
import ./rows { Row, Words, row, words, zero_words, zeros }
import ./sorting { Pair }

// The price of a set that counts whatever it lists at.
const no_price: F32 = -1.0

// A Mix in floats. These aren't cut down to `unreachable`, since a cart can have more units than
// that if they cost nothing. A float only rounds a number that's more than any cart has.
pub data Terms<T: Plain> {
  paid: T,
  size: T,
  needed: T,  // The fewest units that a set counts with.
  price: T,
  max_sets: T,
}

// These are for any other kind of deal.
pub const no_sets = Terms<F32> { paid: 0.0, size: 1.0, needed: 1.0, price: no_price, max_sets: 0.0 }

pub fn terms_of(mix: Mix) -> Terms<F32> {
  paid = F32(mix.paid)
  size = paid + F32(mix.reduced)
  Terms {
    paid,
    size,
    needed: if mix.price is none { paid + 1.0 } else { size },
    price: if mix.price is some(price) { F32(price) } else { no_price },
    max_sets: F32(mix.max_sets else Int.max_value()),
  }
}

// What a row's units in sets list at, and its reduced ones, and the price of all of its run's sets.
pub data Member { in_sets: Row = zeros, reduced: Row = zeros, cost_of_sets: Row = zeros }

// A row's place in its run's lineup.
type Rank {
  run: Words = zero_words,  // A row that has no mix and match is in a run by itself.
  quantity: Row = zeros,
  price: Row = zeros,
  ahead: Row = zeros,      // How many units come before this row's.
  set_start: Row = zeros,  // How many come before the set that its first unit is in.
}

// The working memory for a block's sets.
pub type Sets {
  pub readonly members: List<Member> = [],
  ranks: List<Rank> = [],
  sums: List<Row> = [],
}

pub fn Sets.new() -> Sets { Sets {} }

// Leaves a member for each of the sorted lines. `terms_for` looks up a line's department.
pub inline fn Sets.make(edit self, lines: [Pair], terms_for: fn(Pair) -> Terms<Row>) {
  rows.grow(edit @members, lines.size, Member {})
  rows.grow(edit @ranks, lines.size, Rank {})
  rows.grow(edit @sums, lines.size, zeros)
  edit ranks = @ranks[..lines.size]
  edit sums = @sums[..lines.size]
  for at, line in lines { ranks[at] = rank_of(line, at, terms_for(line).max_sets) }

  add_up_ahead(ranks, edit sums, (other, _) => other.quantity)
  for at, edit rank in ranks {
    ahead = sums[at]
    (_, rest) = divide(terms_for(lines[at]), ahead)
    rank.ahead = ahead
    rank.set_start = row(k => ahead[k] - rest[k])
  }

  add_up_ahead(ranks, edit sums, (other, own) => other.cost_from(own.set_start))

  // The count builds up along a run, and then its last row's is handed back to the others.
  var neighbor = sorting.last_words, count = zeros
  for at, rank in ranks {
    own = rank.count_sets(terms_for(lines[at]), sums[at])
    count = row(k => if rank.run[k] == neighbor[k] { count[k] + own[k] } else { own[k] })
    sums[at] = count
    neighbor = rank.run
  }

  for at, rank in reverse ranks {
    count = row(k => if rank.run[k] == neighbor[k] { count[k] } else { sums[at][k] })
    @members[at] = rank.member(terms_for(lines[at]), count)
    neighbor = rank.run
  }
}

inline fn rank_of(line: Pair, at: Size, max_sets: Row) -> Rank {
  department = block.department(line)
  quantity = block.quantity(line)
  alone = u32(no_department + at)
  Rank {
    run: words(k => if (department[k] != no_department) & (max_sets[k] > 0.0) {
      department[k]
    } else {
      alone
    }),
    quantity: row(k => F32(quantity[k])),
    price: block.unit_price(line),
  }
}

// For each row, adds up `part(other, own)` over the rows that are ahead of it in its run's lineup.
inline fn add_up_ahead(ranks: [Rank], edit sums: [Row], part: fn(Rank, Rank) -> Row) {
  require sums.size == ranks.size

  sums.fill(zeros)
  for distance in 1..ranks.size {
    var found: rows.Mask = 0
    for at in distance..ranks.size {
      earlier = ranks[at - distance]
      later = ranks[at]
      together = rows.mask(k => earlier.run[k] == later.run[k])
      if together == 0 { continue }
      found |= together

      from_earlier = part(earlier, later)
      from_later = part(later, earlier)
      later_sum = sums[at]
      earlier_sum = sums[at - distance]
      sums[at] = row(k => {
        is_behind = (earlier.run[k] == later.run[k]) & (earlier.price[k] >= later.price[k])
        if is_behind { later_sum[k] + from_earlier[k] } else { later_sum[k] }
      })

      sums[at - distance] = row(k => {
        is_behind = (earlier.run[k] == later.run[k]) & (earlier.price[k] < later.price[k])
        if is_behind { earlier_sum[k] + from_later[k] } else { earlier_sum[k] }
      })
    }

    if found == 0 { return }
  }
}

// Returns how many of this row's units are among the first `end` of the lineup.
inline fn Rank.units_before(self, end: Row) -> Row {
  rows.lesser(rows.greater(row(k => end[k] - @ahead[k]), zeros), @quantity)
}

// Returns what this row's units list at, apart from those among the first `start` of the lineup.
inline fn Rank.cost_from(self, start: Row) -> Row {
  skipped = @units_before(start)
  row(k => (@quantity[k] - skipped[k]) * @price[k])
}

// Counts the sets that get the last unit that they need from this row, and list at more than their
// price. The first may start on rows ahead, whose units in it list at `open_cost`.
inline fn Rank.count_sets(self, terms: Terms<Row>, open_cost: Row) -> Row {
  before = sets_among(terms, @ahead)
  after = sets_among(terms, row(k => @ahead[k] + @quantity[k]))
  row(k => {
    first_cost = open_cost[k] + (@set_start[k] + terms.size[k] - @ahead[k]) * @price[k]
    most: F32 = if first_cost > terms.price[k] { 1.0 } else { 0.0 }
    filled = after[k] - before[k]
    if (terms.size[k] * @price[k] > terms.price[k]) | (filled < most) { filled } else { most }
  })
}

inline fn Rank.member(self, terms: Terms<Row>, possible: Row) -> Member {
  count = rows.lesser(possible, terms.max_sets)
  in_sets = @units_before(row(k => count[k] * terms.size[k]))
  before = reduced_among(terms, @ahead)
  after = reduced_among(terms, row(k => @ahead[k] + in_sets[k]))
  set_price = rows.greater(terms.price, zeros)
  Member {
    in_sets: row(k => in_sets[k] * @price[k]),
    reduced: row(k => (after[k] - before[k]) * @price[k]),
    cost_of_sets: row(k => count[k] * set_price[k]),
  }
}

// Returns how many full sets some units make, and how many are left over.
inline fn divide(terms: Terms<Row>, units: Row) -> (Row, Row) {
  // A cart has too few units for this division to round up to a whole number.
  full = row(k => (units[k] / terms.size[k]).floor())
  (full, row(k => (-full[k]).mul_add(terms.size[k], units[k])))
}

inline fn sets_among(terms: Terms<Row>, units: Row) -> Row {
  (full, rest) = divide(terms, units)
  row(k => if rest[k] >= terms.needed[k] { full[k] + 1.0 } else { full[k] })
}

inline fn reduced_among(terms: Terms<Row>, units: Row) -> Row {
  (full, rest) = divide(terms, units)
  extra = rows.greater(row(k => rest[k] - terms.paid[k]), zeros)
  row(k => full[k].mul_add(terms.size[k] - terms.paid[k], extra[k]))
}
