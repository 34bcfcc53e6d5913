// Gives each department of a cart the deal that takes the most off it, for a cart in each lane.
//
// The lines are sorted, so that each department's are a run of rows. Sums build up along a run, and
// its last row has the totals. Deals apply at list prices, since no line gets two of them.

import ../engine/sets { Mix }
import ../pricing { Promotion, percent }
import ./block { Block, no_department }
import ./cart_tags { CartTags, TagColumn }
import ./columns { Column }
import ./layout { Department, max_rivals }
import ./mixes { Member, Sets, Terms, no_sets }
import ./rows {
  Fraction, Lane, Row, Words, amount_bits, amount_mask, row, threshold, unreachable, width, words,
  zero_words, zeros,
}
import ./packed
import ./sorting { Pair }

const whole_rate = F32(100 * percent)

// One rival from each department, in the formula of engine/discounts.stet. A department that has
// none has a cap of 0.
type Rivals {
  label: Column<u32> = Column.filled(0),
  needed_tags: TagColumn = TagColumn.new(),
  min_spend: Column<F32> = Column.filled(0.0),
  min_units: Column<F32> = Column.filled(0.0),
  rate: Column<F32> = Column.filled(whole_rate),
  cap: Column<F32> = Column.filled(0.0),
  unit_cap: Column<F32> = Column.filled(F32(unreachable)),
  buy: Column<F32> = Column.filled(0.0),
  free: Column<F32> = Column.filled(1.0),

  terms: Terms<Column<F32>> = Terms {
    paid: Column.filled(no_sets.paid),
    size: Column.filled(no_sets.size),
    needed: Column.filled(no_sets.needed),
    price: Column.filled(no_sets.price),
    max_sets: Column.filled(no_sets.max_sets),
  },
  has_mixes: Bool = false,

  // The cart tags that all of them need.
  shared_tags: u64 = ~u64(0),
}

fn Rivals.set(edit self, department: Int, position: Size, deal: Promotion) {
  @label.set(department, packed.label(position))
  @needed_tags.set(department, CartTags.of(deal.cart_tags))
  @shared_tags &= deal.cart_tags
  @min_spend.set(department, threshold(deal.min_spend))
  @min_units.set(department, F32(deal.min_units))

  cap = deal.max_discount else unreachable
  @cap.set(department, threshold(cap))
  match deal.discount {
    :percent_off(rate) => @rate.set(department, F32(rate))
    :amount_off(amount) => @cap.set(department, threshold(min(cap, amount)))
    :amount_off_each(amount) => @unit_cap.set(department, threshold(amount))
    :buy_get(multi_buy) => {
      @buy.set(department, threshold(multi_buy.buy))
      @free.set(department, threshold(multi_buy.free))
    }

    :mix_buy_get(mix) => @rate.set(department, F32(mix.rate))
    :mix_for_price(_) => {}
  }

  if Mix.of(deal.discount) is some(mix) { @set_terms(department, mixes.terms_of(mix)) }
}

fn Rivals.set_terms(edit self, department: Int, terms: Terms<F32>) {
  @has_mixes = true
  @unit_cap.set(department, 0.0)  // All of its weight comes from its sets.
  @terms.paid.set(department, terms.paid)
  @terms.size.set(department, terms.size)
  @terms.needed.set(department, terms.needed)
  @terms.price.set(department, terms.price)
  @terms.max_sets.set(department, terms.max_sets)
}

inline fn Rivals.terms_for(self, line: Pair) -> Terms<Row> {
  department = block.department(line)
  Terms {
    paid: @terms.paid.get(department),
    size: @terms.size.get(department),
    needed: @terms.needed.get(department),
    price: @terms.price.get(department),
    max_sets: @terms.max_sets.get(department),
  }
}

simd fn Rivals.make_sets(self, lines: [Pair], edit made: Sets) {
  made.make(lines, line => @terms_for(line))
}

inline fn Rivals.weight(self, department: Words, quantity: Row, price: Row) -> Row {
  buy = @buy.get(department)
  free = @free.get(department)

  // A quantity is too small for this division to round up to a whole number.
  groups = row(k => (quantity[k] / (buy[k] + free[k])).floor())
  extra = row(k => (-groups[k]).mul_add(buy[k] + free[k], quantity[k] - buy[k]))
  free_units = row(k => groups[k].mul_add(free[k], if extra[k] > 0.0 { extra[k] } else { 0.0 }))
  each_unit = rows.lesser(price, @unit_cap.get(department))
  row(k => free_units[k] * each_unit[k])
}

pub type DealTable { rivals: List<Rivals> }

pub fn DealTable.new(departments: [Department], promotions: [Promotion]) -> DealTable {
  var rivals = List<Rivals>()
  for department in departments {
    rivals.grow_to(department.deals.size, Rivals {})
    for rival, deal in department.deals {
      rivals[rival].set(department.tags.trailing_zeros(), deal, promotions[deal])
    }
  }

  DealTable { rivals }
}

// What a rival would do to a row. Its amount is 0 except on the last row of a run.
pub data Bid { weight: Row = zeros, whole: Row = zeros, amount: Row = zeros }

// The rival that stands for going without a deal.
pub const no_deal = max_rivals

// A row's highest bid, the first rival that made it, and the next highest.
pub data Choice { rival: Words = [no_deal; width], amount: Row = zeros, runner_up: Row = zeros }

// A row's part in spreading its run's amount.
type Portion {
  share: Row = zeros,  // Rounded down.
  loss: Row = zeros,
  leftover: Row = zeros,    // The amount, less the shares from this row on.
  ahead: Row = zeros,       // How many rows of the run come before this one for a leftover cent.
  run: Words = zero_words,  // Rows have the same one if they compete for cents.
}

// The working memory for a block's deals. It leaves out the rows that are in no lane's departments.
pub type Deals {
  pub readonly choices: List<Choice> = [],
  pub readonly rival_count: Size = 0,
  bids: List<Bid> = [],
  portions: List<Portion> = [],
  sets: Sets = Sets.new(),
}

pub fn Deals.new() -> Deals { Deals {} }

pub inline fn Deals.bids_of(self, rival: Size) -> [Bid] { @bids.chunk(rival, @choices.size) }

// The block's lines have to be sorted.
pub simd fn Deals.choose(edit self, deals: DealTable, carts: Block) {
  var size: Int = carts.size
  while size > 0 {
    department = block.department(carts.lines[size - 1])
    if rows.mask(k => department[k] != no_department) != 0 { break }
    size -= 1
  }

  @choices.clear()
  rows.grow(edit @choices, size, Choice {})
  last_open = deals.rivals.find_last_where(rivals => {
    needed_tags = CartTags.of(rivals.shared_tags)
    rows.mask(k => carts.has_tags(k, needed_tags)) != 0
  })

  @rival_count = (last_open else -1) + 1
  rows.grow(edit @bids, size * @rival_count, Bid {})
  for rival, rivals in deals.rivals[..@rival_count] {
    // With a call for each case, rivals that have no mix and match pay nothing for it.
    edit bids = @bids.chunk(rival, size)
    if rivals.has_mixes {
      rivals.make_sets(carts.lines[..size], edit @sets)
      rivals.bid(u32(rival), carts, @sets.members, edit bids, edit @choices)
    } else {
      rivals.bid(u32(rival), carts, none, edit bids, edit @choices)
    }
  }
}

inline fn Rivals.bid(
  self,
  rival: u32,
  carts: Block,
  members: [Member]?,
  edit bids: [Bid],
  edit choices: [Choice],
) {
  require choices.size == bids.size

  lines = carts.lines[..bids.size]
  var previous = zero_words, spend = zeros, units = zeros, whole = zeros, basis = zeros
  for at, line in lines {
    department = block.department(line)
    next = if at + 1 < lines.size {
      block.department(lines[at + 1])
    } else {
      [no_department; width]
    }

    count = block.quantity(line)
    quantity = row(k => F32(count[k]))
    price = block.unit_price(line)
    var weight = @weight(department, quantity, price)
    if members is some(made) {
      basis = add_along(previous, department, basis, row(k => weight[k] + made[at].reduced[k]))
      weight = row(k => weight[k] + made[at].in_sets[k])
    }

    spend = add_along(previous, department, spend, row(k => quantity[k] * price[k]))
    units = add_along(previous, department, units, quantity)
    whole = add_along(previous, department, whole, weight)
    previous = department

    rate = Fraction.new(@rate.get(department), [whole_rate; width])
    uncapped = if members is some(made) {
      rounded = rate.rounded(basis)
      row(k => rounded[k] - made[at].cost_of_sets[k])
    } else {
      rate.rounded(whole)
    }

    capped = rows.lesser(uncapped, @cap.get(department))
    min_spend = @min_spend.get(department)
    min_units = @min_units.get(department)
    needed_tags = @needed_tags.get(department)
    amount = row(k => {
      qualifies = (spend[k] >= min_spend[k])
        & (units[k] >= min_units[k])
        & carts.has_tags(k, needed_tags.get(k))
      if qualifies & (department[k] != next[k]) { capped[k] } else { 0.0 }
    })

    bids[at] = Bid { weight, whole, amount }
    best = choices[at]
    choices[at] = Choice {
      rival: words(k => if amount[k] > best.amount[k] { rival } else { best.rival[k] }),
      amount: rows.greater(amount, best.amount),
      runner_up: rows.greater(best.runner_up, rows.lesser(amount, best.amount)),
    }
  }
}

// Adds to a sum that starts again with each run.
inline fn add_along(previous: Words, department: Words, sum: Row, more: Row) -> Row {
  row(k => if department[k] == previous[k] { more[k] + sum[k] } else { more[k] })
}

// Changes the deal of the run that ends on a row.
pub fn Deals.overrule(edit self, k: Lane, last_row: Size, rival: Size) {
  @choices[last_row].rival[k] = u32(rival)
}

// Works out what the chosen deals leave on each line, in the cart's order, and puts their savings
// in `saved`, which has a row for each choice. `keys` is scratch space for sorting.
pub simd fn Deals.apply(
  edit self,
  deals: DealTable,
  lines: [Pair],
  edit left: [Row],
  edit saved: [Words],
  edit keys: [Words],
) {
  require left.size == lines.size, saved.size == @choices.size, keys.size >= lines.size

  rows.grow(edit @portions, saved.size, Portion {})
  @round_down(deals, lines[..saved.size], edit saved)
  rank_losses(edit @portions[..saved.size])

  var previous = sorting.last_words, leftover = zeros
  for at, line in lines {
    quantity = block.quantity(line)
    price = block.unit_price(line)
    var cost = row(k => F32(quantity[k]) * price[k])
    if at < saved.size {
      portion = @portions[at]
      leftover =
        row(k => if portion.run[k] == previous[k] { leftover[k] } else { portion.leftover[k] })
      previous = portion.run
      cost = row(k => cost[k] - portion.share[k])
      cost = row(k => if portion.ahead[k] < leftover[k] { cost[k] - 1.0 } else { cost[k] })
    }

    position = block.position(line)
    cents = rows.to_words(cost)
    keys[at] = words(k => (position[k] << amount_bits) | cents[k])
  }

  sorting.sort(edit keys, lines.size)
  for at, edit amount in left { amount = row(k => F32(keys[at][k] & amount_mask)) }
}

// Goes back along each run from its totals, and gives each row its share, rounded down.
inline fn Deals.round_down(edit self, deals: DealTable, lines: [Pair], edit saved: [Words]) {
  var next = [u32(no_department); width], chosen = [u32(no_deal); width]
  var amount = zeros, whole = zeros, leftover = zeros
  for at, line in reverse lines {
    department = block.department(line)
    chosen = words(k => if department[k] == next[k] { chosen[k] } else { @choices[at].rival[k] })

    var own = Bid {}, label = zero_words
    for number, rivals in deals.rivals[..@rival_count] {
      rival = u32(number)
      bid = @bids[number * lines.size + at]
      labels = rivals.label.get(department)
      label = words(k => if chosen[k] == rival { labels[k] } else { label[k] })
      own = Bid {
        weight: row(k => if chosen[k] == rival { bid.weight[k] } else { own.weight[k] }),
        whole: row(k => if chosen[k] == rival { bid.whole[k] } else { own.whole[k] }),
        amount: row(k => if chosen[k] == rival { bid.amount[k] } else { own.amount[k] }),
      }
    }

    saved[at] = packed.saving(label, own.amount)
    amount = row(k => if department[k] == next[k] { amount[k] } else { own.amount[k] })
    whole = row(k => if department[k] == next[k] { whole[k] } else { own.whole[k] })
    (share, loss) = Fraction.of_whole(amount, whole).divide(own.weight)
    leftover = row(k => (if department[k] == next[k] { leftover[k] } else { amount[k] }) - share[k])

    // A deal that takes none or all of the weights leaves no cents to compete for.
    alone = u32(no_department + at)
    run = words(k => if (0.0 < amount[k]) & (amount[k] < whole[k]) { department[k] } else { alone })
    contested = row(k => if amount[k] < whole[k] { leftover[k] } else { 0.0 })
    @portions[at] = Portion { share, loss, leftover: contested, run }
    next = department
  }
}

// Compares each pair of rows in a run. Runs are short, so that's quicker than sorting.
inline fn rank_losses(edit portions: [Portion]) {
  for distance in 1..portions.size {
    var found: rows.Mask = 0
    for at in distance..portions.size {
      earlier = portions[at - distance]
      later = portions[at]
      found |= rows.mask(k => earlier.run[k] == later.run[k])
      behind = row(k => {
        if (earlier.run[k] == later.run[k]) & (earlier.loss[k] < later.loss[k]) {
          earlier.ahead[k] + 1.0
        } else {
          earlier.ahead[k]
        }
      })

      in_front = row(k => {
        if (earlier.run[k] == later.run[k]) & (earlier.loss[k] >= later.loss[k]) {
          later.ahead[k] + 1.0
        } else {
          later.ahead[k]
        }
      })

      portions[at - distance].ahead = behind
      portions[at].ahead = in_front
    }

    if found == 0 { return }
  }
}
