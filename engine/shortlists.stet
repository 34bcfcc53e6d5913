// Finds the cheapest offer for one cart, where there are too many for a block's search.
//
// The cart's candidates are split on a promotion, into a shortlist that's sure to have it and one
// without it. Every permitted offer is on one of the two. Each is split again, until it's down to
// one offer or its floor shows that it can't win.
//
// A promotion is ready if it can't follow any other of the shortlist's on its lines, as with most
// deals. What it would take off is then known to the cent, so the floor loses nothing on it, and
// can tell it from a rival that's only a few cents smaller.

import ../pricing { Cart, Rules }
import ./block { LineRow }
import ./candidates { Candidate, Cut, Cutter }
import ./floor { Floor }
import ./lanes { Mask, Row, width }
import ./splits { Split, SplitRow, Tactic, splits_per_row }
import ./taxes { Taxes }
import ./twins { without_twins }
import ./work { Allowance, OutOfWork }

// Up to this many offers, a block's search is quick even if it skips none.
const max_offers = 4096

// With this many splits to try, it's little more work to price a likely offer too.
const min_splits_to_guess = 12

// Tests whether some promotions may make too many offers for a block's search.
pub fn needs_split(rules: Rules, promotions: [Size]) -> Bool {
  if promotions.size < max_offers.bit_width() { return false }

  // An offer has at most one from each group of promotions that all exclude each other.
  var groups = List<List<Size>>()
  for promotion in promotions {
    found = groups.find_where(group => not group.any(other => rules.may_combine(promotion, other)))
    if found is some(at) { groups[at].push(promotion) } else { groups.push([promotion]) }
  }

  var offers = 1.0
  for group in groups { offers *= F64(group.size + 1) }
  offers > F64(max_offers)
}

// Returns the promotions of a valid cart's cheapest offer, or none if that isn't settled within the
// limit on work. It starts afresh for each cart, so no other can make a difference.
pub fn best_offer(rules: Rules, cart: Cart, qualified: [Size]) -> List<Size>? {
  var splitter = Splitter.new(rules, cart, without_twins(rules, cart, qualified))
  var waiting: List<Shortlist> = [splitter.everything()]
  while waiting.pop() is some(shortlist) {
    if not shortlist.may_beat(splitter.best, rules) { continue }
    waiting.append(splitter.split(rules, shortlist) catch OutOfWork {} { return none })
  }

  splitter.best.promotions
}

data Offer { total: F64, promotions: List<Size> }

// Tests whether this offer is cheaper than another, or ties and is first in dictionary order.
fn Offer.beats(self, other: Offer) -> Bool {
  @total < other.total or (@total == other.total and @promotions < other.promotions)
}

// A candidate that hasn't been applied. If it's sure, those that it excludes have been removed.
data Entry { slot: Size, promotion: Size, is_sure: Bool = false }

inline fn Entry.combines_with(self, other: Entry, rules: Rules) -> Bool {
  rules.may_combine(@promotion, other.promotion)
}

// The offers that have all of the applied promotions, and can have any of the entries.
data Shortlist {
  applied: List<Size>,
  left: List<F64>,       // What those leave on each line.
  entries: List<Entry>,  // In the rules' order.
  least: F64,            // A floor under the cost of its offers.
}

fn Shortlist.has(self, promotion: Size) -> Bool {
  @entries.any(entry => entry.promotion == promotion)
}

// Makes an entry sure, unless another has already excluded it.
fn Shortlist.keep(edit self, promotion: Size, rules: Rules) {
  edit entry = @entries.first_where(entry => entry.promotion == promotion) else return
  entry.is_sure = true
  @entries.retain(
    other => other.promotion == promotion or rules.may_combine(promotion, other.promotion)
  )
}

fn Shortlist.drop(edit self, promotion: Size) {
  @entries.retain(entry => entry.promotion != promotion)
}

// Keeps or drops the promotion of each split that has a half which costs more than the best so far.
// Returns the splits that are still open, or none if that leaves no offer.
fn Shortlist.narrow(edit self, splits: [Split], best_total: F64, rules: Rules) -> List<Split>? {
  var open = List<Split>()
  for split in splits {
    @least = max(@least, min(split.kept, split.dropped))
    if split.dropped > best_total {
      if not @has(split.promotion) { return none }
      @keep(split.promotion, rules)
    } else if split.kept > best_total {
      @drop(split.promotion)
    } else {
      open.push(split)
    }
  }

  open.retain(split => @has(split.promotion))
  open
}

// Returns the two sides of a split, with the more hopeful one last.
fn Shortlist.halves(take self, split: Split, rules: Rules) -> List<Shortlist> {
  var kept = Shortlist { ..self, least: max(@least, split.kept) }
  var dropped = Shortlist { ..self, least: max(@least, split.dropped) }
  kept.keep(split.promotion, rules)
  dropped.drop(split.promotion)
  if split.dropped < split.kept { [kept, dropped] } else { [dropped, kept] }
}

fn Shortlist.may_beat(self, best: Offer, rules: Rules) -> Bool {
  if @least != best.total { return @least < best.total }

  // To win a tie, an offer has to start as the best does, and then take an earlier promotion. One
  // that just stops short of the best costs more, since the last promotion always saves something.
  var shared = 0
  for promotion in (@applied + @entries.map(entry => entry.promotion)).sorted() {
    next = best.promotions.get(shared) else return false
    if promotion > next { return false }
    if promotion == next {
      shared += 1
    } else if best.promotions[..shared].all(earlier => rules.may_combine(promotion, earlier)) {
      return true
    }
  }

  false
}

// An entry that's ready. Two of those that cover the same line always exclude each other.
data Bid { entry: Entry, first_line: Size, cut: Cut }

// A shortlist's entries, by whether they're ready.
data Turns { ready: List<Bid> = [], later: List<Entry> = [] }

// The working memory for one cart. It's in every lane, and each lane has half of a split.
type Splitter {
  lines: List<LineRow>,
  taxes: Taxes,
  candidates: List<Candidate>,
  tactic: Tactic,
  work: Allowance,
  best: Offer = Offer { total: F64.infinity(), promotions: [] },
  cutter: Cutter = Cutter.new(),
  floor: Floor = Floor.new(),
  left: List<Row> = [],         // The current shortlist's, in every lane.
  combinable: List<Mask> = [],  // For each of its later entries, and each one before that.
}

fn Splitter.new(rules: Rules, cart: Cart, promotions: [Size]) -> Splitter {
  var lines = List<LineRow>(), taxes = Taxes.new()
  block.load(edit lines, [cart], [0; width])
  taxes.load(lines, rules.tax_classes)
  found = promotions.map(at => Candidate.new(at, rules.promotions[at], cart.lines))
  tactic = Tactic.for_candidates(rules, promotions)
  Splitter { lines, taxes, candidates: found, tactic, work: Allowance.new(rules.max_work) }
}

fn Splitter.everything(self) -> Shortlist {
  Shortlist {
    applied: [],
    left: @lines.map(line => line.listed[0]),
    entries: List.filled_by(@candidates.size, slot => Entry {
      slot,
      promotion: @candidates[slot].promotion,
    }),
    least: 0.0,
  }
}

// Returns the parts of a shortlist that may still win, with the more hopeful one last.
fn Splitter.split(edit self, rules: Rules, take shortlist: Shortlist) -> List<Shortlist> {
  turns = @advance(rules, edit shortlist)
  if shortlist.entries.is_empty() {
    @consider(shortlist)
    return []
  }

  splits = @splits_of(rules, shortlist, turns)
  if splits.size >= min_splits_to_guess { @guess(rules, shortlist, splits) }

  open = shortlist.narrow(splits, @best.total, rules) else return []
  chosen = @tactic.best_of(open) else return [shortlist]
  shortlist.halves(chosen, rules)
}

// Applies each sure entry that's ready, and removes any that's ready but takes nothing off, or only
// repeats an earlier one. Returns the rest.
fn Splitter.advance(edit self, rules: Rules, edit shortlist: Shortlist) -> Turns {
  @work.pay_for_shortlist(@candidates.size, shortlist.entries.size, @lines.size)
  var entries = List<Entry>(), turns = Turns {}
  for entry in shortlist.entries {
    candidate = @candidates[entry.slot]
    may_follow = entries.any(earlier => {
      candidate.shares_a_line(@candidates[earlier.slot]) and entry.combines_with(earlier, rules)
    })

    if may_follow {
      turns.later.push(entry)
      entries.push(entry)
      continue
    }

    @work.pay_for_cut(candidate.covered.size, candidate.discount.member_count())
    cut = @cutter.cut(candidate, @lines, shortlist.left)
    if cut.amount == 0.0 { continue }
    if entry.is_sure {
      for at, line in candidate.covered { shortlist.left[line] = cut.left[at] }
      shortlist.applied.push(entry.promotion)
    } else if not turns.ready.any(bid => @can_replace(rules, shortlist, bid, entry, cut)) {
      turns.ready.push(Bid { entry, first_line: candidate.covered[0], cut })
      entries.push(entry)
    }
  }

  shortlist.entries = entries
  turns
}

// Tests whether every offer with a ready entry could have an earlier bid in its place, and leave
// the same on each line. Two different discounts often round to the same, and the earlier wins the
// tie.
inline fn Splitter.can_replace(
  self,
  rules: Rules,
  shortlist: Shortlist,
  bid: Bid,
  entry: Entry,
  cut: Cut,
) -> Bool {
  bid.cut == cut
    and @candidates[bid.entry.slot].covered == @candidates[entry.slot].covered
    and shortlist.entries.all(other => {
      other == entry
        or not entry.combines_with(other, rules)
        or bid.entry.combines_with(other, rules)
    })
}

// Prices a shortlist that's down to one offer, and keeps that if it's the best so far.
simd fn Splitter.consider(edit self, shortlist: Shortlist) {
  @work.pay_for_total(@lines.size, @taxes.class_count())
  @load(shortlist)
  offer = Offer { total: @taxes.total(@lines, @left)[0], promotions: shortlist.applied.sorted() }
  if offer.beats(@best) { @best = offer }
}

inline fn Splitter.load(edit self, shortlist: Shortlist) {
  @left.clear()
  for amount in shortlist.left { @left.push([amount; width]) }
}

// Prices the offer that takes the most hopeful promotions first, so that there's a total to beat.
fn Splitter.guess(edit self, rules: Rules, take shortlist: Shortlist, splits: [Split]) {
  for split in splits.sorted_by(split => (split.kept, -split.dropped)) {
    shortlist.keep(split.promotion, rules)
  }

  _ = @advance(rules, edit shortlist)
  @consider(shortlist)
}

// Returns a split on each entry that isn't sure.
fn Splitter.splits_of(
  edit self,
  rules: Rules,
  shortlist: Shortlist,
  take turns: Turns,
) -> List<Split> {
  @load(shortlist)
  turns.ready.sort_by_int(bid => bid.first_line)
  @combinable.clear()
  for at, entry in turns.later {
    for earlier in turns.later[..at] {
      @combinable.push(if entry.combines_with(earlier, rules) { 0xff } else { 0 })
    }
  }

  var splits = List<Split>(), addable = List.filled(@candidates.size, Mask(0))
  unsure = shortlist.entries.filter_map(entry => if entry.is_sure { none } else { entry.promotion })
  cut_lines = turns.ready.sum(bid => bid.cut.left.size)
  mixes = turns.later.count(entry => @candidates[entry.slot].discount.mixed != 0)
  members = turns.later.sum(entry => @candidates[entry.slot].discount.member_count())
  for promotions in unsure.chunks(splits_per_row) {
    @work.pay_for_floor(@lines.size, shortlist.entries.size, cut_lines, turns.later.size)
    @work.pay_for_mixes(@lines.size, turns.later.size, mixes, members)
    @work.pay_for_total(@lines.size, @taxes.class_count())

    row = SplitRow { promotions }
    for entry in shortlist.entries {
      addable[entry.slot] = row.lanes_open_to(entry.promotion, rules)
    }

    row.copy_splits(@floors_of(turns, addable, row), edit splits)
  }

  splits
}

// Returns the floor under each lane's offers. `addable` has the lanes that may have each slot.
simd fn Splitter.floors_of(edit self, turns: Turns, addable: [Mask], row: SplitRow) -> Row {
  @floor.reset(@left)

  // An offer has at most one of the bids on a line, and so at most one of those that start on it.
  for rivals in turns.ready.chunks_by(bid => bid.first_line) {
    sum = @floor.sum
    for bid in rivals {
      slot = bid.entry.slot
      @floor.allow_for_cut(bid.cut, addable[slot], @candidates[slot].covered, sum)
      if @tactic.lane_counting_on(bid.entry.promotion, row) is some(lane) {
        @floor.count_on(bid.cut, lane, @candidates[slot].covered)
      }
    }
  }

  for at, entry in turns.later {
    combinable = @combinable[at * (at - 1) / 2..][..at]
    @floor.allow_for(@candidates[entry.slot].discount, addable[entry.slot], combinable, @lines)
  }

  @floor.total(@lines, @taxes)
}
