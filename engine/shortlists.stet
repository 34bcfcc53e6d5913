// Settles the exclusions among a cart's candidates, where they make too many offers for the search.
//
// The floor may stack promotions that exclude each other. The search goes in the rules' order, so
// it would try every choice of the promotions before such a pair, and never find a floor high
// enough to skip one. So the candidates are first split on a promotion, into a shortlist without it
// and a shortlist without those that it excludes. Every permitted offer is on one of the two. Each
// is split again, until the search can take it or its floor shows that it can't win.

import ../pricing { Cart, Rules }
import ./block { LineRow }
import ./lanes { width }
import ./search { Search }
import ./taxes { Taxes }
import ./twins { without_twins }

// Some of a cart's candidates, in order, and a floor under the cost of any offer from them.
data Shortlist { promotions: List<Size>, least: F64 = 0.0 }

// Any offer that has the promotion is on `kept`, and any other is on `dropped`.
data Split { promotion: Size, kept: Shortlist, dropped: Shortlist }

data Offer { total: F64, promotions: List<Size> }

// The working memory for one cart. It's in every lane, and each lane has its own shortlist.
pub type Splitter {
  max_offers: Size,
  lines: List<LineRow> = [],
  taxes: Taxes = Taxes.new(),
  search: Search = Search.new(),
}

// Up to `max_offers`, the search is left to itself, since it's quick even if it skips none.
pub fn Splitter.new(max_offers: Size = 4096) -> Splitter { Splitter { max_offers } }

// Tests whether some promotions have exclusions among them, and may make too many offers.
pub fn Splitter.needs_split(self, rules: Rules, promotions: [Size]) -> Bool {
  if promotions.size < @max_offers.bit_width() { return false }

  // An offer has at most one from each group of promotions that all exclude each other.
  var groups = List<List<Size>>()
  for promotion in promotions {
    found = groups.find_where(group => not group.any(other => rules.may_combine(promotion, other)))
    if found is some(at) { groups[at].push(promotion) } else { groups.push([promotion]) }
  }

  var offers = 1.0
  for group in groups { offers *= F64(group.size + 1) }
  groups.size < promotions.size and offers > F64(@max_offers)
}

// Returns the promotions of the offer that the search would choose for the cart at a position.
pub fn Splitter.best_offer(
  edit self,
  rules: Rules,
  carts: [Cart],
  position: Size,
  candidates: [Size],
) -> List<Size> {
  block.load(edit @lines, carts, List<Size>.filled(width, position))
  @taxes.load(@lines, rules.tax_classes)

  useful = @without_idle(rules, without_twins(rules, carts[position], candidates))
  var best = Offer { total: F64.infinity(), promotions: [] }
  var waiting: List<Shortlist> = [Shortlist { promotions: useful }]
  while waiting.pop() is some(shortlist) {
    if not shortlist.may_beat(best, rules) { continue }
    if @needs_split(rules, shortlist.promotions) {
      waiting.append(best_halves(@splits_of(rules, shortlist.promotions), best, rules))
    } else {
      found = @search_in(rules, shortlist)
      if found.beats(best) { best = found }
    }
  }

  best.promotions
}

// Leaves out the promotions that take nothing off at list prices, and so are in no offer. A split
// on those would only make two shortlists with the same offers.
fn Splitter.without_idle(edit self, rules: Rules, candidates: [Size]) -> List<Size> {
  var useful = List<Size>()
  for group in candidates.chunks(width) {
    @load(rules, group.map(promotion => Shortlist { promotions: [promotion] }))
    @search.run(@lines, @taxes)
    for k, promotion in group {
      if @search.best.taken[0][k] > 0.0 { useful.push(promotion) }
    }
  }

  useful
}

// Returns a split on each promotion that excludes another.
fn Splitter.splits_of(edit self, rules: Rules, promotions: [Size]) -> List<Split> {
  var splits = List<Split>()
  for promotion in promotions {
    kept = promotions.filter(other => other == promotion or rules.may_combine(promotion, other))
    if kept.size == promotions.size { continue }
    splits.push(Split {
      promotion,
      kept: Shortlist { promotions: kept },
      dropped: Shortlist { promotions: promotions.filter(other => other != promotion) },
    })
  }

  for first in 0..splits.size by width / 2 {
    edit group = splits[first..min(first + width / 2, splits.size)]
    @load(rules, group.flat_map(split => [split.kept, split.dropped]))
    least = @search.least_total(@lines, @taxes)
    for at, edit split in group {
      split.kept.least = least[2 * at]
      split.dropped.least = least[2 * at + 1]
    }
  }

  splits
}

// Returns the halves of the split that raises the floor most, with the more hopeful one last. In a
// tie it keeps the most hopeful promotion, and then the earliest, to come to a good offer soon.
fn best_halves(splits: [Split], best: Offer, rules: Rules) -> List<Shortlist> {
  chosen = splits.min_by(split => (-min(split.kept.least, split.dropped.least), split.kept.least))
  Split { kept, dropped, .. } = chosen else panic("a shortlist is only split if it has exclusions")
  var halves: List<Shortlist> = if dropped.least < kept.least {
    [kept, dropped]
  } else {
    [dropped, kept]
  }

  // The other splits may have shown that no offer with their promotion can win.
  for split in splits {
    if split.kept.may_beat(best, rules) { continue }
    for edit half in halves {
      half.promotions.retain(promotion => promotion != split.promotion)
    }
  }

  halves
}

fn Splitter.search_in(edit self, rules: Rules, shortlist: Shortlist) -> Offer {
  @load(rules, [shortlist])
  @search.run(@lines, @taxes)

  var taken = List<Size>()
  for slot, promotion in shortlist.promotions {
    if @search.best.taken[slot][0] > 0.0 { taken.push(promotion) }
  }

  Offer { total: @search.best.total[0], promotions: taken }
}

simd fn Splitter.load(edit self, rules: Rules, shortlists: [Shortlist]) {
  require shortlists.size <= width
  claim @search.is_ready()

  var slots = 0
  for shortlist in shortlists { slots = max(slots, shortlist.promotions.size) }
  @search.reset(slots)
  for k, shortlist in shortlists {
    invariant @search.is_ready() and every later in k..width { @search.is_unused(later) }

    @search.add_cart(k, rules, shortlist.promotions)
  }
}

// Tests whether this offer is cheaper than another, or ties and is first in dictionary order.
fn Offer.beats(self, other: Offer) -> Bool {
  @total < other.total or (@total == other.total and @promotions < other.promotions)
}

fn Shortlist.may_beat(self, best: Offer, rules: Rules) -> Bool {
  if @least != best.total { return @least < best.total }

  // To win a tie, an offer has to start as the best does, and then take an earlier promotion. One
  // that just stops short of the best has already lost to it, in the search that found it.
  var shared = 0
  for promotion in @promotions {
    next = best.promotions.get(shared) else return false
    if promotion > next { return false }
    if promotion == next {
      shared += 1
    } else if best.promotions[..shared].all(earlier => rules.may_combine(promotion, earlier)) {
      return true
    }
  }

  false
}
