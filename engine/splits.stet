// The ways that a shortlist could be split, and which of them to take.

import ../pricing { Rules }
import ./lanes { Lane, Mask, Row, width }

// The floors under a shortlist's offers that have a promotion, and under those that don't.
pub data Split { promotion: Size, kept: F64, dropped: F64 }

// Each split takes a pair of lanes, so that one pass works out the floors of several.
pub const splits_per_row = width / 2

inline fn keeping_lane(pair: Size) -> Lane { 2 * pair }
inline fn dropping_lane(pair: Size) -> Lane { 2 * pair + 1 }
inline fn only(k: Lane) -> Mask { Mask(1) << k }

// The promotion that each pair of lanes is split on.
pub data SplitRow { promotions: [Size] }

// Returns the lanes whose offers may have a promotion of the shortlist.
pub inline fn SplitRow.lanes_open_to(self, promotion: Size, rules: Rules) -> Mask {
  var found: Mask = 0
  for pair, other in @promotions {
    if other == promotion {
      found |= only(keeping_lane(pair))
    } else if rules.may_combine(other, promotion) {
      found |= only(keeping_lane(pair)) | only(dropping_lane(pair))
    } else {
      found |= only(dropping_lane(pair))
    }
  }

  found
}

// Appends the row's splits, given the floor in each lane.
pub inline fn SplitRow.copy_splits(self, floors: Row, edit splits: List<Split>) {
  for pair, promotion in @promotions {
    splits.push(Split {
      promotion,
      kept: floors[keeping_lane(pair)],
      dropped: floors[dropping_lane(pair)],
    })
  }
}

// How a cart's splits are measured and ranked. This is all that a fixed price changes.
//
// A deal before a fixed price saves nothing itself, but moves some of that price to the other
// lines, whose tax may be lower. The floor only sees that if it counts on a deal that a split
// keeps. Even then, keeping one raises it so little that most splits tie, so the one that costs
// most to drop goes first. Other carts have no need of either, and a change in the order of their
// splits could get some refused.
pub type Tactic = usual | fixed_price

pub fn Tactic.for_candidates(rules: Rules, promotions: [Size]) -> Tactic {
  has_fixed_price = promotions.any(at => rules.promotions[at].discount is :mix_for_price(_))
  if has_fixed_price { :fixed_price } else { :usual }
}

// Returns the lane whose floor should count on a promotion's known cut, if there's one.
pub inline fn Tactic.lane_counting_on(self, promotion: Size, row: SplitRow) -> Mask? {
  match self {
    :usual => none
    :fixed_price => only(keeping_lane(try row.promotions.find(promotion)))
  }
}

// The best split raises the floor most. In a tie it keeps the most hopeful promotion, and in the
// end the earliest, to come to a good offer soon.
pub fn Tactic.best_of(self, splits: [Split]) -> Split? {
  splits.min_by(split => (-min(split.kept, split.dropped), split.kept, @tie_break(split)))
}

inline fn Tactic.tie_break(self, split: Split) -> F64 {
  match self {
    :usual => 0.0
    :fixed_price => -split.dropped
  }
}
