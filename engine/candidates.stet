// The promotions that one cart qualifies for, each with just the lines that it covers. A deal
// seldom covers more than a few, so this is far quicker than applying it to a whole block.

import ../pricing { Line, Promotion }
import ./block { LineRow, make_room }
import ./discounts { DiscountRow }
import ./lanes { Row, width }

pub type Candidate {
  pub readonly promotion: Size,        // Its position in the rules.
  pub readonly discount: DiscountRow,  // It's in every lane.
  pub readonly covered: List<Size>,
  on_covered: DiscountRow,  // The same, for a cart of just those lines.
  line_tags: u64?,
  covered_tags: u64,  // All the tags that its lines have.
}

pub fn Candidate.new(position: Size, promotion: Promotion, lines: [Line]) -> Candidate {
  discount = DiscountRow.in_every_lane(promotion, lines)
  covered = discount.covered_lines(0, lines)
  var covered_tags: u64 = 0
  for at in covered { covered_tags |= lines[at].tags }
  Candidate {
    promotion: position,
    discount,
    covered,
    on_covered: discount.for_only(covered),
    line_tags: promotion.line_tags,
    covered_tags,
  }
}

pub inline fn Candidate.shares_a_line(self, other: Candidate) -> Bool {
  other.line_tags is not some(tags) or (tags & @covered_tags) != 0
}

// What a candidate takes off, and what it leaves on each of the lines that it covers.
pub data Cut { amount: F64, left: List<F64> }

// The working memory for a cut.
pub type Cutter {
  lines: List<LineRow> = [],
  before: List<Row> = [],
  after: List<Row> = [],
  scratch: List<Row> = [],
}

pub fn Cutter.new() -> Cutter { Cutter {} }

// Applies a candidate to what's left on a cart's lines.
pub simd fn Cutter.cut(edit self, candidate: Candidate, lines: [LineRow], left: [F64]) -> Cut {
  @lines.clear()
  @before.clear()
  for at in candidate.covered {
    @lines.push(lines[at])
    @before.push([left[at]; width])
  }

  size = @lines.size
  make_room(edit @after, size)
  make_room(edit @scratch, size)
  amount = candidate.on_covered.apply(@lines, @before, edit @after[..size], edit @scratch[..size])
  Cut { amount: amount[0], left: @after[..size].map(amounts => amounts[0]) }
}
