// Finds the promotions whose shape lets the shortcut choose among them without a search.
//
// - A deal covers one department, which is a set of tags that no other department shares. The deals
//   of a department are rivals that exclude each other, and each combines with all other deals.
// - A sale takes a percentage or an amount off the whole cart, after the deals. It combines with
//   every deal, and with some of the other sales.
// - A solo is like a sale, but combines with nothing.
//
// Any other promotion is irregular, and a cart that qualifies for one needs the search.

import ../pricing { Promotion }
import ./rows

// More than these would take the shortcut too long, so the rest are irregular.
pub const max_rivals = 8
pub const max_plans = 256

// A promotion's position has to fit in a word beside an amount, and not look like padding.
const max_promotions = (1 << (32 - rows.amount_bits)) - 1

pub data Department { tags: u64, deals: List<Size> }

// Promotions are given by their positions in the rules.
pub data Layout {
  departments: List<Department> = [],
  plans: List<List<Size>> = [[]],  // Every permitted combination of sales, in dictionary order.
  solos: List<Size> = [],
  irregular: List<Size> = [],
}

pub fn Layout.new(promotions: [Promotion], may_combine: fn(Size, Size) -> Bool) -> Layout {
  var layout = Layout {}, sales = List<Size>()
  for at, promotion in promotions {
    is_alone = combines_with_nothing(at, promotions.size, may_combine)
    if at >= max_promotions {
      layout.irregular.push(at)
    } else if promotion.line_tags is some(tags) {
      if is_alone or not layout.add_deal(at, tags, may_combine) { layout.irregular.push(at) }
    } else if promotion.discount is :percent_off(_) | :amount_off(_) {
      if is_alone { layout.solos.push(at) } else { sales.push(at) }
    } else {
      layout.irregular.push(at)
    }
  }

  for sale in sales {
    if not layout.add_sale(sale, may_combine) { layout.irregular.push(sale) }
  }

  layout.plans.sort()
  layout.irregular.sort()
  layout
}

pub fn combines_with_nothing(
  promotion: Size,
  count: Size,
  may_combine: fn(Size, Size) -> Bool,
) -> Bool {
  for other in 0..count {
    if other != promotion and may_combine(promotion, other) { return false }
  }

  true
}

// Returns false if the promotion doesn't fit with the deals so far.
fn Layout.add_deal(edit self, deal: Size, tags: u64, may_combine: fn(Size, Size) -> Bool) -> Bool {
  fits = @departments.all(department => if department.tags == tags {
    department.deals.size < max_rivals
      and not department.deals.any(other => may_combine(deal, other))
  } else {
    (department.tags & tags) == 0 and department.deals.all(other => may_combine(deal, other))
  })

  if not fits or tags == 0 { return false }
  if edit @departments.first_where(department => department.tags == tags) is some(department) {
    department.deals.push(deal)
  } else {
    @departments.push(Department { tags, deals: [deal] })
  }

  true
}

// Returns false if the promotion doesn't fit with the deals, or would make too many plans.
fn Layout.add_sale(edit self, sale: Size, may_combine: fn(Size, Size) -> Bool) -> Bool {
  for department in @departments {
    if not department.deals.all(deal => deal < sale and may_combine(sale, deal)) { return false }
  }

  open = @plans.filter(plan => plan.all(other => may_combine(sale, other)))
  if @plans.size + open.size > max_plans { return false }
  for plan in open { @plans.push(plan + [sale]) }
  true
}
