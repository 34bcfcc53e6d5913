// Finds the promotions whose shape lets the shortcut choose among them without a search.
//
// - A deal covers one department, which is a set of tags that no other department shares. The deals
//   of a department are rivals that exclude each other, and each combines with all other deals.
// - A sale takes a percentage or an amount off the whole cart, after the deals. It combines with
//   every deal, and with some of the other sales.
// - A solo is like a sale, but combines with nothing.
//
// Any other promotion is irregular, and a cart that qualifies for one needs the search.
//
// A department is late if no sale can follow its deals, as when one is added to the end of the
// list. That doesn't make the sales irregular. A cart only needs the search if it qualifies for one
// of them and has a line in that department.

import ../engine/combinable { Combinable }
import ../pricing { Promotion }
import ./rows

part proofs/layout

// More than these would take the shortcut too long, so the rest are irregular.
pub const max_rivals = 8
pub const max_plans = 256

// A promotion's position has to fit in a word beside an amount, and not look like padding.
pub const max_promotions = (1 << (32 - rows.amount_bits)) - 1

pub data Department { tags: u64, deals: List<Size>, is_late: Bool = false }

// Promotions are given by their positions in the rules.
pub data Layout {
  departments: List<Department> = [],
  plans: List<List<Size>> = [[]],  // Every permitted combination of sales, in dictionary order.
  solos: List<Size> = [],
  irregular: List<Size> = [],
}

pub fn Layout.new(promotions: [Promotion], pairs: Combinable) -> Layout {
  claim result.is_sound(promotions.size, pairs)
  claim every at in 0..promotions.size { result.has(at) }

  var layout = Layout {}, sales = List<Size>()
  for at, promotion in promotions {
    invariant are_departments(layout.departments, pairs) and layout.plans == [[]]
    invariant every solo in layout.solos { is_solitary(solo, promotions.size, pairs) }
    invariant every j, sale in sales {
      sale < at and every i in 0..j { sales[i] < sale }
    }

    invariant every deal: Size { deal < at or not has_deal(layout.departments, deal) }
    invariant every earlier in 0..at { layout.has(earlier) or sales.has(earlier) }

    is_alone = combines_with_nothing(at, promotions.size, pairs)
    if at >= max_promotions {
      layout.irregular.push(at)
    } else if promotion.line_tags is some(tags) {
      if is_alone or not layout.add_deal(at, tags, pairs) { layout.irregular.push(at) }
    } else if promotion.discount is :percent_off(_) | :amount_off(_) {
      if is_alone { layout.solos.push(at) } else { sales.push(at) }
    } else {
      layout.irregular.push(at)
    }
  }

  layout.mark_late(sales, pairs)
  for done, sale in sales {
    // Each sale leaves the layout sound, whether it fits or not.
    invariant layout.is_sound(promotions.size, pairs)
    invariant every plan in layout.plans {
      every other in plan { sales[..done].has(other) }
    }

    invariant every at in 0..promotions.size { layout.has(at) or sales[done..].has(at) }

    if not layout.add_sale(sale, pairs) { layout.irregular.push(sale) }
  }

  spec unsorted = layout
  layout.plans.sort()
  prove every plan in layout.plans { is_plan(plan, layout.plans, layout.departments, pairs) } by {
    prove is_plan(plan, unsorted.plans, layout.departments, pairs)
  }

  layout.irregular.sort()
  layout
}

pub fn combines_with_nothing(promotion: Size, count: Size, pairs: Combinable) -> Bool {
  claim result == is_solitary(promotion, count, pairs)

  for other in 0..count {
    if other != promotion and pairs.get(promotion, other) { return false }
  }

  true
}

// Returns false if the promotion doesn't fit with the deals so far.
fn Layout.add_deal(edit self, deal: Size, tags: u64, pairs: Combinable) -> Bool {
  proved require are_departments(@departments, pairs)
  proved require every other: Size { other < deal or not has_deal(@departments, other) }
  claim are_departments(@departments, pairs)
  claim every at: Size {
    has_deal(@departments, at) == (has_deal(old @departments, at) or (result and at == deal))
  }

  fits = @departments.all(department => if department.tags == tags {
    department.deals.size < max_rivals and not department.deals.any(other => pairs.get(deal, other))
  } else {
    (department.tags & tags) == 0 and department.deals.all(other => pairs.get(deal, other))
  })

  if not fits or tags == 0 { return false }
  if edit @departments.first_where(department => department.tags == tags) is some(department) {
    department.deals.push(deal)
  } else {
    @departments.push(Department { tags, deals: [deal] })
  }

  true
}

fn Department.may_precede(self, sale: Size, pairs: Combinable) -> Bool {
  claim result == may_follow(sale, @deals, pairs)

  @deals.all(deal => deal < sale and pairs.get(sale, deal))
}

fn Layout.mark_late(edit self, sales: [Size], pairs: Combinable) {
  proved require are_departments(@departments, pairs)
  claim are_departments(@departments, pairs)
  claim every at: Size { has_deal(@departments, at) == has_deal(old @departments, at) }

  if sales.is_empty() { return }
  for edit department in @departments {
    department.is_late = not sales.any(sale => department.may_precede(sale, pairs))
  }
}

// Returns false if the promotion doesn't fit with the deals, or would make too many plans.
fn Layout.add_sale(edit self, sale: Size, pairs: Combinable) -> Bool {
  proved require are_plans(@plans, @departments, pairs) and are_all_plans(@plans, pairs)
  proved require every plan in @plans {
    every other in plan { other < sale }
  }

  claim are_plans(@plans, @departments, pairs) and are_all_plans(@plans, pairs)
  claim every plan in @plans {
    every other in plan { other == sale or (old @plans).has([other]) }
  }

  claim (old @plans).is_prefix_of(@plans) and (not result or @plans.has([sale]))

  for department in @departments {
    if not department.is_late and not department.may_precede(sale, pairs) { return false }
  }

  open = @plans.filter(plan => plan.all(other => pairs.get(sale, other)))
  if @plans.size + open.size > max_plans { return false }
  for done, plan in open {
    invariant @plans == old @plans + open[..done].map(each => each + [sale])

    @plans.push(plan + [sale])
  }

  prove open.has([]) and @plans.has([sale])
  prove every plan in old @plans {
    if may_follow(sale, plan, pairs) { open.has(plan) and @plans.has(plan + [sale]) }
  }

  prove every plan in old @plans { is_plan(plan, @plans, @departments, pairs) }
  prove every plan in open { is_plan(plan + [sale], @plans, @departments, pairs) } by {
    prove (old @plans).has(plan) and may_follow(sale, plan, pairs)
    prove is_plan(plan, @plans, @departments, pairs)
  }

  prove every plan in @plans {
    (old @plans).has(plan) or any start in open { plan == start + [sale] }
  }

  true
}
