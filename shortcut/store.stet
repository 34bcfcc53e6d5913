// A store's rules in the form that the shortcut reads, and which carts it may try them on.

import ../engine/eligibility { Conditions }
import ../pricing { Cart, Promotion, TaxClass }
import ./block { Catalog }
import ./deals { DealTable }
import ./layout { Layout }
import ./plans { PlanTable }
import ./rows { max_lines }
import ./taxes { TaxTable }

pub data Store {
  catalog: Catalog,
  taxes: TaxTable,
  deals: DealTable,
  plans: PlanTable,
  irregular: Conditions?,
  sales: Conditions,
  late_tags: u64,  // The line tags of the departments that no sale can follow.
  perk_tags: u64,  // The cart tags that any deal or sale asks for.
}

pub fn Store.new(classes: [TaxClass], promotions: [Promotion], layout: Layout) -> Store {
  claim result.catalog.class_count <= classes.size

  var perk_tags: u64 = 0
  for at in layout.departments.flat_map(department => department.deals) + layout.plans.flatten() {
    perk_tags |= promotions[at].cart_tags
  }

  var late_tags: u64 = 0
  for department in layout.departments {
    if department.is_late { late_tags |= department.tags }
  }

  sales = layout.plans.filter(plan => plan.size == 1).map(plan => promotions[plan[0]])
  irregular = layout.irregular.map(at => promotions[at])
  Store {
    catalog: Catalog.new(layout.departments, classes.size),
    taxes: TaxTable.new(classes.first_items(block.max_classes)),
    deals: DealTable.new(layout.departments, promotions),
    plans: PlanTable.new(layout, promotions),
    irregular: if irregular.is_empty() { none } else { Conditions.new(irregular) },
    sales: Conditions.new(sales),
    late_tags,
    perk_tags,
  }
}

// Returns the positions of the carts that the shortcut may try, in order. A trial can still decline
// one, if its numbers don't fit in a lane or too many of its offers nearly tie.
pub fn Store.admit(self, carts: [Cart]) -> List<Size> {
  var admitted = List<Size>(), met = List<Size>()
  admitted.reserve_exact(carts.size)
  for at, cart in carts {
    is_turned_away = cart.lines.size > max_lines
      or @has_irregular_promotion(cart, edit met)
      or @has_sale_and_late_line(cart, edit met)
    if not is_turned_away { admitted.push(at) }
  }

  admitted
}

// In these, `met` is scratch space. layout.stet says what's irregular, and what's late.
inline fn Store.has_irregular_promotion(self, cart: Cart, edit met: List<Size>) -> Bool {
  @irregular is some(conditions) and meets_any(cart, conditions, edit met)
}

inline fn Store.has_sale_and_late_line(self, cart: Cart, edit met: List<Size>) -> Bool {
  @late_tags != 0
    and cart.lines.any(line => (line.tags & @late_tags) != 0)
    and meets_any(cart, @sales, edit met)
}

inline fn meets_any(cart: Cart, conditions: Conditions, edit met: List<Size>) -> Bool {
  met.clear()
  conditions.find_met(cart, edit met)
  not met.is_empty()
}
