// Leaves out a cart's candidates that only repeat an earlier one. Offers that differ in those cost
// the same, so no floor could tell them apart, but the earlier one wins every such tie.

import ../pricing { Cart, Promotion, Rules }
import ./eligibility { Coverage }

pub fn without_twins(rules: Rules, cart: Cart, candidates: [Size]) -> List<Size> {
  candidates.filter(later => not candidates.any(earlier => {
    earlier < later and can_replace(rules, cart, candidates, earlier, later)
  }))
}

// Tests whether every offer with the later promotion could have the earlier one in its place, and
// leave the same on each line.
fn can_replace(rules: Rules, cart: Cart, candidates: [Size], earlier: Size, later: Size) -> Bool {
  twin = rules.promotions[later]
  if not are_alike(rules.promotions[earlier], twin) or rules.may_combine(later, earlier) {
    return false
  }

  candidates.all(other => {
    if other == later or not rules.may_combine(later, other) { return true }
    changes_order = earlier < other < later and share_a_line(cart, twin, rules.promotions[other])
    rules.may_combine(earlier, other) and not changes_order
  })
}

// Their conditions don't matter, since the cart meets those.
fn are_alike(a: Promotion, b: Promotion) -> Bool {
  a.discount == b.discount and a.line_tags == b.line_tags and a.max_discount == b.max_discount
}

fn share_a_line(cart: Cart, a: Promotion, b: Promotion) -> Bool {
  var coverage = Coverage {}
  coverage.set(0, a.line_tags)
  coverage.set(1, b.line_tags)
  cart.lines.any(line => coverage.has(0, line.tags) and coverage.has(1, line.tags))
}
