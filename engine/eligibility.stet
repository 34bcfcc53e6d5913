// Finds the promotions that a cart qualifies for, testing eight of them at a time.

import masks
import ../pricing { Cart, Promotion }
import ./lanes { Lane, Row, mask, row, width, zeros }

// The lines that each lane's promotion covers, which are those where `tags & wanted` isn't `miss`.
// A miss of 1 with nothing wanted covers every line, so that case needs no test of its own.
pub data Coverage { wanted: [u64; width] = [0; width], miss: [u64; width] = [0; width] }

pub fn Coverage.set(edit self, k: Lane, line_tags: u64?) {
  @wanted[k] = line_tags else 0
  @miss[k] = if line_tags is none { 1 } else { 0 }
}

pub inline fn Coverage.has(self, k: Lane, tags: u64) -> Bool { (tags & @wanted[k]) != @miss[k] }

// The conditions of eight promotions. An unused lane covers no lines, so nothing qualifies for it.
type ConditionRow {
  coverage: Coverage = Coverage {},
  cart_tags: [u64; width] = [0; width],
  min_spend: Row = zeros,
  min_units: Row = [1.0; width],
}

pub type Conditions { rows: List<ConditionRow> }

pub fn Conditions.new(promotions: [Promotion]) -> Conditions {
  var rows = List.filled(promotions.size.ceil_div(width), ConditionRow {})
  for at, promotion in promotions {
    edit to = rows[at / width]
    k = at % width
    to.coverage.set(k, promotion.line_tags)
    to.cart_tags[k] = promotion.cart_tags
    to.min_spend[k] = F64(promotion.min_spend)
    to.min_units[k] = F64(max(promotion.min_units, 1))  // It has to cover some line.
  }

  Conditions { rows }
}

// Returns the positions of the promotions that a cart qualifies for, in order.
pub fn Conditions.met_by(self, cart: Cart) -> List<Size> {
  var found = List<Size>()
  @find_met(cart, edit found)
  found
}

// Appends those positions to a list, which a loop over carts can reuse.
pub simd fn Conditions.find_met(self, cart: Cart, edit found: List<Size>) {
  for at, conditions in @rows {
    var met = mask(k => (cart.tags & conditions.cart_tags[k]) == conditions.cart_tags[k])
    if met == 0 { continue }

    var spend = zeros, units = zeros
    for line in cart.lines {
      quantity = F64(line.quantity)
      cost = quantity * F64(line.unit_price)
      spend =
        row(k => if conditions.coverage.has(k, line.tags) { spend[k] + cost } else { spend[k] })
      units =
        row(k => if conditions.coverage.has(k, line.tags) { units[k] + quantity } else { units[k] })
    }

    met &= mask(k => (spend[k] >= conditions.min_spend[k]) & (units[k] >= conditions.min_units[k]))
    var left = u64(met)
    while left != 0 {
      found.push(at * width + masks.first_set_bit(left))
      left = masks.clear_first_set_bit(left)
    }
  }
}
