// Up to eight carts side by side, with a cart in each lane and a row for each line.

import ../pricing { Cart }
import ./lanes { Row, width, zeros }

// The tax class of the padding below a cart's last line. Padding has no units and costs nothing.
pub const no_class = F64.infinity()

// The same line of each cart.
pub data LineRow { quantity: Row, listed: Row, tax_class: Row, tags: [u64; width] }

const padding = LineRow {
  quantity: zeros,
  listed: zeros,
  tax_class: [no_class; width],
  tags: [0; width],
}

// Replaces the rows with the lines of the carts at `positions`, which are within `cart_limit`.
pub simd fn load(edit rows: List<LineRow>, carts: [Cart], positions: [Size]) {
  require positions.size <= width

  var longest = 0
  for at in positions { longest = max(longest, carts[at].lines.size) }
  rows.clear()
  rows.grow_to(longest, padding)

  for k, at in positions {
    for index, line in carts[at].lines {
      edit to = rows[index]
      to.quantity[k] = F64(line.quantity)
      to.listed[k] = F64(line.quantity * line.unit_price)
      to.tax_class[k] = F64(line.tax_class)
      to.tags[k] = line.tags
    }
  }
}

// Makes sure that a list that's reused from block to block has at least this many rows.
pub inline fn make_room(edit rows: List<Row>, size: Int) {
  if rows.size < size { rows.grow_to(size, zeros) }
}
