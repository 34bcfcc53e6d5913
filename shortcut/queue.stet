// Puts carts that are alike next to each other, since a block takes as long as its hardest cart.

import ../engine/eligibility { Conditions }
import ../pricing { Cart }
import ./pricer { Store }
import ./rows { max_lines }

// Returns the positions of the carts that the shortcut should try.
//
// Carts whose tags earn them nothing come first, since their blocks can skip some promotions. They
// go from short to long, and the rest from long to short, so that neighbors are about the same
// size.
pub fn arrange(store: Store, carts: [Cart]) -> List<Size> {
  var longest = 0
  for cart in carts { longest = max(longest, cart.lines.size) }
  last = 2 * min(longest, max_lines) + 1
  unsuited = u16(last + 1)

  var bins = carts.map(cart => {
    size = cart.lines.size
    has_perks = Int((cart.tags & store.perk_tags) != 0)
    if size > max_lines { unsuited } else { u16(size + has_perks * (last - 2 * size)) }
  })

  var met = List<Size>()
  if store.irregular is some(conditions) {
    for at, cart in carts {
      if meets_any(cart, conditions, edit met) { bins[at] = unsuited }
    }
  }

  if store.late_tags != 0 {
    for at, cart in carts {
      is_late = cart.lines.any(line => (line.tags & store.late_tags) != 0)
      if is_late and meets_any(cart, store.sales, edit met) { bins[at] = unsuited }
    }
  }

  var starts = List.filled(last + 3, 0)
  for bin in bins { starts[Int(bin) + 1] += 1 }
  for bin in 1..starts.size { starts[bin] += starts[bin - 1] }
  suited = starts[unsuited]

  var order = List<Size>.filled(carts.size, 0)
  for at, bin in bins {
    order[starts[bin]] = at
    starts[bin] += 1
  }

  order.truncate(suited)
  order
}

// `met` is scratch space.
inline fn meets_any(cart: Cart, conditions: Conditions, edit met: List<Size>) -> Bool {
  met.clear()
  conditions.find_met(cart, edit met)
  not met.is_empty()
}
