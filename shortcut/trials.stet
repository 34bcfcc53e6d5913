// Takes a page's carts through the shortcut, sixteen at a time.

import ../engine/drafts { Draft }
import ../pricing { Cart }
import ./doubts
import ./margins { Margins }
import ./pricer { Pricer, Store }
import ./rows { Mask, mask, max_lines, width }

// Writes the receipts of the carts that suit the shortcut, and returns the positions of the others,
// in order. Those include any that are invalid.
pub fn price(store: Store, carts: [Cart], edit draft: Draft) -> List<Size> {
  var order = List<Size>(), declined = List<Size>(), irregular = List<Size>()
  for at, cart in carts {
    irregular.clear()
    store.irregular.find_met(cart, edit irregular)
    if irregular.is_empty() and cart.lines.size <= max_lines {
      order.push(at)
    } else {
      declined.push(at)
    }
  }

  // A block takes as long as its longest cart, so carts of the same size go together.
  order.sort_by_int(at => carts[at].lines.size)
  var pricer = Pricer {}
  for positions in order.chunks(width) {
    price_block(edit pricer, store, carts, positions, edit draft, edit declined)
  }

  declined.sort()
  declined
}

simd fn price_block(
  edit pricer: Pricer,
  store: Store,
  carts: [Cart],
  positions: [Size],
  edit draft: Draft,
  edit declined: List<Size>,
) {
  require 0 < positions.size <= width

  pricer.carts.reset(carts[positions[positions.size - 1]].lines.size)
  var used: Mask = 0
  for k, at in positions {
    if pricer.carts.load(k, carts[at], store.catalog) { used |= Mask(1) << k }
  }

  used &= pricer.choose_deals(store)
  ranking = pricer.rank_plans(store)
  margins = Margins.new(pricer.carts.line_counts, pricer.survey, ranking)
  var certain = used & ~mask(k => margins.may_plan_win(k, ranking.cost[k], ranking.runner_up[k]))
  doubts.for_doubts(pricer.deals, pricer.carts.lines, margins, used, (k, _) => {
    certain &= ~(Mask(1) << k)
  })

  pricer.finish(store, ranking.plan, used)
  first_row = draft.add_packed_offers(pricer.saved)
  for k, at in positions {
    if ((certain >> k) & 1) != 0 {
      pricer.write(k, at, first_row, edit draft)
    } else {
      declined.push(at)
    }
  }
}
