// Prices a page of carts, which is the share of a batch that one core takes at a time.

import ../pricing { Cart, Cents, InvalidCart, PricedLine, Rules, Saving, Totals }
import ./block { LineRow, make_room }
import ./drafts { Draft, Page }
import ./lanes { Lane, Row, width }
import ./search { Search }
import ./taxes { Taxes }

// This is enough carts to find eight that are alike, and few enough to stay in the cache.
pub const page_size = 8192

// The promotions that each cart of a page qualifies for.
type Candidates { all: List<Size> = [], bounds: List<Size> = [0] }

inline fn Candidates.of(self, cart: Size) -> [Size] { @all[@bounds[cart]..@bounds[cart + 1]] }

// `first` is the position of the page's first cart in its batch.
pub fn price_page(rules: Rules, carts: [Cart], first: Size) -> Page fails InvalidCart {
  var subtotals = List.filled(carts.size, 0), candidates = Candidates {}
  for at, cart in carts {
    subtotals[at] = rules.subtotal(cart) catch reason {
      fail InvalidCart { position: first + at, reason }
    }

    rules.conditions.find_met(cart, edit candidates.all)
    candidates.bounds.push(candidates.all.size)
  }

  // A block takes as long as its hardest cart, so carts that are alike go together.
  var order = List<Size>.filled_by(carts.size, at => at)
  order.sort_by_int(at => carts[at].lines.size)
  order.sort_by_int(at => candidates.of(at).size)

  var draft = Draft.new(carts), pricer = BlockPricer {}
  for positions in order.chunks(width) {
    pricer.price(rules, carts, candidates, positions)
    for k, at in positions {
      pricer.write(k, carts[at], subtotals[at], candidates.of(at), at, edit draft)
    }
  }

  draft.finish()
}

// The working memory for a block, which the next block reuses.
type BlockPricer {
  lines: List<LineRow> = [],
  taxes: Taxes = Taxes.new(),
  search: Search = Search.new(),
  line_paid: List<Row> = [],
  line_tax: List<Row> = [],
  offer: List<Saving> = [],
}

simd fn BlockPricer.price(
  edit self,
  rules: Rules,
  carts: [Cart],
  candidates: Candidates,
  positions: [Size],
) {
  require positions.size <= width

  block.load(edit @lines, carts, positions)
  @taxes.load(@lines, rules.tax_classes)

  var slots = 0
  for at in positions { slots = max(slots, candidates.of(at).size) }
  @search.reset(slots)
  for k, at in positions { @search.add_cart(k, rules, candidates.of(at)) }
  @search.run(@lines, @taxes)

  size = @lines.size
  make_room(edit @line_paid, size)
  make_room(edit @line_tax, size)
  @line_paid[..size].copy_from(@search.best.left[..size])
  @taxes.charge(@lines, edit @line_paid[..size], edit @line_tax[..size])
}

// Copies a lane's receipt to its position in the page.
inline fn BlockPricer.write(
  edit self,
  k: Lane,
  cart: Cart,
  subtotal: Cents,
  candidates: [Size],
  position: Size,
  edit draft: Draft,
) {
  best = @search.best
  var totals = Totals { subtotal, discount: 0, tax: 0, total: cents(best.total[k]) }
  @offer.clear()
  for slot, promotion in candidates {
    amount = cents(best.taken[slot][k])
    if amount > 0 { @offer.push(Saving { promotion, amount }) }
    totals.discount += amount
  }

  var paid = 0, discount = 0
  for at, edit priced in draft.lines(position) {
    priced = PricedLine {
      quantity: cart.lines[at].quantity,
      discount: cents(@lines[at].listed[k] - best.left[at][k]),
      tax: cents(@line_tax[at][k]),
      paid: cents(@line_paid[at][k]),
    }

    paid += priced.paid
    discount += priced.discount
    totals.tax += priced.tax
  }

  // The totals were worked out before any cent was placed, so this is an independent check.
  if paid != totals.total or discount != totals.discount {
    panic("a cart's lines don't add up to its totals")
  }

  draft.set_totals(position, totals)
  draft.set_offer(position, @offer)
}

inline fn cents(amount: F64) -> Cents {
  amount.to_int(0, 1 << 50) else panic("an amount is below zero or too large")
}
