// Prices a page of carts, which is the share of a batch that one core takes at a time.

import ../pricing { Cart, Cents, InvalidCart, PricedLine, Rules, Saving, Totals }
import ./block { LineRow, make_room }
import ./lanes { Lane, Row, width }
import ./search { Search }
import ./taxes { Taxes }

// This is enough carts to find eight that are alike, and few enough to stay in the cache.
pub const page_size = 8192

// A cart's totals, and where its lines and its offer are in its page.
pub data Entry {
  totals: Totals = Totals { subtotal: 0, discount: 0, tax: 0, total: 0 },
  lines_from: Size = 0,
  lines_to: Size = 0,
  savings_from: Size = 0,
  savings_to: Size = 0,
}

pub data Page { entries: List<Entry>, lines: List<PricedLine> = [], savings: List<Saving> = [] }

// The promotions that each cart of a page qualifies for.
type Candidates { all: List<Size> = [], bounds: List<Size> = [0] }

inline fn Candidates.of(self, cart: Size) -> [Size] { @all[@bounds[cart]..@bounds[cart + 1]] }

// `first` is the position of the page's first cart in its batch.
pub fn price_page(rules: Rules, carts: [Cart], first: Size) -> Page fails InvalidCart {
  var page = Page { entries: List.filled(carts.size, Entry {}) }, candidates = Candidates {}
  for at, cart in carts {
    page.entries[at].totals.subtotal = rules.subtotal(cart) catch reason {
      fail InvalidCart { position: first + at, reason }
    }

    rules.conditions.find_met(cart, edit candidates.all)
    candidates.bounds.push(candidates.all.size)
  }

  page.lines.reserve(carts.sum(cart => cart.lines.size))
  page.savings.reserve(candidates.all.size)

  // A block takes as long as its hardest cart, so carts that are alike go together.
  var order = List<Size>.filled_by(carts.size, at => at)
  order.sort_by_int(at => carts[at].lines.size)
  order.sort_by_int(at => candidates.of(at).size)

  var pricer = BlockPricer {}
  for positions in order.chunks(width) {
    pricer.price(rules, carts, candidates, positions)
    for k, at in positions { pricer.write(k, carts[at], candidates.of(at), at, edit page) }
  }

  page
}

// The working memory for a block, which the next block reuses.
type BlockPricer {
  lines: List<LineRow> = [],
  taxes: Taxes = Taxes.new(),
  search: Search = Search.new(),
  line_paid: List<Row> = [],
  line_tax: List<Row> = [],
}

simd fn BlockPricer.price(
  edit self,
  rules: Rules,
  carts: [Cart],
  candidates: Candidates,
  positions: [Size],
) {
  require positions.size <= width

  block.load(edit @lines, carts, positions)
  @taxes.load(@lines, rules.tax_classes)

  var slots = 0
  for at in positions { slots = max(slots, candidates.of(at).size) }
  @search.reset(slots)
  for k, at in positions { @search.add_cart(k, rules, candidates.of(at)) }
  @search.run(@lines, @taxes)

  size = @lines.size
  make_room(edit @line_paid, size)
  make_room(edit @line_tax, size)
  @line_paid[..size].copy_from(@search.best.left[..size])
  @taxes.charge(@lines, edit @line_paid[..size], edit @line_tax[..size])
}

// Copies a lane's receipt to its position in the page.
inline fn BlockPricer.write(
  self,
  k: Lane,
  cart: Cart,
  candidates: [Size],
  position: Size,
  edit page: Page,
) {
  best = @search.best
  edit entry = page.entries[position]
  entry.totals.total = cents(best.total[k])

  entry.savings_from = page.savings.size
  for slot, promotion in candidates {
    amount = cents(best.taken[slot][k])
    if amount > 0 { page.savings.push(Saving { promotion, amount }) }
    entry.totals.discount += amount
  }

  entry.savings_to = page.savings.size

  entry.lines_from = page.lines.size
  var paid = 0, discount = 0
  for at, line in cart.lines {
    priced = PricedLine {
      quantity: line.quantity,
      discount: cents(@lines[at].listed[k] - best.left[at][k]),
      tax: cents(@line_tax[at][k]),
      paid: cents(@line_paid[at][k]),
    }

    paid += priced.paid
    discount += priced.discount
    entry.totals.tax += priced.tax
    page.lines.push(priced)
  }

  entry.lines_to = page.lines.size

  // The totals were worked out before any cent was placed, so this is an independent check.
  if paid != entry.totals.total or discount != entry.totals.discount {
    panic("a cart's lines don't add up to its totals")
  }
}

inline fn cents(amount: F64) -> Cents {
  amount.to_int(0, 1 << 50) else panic("an amount is below zero or too large")
}
