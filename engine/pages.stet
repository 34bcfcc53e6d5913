// Prices a page of carts, which is the share of a batch that one core takes at a time.

import ../pricing { Cart, Cents, InvalidCart, PricedLine, Rules, Saving, Totals }
import ./block { LineRow, make_room }
import ./lanes { Lane, Row, width }
import ./taxes { Taxes }

// This is enough carts to find eight that are alike, and few enough to stay in a core's cache.
pub const page_size = 2048

// A cart's totals, and where its lines and its offer are in its page.
pub data Entry {
  totals: Totals = Totals { subtotal: 0, discount: 0, tax: 0, total: 0 },
  lines_from: Size = 0,
  lines_to: Size = 0,
  savings_from: Size = 0,
  savings_to: Size = 0,
}

pub data Page { entries: List<Entry>, lines: List<PricedLine> = [], savings: List<Saving> = [] }

// `first` is the position of the page's first cart in its batch.
pub fn price_page(rules: Rules, carts: [Cart], first: Size) -> Page fails InvalidCart {
  var page = Page { entries: List.filled(carts.size, Entry {}) }
  for at, cart in carts {
    page.entries[at].totals.subtotal = rules.subtotal(cart) catch reason {
      fail InvalidCart { position: first + at, reason }
    }
  }

  page.lines.reserve(carts.sum(cart => cart.lines.size))

  // A block takes as long as its largest cart, so carts of a size go together.
  var order = List<Size>.filled_by(carts.size, at => at)
  order.sort_by_int(at => carts[at].lines.size)

  var pricer = BlockPricer {}
  for positions in order.chunks(width) { pricer.price(rules, carts, positions, edit page) }
  page
}

// The working memory for a block, which the next block reuses.
type BlockPricer {
  lines: List<LineRow> = [],
  taxes: Taxes = Taxes.new(),
  line_paid: List<Row> = [],
  line_tax: List<Row> = [],
}

simd fn BlockPricer.price(
  edit self,
  rules: Rules,
  carts: [Cart],
  positions: [Size],
  edit page: Page,
) {
  require positions.size <= width

  block.load(edit @lines, carts, positions)
  @taxes.load(@lines, rules.tax_classes)

  size = @lines.size
  make_room(edit @line_paid, size)
  make_room(edit @line_tax, size)
  for at, line in @lines { @line_paid[at] = line.listed }
  totals = @taxes.total(@lines, @line_paid[..size])
  @taxes.charge(@lines, edit @line_paid[..size], edit @line_tax[..size])

  for k, at in positions {
    edit entry = page.entries[at]
    entry.totals.total = cents(totals[k])
    entry.lines_from = page.lines.size
    entry.lines_to = page.lines.size + carts[at].lines.size
    @write_lines(k, carts[at], edit entry.totals, edit page.lines)
  }
}

// Copies out one cart's lines, and adds up their tax.
inline fn BlockPricer.write_lines(
  self,
  k: Lane,
  cart: Cart,
  edit totals: Totals,
  edit out: List<PricedLine>,
) {
  var paid = 0
  for at, line in cart.lines {
    priced = PricedLine {
      quantity: line.quantity,
      discount: 0,
      tax: cents(@line_tax[at][k]),
      paid: cents(@line_paid[at][k]),
    }

    paid += priced.paid
    totals.tax += priced.tax
    out.push(priced)
  }

  if paid != totals.total { panic("a cart's lines don't add up to its total") }
}

inline fn cents(amount: F64) -> Cents {
  amount.to_int(0, 1 << 50) else panic("an amount is below zero or too large")
}
