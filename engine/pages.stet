// Prices a page of carts, which is the share of a batch that one core takes at a time.

import ../pricing {
  Cart, CartError, Cents, InvalidCart, PricedLine, Receipt, Rules, Saving, Totals,
}
import ../shortcut/trials { Trials }
import ./block { LineRow, make_room }
import ./drafts { Draft, Page, Searched }
import ./lanes { Lane, Row, width }
import ./search { Search }
import ./taxes { Taxes }

// A sheet is enough carts to fill blocks with ones that are alike, and few enough to stay in the
// cache.
pub const sheet_size = 2048

// A page's size is a power of two. The largest have lists of several megabytes, which the system
// supplies far more quickly than the same memory in small pieces.
const min_page_bits = 10
const max_page_bits = 16

pub type PageBits = Int where min_page_bits <= it <= max_page_bits

// Makes at least 16 pages where it can, so that the cores finish at about the same time.
pub fn page_bits_for(batch_size: Size) -> PageBits {
  (batch_size / 32).bit_width().clamp(min_page_bits, max_page_bits)
}

// A cart that needs the search. Its candidates are the promotions that it qualifies for, which are
// a range in a list for the page.
data Task { cart: Size, subtotal: Cents, candidates_from: Size, candidates_to: Size }

inline fn Task.candidates(self, all: [Size]) -> [Size] { all[@candidates_from..@candidates_to] }

// `first` is the position of the page's first cart in its batch.
pub fn price_page(rules: Rules, carts: [Cart], first: Size) -> Page fails InvalidCart {
  var draft = Draft.new(carts), trials = Trials.new()
  for start in 0..carts.size by sheet_size {
    sheet = carts[start..].first_items(sheet_size)
    declined = trials.price(rules.shortcut, sheet)
    searched = price_by_search(rules, sheet, declined) catch invalid {
      fail InvalidCart { ..invalid, position: first + start + invalid.position }
    }

    draft.add_sheet(sheet, trials.receipts, trials.places, searched)
  }

  draft.finish()
}

// Prices one cart, without the work of laying out a page.
pub fn price_cart(rules: Rules, cart: Cart) -> Receipt fails CartError {
  carts = [cart]
  var trials = Trials.new()
  _ = trials.price(rules.shortcut, carts)
  if trials.places[0] is some(place) { return trials.receipts.receipt(place) }

  searched = price_by_search(rules, carts, [0]) catch invalid { fail invalid.reason }
  searched.page.receipt(0)
}

// Prices the carts at these positions, whatever their promotions are.
pub fn price_by_search(rules: Rules, carts: [Cart], positions: [Size]) -> Searched
    fails InvalidCart {
  var searched = Searched { page: Page.new(positions.size), carts: [] }
  if positions.is_empty() { return searched }

  var tasks = List<Task>(), candidates = List<Size>()
  for position in positions {
    subtotal = rules.subtotal(carts[position]) catch reason {
      fail InvalidCart { position, reason }
    }

    candidates_from = candidates.size
    rules.conditions.find_met(carts[position], edit candidates)
    tasks.push(Task { cart: position, subtotal, candidates_from, candidates_to: candidates.size })
  }

  // A block takes as long as its hardest cart, so carts that are alike go together.
  tasks.sort_by_int(task => carts[task.cart].lines.size)
  tasks.sort_by_int(task => task.candidates(candidates).size)

  var pricer = BlockPricer {}
  for group in tasks.chunks(width) {
    pricer.price(rules, carts, candidates, group)
    for k, task in group {
      pricer.write(
        k,
        carts[task.cart],
        task.subtotal,
        task.candidates(candidates),
        edit searched.page,
      )
      searched.carts.push((task.cart, searched.carts.size))
    }
  }

  searched.carts.sort_by_int(((cart, _)) => cart)
  searched
}

// The working memory for a block, which the next block reuses.
type BlockPricer {
  lines: List<LineRow> = [],
  taxes: Taxes = Taxes.new(),
  search: Search = Search.new(),
  line_paid: List<Row> = [],
  line_tax: List<Row> = [],
  offer: List<Saving> = [],
  priced: List<PricedLine> = [],
}

simd fn BlockPricer.price(
  edit self,
  rules: Rules,
  carts: [Cart],
  candidates: [Size],
  tasks: [Task],
) {
  require tasks.size <= width

  block.load(edit @lines, carts, tasks.map(task => task.cart))
  @taxes.load(@lines, rules.tax_classes)

  var slots = 0
  for task in tasks { slots = max(slots, task.candidates(candidates).size) }
  @search.reset(slots)
  for k, task in tasks { @search.add_cart(k, rules, task.candidates(candidates)) }
  @search.run(@lines, @taxes)

  size = @lines.size
  make_room(edit @line_paid, size)
  make_room(edit @line_tax, size)
  @line_paid[..size].copy_from(@search.best.left[..size])
  @taxes.charge(@lines, edit @line_paid[..size], edit @line_tax[..size])
}

// Copies a lane's receipt to its position in the page.
inline fn BlockPricer.write(
  edit self,
  k: Lane,
  cart: Cart,
  subtotal: Cents,
  candidates: [Size],
  edit page: Page,
) {
  best = @search.best
  var saved = 0
  @offer.clear()
  for slot, promotion in candidates {
    amount = cents(best.taken[slot][k])
    if amount > 0 { @offer.push(Saving { promotion, amount }) }
    saved += amount
  }

  var totals = Totals { subtotal, discount: 0, tax: 0, total: 0 }
  @priced.clear()
  for at, line in cart.lines {
    priced = PricedLine {
      quantity: line.quantity,
      discount: cents(@lines[at].listed[k] - best.left[at][k]),
      tax: cents(@line_tax[at][k]),
      paid: cents(@line_paid[at][k]),
    }

    totals.add(priced)
    @priced.push(priced)
  }

  // The search had these two before any cent was placed, so this is an independent check.
  if totals.total != cents(best.total[k]) or totals.discount != saved {
    panic("a cart's lines don't add up to its totals")
  }

  page.add(totals, @offer, @priced)
}

inline fn cents(amount: F64) -> Cents {
  amount.to_int(0, 1 << 50) else panic("an amount is below zero or too large")
}
