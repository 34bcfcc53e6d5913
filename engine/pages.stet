// Prices a page of carts, which is the share of a batch that one core takes at a time.

import ../pricing {
  Cart, CartError, Cents, InvalidCart, PricedLine, Receipt, Rules, Saving, Totals, adds_up,
}
import ../shortcut/layout { Layout }
import ../shortcut/pricer { Store }
import ../shortcut/trials { Trials }
import ./block { LineRow, make_room }
import ./drafts { Draft, Page, Searched }
import ./lanes { Lane, Row, width }
import ./search { Search }
import ./shortlists
import ./taxes { Taxes }

// A sheet is enough carts to fill blocks with ones that are alike, and few enough to stay in the
// cache.
pub const sheet_size = 2048

// A page's size is a power of two. The largest have lists of several megabytes, which the system
// supplies far more quickly than the same memory in small pieces.
const min_page_bits = 10
const max_page_bits = 16

pub type PageBits = Int where min_page_bits <= it <= max_page_bits

// Makes at least 16 pages where it can, so that the cores finish at about the same time.
pub fn page_bits_for(batch_size: Size) -> PageBits {
  (batch_size / 32).bit_width().clamp(min_page_bits, max_page_bits)
}

// A cart that needs the search. Its candidates are the promotions that it qualifies for, or just
// its best offer's if that was settled beforehand. They're a range in a list for the page.
data Task {
  cart: Size,
  subtotal: Cents,
  candidates_from: Size,
  candidates_to: Size,
  is_settled: Bool,
}

inline fn Task.candidates(self, all: [Size]) -> [Size] { all[@candidates_from..@candidates_to] }

spec fn Task.is_for(self, carts: [Cart]) -> Bool {
  carts.get(@cart) is some(cart) and @subtotal == cart.list_cost()
}

// `first` is the position of the page's first cart in its batch.
pub fn price_page(rules: Rules, carts: [Cart], first: Size) -> Page fails InvalidCart {
  claim if succeeds { result.carts == carts and rules.can_price_all(carts) }
  claim if fails invalid {
    rules.is_first_invalid(carts, invalid.position - first, invalid.reason)
  }

  var draft = Draft.new(carts), trials = Trials.new()
  for start in 0..carts.size by sheet_size {
    // Every cart before this sheet is valid, so the sheet's first invalid cart is the page's.
    invariant rules.can_price_all(carts.first_items(start))

    sheet = carts[start..].first_items(sheet_size)
    price_sheet(rules, sheet, edit trials, edit draft) catch invalid {
      fail InvalidCart { ..invalid, position: first + start + invalid.position }
    }
  }

  draft.finish()
}

fn price_sheet(rules: Rules, carts: [Cart], edit trials: Trials, edit draft: Draft)
    fails InvalidCart {
  claim if succeeds { draft.page.carts == old draft.page.carts + carts }
  claim if succeeds { rules.can_price_all(carts) }
  claim if fails invalid {
    rules.is_first_invalid(carts, invalid.position, invalid.reason)
  }

  declined = trials.price(rules.shortcut, carts)
  searched = price_by_search(rules, carts, declined)
  draft.add_sheet(carts, trials.receipts, trials.places, searched)
}

// Prices one cart, without the work of laying out a page.
pub fn price_cart(rules: Rules, cart: Cart) -> Receipt fails CartError {
  claim if succeeds { rules.can_price(cart) }
  claim if fails reason { rules.refuses(cart, reason) }
  claim if succeeds { adds_up(cart, result.totals, result.lines) }

  carts = [cart]
  var trials = Trials.new()
  _ = trials.price(rules.shortcut, carts)
  if trials.places[0] is some(place) { return trials.receipts.receipt(place) }

  searched = price_by_search(rules, carts, [0]) catch invalid { fail invalid.reason }
  (_, place) = searched.carts[0]
  searched.page.receipt(place)
}

// Prices the carts at these positions, whatever their promotions are.
pub fn price_by_search(rules: Rules, carts: [Cart], positions: [Size]) -> Searched
    fails InvalidCart {
  claim if succeeds { result.is_for(carts) }
  claim if succeeds {
    every at in positions { can_price_at(rules, carts, at) }
  }

  claim if fails invalid {
    carts.get(invalid.position) is some(cart) and rules.refuses(cart, invalid.reason)
  }

  claim if fails invalid {
    if positions.is_sorted() {
      every at in positions { at >= invalid.position or can_price_at(rules, carts, at) }
    }
  }

  var searched = Searched { page: Page.new(positions.size), carts: [] }
  if positions.is_empty() { return searched }

  var tasks = List<Task>(), candidates = List<Size>()
  for position in positions {
    invariant every task in tasks { task.is_for(carts) }

    subtotal = rules.subtotal(carts[position]) catch reason {
      fail InvalidCart { position, reason }
    }

    candidates_from = candidates.size
    rules.conditions.find_met(carts[position], edit candidates)
    is_settled = shortlists.needs_split(rules, candidates[candidates_from..])
    if is_settled {
      offer = settle_alone(rules, carts[position])
        else fail InvalidCart { position, reason: :too_hard }
      candidates.truncate(candidates_from)
      candidates.extend(offer)
    }

    tasks.push(Task {
      cart: position,
      subtotal,
      candidates_from,
      candidates_to: candidates.size,
      is_settled,
    })
  }

  // A block takes as long as its hardest cart, so carts that are alike go together.
  tasks.sort_by_int(task => carts[task.cart].lines.size)
  tasks.sort_by_int(task => task.candidates(candidates).size)

  var pricer = BlockPricer {}
  for group in tasks.chunks(width) {
    invariant searched.is_for(carts) and searched.carts.size == searched.page.carts.size

    pricer.price(rules, carts, candidates, group)
    for k, task in group {
      pricer.write(
        k,
        proof_only(rules),
        carts[task.cart],
        task.subtotal,
        task.candidates(candidates),
        edit searched.page,
      )
      searched.carts.push((task.cart, searched.carts.size))
    }
  }

  searched.carts.sort_by_int(((cart, _)) => cart)
  searched
}

// Returns the cheapest offer of a valid cart that has too many for a block, or none if it's too
// hard.
//
// This is the only place where a cart is found too hard. It starts afresh from the cart and the
// promotions that it qualifies for, so nothing else in its batch or its store can get it refused.
pub fn settle_alone(rules: Rules, cart: Cart) -> List<Size>? {
  var qualified = List<Size>()
  rules.conditions.find_met(cart, edit qualified)
  offer_by_shortcut(rules, cart, qualified) else shortlists.best_offer(rules, cart)
}

// Tries a cart by itself, as if the store had only these promotions. Other carts may have used up
// its sheet's retrials, and other promotions may have kept these out of the store's layout.
fn offer_by_shortcut(rules: Rules, cart: Cart, qualified: [Size]) -> List<Size>? {
  if qualified.size > layout.max_promotions { return none }

  promotions = qualified.map(at => rules.promotions[at])
  own_layout = Layout.new(promotions, rules.pairs.among(qualified))
  if not own_layout.irregular.is_empty() { return none }

  var trials = Trials.new()
  _ = trials.price(Store.new(rules.tax_classes, promotions, own_layout), [cart])
  place = try trials.places[0]
  trials.receipts.promotions(place).map(at => qualified[at])
}

spec fn can_price_at(rules: Rules, carts: [Cart], at: Int) -> Bool {
  carts.get(at) is some(cart) and rules.can_price(cart)
}

// The working memory for a block, which the next block reuses.
type BlockPricer {
  lines: List<LineRow> = [],
  taxes: Taxes = Taxes.new(),
  search: Search = Search.new(),
  line_paid: List<Row> = [],
  line_tax: List<Row> = [],
  offer: List<Saving> = [],
  priced: List<PricedLine> = [],
}

simd fn BlockPricer.price(
  edit self,
  rules: Rules,
  carts: [Cart],
  candidates: [Size],
  tasks: [Task],
) {
  require tasks.size <= width
  claim every k, task in tasks {
    @search.best.is_permitted(k, rules, task.candidates(candidates))
  }

  block.load(edit @lines, carts, tasks.map(task => task.cart))
  @taxes.load(@lines, rules.tax_classes)

  var slots = 0
  for task in tasks { slots = max(slots, task.candidates(candidates).size) }
  @search.reset(slots)
  for k, task in tasks {
    invariant @search.is_ready() and every later in k..width { @search.is_unused(later) }
    invariant every done in 0..k {
      @search.keeps_rules(done, rules, tasks[done].candidates(candidates))
    }

    @search.add_cart(k, rules, carts[task.cart], task.candidates(candidates))
  }

  @search.run(@lines, @taxes, settled: lanes.mask(k => k < tasks.size and tasks[k].is_settled))

  size = @lines.size
  make_room(edit @line_paid, size)
  make_room(edit @line_tax, size)
  @line_paid[..size].copy_from(@search.best.left[..size])
  @taxes.charge(@lines, edit @line_paid[..size], edit @line_tax[..size])
}

// Copies a lane's receipt to its position in the page.
inline fn BlockPricer.write(
  edit self,
  k: Lane,
  rules: ProofOnly<Rules>,
  cart: Cart,
  subtotal: Cents,
  candidates: [Size],
  edit page: Page,
) {
  proved require subtotal == cart.list_cost()
  proved require @search.best.is_permitted(k, rules, candidates)
  claim rules.permits(@offer)
  claim page.carts == old page.carts + [cart]

  best = @search.best
  var saved = 0
  @offer.clear()
  for slot, promotion in candidates {
    invariant every saving in @offer {
      any earlier in 0..slot {
        candidates[earlier] == saving.promotion and search.is_taken(best.taken, k, earlier)
      }
    }

    amount = cents(best.taken[slot][k])
    if amount > 0 { @offer.push(Saving { promotion, amount }) }
    saved += amount
  }

  var totals = Totals { subtotal, discount: 0, tax: 0, total: 0 }
  @priced.clear()
  for at, line in cart.lines {
    invariant @priced.size == at and totals.subtotal == subtotal and totals.is_sum_of(@priced)

    priced = PricedLine {
      quantity: line.quantity,
      discount: cents(@lines[at].listed[k] - best.left[at][k]),
      tax: cents(@line_tax[at][k]),
      paid: cents(@line_paid[at][k]),
    }

    totals.add(priced)
    @priced.push(priced)
  }

  // The search had these two before any cent was placed, so this is an independent check.
  if totals.total != cents(best.total[k]) or totals.discount != saved {
    panic("a cart's lines don't add up to its totals")
  }

  page.add(cart, totals, @offer, @priced)
}

inline fn cents(amount: F64) -> Cents {
  claim result == 0 or amount > 0.0

  amount.to_int(0, lanes.max_amount) else panic("an amount is below zero or too large")
}
