// Works out the receipts of the carts that the shortcut declined, a block at a time.

import ../pricing { Cart, Cents, PricedLine, Rules, Saving, Totals }
import ./block { LineRow, make_room }
import ./drafts { Page, Searched }
import ./lanes { Lane, Row, width }
import ./search { Search }
import ./taxes { Taxes }

// The valid carts of a sheet that are waiting for a block. They share one list of promotions, since
// a list for each would slow the smallest carts.
pub type Tasks { waiting: List<Task> = [], promotions: List<Size> = [] }

// `cart` is a position in the sheet.
data Task { cart: Size, subtotal: Cents, job: Job }

type Job =
  | choose_among(Span)  // The promotions that the cart qualifies for.
  | apply_all(Span)     // Those of its cheapest offer.

// A part of the shared list.
data Span { from: Size, to: Size }

inline fn Task.promotions(self, shared_list: [Size]) -> [Size] {
  match @job {
    :choose_among(span) | :apply_all(span) => shared_list[span.from..span.to]
  }
}

pub spec fn Tasks.are_for(self, carts: [Cart]) -> Bool {
  every task in @waiting {
    carts.get(task.cart) is some(cart) and task.subtotal == cart.list_cost()
  }
}

pub fn Tasks.new() -> Tasks { Tasks {} }

pub inline fn Tasks.add_search(edit self, cart: Size, subtotal: Cents, qualified: [Size]) {
  job = Job.choose_among(@keep(qualified))
  @waiting.push(Task { cart, subtotal, job })
}

pub inline fn Tasks.add_settled(edit self, cart: Size, subtotal: Cents, offer: [Size]) {
  job = Job.apply_all(@keep(offer))
  @waiting.push(Task { cart, subtotal, job })
}

inline fn Tasks.keep(edit self, promotions: [Size]) -> Span {
  from = @promotions.size
  for promotion in promotions { @promotions.push(promotion) }
  Span { from, to: @promotions.size }
}

pub fn Tasks.price(edit self, rules: Rules, carts: [Cart]) -> Searched {
  proved require @are_for(carts)
  claim result.is_for(carts)

  var searched = Searched { page: Page.new(@waiting.size), carts: [] }
  if @waiting.is_empty() { return searched }

  // A block takes as long as its hardest cart, so carts that are alike go together.
  @waiting.sort_by_int(task => carts[task.cart].lines.size)
  @waiting.sort_by_int(task => task.promotions(@promotions).size)

  var pricer = BlockPricer {}
  for group in @waiting.chunks(width) {
    invariant searched.is_for(carts) and searched.carts.size == searched.page.carts.size

    pricer.price(rules, carts, @promotions, group)
    for k, task in group {
      pricer.write(
        k,
        proof_only(rules),
        carts[task.cart],
        task.subtotal,
        task.promotions(@promotions),
        edit searched.page,
      )
      searched.carts.push((task.cart, searched.carts.size))
    }
  }

  searched.carts.sort_by_int(((cart, _)) => cart)
  searched
}

// The working memory for a block, which the next block reuses.
type BlockPricer {
  lines: List<LineRow> = [],
  taxes: Taxes = Taxes.new(),
  search: Search = Search.new(),
  line_paid: List<Row> = [],
  line_tax: List<Row> = [],
  offer: List<Saving> = [],
  priced: List<PricedLine> = [],
}

simd fn BlockPricer.price(
  edit self,
  rules: Rules,
  carts: [Cart],
  shared_list: [Size],
  tasks: [Task],
) {
  require tasks.size <= width
  claim every k, task in tasks {
    @search.best.is_permitted(k, rules, task.promotions(shared_list))
  }

  block.load(edit @lines, carts, tasks.map(task => task.cart))
  @taxes.load(@lines, rules.tax_classes)

  var slots = 0
  for task in tasks { slots = max(slots, task.promotions(shared_list).size) }
  @search.reset(slots)
  for k, task in tasks {
    invariant @search.is_ready() and every later in k..width { @search.is_unused(later) }
    invariant every done in 0..k {
      @search.keeps_rules(done, rules, tasks[done].promotions(shared_list))
    }

    @search.add_cart(k, rules, carts[task.cart], task.promotions(shared_list))
  }

  @search.run(
    @lines,
    @taxes,
    settled: lanes.mask(k => k < tasks.size and tasks[k].job is :apply_all(_)),
  )

  size = @lines.size
  make_room(edit @line_paid, size)
  make_room(edit @line_tax, size)
  @line_paid[..size].copy_from(@search.best.left[..size])
  @taxes.charge(@lines, edit @line_paid[..size], edit @line_tax[..size])
}

// Copies a lane's receipt to its position in the page.
inline fn BlockPricer.write(
  edit self,
  k: Lane,
  rules: ProofOnly<Rules>,
  cart: Cart,
  subtotal: Cents,
  candidates: [Size],
  edit page: Page,
) {
  proved require subtotal == cart.list_cost()
  proved require @search.best.is_permitted(k, rules, candidates)
  claim rules.permits(@offer)
  claim page.carts == old page.carts + [cart]

  best = @search.best
  var saved = 0
  @offer.clear()
  for slot, promotion in candidates {
    invariant every saving in @offer {
      any earlier in 0..slot {
        candidates[earlier] == saving.promotion and search.is_taken(best.taken, k, earlier)
      }
    }

    amount = cents(best.taken[slot][k])
    if amount > 0 { @offer.push(Saving { promotion, amount }) }
    saved += amount
  }

  var totals = Totals { subtotal, discount: 0, tax: 0, total: 0 }
  @priced.clear()
  for at, line in cart.lines {
    invariant @priced.size == at and totals.subtotal == subtotal and totals.is_sum_of(@priced)

    priced = PricedLine {
      quantity: line.quantity,
      discount: cents(@lines[at].listed[k] - best.left[at][k]),
      tax: cents(@line_tax[at][k]),
      paid: cents(@line_paid[at][k]),
    }

    totals.add(priced)
    @priced.push(priced)
  }

  // The search had these two before any cent was placed, so this is an independent check.
  if totals.total != cents(best.total[k]) or totals.discount != saved {
    panic("a cart's lines don't add up to its totals")
  }

  page.add(cart, totals, @offer, @priced)
}

inline fn cents(amount: F64) -> Cents {
  claim result == 0 or amount > 0.0

  amount.to_int(0, lanes.max_amount) else panic("an amount is below zero or too large")
}
