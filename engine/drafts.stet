// Collects a page's receipts, which are worked out in any order, and lays them out in the carts'
// order, so that a replay reads straight through memory.

import ../pricing { Cart, PricedLine, Saving, Totals }
import ../shortcut/rows { Lane, Words }
import ../shortcut/savings
import ./narrow { NarrowTable }

pub type Page {
  amounts: NarrowTable<4>,
  line_bounds: NarrowTable<1>,
  saving_bounds: NarrowTable<1>,
  all_lines: List<PricedLine>,
  savings: List<Saving> = [],
}

pub inline fn Page.totals(self, cart: Size) -> Totals {
  [subtotal, discount, tax, total] = @amounts.get(cart)
  Totals { subtotal, discount, tax, total }
}

pub inline fn Page.offer(self, cart: Size) -> [Saving] {
  @savings[@saving_bounds.get(cart)[0]..@saving_bounds.get(cart + 1)[0]]
}

pub inline fn Page.lines(self, cart: Size) -> edit [PricedLine] {
  @all_lines[@line_bounds.get(cart)[0]..@line_bounds.get(cart + 1)[0]]
}

// Where a cart's offer is kept until the sizes of all its sheet's offers are known.
data Span {
  from: Size = 0,
  size: Size = 0,
  lane: Lane? = none,  // Its column in the packed rows, if it's there.
}

// A page is drafted a sheet of carts at a time, and a cart is given by its position in the sheet.
pub type Draft {
  page: Page,
  size: Size,
  first: Size = 0,  // The position of the sheet in the page.
  offers: List<Span> = [],
  savings: List<Saving> = [],
  packed: List<Words> = [],
  room: Size = 0,  // For the page's savings.
}

pub fn Draft.new(carts: [Cart]) -> Draft {
  var line_bounds = NarrowTable<1>.zeros(carts.size + 1), line_count = 0
  for at, cart in carts {
    line_count += cart.lines.size
    line_bounds.set(at + 1, [line_count])
  }

  var page = Page {
    amounts: NarrowTable<4>.zeros(carts.size),
    line_bounds,
    saving_bounds: NarrowTable<1>.zeros(carts.size + 1),
    all_lines: [],
  }

  page.all_lines.reserve_exact(line_count)
  Draft { page, size: carts.size }
}

pub fn Draft.start_sheet(edit self, size: Size) {
  @offers.grow_to(size, Span {})
  @offers.truncate(size)
  blank = PricedLine { quantity: 1, discount: 0, tax: 0, paid: 0 }
  @page.all_lines.grow_to(@page.line_bounds.get(@first + size)[0], blank)
}

pub inline fn Draft.lines(self, cart: Size) -> edit [PricedLine] { @page.lines(@first + cart) }

pub inline fn Draft.set_totals(edit self, cart: Size, totals: Totals) {
  @page.amounts.set(@first + cart, [totals.subtotal, totals.discount, totals.tax, totals.total])
}

pub fn Draft.set_offer(edit self, cart: Size, offer: [Saving]) {
  @offers[cart] = Span { from: @savings.size, size: offer.size }
  @savings.extend(offer)
}

// Keeps the offers of a block of carts, and returns the position of their first row.
pub inline fn Draft.add_packed_offers(edit self, offers: [Words]) -> Size {
  first_row = @packed.size
  @packed.extend(offers)
  first_row
}

pub inline fn Draft.set_packed_offer(edit self, cart: Size, first_row: Size, k: Lane, size: Size) {
  @offers[cart] = Span { from: first_row, size, lane: k }
}

// Tests whether another offer is cheaper than a cart's, or ties and is first in dictionary order.
pub fn Draft.is_beaten(self, cart: Size, total: Int, offer: [Saving]) -> Bool {
  held_total = @page.totals(@first + cart).total
  if total != held_total { return total < held_total }

  var held = List<Saving>()
  @copy_offer(cart, edit held)
  offer.map(saving => saving.promotion) < held.map(saving => saving.promotion)
}

inline fn Draft.copy_offer(self, cart: Size, edit out: List<Saving>) {
  Span { from, size, lane } = @offers[cart]
  if lane is some(k) {
    for words in @packed[from..from + size] { out.push(savings.unpack(words[k])) }
  } else {
    out.extend(@savings[from..from + size])
  }
}

// Each of the sheet's carts has to have its receipt by now.
pub fn Draft.end_sheet(edit self) {
  @make_room(@page.savings.size + @offers.sum(offer => offer.size))
  var ordered = @page.savings.take()
  for cart in 0..@offers.size {
    @copy_offer(cart, edit ordered)
    @page.saving_bounds.set(@first + cart + 1, [ordered.size])
  }

  @page.savings = ordered
  @first += @offers.size
  @savings.clear()
  @packed.clear()
}

// Expects the rest of the page to be like its carts so far, so that the savings seldom have to
// move.
fn Draft.make_room(edit self, needed: Size) {
  if needed <= @room { return }

  done = @first + @offers.size
  rest = needed * (@size - done) / done
  @room = needed + rest + rest / 12
  @page.savings.reserve_exact(@room - @page.savings.size)
}

pub fn Draft.finish(take self) -> Page { @page }
