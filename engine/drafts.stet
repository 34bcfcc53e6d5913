// Collects a page's receipts, which are worked out in any order, and lays them out in the carts'
// order, so that a replay reads straight through memory.

import ../pricing { Cart, PricedLine, Receipt, Saving, Totals }
import ../shortcut/packed { Packed, Place }
import ./narrow { NarrowTable }

// A cart's entry has its four totals, and then where its lines and its savings end. An entry of
// zeros comes first, to say where the first cart's start.
const lines_column = 4
const savings_column = 5

pub type Page {
  entries: NarrowTable<6>,
  all_lines: List<PricedLine> = [],
  savings: List<Saving> = [],
}

// These three also fetch what's a little further on, since a replay will soon want it.
pub inline fn Page.totals(self, cart: Size) -> Totals {
  @entries.prefetch(cart + 32)
  Totals {
    subtotal: @entries.get(cart + 1, 0),
    discount: @entries.get(cart + 1, 1),
    tax: @entries.get(cart + 1, 2),
    total: @entries.get(cart + 1, 3),
  }
}

pub inline fn Page.offer(self, cart: Size) -> [Saving] {
  to = @entries.get(cart + 1, savings_column)
  offer = @savings[@entries.get(cart, savings_column)..to]
  for step in 0..2 { @savings.prefetch(to + 96 + 8 * step) }
  offer
}

pub inline fn Page.lines(self, cart: Size) -> [PricedLine] {
  to = @entries.get(cart + 1, lines_column)
  lines = @all_lines[@entries.get(cart, lines_column)..to]
  for step in 0..8 { @all_lines.prefetch(to + 128 + 8 * step) }
  lines
}

pub fn Page.receipt(self, cart: Size) -> Receipt {
  Receipt { totals: @totals(cart), offer: @offer(cart), lines: @lines(cart) }
}

inline fn entry(totals: Totals, lines_end: Size, savings_end: Size) -> [Int; 6] {
  [totals.subtotal, totals.discount, totals.tax, totals.total, lines_end, savings_end]
}

pub fn Page.new(room: Size) -> Page {
  var entries = NarrowTable<6>.with_room(room + 1)
  entries.push([0; 6])
  Page { entries }
}

pub fn Page.add(edit self, totals: Totals, offer: [Saving], lines: [PricedLine]) {
  @savings.extend(offer)
  @all_lines.extend(lines)
  @entries.push(entry(totals, @all_lines.size, @savings.size))
}

// The receipts that the search worked out for some of a sheet's carts.
pub data Searched {
  page: Page,
  // Each one's position in the sheet and in that page, in the sheet's order.
  carts: List<(Size, Size)>,
}

// A page that's being filled, a sheet of carts at a time.
pub type Draft { page: Page, size: Size, done: Size = 0, room_for_savings: Size = 0 }

pub fn Draft.new(carts: [Cart]) -> Draft {
  var page = Page.new(carts.size)
  page.all_lines.reserve_exact(carts.sum(cart => cart.lines.size))
  Draft { page, size: carts.size }
}

// A cart's receipt is the search's if it has one, and otherwise at its place among the packed ones.
pub fn Draft.add_sheet(
  edit self,
  carts: [Cart],
  receipts: Packed,
  places: [Place?],
  searched: Searched,
) {
  require places.size == carts.size

  @done += carts.size
  @make_room(searched.page.savings.size + places.sum(place => Int(place?.saving_count else 0)))
  var next = 0
  for (cart, at) in searched.carts {
    @page.unpack(receipts, places[next..cart])
    @page.add(searched.page.totals(at), searched.page.offer(at), searched.page.lines(at))
    next = cart + 1
  }

  @page.unpack(receipts, places[next..])
}

fn Page.unpack(edit self, receipts: Packed, places: [Place?]) {
  for found in places {
    place = found else panic("the search has every cart that the shortcut declined")
    @savings.prefetch(@savings.size + 64)
    receipts.copy_offer(place, edit @savings)
    totals = receipts.copy_lines(place, edit @all_lines)
    @entries.push(entry(totals, @all_lines.size, @savings.size))
  }
}

// Expects the rest of the page to be like its carts so far, so that the savings seldom have to
// move.
fn Draft.make_room(edit self, more: Size) {
  needed = @page.savings.size + more
  if needed <= @room_for_savings { return }

  rest = needed * (@size - @done) / @done
  @room_for_savings = needed + rest + rest / 12
  @page.savings.reserve_exact(@room_for_savings - @page.savings.size)
}

pub fn Draft.finish(take self) -> Page { @page }
