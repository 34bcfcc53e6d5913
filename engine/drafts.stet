// Collects a page's receipts, which are worked out in any order, and lays them out in the carts'
// order, so that a replay reads straight through memory.

import ../pricing { Cart, PricedLine, Receipt, Saving, Totals, adds_up }
import ../shortcut/packed { Packed, Place, are_places_for }
import ./narrow { NarrowTable }

part proofs/drafts

// A cart's entry has its four totals, and then where its lines and its savings end. An entry of
// zeros comes first, to say where the first cart's start.
const subtotal_column = 0
const discount_column = 1
const tax_column = 2
const total_column = 3
const lines_column = 4
const savings_column = 5
const column_count = 6

type Entry = [Int; column_count]
type Entries = NarrowTable<column_count>

pub type Page {
  entries: Entries,
  all_lines: List<PricedLine> = [],
  savings: List<Saving> = [],
  pub readonly carts: ProofOnly<List<Cart>> = proof_only([]),  // Those that it has receipts for.
}
  claim are_entries_for(@carts, @entries, @all_lines)

// These three also fetch what's a little further on, since a replay will soon want it.
pub inline fn Page.totals(self, cart: Size) -> Totals {
  @entries.prefetch(cart + 32)
  Totals {
    subtotal: @entries.get(cart + 1, subtotal_column),
    discount: @entries.get(cart + 1, discount_column),
    tax: @entries.get(cart + 1, tax_column),
    total: @entries.get(cart + 1, total_column),
  }
}

pub inline fn Page.offer(self, cart: Size) -> [Saving] {
  to = @entries.get(cart + 1, savings_column)
  offer = @savings[@entries.get(cart, savings_column)..to]
  for step in 0..2 { @savings.prefetch(to + 96 + 8 * step) }
  offer
}

pub inline fn Page.lines(self, cart: Size) -> [PricedLine] {
  to = @entries.get(cart + 1, lines_column)
  lines = @all_lines[@entries.get(cart, lines_column)..to]
  for step in 0..8 { @all_lines.prefetch(to + 128 + 8 * step) }
  lines
}

pub fn Page.receipt(self, cart: Size) -> Receipt {
  claim cart < @carts.size and adds_up(@carts[cart], result.totals, result.lines)
  claim result.totals == @totals(cart) and result.lines == @lines(cart)

  Receipt { totals: @totals(cart), offer: @offer(cart), lines: @lines(cart) }
}

inline fn entry(totals: Totals, lines_end: Size, savings_end: Size) -> Entry {
  var numbers = [0; column_count]
  numbers[subtotal_column] = totals.subtotal
  numbers[discount_column] = totals.discount
  numbers[tax_column] = totals.tax
  numbers[total_column] = totals.total
  numbers[lines_column] = lines_end
  numbers[savings_column] = savings_end
  numbers
}

pub fn Page.new(room: Size) -> Page {
  claim result.carts.is_empty()

  var entries = Entries.with_room(room + 1)
  entries.push([0; column_count])
  Page { entries }
}

pub fn Page.add(edit self, cart: Cart, totals: Totals, offer: [Saving], lines: [PricedLine]) {
  proved require adds_up(cart, totals, lines)
  claim @carts == old @carts + [cart]

  @savings.extend(offer)
  @all_lines.extend(lines)
  numbers = entry(totals, @all_lines.size, @savings.size)
  @entries.push(numbers)
  @carts = proof_only(@carts + [cart])
}

// The receipts that the search worked out for some of a sheet's carts.
pub data Searched {
  page: Page,
  // Each one's position in the sheet and in that page, in the sheet's order.
  carts: List<(Size, Size)>,
}

pub spec fn Searched.is_for(self, sheet: [Cart]) -> Bool {
  every (cart, at) in @carts { cart < sheet.size and @page.carts.get(at) == sheet[cart] }
}

// A page that's being filled, a sheet of carts at a time.
pub type Draft { pub readonly page: Page, size: Size, done: Size = 0, room_for_savings: Size = 0 }

pub fn Draft.new(carts: [Cart]) -> Draft {
  claim result.page.carts.is_empty()

  var page = Page.new(carts.size)
  page.all_lines.reserve_exact(carts.sum(cart => cart.lines.size))
  Draft { page, size: carts.size }
}

// A cart's receipt is the search's if it has one, and otherwise at its place among the packed ones.
pub fn Draft.add_sheet(
  edit self,
  carts: [Cart],
  receipts: Packed,
  places: [Place?],
  searched: Searched,
) {
  require places.size == carts.size
  proved require are_places_for(places, carts) and searched.is_for(carts)
  claim @page.carts == old @page.carts + carts

  @done += carts.size
  @make_room(searched.page.savings.size + places.sum(place => Int(place?.saving_count else 0)))
  var next = 0
  for (cart, at) in searched.carts {
    // The page has every cart of the sheet before `next`.
    invariant next <= carts.size and @page.carts == old @page.carts + carts[..next]

    @page.unpack(carts[next..cart], receipts, places[next..cart])
    @page.add(
      carts[cart],
      searched.page.totals(at),
      searched.page.offer(at),
      searched.page.lines(at),
    )
    next = cart + 1
  }

  @page.unpack(carts[next..], receipts, places[next..])
}

fn Page.unpack(edit self, carts: [Cart], receipts: Packed, places: [Place?]) {
  proved require are_places_for(places, carts)
  claim @carts == old @carts + carts

  for at, found in places {
    spec before = @entries
    spec earlier_lines = @all_lines
    place = found else panic("the search has every cart that the shortcut declined")
    @savings.prefetch(@savings.size + 64)
    receipts.copy_offer(place, edit @savings)
    totals = receipts.copy_lines(place, edit @all_lines)
    numbers = entry(totals, @all_lines.size, @savings.size)
    @entries.push(numbers)
    proof one_more_entry(
      @carts,
      carts[at],
      totals,
      before,
      @entries,
      earlier_lines,
      @all_lines,
      numbers,
    )
    @carts = proof_only(@carts + [carts[at]])
  }
}

// Expects the rest of the page to be like its carts so far, so that the savings seldom have to
// move.
fn Draft.make_room(edit self, more: Size) {
  claim @page.carts == old @page.carts

  needed = @page.savings.size + more
  if needed <= @room_for_savings { return }

  rest = needed * (@size - @done) / @done
  @room_for_savings = needed + rest + rest / 12
  @page.savings.reserve_exact(@room_for_savings - @page.savings.size)
}

pub fn Draft.finish(take self) -> Page { @page }
