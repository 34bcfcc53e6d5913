// What pricing returns.

part of pricing

pub data Totals {
  subtotal: Cents,  // At list prices.
  discount: Cents,
  tax: Cents,    // Included and added tax together.
  total: Cents,  // What the customer pays.
}

internal inline fn Totals.add(edit self, line: PricedLine) {
  @discount += line.discount
  @tax += line.tax
  @total += line.paid
}

pub spec fn Totals.is_sum_of(self, lines: [PricedLine]) -> Bool {
  @discount == lines.sum(line => line.discount)
    and @tax == lines.sum(line => line.tax)
    and @total == lines.sum(line => line.paid)
}

// The subtotal is the cart's, each of its lines is priced, and those add up to the other totals.
pub spec fn adds_up(cart: Cart, totals: Totals, lines: [PricedLine]) -> Bool {
  totals.subtotal == cart.list_cost() and lines.size == cart.lines.size and totals.is_sum_of(lines)
}

// One promotion of an offer, by its position in the rules, and what it took off.
pub data Saving { promotion: Size, amount: Cents }

// The lines are in the cart's order, and the offer is in the rules' order.
pub data Receipt { totals: Totals, offer: List<Saving>, lines: List<PricedLine> }

// The receipts for a batch, which are found by each cart's position in it.
pub type Receipts { pages: List<Page>, page_bits: PageBits, pub readonly size: Size }

inline fn Receipts.place_in_page(self, cart: Size) -> Size { cart & ((1 << @page_bits) - 1) }

pub fn Receipts.totals(self, cart: Size) -> Totals {
  require cart < @size

  @pages[cart >> @page_bits].totals(@place_in_page(cart))
}

pub fn Receipts.offer(self, cart: Size) -> [Saving] {
  require cart < @size

  @pages[cart >> @page_bits].offer(@place_in_page(cart))
}

pub fn Receipts.lines(self, cart: Size) -> [PricedLine] {
  require cart < @size

  @pages[cart >> @page_bits].lines(@place_in_page(cart))
}

// Returns a copy of all three.
pub fn Receipts.receipt(self, cart: Size) -> Receipt {
  require cart < @size
  claim result.totals == @totals(cart) and result.lines == @lines(cart)

  @pages[cart >> @page_bits].receipt(@place_in_page(cart))
}
