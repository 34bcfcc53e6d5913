// What pricing returns.

part of pricing

pub data Totals {
  subtotal: Cents,  // At list prices.
  discount: Cents,
  tax: Cents,    // Included and added tax together.
  total: Cents,  // What the customer pays.
}

// One promotion of an offer, by its position in the rules, and what it took off.
pub data Saving { promotion: Size, amount: Cents }

// The lines are in the cart's order, and the offer is in the rules' order.
pub data Receipt { totals: Totals, offer: List<Saving>, lines: List<PricedLine> }

// The receipts for a batch, which are found by each cart's position in it.
pub type Receipts { pages: List<Page>, pub readonly size: Size }

pub fn Receipts.totals(self, cart: Size) -> Totals {
  require cart < @size

  @pages[cart / page_size].totals(cart % page_size)
}

pub fn Receipts.offer(self, cart: Size) -> [Saving] {
  require cart < @size

  @pages[cart / page_size].offer(cart % page_size)
}

pub fn Receipts.lines(self, cart: Size) -> [PricedLine] {
  require cart < @size

  @pages[cart / page_size].lines(cart % page_size)
}

// Returns a copy of all three.
pub fn Receipts.receipt(self, cart: Size) -> Receipt {
  require cart < @size

  Receipt { totals: @totals(cart), offer: @offer(cart), lines: @lines(cart) }
}
