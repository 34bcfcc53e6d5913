// What pricing returns.

part of pricing

pub data Totals {
  subtotal: Cents,  // At list prices.
  discount: Cents,
  tax: Cents,    // Included and added tax together.
  total: Cents,  // What the customer pays.
}

// One promotion of an offer, by its position in the rules, and what it took off.
pub data Saving { promotion: Size, amount: Cents }

// The lines are in the cart's order, and the offer is in the rules' order.
pub data Receipt { totals: Totals, offer: List<Saving>, lines: List<PricedLine> }
