// Applies promotions and tax to batches of shopping carts, and spreads each discount across the
// lines so that refunds come out right.

pub module

part refunds

// An amount of money, in the smallest unit of its currency.
pub type Cents = Int where it >= 0

pub type Quantity = Int where it >= 1

// What one line of a cart came to. Save these with an order, since they're all that a refund needs.
pub data PricedLine {
  quantity: Quantity,
  discount: Cents,  // The line's share of all the cart's promotions.
  tax: Cents,       // The part of `paid` that's tax, whether it was included or added.
  paid: Cents,
} where tax <= paid
