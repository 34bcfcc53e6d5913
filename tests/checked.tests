// For the tests that write a cart out by hand.

import pricing { Cart, Line, Promotion, Receipt, Rules, TaxClass }
import ./builders { simple_classes }
import ./plain

// Prices a cart, and expects the plain version to give the same receipt.
pub fn price(
  promotions: [Promotion],
  lines: [Line],
  tags: u64 = 0,
  classes: [TaxClass] = simple_classes,
) -> Receipt {
  cart = Cart { lines, tags }
  receipt = Rules.new(classes, promotions).price(cart)
  expect receipt == plain.price(classes, promotions, cart)
  receipt
}
