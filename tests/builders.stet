// Short ways to write the carts and stores that tests, scripts and benchmarks price. Nothing here
// uses the plain version, so promises.tests can have it too.

import ../pricing { Combines, Discount, Line, Promotion, Receipt, TaxClass, percent }

pub fn added(rate: Int) -> TaxClass { TaxClass { rate, is_included: false } }
pub fn included(rate: Int) -> TaxClass { TaxClass { rate, is_included: true } }

// These rates are easy to work out by hand.
pub const simple_classes: List<TaxClass> = [added(0), added(10 * percent), included(20 * percent)]

// Their positions.
pub const untaxed = 0
pub const taxed = 1
pub const vat = 2

pub fn line(quantity: Int, unit_price: Int, tax_class: Size = untaxed, tags: u64 = 0) -> Line {
  Line { quantity, unit_price, tax_class, tags }
}

pub fn promotion(
  name: Str,
  discount: Discount,
  take combines: Combines = :with_any,
  line_tags: u64? = none,
) -> Promotion {
  Promotion { name, discount, combines, line_tags }
}

// Returns the positions of the promotions in a receipt's offer.
pub fn chosen(receipt: Receipt) -> List<Size> { receipt.offer.map(saving => saving.promotion) }
