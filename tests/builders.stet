// Short ways to write the carts and stores that tests, scripts and benchmarks price. Nothing here
// uses the plain version, so promises.tests can have it too.

import ../pricing { Cart, Combines, Discount, Line, Promotion, Receipt, Rules, TaxClass, percent }

pub fn added(rate: Int) -> TaxClass { TaxClass { rate, is_included: false } }
pub fn included(rate: Int) -> TaxClass { TaxClass { rate, is_included: true } }

// These rates are easy to work out by hand.
pub const simple_classes: List<TaxClass> = [added(0), added(10 * percent), included(20 * percent)]

// Their positions.
pub const untaxed = 0
pub const taxed = 1
pub const vat = 2

pub fn line(quantity: Int, unit_price: Int, tax_class: Size = untaxed, tags: u64 = 0) -> Line {
  Line { quantity, unit_price, tax_class, tags }
}

pub fn promotion(
  name: Str,
  discount: Discount,
  take combines: Combines = :with_any,
  line_tags: u64? = none,
) -> Promotion {
  Promotion { name, discount, combines, line_tags }
}

// Returns the positions of the promotions in a receipt's offer.
pub fn chosen(receipt: Receipt) -> List<Size> { receipt.offer.map(saving => saving.promotion) }

// Returns what each of those took off.
pub fn savings(receipt: Receipt) -> List<Int> { receipt.offer.map(saving => saving.amount) }

// Group by group, it lists two deals that exclude each other. A group's tag is the bit at its
// number.
pub fn rival_deals(groups: Size, first: Discount, second: Discount) -> List<Promotion> {
  List.filled_by(2 * groups, at => Promotion {
    name: "deal {at}",
    discount: if at % 2 == 0 { first } else { second },
    combines: :except(["deal {at ^ 1}"]),
    line_tags: u64(1) << (at / 2),
  })
}

// Makes a cart with one unit from each group.
pub fn one_of_each(groups: Size, price: fn(Int) -> Int, class: fn(Int) -> Int) -> Cart {
  Cart { lines: List.filled_by(groups, at => line(1, price(at), class(at), tags: u64(1) << at)) }
}

// Makes rules whose limit on work is lower than the real one.
pub fn rules_with_limit(max_work: Int, classes: [TaxClass], promotions: [Promotion]) -> Rules {
  var rules = Rules.new(classes, promotions)
  rules.max_work = max_work
  rules
}

// Returns what a checkout gives a cart, or none if it's refused.
pub fn receipt_alone(rules: Rules, cart: Cart) -> Receipt? {
  rules.price(cart) catch _ { none }
}
