// What each unit of an order is worth when it's returned.

part of pricing

// `amount` goes back to the customer, and `tax` is the part of it that was tax.
pub data Refund { amount: Cents, tax: Cents }

// Returns what one unit is worth, counting from 0. The first units get the leftover cents.
pub fn PricedLine.unit_refund(self, unit: Int) -> Refund {
  require 0 <= unit < @quantity
  claim never panics
  claim result.amount == unit_share(@paid, @quantity, unit)
  claim result.tax == unit_share(@tax, @quantity, unit)
  claim result.tax <= result.amount

  @refund_between(unit, unit + 1)
}

// Returns what the units in `from..to` are worth together.
fn PricedLine.refund_between(self, from: Int, to: Int) -> Refund {
  require 0 <= from <= to <= @quantity

  Refund {
    amount: first_units(@paid, @quantity, to) - first_units(@paid, @quantity, from),
    tax: first_units(@tax, @quantity, to) - first_units(@tax, @quantity, from),
  }
}

// Returns how much of a line's amount belongs to its first `count` units.
fn first_units(amount: Cents, quantity: Quantity, count: Int) -> Cents {
  require 0 <= count <= quantity

  count * (amount / quantity) + min(count, amount % quantity)
}

spec fn unit_share(amount: Int, quantity: Quantity, unit: Int) -> Int {
  amount / quantity + if unit < amount % quantity { 1 } else { 0 }
}

// Refunding each unit of a line once, in any order, returns what was paid for it, and all its tax.
pub proof fn units_add_up(line: PricedLine, order: [Int]) {
  require is_permutation(order, range_list(0, line.quantity))
  claim order.sum(unit => unit_share(line.paid, line.quantity, unit)) == line.paid
  claim order.sum(unit => unit_share(line.tax, line.quantity, unit)) == line.tax

  shares_add_up(line.paid, line.quantity, line.quantity)
  shares_add_up(line.tax, line.quantity, line.quantity)
}

proof fn shares_add_up(amount: Cents, quantity: Quantity, count: Int) {
  require 0 <= count <= quantity
  claim range_list(0, count).sum(unit => unit_share(amount, quantity, unit))
    == count * (amount / quantity) + min(count, amount % quantity)

  if count > 0 { shares_add_up(amount, quantity, count - 1) }
}
