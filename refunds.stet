// What each unit of an order is worth when it's returned.

part of pricing

// `amount` goes back to the customer, and `tax` is the part of it that was tax.
pub data Refund { amount: Cents, tax: Cents }

// Returns what one unit is worth, counting from 0. The first units get the leftover cents.
pub fn PricedLine.unit_refund(self, unit: Int) -> Refund {
  require 0 <= unit < @quantity
  claim never panics
  claim result.amount == unit_share(@paid, @quantity, unit)
  claim result.tax == unit_share(@tax, @quantity, unit)
  claim result.tax <= result.amount

  @refund_between(unit, unit + 1)
}

// Returns what the units in `from..to` are worth together.
fn PricedLine.refund_between(self, from: Int, to: Int) -> Refund {
  require 0 <= from <= to <= @quantity

  Refund {
    amount: first_units(@paid, @quantity, to) - first_units(@paid, @quantity, from),
    tax: first_units(@tax, @quantity, to) - first_units(@tax, @quantity, from),
  }
}

// Returns how much of a line's amount belongs to its first `count` units.
fn first_units(amount: Cents, quantity: Quantity, count: Int) -> Cents {
  require 0 <= count <= quantity

  count * (amount / quantity) + min(count, amount % quantity)
}

spec fn unit_share(amount: Int, quantity: Quantity, unit: Int) -> Int {
  amount / quantity + if unit < amount % quantity { 1 } else { 0 }
}

// Refunding each unit of a line once, in any order, returns what was paid for it, and all its tax.
pub proof fn units_add_up(line: PricedLine, order: [Int]) {
  require is_permutation(order, range_list(0, line.quantity))
  claim order.sum(unit => unit_share(line.paid, line.quantity, unit)) == line.paid
  claim order.sum(unit => unit_share(line.tax, line.quantity, unit)) == line.tax

  shares_add_up(line.paid, line.quantity, line.quantity)
  shares_add_up(line.tax, line.quantity, line.quantity)
}

proof fn shares_add_up(amount: Cents, quantity: Quantity, count: Int) {
  require 0 <= count <= quantity
  claim range_list(0, count).sum(unit => unit_share(amount, quantity, unit))
    == count * (amount / quantity) + min(count, amount % quantity)

  if count > 0 { shares_add_up(amount, quantity, count - 1) }
}

// Keeps track of what has come back from one order, so that nothing is refunded twice.
pub type Returns { lines: List<ReturnLine>, pub readonly refunded: Cents }
  claim @refunded == @lines.sum(line => line.refunded())

type ReturnLine { priced: PricedLine, returned: Int } where 0 <= returned <= priced.quantity

spec fn ReturnLine.refunded(self) -> Int {
  @returned * (@priced.paid / @priced.quantity) + min(@returned, @priced.paid % @priced.quantity)
}

pub type ReturnError = no_such_line | too_many_units

ReturnError is Shown {
  fn text(self) -> Text {
    match self {
      :no_such_line => "the order has no such line"
      :too_many_units => "the line doesn't have that many units left to return"
    }
  }
}

pub fn Returns.new(lines: [PricedLine]) -> Returns {
  claim result.refunded == 0 and result.paid() == lines.sum(line => line.paid)
  claim every at, line in lines { result.units_left(at) == line.quantity }

  Returns { lines: lines.map(priced => ReturnLine { priced, returned: 0 }), refunded: 0 }
}

// Returns how many of a line's units can still come back, or none if there's no such line.
pub fn Returns.units_left(self, line: Int) -> Int? {
  found = try @lines.get(line)
  found.priced.quantity - found.returned
}

pub fn Returns.is_complete(self) -> Bool {
  claim result == every line in 0..@lines.size { @units_left(line) == 0 }

  @lines.all(line => line.returned == line.priced.quantity)
}

// Takes back the next units of a line, and returns what to pay for them.
pub fn Returns.refund(edit self, line: Int, units: Quantity = 1) -> Refund fails ReturnError {
  claim succeeds == ((old self).units_left(line) is some(left) and units <= left)
  claim if fails { identical(self, old self) }
  claim if succeeds { @refunded == old @refunded + result.amount }
  claim if succeeds and (old self).units_left(line) is some(left) {
    @units_left(line) == left - units
  }

  claim every other: Int {
    other == line or @units_left(other) == (old self).units_left(other)
  }

  claim @paid() == (old self).paid()

  ReturnLine { priced, returned } = @lines.get(line) else fail :no_such_line
  if units > priced.quantity - returned { fail :too_many_units }

  refund = priced.refund_between(returned, returned + units)
  @lines[line].returned = returned + units
  @refunded += refund.amount
  refund
}

pub spec fn Returns.paid(self) -> Int { @lines.sum(line => line.priced.paid) }

// This holds of every Returns, so it holds after any refunds in any order.
pub proof fn refunds_match_payment(returns: Returns) {
  claim returns.refunded <= returns.paid()
  claim if returns.is_complete() { returns.refunded == returns.paid() }
}
