// What goes back to a customer, for units that are returned or as a credit on ones that are kept.
// proofs/refunds.stet has the terms that the claims use, and what follows from them.

part of pricing

// `amount` goes back to the customer, and `tax` is the part of it that was tax.
pub data Refund { amount: Cents, tax: Cents }

// Returns what one unit is worth, counting from 0 in the order that they come back, unless its line
// has had a credit.
pub fn PricedLine.unit_refund(self, unit: Int) -> Refund {
  require 0 <= unit < @quantity
  claim never panics
  claim result.amount == @lot().unit_amount(unit) and result.tax == @lot().unit_tax(unit)
  claim result.tax <= result.amount

  @lot().refund_for(unit, unit + 1)
}

// Units that share an amount, and the tax that's part of it.
data Lot { units: Quantity, amount: Cents, tax: Cents } where tax <= amount

fn PricedLine.lot(self) -> Lot { Lot { units: @quantity, amount: @paid, tax: @tax } }

// Returns what to pay when the number of units that are back goes from `from` to `to`.
fn Lot.refund_for(self, from: Int, to: Int) -> Refund {
  require 0 <= from <= to <= @units
  claim result.amount == @amount_for(to) - @amount_for(from)
  claim result.tax == @tax_for(to) - @tax_for(from) and result.tax <= result.amount

  proof totals_rise(self, from, to)
  before = @first_units(from)
  after = @first_units(to)
  Refund { amount: after.amount - before.amount, tax: after.tax - before.tax }
}

// Returns what the first `count` units refund in all. Only these totals are rounded, so that the
// leftover cents don't pile up on any of the units.
fn Lot.first_units(self, count: Int) -> Refund {
  require 0 <= count <= @units
  claim result.amount == @amount_for(count) and result.tax == @tax_for(count)

  if count == 0 or @amount == 0 { return Refund { amount: 0, tax: 0 } }

  // With `mul_div`, these two would slow a replay.
  amount = Int((i128(count) * @amount + @units - 1) / @units)
  Refund { amount, tax: Int((i128(amount) * @tax + @amount / 2) / @amount) }
}

// Keeps track of what has come back from one order, so that nothing is refunded twice.
pub type Returns { lines: List<ReturnLine>, pub readonly refunded: Cents }
  claim @refunded == @lines.sum(line => line.refunded())

type ReturnLine {
  priced: PricedLine,
  lot: Lot,           // What checkout or the last credit left on the line.
  returned: Int = 0,  // How many of the lot's units have come back.
  is_credited: ProofOnly<Bool> = proof_only(false),
} where 0 <= returned <= lot.units
  claim @lot.units <= @priced.quantity and @lot.amount <= @priced.paid and @lot.tax <= @priced.tax
  claim @is_credited or @lot == @priced.lot()
  claim 0 <= @tax_left() <= @amount_left() <= @lot.amount and @tax_left() <= @lot.tax

fn ReturnLine.units_left(self) -> Int { @lot.units - @returned }

pub type ReturnError = no_such_line | too_many_units | too_few_units

ReturnError is Shown {
  fn text(self) -> Text {
    match self {
      :no_such_line => "the order has no such line"
      :too_many_units => "the line doesn't have that many units left to return"
      :too_few_units => "a return has to be at least one unit"
    }
  }
}

pub fn Returns.new(lines: [PricedLine]) -> Returns {
  claim result.refunded == 0 and result.paid() == lines.sum(line => line.paid)
  claim result.tax_refunded() == 0 and result.tax_paid() == lines.sum(line => line.tax)
  claim result.order() == lines
  claim every at, line in lines { result.units_left(at) == line.quantity }
  claim every at, line in lines {
    result.amount_left(at) == line.paid and result.tax_left(at) == line.tax
  }

  claim every at: Int { not result.is_credited(at) }

  Returns { lines: lines.map(priced => ReturnLine { priced, lot: priced.lot() }), refunded: 0 }
}

// Returns how many of a line's units can still come back, or none if there's no such line.
pub fn Returns.units_left(self, line: Int) -> Int? {
  found = try @lines.get(line)
  found.units_left()
}

pub fn Returns.is_complete(self) -> Bool {
  claim result == every line in 0..@lines.size { @units_left(line) == 0 }

  @lines.all(line => line.units_left() == 0)
}

// Takes back the next units of a line, and returns what to pay for them. That brings its refunds
// up to the returned units' share of what checkout or its last credit left on it.
pub fn Returns.refund(edit self, line: Int, units: Int = 1) -> Refund fails ReturnError {
  // It's refused just when there's a reason, gives the first, and then changes nothing.
  claim succeeds == ((old self).return_error(line, units) is none)
  claim if fails reason {
    (old self).return_error(line, units) == reason and identical(self, old self)
  }

  // It takes back the units, and pays what they're worth.
  claim if succeeds { @has_taken_back(old self, line, units, result) }

  // The line and the order record just what it paid.
  claim if succeeds { @has_recorded(old self, line, result) }

  // It leaves the rest of the order alone, and doesn't count as a credit.
  claim @has_same_rest(old self, line) and @is_credited(line) == (old self).is_credited(line)

  ReturnLine { lot, returned, .. } = @lines.get(line) else fail :no_such_line
  if units < 1 { fail :too_few_units }
  if units > lot.units - returned { fail :too_many_units }

  proof units_between(lot, returned, returned + units)
  proof totals_fit_lot(lot, returned + units)
  refund = lot.refund_for(returned, returned + units)
  prove @refunded + refund.amount <= @paid()
  @lines[line].returned += units
  @refunded += refund.amount
  refund
}

pub type CreditError = no_such_line | too_small | too_large

CreditError is Shown {
  fn text(self) -> Text {
    match self {
      :no_such_line => "the order has no such line"
      :too_small => "a credit has to be at least a cent"
      :too_large => "the credit is more than what's left to refund on the line"
    }
  }
}

// Gives back `amount` cents, tax included, on a line whose units the customer keeps. If those are
// returned later, they refund that much less between them.
pub fn Returns.credit(edit self, line: Int, amount: Int) -> Refund fails CreditError {
  // It's refused just when there's a reason, gives the first, and then changes nothing.
  claim succeeds == ((old self).credit_error(line, amount) is none)
  claim if fails reason {
    (old self).credit_error(line, amount) == reason and identical(self, old self)
  }

  // It pays the amount asked for, with the right tax in it.
  claim if succeeds {
    result.amount == amount and (old self).lines[line].has_right_tax(result)
  }

  // The line and the order record just what it paid, and later returns are counted afresh.
  claim if succeeds {
    @has_recorded(old self, line, result) and @lines[line].returned == 0
  }

  // It leaves the rest of the order alone, and takes back no unit.
  claim @has_same_rest(old self, line)
  claim @units_left(line) == (old self).units_left(line)
    and @is_complete() == (old self).is_complete()

  ReturnLine { priced, lot, returned, .. } = @lines.get(line) else fail :no_such_line
  if amount < 1 { fail :too_small }
  refundable = lot.refund_for(returned, lot.units)
  if amount > refundable.amount { fail :too_large }

  // Each share is rounded, so several could give back more tax than was paid, or leave more tax on
  // the line than there's money to return it in.
  share = amount.mul_div(priced.tax, priced.paid, :half_up) else never
  tax = share.clamp(refundable.tax - (refundable.amount - amount), refundable.tax)

  rest = Lot {
    units: lot.units - returned,
    amount: refundable.amount - amount,
    tax: refundable.tax - tax,
  }

  @lines[line] = ReturnLine { priced, lot: rest, is_credited: proof_only(true) }
  @refunded += amount
  Refund { amount, tax }
}
