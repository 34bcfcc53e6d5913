// What goes back to a customer, for units that are returned or as a credit on ones that are kept.

part of pricing

// `amount` goes back to the customer, and `tax` is the part of it that was tax.
pub data Refund { amount: Cents, tax: Cents }

// Returns what one unit is worth, counting from 0 in the order that they come back, unless its line
// has had a credit.
pub fn PricedLine.unit_refund(self, unit: Int) -> Refund {
  require 0 <= unit < @quantity
  claim never panics
  claim result.amount == @lot().unit_amount(unit) and result.tax == @lot().unit_tax(unit)
  claim result.tax <= result.amount

  @lot().refund_for(unit, unit + 1)
}

// Units that share an amount, and the tax that's part of it.
data Lot { units: Quantity, amount: Cents, tax: Cents } where tax <= amount

fn PricedLine.lot(self) -> Lot { Lot { units: @quantity, amount: @paid, tax: @tax } }

// Returns what to pay when the number of units that are back goes from `from` to `to`.
fn Lot.refund_for(self, from: Int, to: Int) -> Refund {
  require 0 <= from <= to <= @units
  claim result.amount == @amount_for(to) - @amount_for(from)
  claim result.tax == @tax_for(to) - @tax_for(from) and result.tax <= result.amount

  proof totals_rise(self, from, to)
  before = @first_units(from)
  after = @first_units(to)
  Refund { amount: after.amount - before.amount, tax: after.tax - before.tax }
}

// Returns what the first `count` units refund in all. Only these totals are rounded, so that the
// leftover cents don't pile up on any of the units.
fn Lot.first_units(self, count: Int) -> Refund {
  require 0 <= count <= @units
  claim result.amount == @amount_for(count) and result.tax == @tax_for(count)

  if count == 0 or @amount == 0 { return Refund { amount: 0, tax: 0 } }

  // With `mul_div`, these two would slow a replay.
  amount = Int((i128(count) * @amount + @units - 1) / @units)
  Refund { amount, tax: Int((i128(amount) * @tax + @amount / 2) / @amount) }
}

// Their share of the amount, rounded up.
spec fn Lot.amount_for(self, count: Int) -> Int { (count * @amount + @units - 1) / @units }

// The tax in that, in the lot's proportion, to the nearest cent. A half goes up.
spec fn Lot.tax_for(self, count: Int) -> Int {
  if @amount == 0 { 0 } else { (2 * @amount_for(count) * @tax + @amount) / (2 * @amount) }
}

// A unit is worth the rise in those totals.
spec fn Lot.unit_amount(self, unit: Int) -> Int { @amount_for(unit + 1) - @amount_for(unit) }
spec fn Lot.unit_tax(self, unit: Int) -> Int { @tax_for(unit + 1) - @tax_for(unit) }

// Neither total ever falls, and the tax rises no faster than the amount.
proof fn totals_rise(lot: Lot, from: Int, to: Int) {
  require 0 <= from <= to <= lot.units
  claim 0 <= lot.tax_for(to) - lot.tax_for(from) <= lot.amount_for(to) - lot.amount_for(from)
}

// Refunding each unit of a line once, in any order, returns what was paid for it, and all its tax.
pub proof fn units_add_up(line: PricedLine, order: [Int]) {
  require is_permutation(order, range_list(0, line.quantity))
  claim order.sum(unit => line.lot().unit_amount(unit)) == line.paid
  claim order.sum(unit => line.lot().unit_tax(unit)) == line.tax

  units_between(line.lot(), 0, line.quantity)
  totals_at_ends(line.lot())
}

proof fn totals_at_ends(lot: Lot) {
  claim lot.amount_for(0) == 0 and lot.tax_for(0) == 0
  claim lot.amount_for(lot.units) == lot.amount and lot.tax_for(lot.units) == lot.tax
}

proof fn units_between(lot: Lot, from: Int, to: Int) {
  require 0 <= from <= to <= lot.units
  claim range_list(from, to).sum(unit => lot.unit_amount(unit))
    == lot.amount_for(to) - lot.amount_for(from)
  claim range_list(from, to).sum(unit => lot.unit_tax(unit)) == lot.tax_for(to) - lot.tax_for(from)

  if to > from { units_between(lot, from, to - 1) }
}

// Keeps track of what has come back from one order, so that nothing is refunded twice.
pub type Returns { lines: List<ReturnLine>, pub readonly refunded: Cents }
  claim @refunded == @lines.sum(line => line.refunded())

type ReturnLine {
  priced: PricedLine,
  lot: Lot,           // What checkout or the last credit left on the line.
  returned: Int = 0,  // How many of the lot's units have come back.
  is_credited: ProofOnly<Bool> = proof_only(false),
} where 0 <= returned <= lot.units
  claim @lot.units <= @priced.quantity and @lot.amount <= @priced.paid and @lot.tax <= @priced.tax
  claim @is_credited or @lot == @priced.lot()
  claim 0 <= @tax_left() <= @amount_left() <= @lot.amount and @tax_left() <= @lot.tax

// What hasn't gone back yet. The tax is part of the amount.
fn ReturnLine.units_left(self) -> Int { @lot.units - @returned }
spec fn ReturnLine.amount_left(self) -> Int { @lot.amount - @lot.amount_for(@returned) }
spec fn ReturnLine.tax_left(self) -> Int { @lot.tax - @lot.tax_for(@returned) }

spec fn ReturnLine.refunded(self) -> Int { @priced.paid - @amount_left() }
spec fn ReturnLine.tax_refunded(self) -> Int { @priced.tax - @tax_left() }

pub type ReturnError = no_such_line | too_many_units | too_few_units

ReturnError is Shown {
  fn text(self) -> Text {
    match self {
      :no_such_line => "the order has no such line"
      :too_many_units => "the line doesn't have that many units left to return"
      :too_few_units => "a return has to be at least one unit"
    }
  }
}

pub fn Returns.new(lines: [PricedLine]) -> Returns {
  claim result.refunded == 0 and result.paid() == lines.sum(line => line.paid)
  claim result.tax_refunded() == 0 and result.tax_paid() == lines.sum(line => line.tax)
  claim result.order() == lines
  claim every at, line in lines { result.units_left(at) == line.quantity }
  claim every at, line in lines {
    result.amount_left(at) == line.paid and result.tax_left(at) == line.tax
  }

  claim every at: Int { not result.is_credited(at) }

  Returns { lines: lines.map(priced => ReturnLine { priced, lot: priced.lot() }), refunded: 0 }
}

// Returns how many of a line's units can still come back, or none if there's no such line.
pub fn Returns.units_left(self, line: Int) -> Int? {
  found = try @lines.get(line)
  found.units_left()
}

pub fn Returns.is_complete(self) -> Bool {
  claim result == every line in 0..@lines.size { @units_left(line) == 0 }

  @lines.all(line => line.units_left() == 0)
}

// Takes back the next units of a line, and returns what to pay for them. That brings its refunds
// up to the returned units' share of what checkout or its last credit left on it.
pub fn Returns.refund(edit self, line: Int, units: Int = 1) -> Refund fails ReturnError {
  claim succeeds == ((old self).return_error(line, units) is none)
  claim if fails reason { (old self).return_error(line, units) == reason }
  claim if fails { identical(self, old self) }
  claim if succeeds { @refunded == old @refunded + result.amount }
  claim if succeeds { @tax_refunded() == (old self).tax_refunded() + result.tax }
  claim if succeeds { result.tax <= result.amount }
  claim if succeeds and (old self).units_left(line) is some(left) {
    @units_left(line) == left - units
      and (old self).lines[line].lot.is_worth(left, units, result)
      and (@is_credited(line) or @order()[line].lot().is_worth(left, units, result))
  }

  claim if succeeds { @lines[line].lot == (old self).lines[line].lot }
  claim if succeeds { @has_paid_out(old self, line, result) }
  claim every other: Int { other == line or @has_same_line(old self, other) }
  claim @is_credited(line) == (old self).is_credited(line)
  claim @order() == (old self).order()
  claim @paid() == (old self).paid() and @tax_paid() == (old self).tax_paid()

  ReturnLine { lot, returned, .. } = @lines.get(line) else fail :no_such_line
  if units < 1 { fail :too_few_units }
  if units > lot.units - returned { fail :too_many_units }

  proof units_between(lot, returned, returned + units)
  proof totals_rise(lot, 0, returned + units)
  proof totals_rise(lot, returned + units, lot.units)
  proof totals_at_ends(lot)
  refund = lot.refund_for(returned, returned + units)
  prove @refunded + refund.amount <= @paid()
  @lines[line].returned += units
  @refunded += refund.amount
  refund
}

// The first reason to refuse a return, if there's any.
pub spec fn Returns.return_error(self, line: Int, units: Int) -> ReturnError? {
  left = @units_left(line) else return :no_such_line
  if units < 1 { :too_few_units } else if units > left { :too_many_units } else { none }
}

// The next `units` of the last `left` units of a lot come to this refund.
spec fn Lot.is_worth(self, left: Int, units: Int, refund: Refund) -> Bool {
  next = range_list(@units - left, @units - left + units)
  refund.amount == next.sum(unit => @unit_amount(unit))
    and refund.tax == next.sum(unit => @unit_tax(unit))
}

pub type CreditError = no_such_line | too_small | too_large

CreditError is Shown {
  fn text(self) -> Text {
    match self {
      :no_such_line => "the order has no such line"
      :too_small => "a credit has to be at least a cent"
      :too_large => "the credit is more than what's left to refund on the line"
    }
  }
}

// Gives back `amount` cents, tax included, on a line whose units the customer keeps. If those are
// returned later, they refund that much less between them.
pub fn Returns.credit(edit self, line: Int, amount: Int) -> Refund fails CreditError {
  claim succeeds == ((old self).credit_error(line, amount) is none)
  claim if fails reason { (old self).credit_error(line, amount) == reason }
  claim if fails { identical(self, old self) }
  claim if succeeds {
    result.amount == amount and @refunded == old @refunded + amount
  }

  claim if succeeds { @tax_refunded() == (old self).tax_refunded() + result.tax }
  claim if succeeds { result.tax <= result.amount }
  claim if succeeds { (old self).lines[line].has_right_tax(result) }
  claim if succeeds { @lines[line].returned == 0 }  // Later returns are counted afresh.
  claim if succeeds { @has_paid_out(old self, line, result) }
  claim every other: Int { other == line or @has_same_line(old self, other) }
  claim @units_left(line) == (old self).units_left(line)
  claim @is_complete() == (old self).is_complete()
  claim @order() == (old self).order()
  claim @paid() == (old self).paid() and @tax_paid() == (old self).tax_paid()

  ReturnLine { priced, lot, returned, .. } = @lines.get(line) else fail :no_such_line
  if amount < 1 { fail :too_small }
  left = lot.refund_for(returned, lot.units)
  if amount > left.amount { fail :too_large }

  // Each share is rounded, so several could give back more tax than was paid, or leave more tax on
  // the line than there's money to return it in.
  share = amount.mul_div(priced.tax, priced.paid, :half_up) else never
  tax = share.clamp(left.tax - (left.amount - amount), left.tax)

  rest = Lot { units: lot.units - returned, amount: left.amount - amount, tax: left.tax - tax }
  @lines[line] = ReturnLine { priced, lot: rest, is_credited: proof_only(true) }
  @refunded += amount
  Refund { amount, tax }
}

// The first reason to refuse a credit, if there's any.
pub spec fn Returns.credit_error(self, line: Int, amount: Int) -> CreditError? {
  left = @amount_left(line) else return :no_such_line
  if amount < 1 { :too_small } else if amount > left { :too_large } else { none }
}

// The tax is the line's proportion to the nearest cent, with a half going up. It's only less if
// it's all the tax that's left, and only more if the rest of the credit is all that's left besides
// tax.
spec fn ReturnLine.has_right_tax(self, credit: Refund) -> Bool {
  excess = 2 * (credit.tax * @priced.paid - credit.amount * @priced.tax)
  (excess > -@priced.paid or credit.tax == @tax_left())
    and (excess <= @priced.paid or credit.amount - credit.tax == @amount_left() - @tax_left())
}

// What was paid for a line, and the tax in that, less its refunds and credits so far.
pub spec fn Returns.amount_left(self, line: Int) -> Int? { @lines.get(line)?.amount_left() }
pub spec fn Returns.tax_left(self, line: Int) -> Int? { @lines.get(line)?.tax_left() }

// What's left on the line has gone down by just this refund.
pub spec fn Returns.has_paid_out(self, before: Returns, line: Int, refund: Refund) -> Bool {
  @amount_left(line) is some(amount)
    and before.amount_left(line) == amount + refund.amount
    and @tax_left(line) is some(tax)
    and before.tax_left(line) == tax + refund.tax
}

pub spec fn Returns.has_same_line(self, before: Returns, line: Int) -> Bool {
  @units_left(line) == before.units_left(line)
    and @amount_left(line) == before.amount_left(line)
    and @tax_left(line) == before.tax_left(line)
    and @is_credited(line) == before.is_credited(line)
    and @lines.get(line)?.lot == before.lines.get(line)?.lot
}

pub spec fn Returns.is_credited(self, line: Int) -> Bool {
  @lines.get(line) is some(found) and found.is_credited
}

pub spec fn Returns.order(self) -> [PricedLine] { @lines.map(line => line.priced) }
pub spec fn Returns.paid(self) -> Int { @lines.sum(line => line.priced.paid) }
pub spec fn Returns.tax_paid(self) -> Int { @lines.sum(line => line.priced.tax) }

// The sum of the tax that `refund` and `credit` have reported so far.
pub spec fn Returns.tax_refunded(self) -> Int { @lines.sum(line => line.tax_refunded()) }

// This holds of every Returns, so it holds after any refunds and credits in any order.
pub proof fn refunds_match_payment(returns: Returns) {
  claim returns.refunded <= returns.paid()
  claim if returns.is_complete() { returns.refunded == returns.paid() }
  claim returns.tax_refunded() <= returns.tax_paid()
  claim if returns.is_complete() { returns.tax_refunded() == returns.tax_paid() }
}

// The same goes for each line by itself.
pub proof fn line_refunds_match_payment(returns: Returns, line: Int) {
  require 0 <= line < returns.order().size
  claim returns.amount_left(line) is some(amount)
    and returns.tax_left(line) is some(tax)
    and 0 <= tax <= amount
    and (returns.units_left(line) != 0 or amount == 0)
}

// Nobody gains or loses by bringing back only part of a line. Unless it has had a credit, its
// refunds so far are within a cent of the returned units' share, and so is the tax in them.
pub proof fn part_returns_are_fair(returns: Returns, line: Int) {
  require 0 <= line < returns.order().size and not returns.is_credited(line)

  spec priced = returns.order()[line]
  claim returns.units_left(line) is some(units)
    and returns.amount_left(line) is some(amount)
    and is_near_share(priced.paid - amount, priced.paid, priced.quantity - units, priced.quantity)
  claim returns.amount_left(line) is some(amount)
    and returns.tax_left(line) is some(tax)
    and (priced.paid == 0
      or is_near_share(priced.tax - tax, priced.tax, priced.paid - amount, priced.paid))
}

// `share` is less than a cent from `part / whole` of the amount.
spec fn is_near_share(share: Int, amount: Int, part: Int, whole: Int) -> Bool {
  -whole < share * whole - amount * part < whole
}

// No line or amount that staff type can stop the program, if the order's total fits in an Int.
fn credit_never_panics(edit returns: Returns, line: Int, amount: Int) -> Refund {
  proved require returns.paid() <= Int.max_value()
  claim never panics

  returns.credit(line, amount)
}

// Nor can any line or number of units.
fn refund_never_panics(edit returns: Returns, line: Int, units: Int) -> Refund {
  proved require returns.paid() <= Int.max_value()
  claim never panics

  returns.refund(line, units)
}
