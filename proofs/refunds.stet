// The terms that refunds.stet's claims use, and why refunds and credits give back what was paid.
// None of this runs.

part of pricing

// What a lot's units are worth

// The first `count` units' share of the amount, rounded up.
spec fn Lot.amount_for(self, count: Int) -> Int { (count * @amount + @units - 1) / @units }

// The tax in that, in the lot's proportion, to the nearest cent. A half goes up.
spec fn Lot.tax_for(self, count: Int) -> Int {
  if @amount == 0 { 0 } else { (2 * @amount_for(count) * @tax + @amount) / (2 * @amount) }
}

// A unit is worth the rise in those totals.
spec fn Lot.unit_amount(self, unit: Int) -> Int { @amount_for(unit + 1) - @amount_for(unit) }
spec fn Lot.unit_tax(self, unit: Int) -> Int { @tax_for(unit + 1) - @tax_for(unit) }

// When a lot has `units_left`, its next `units` come to this refund.
spec fn Lot.is_worth(self, units_left: Int, units: Int, refund: Refund) -> Bool {
  next = range_list(@units - units_left, @units - units_left + units)
  refund.amount == next.sum(unit => @unit_amount(unit))
    and refund.tax == next.sum(unit => @unit_tax(unit))
}

// Neither total ever falls, and the tax rises no faster than the amount.
proof fn totals_rise(lot: Lot, from: Int, to: Int) {
  require 0 <= from <= to <= lot.units
  claim 0 <= lot.tax_for(to) - lot.tax_for(from) <= lot.amount_for(to) - lot.amount_for(from)
}

proof fn totals_at_ends(lot: Lot) {
  claim lot.amount_for(0) == 0 and lot.tax_for(0) == 0
  claim lot.amount_for(lot.units) == lot.amount and lot.tax_for(lot.units) == lot.tax
}

proof fn units_between(lot: Lot, from: Int, to: Int) {
  require 0 <= from <= to <= lot.units
  claim range_list(from, to).sum(unit => lot.unit_amount(unit))
    == lot.amount_for(to) - lot.amount_for(from)
  claim range_list(from, to).sum(unit => lot.unit_tax(unit)) == lot.tax_for(to) - lot.tax_for(from)

  if to > from { units_between(lot, from, to - 1) }
}

// However many units are back, what they refund and what they leave are both sound amounts.
proof fn totals_fit_lot(lot: Lot, count: Int) {
  require 0 <= count <= lot.units
  claim 0 <= lot.tax_for(count) <= lot.amount_for(count)
  claim 0 <= lot.tax - lot.tax_for(count) <= lot.amount - lot.amount_for(count)

  totals_rise(lot, 0, count)
  totals_rise(lot, count, lot.units)
  totals_at_ends(lot)
}

// What an order has had back

// What hasn't gone back yet. The tax is part of the amount.
spec fn ReturnLine.amount_left(self) -> Int { @lot.amount - @lot.amount_for(@returned) }
spec fn ReturnLine.tax_left(self) -> Int { @lot.tax - @lot.tax_for(@returned) }

spec fn ReturnLine.refunded(self) -> Int { @priced.paid - @amount_left() }
spec fn ReturnLine.tax_refunded(self) -> Int { @priced.tax - @tax_left() }

// What was paid for a line, and the tax in that, less its refunds and credits so far.
pub spec fn Returns.amount_left(self, line: Int) -> Int? { @lines.get(line)?.amount_left() }
pub spec fn Returns.tax_left(self, line: Int) -> Int? { @lines.get(line)?.tax_left() }

pub spec fn Returns.is_credited(self, line: Int) -> Bool {
  @lines.get(line) is some(found) and found.is_credited
}

pub spec fn Returns.order(self) -> [PricedLine] { @lines.map(line => line.priced) }
pub spec fn Returns.paid(self) -> Int { @lines.sum(line => line.priced.paid) }
pub spec fn Returns.tax_paid(self) -> Int { @lines.sum(line => line.priced.tax) }

// The sum of the tax that `refund` and `credit` have reported so far.
pub spec fn Returns.tax_refunded(self) -> Int { @lines.sum(line => line.tax_refunded()) }

// What one return or credit does

// The first reason to refuse a return, if there's any.
pub spec fn Returns.return_error(self, line: Int, units: Int) -> ReturnError? {
  units_left = @units_left(line) else return :no_such_line
  if units < 1 { :too_few_units } else if units > units_left { :too_many_units } else { none }
}

// The line has that many fewer units of the same lot, and the refund is what they're worth. Unless
// the line has had a credit, that's also what they were worth at checkout.
pub spec fn Returns.has_taken_back(
  self,
  before: Returns,
  line: Int,
  units: Int,
  refund: Refund,
) -> Bool {
  before.units_left(line) is some(units_left)
    and @units_left(line) == units_left - units
    and @lines[line].lot == before.lines[line].lot
    and before.lines[line].lot.is_worth(units_left, units, refund)
    and (@is_credited(line) or @order()[line].lot().is_worth(units_left, units, refund))
}

// The first reason to refuse a credit, if there's any.
pub spec fn Returns.credit_error(self, line: Int, amount: Int) -> CreditError? {
  amount_left = @amount_left(line) else return :no_such_line
  if amount < 1 { :too_small } else if amount > amount_left { :too_large } else { none }
}

// The tax is the line's proportion to the nearest cent, with a half going up. It's only less if
// it's all the tax that's left, and only more if the rest of the credit is all that's left besides
// tax.
spec fn ReturnLine.has_right_tax(self, credit: Refund) -> Bool {
  excess = 2 * (credit.tax * @priced.paid - credit.amount * @priced.tax)
  (excess > -@priced.paid or credit.tax == @tax_left())
    and (excess <= @priced.paid or credit.amount - credit.tax == @amount_left() - @tax_left())
}

// The order's totals have gone up by a refund, whose tax is part of it, and the line has paid it
// out.
pub spec fn Returns.has_recorded(self, before: Returns, line: Int, refund: Refund) -> Bool {
  refund.tax <= refund.amount
    and @refunded == before.refunded + refund.amount
    and @tax_refunded() == before.tax_refunded() + refund.tax
    and @has_paid_out(before, line, refund)
}

// What's left on the line has gone down by just this refund.
pub spec fn Returns.has_paid_out(self, before: Returns, line: Int, refund: Refund) -> Bool {
  @amount_left(line) is some(amount)
    and before.amount_left(line) == amount + refund.amount
    and @tax_left(line) is some(tax)
    and before.tax_left(line) == tax + refund.tax
}

// What was bought and paid is the same, and so is every line but this one.
pub spec fn Returns.has_same_rest(self, before: Returns, line: Int) -> Bool {
  @order() == before.order()
    and @paid() == before.paid()
    and @tax_paid() == before.tax_paid()
    and every other: Int { other == line or @has_same_line(before, other) }
}

pub spec fn Returns.has_same_line(self, before: Returns, line: Int) -> Bool {
  @units_left(line) == before.units_left(line)
    and @amount_left(line) == before.amount_left(line)
    and @tax_left(line) == before.tax_left(line)
    and @is_credited(line) == before.is_credited(line)
    and @lines.get(line)?.lot == before.lines.get(line)?.lot
}

// What holds after any of them, in any order

// Refunding each unit of a line once, in any order, returns what was paid for it, and all its tax.
pub proof fn units_add_up(line: PricedLine, order: [Int]) {
  require is_permutation(order, range_list(0, line.quantity))
  claim order.sum(unit => line.lot().unit_amount(unit)) == line.paid
  claim order.sum(unit => line.lot().unit_tax(unit)) == line.tax

  units_between(line.lot(), 0, line.quantity)
  totals_at_ends(line.lot())
}

// This holds of every Returns, so it holds after any refunds and credits in any order.
pub proof fn refunds_match_payment(returns: Returns) {
  claim returns.refunded <= returns.paid()
  claim if returns.is_complete() { returns.refunded == returns.paid() }
  claim returns.tax_refunded() <= returns.tax_paid()
  claim if returns.is_complete() { returns.tax_refunded() == returns.tax_paid() }
}

// The same goes for each line by itself.
pub proof fn line_refunds_match_payment(returns: Returns, line: Int) {
  require 0 <= line < returns.order().size
  claim returns.amount_left(line) is some(amount)
    and returns.tax_left(line) is some(tax)
    and 0 <= tax <= amount
    and (returns.units_left(line) != 0 or amount == 0)
}

// Nobody gains or loses by bringing back only part of a line. Unless it has had a credit, its
// refunds so far are within a cent of the returned units' share, and so is the tax in them.
pub proof fn part_returns_are_fair(returns: Returns, line: Int) {
  require 0 <= line < returns.order().size and not returns.is_credited(line)

  spec priced = returns.order()[line]
  claim returns.units_left(line) is some(units)
    and returns.amount_left(line) is some(amount)
    and is_near_share(priced.paid - amount, priced.paid, priced.quantity - units, priced.quantity)
  claim returns.amount_left(line) is some(amount)
    and returns.tax_left(line) is some(tax)
    and (priced.paid == 0
      or is_near_share(priced.tax - tax, priced.tax, priced.paid - amount, priced.paid))
}

// `share` is less than a cent from `part / whole` of the amount.
spec fn is_near_share(share: Int, amount: Int, part: Int, whole: Int) -> Bool {
  -whole < share * whole - amount * part < whole
}

// No line or number that staff type can stop the program, if the order's total fits in an Int.
//
// `claim never panics` can't have a condition, so it can't go on `refund` and `credit` themselves.
// These two exist to carry it. Nothing calls them, but deleting one would lose that proof.
fn refund_never_panics(edit returns: Returns, line: Int, units: Int) -> Refund {
  proved require returns.paid() <= Int.max_value()
  claim never panics

  returns.refund(line, units)
}

fn credit_never_panics(edit returns: Returns, line: Int, amount: Int) -> Refund {
  proved require returns.paid() <= Int.max_value()
  claim never panics

  returns.credit(line, amount)
}
