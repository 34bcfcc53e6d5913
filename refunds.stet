// What goes back to a customer, for units that are returned or as a credit on ones that are kept.

part of pricing

// `amount` goes back to the customer, and `tax` is the part of it that was tax.
pub data Refund { amount: Cents, tax: Cents }

// Returns what one unit is worth, counting from 0, unless its line has had a credit. The first
// units get the leftover cents.
pub fn PricedLine.unit_refund(self, unit: Int) -> Refund {
  require 0 <= unit < @quantity
  claim never panics
  claim result.amount == unit_share(@paid, @quantity, unit)
  claim result.tax == unit_share(@tax, @quantity, unit)
  claim result.tax <= result.amount

  Refund {
    amount: first_units(@paid, @quantity, unit + 1) - first_units(@paid, @quantity, unit),
    tax: first_units(@tax, @quantity, unit + 1) - first_units(@tax, @quantity, unit),
  }
}

// Returns how much of a line's amount belongs to its first `count` units.
fn first_units(amount: Cents, quantity: Quantity, count: Int) -> Cents {
  require 0 <= count <= quantity

  count * (amount / quantity) + min(count, amount % quantity)
}

spec fn unit_share(amount: Int, quantity: Quantity, unit: Int) -> Int {
  amount / quantity + if unit < amount % quantity { 1 } else { 0 }
}

// Refunding each unit of a line once, in any order, returns what was paid for it, and all its tax.
pub proof fn units_add_up(line: PricedLine, order: [Int]) {
  require is_permutation(order, range_list(0, line.quantity))
  claim order.sum(unit => unit_share(line.paid, line.quantity, unit)) == line.paid
  claim order.sum(unit => unit_share(line.tax, line.quantity, unit)) == line.tax

  shares_between(line.paid, line.quantity, 0, line.quantity)
  shares_between(line.tax, line.quantity, 0, line.quantity)
}

proof fn shares_between(amount: Cents, quantity: Quantity, from: Int, to: Int) {
  require 0 <= from <= to <= quantity
  claim range_list(from, to).sum(unit => unit_share(amount, quantity, unit))
    == first_shares(amount, quantity, to) - first_shares(amount, quantity, from)

  if to > from { shares_between(amount, quantity, from, to - 1) }
}

spec fn first_shares(amount: Int, quantity: Quantity, count: Int) -> Int {
  count * (amount / quantity) + min(count, amount % quantity)
}

proof fn shares_of_rest(amount: Cents, quantity: Quantity, from: Int, count: Quantity) {
  require 0 <= from <= quantity - count

  spec rest = amount - first_shares(amount, quantity, from)
  claim first_shares(rest, quantity - from, count)
    == first_shares(amount, quantity, from + count) - first_shares(amount, quantity, from)
  claim first_shares(rest, quantity - from, count)
    == range_list(from, from + count).sum(unit => unit_share(amount, quantity, unit))
}

// Keeps track of what has come back from one order, so that nothing is refunded twice.
pub type Returns { lines: List<ReturnLine>, pub readonly refunded: Cents }
  claim @refunded == @lines.sum(line => line.refunded())

type ReturnLine {
  priced: PricedLine,
  left: Balance,
  is_credited: ProofOnly<Bool> = proof_only(false),
}
  claim @left.units <= @priced.quantity
    and @left.amount <= @priced.paid
    and @left.tax <= @priced.tax
  claim @is_credited or @left.is_rest_of(@priced)

spec fn ReturnLine.refunded(self) -> Int { @priced.paid - @left.amount }
spec fn ReturnLine.tax_refunded(self) -> Int { @priced.tax - @left.tax }

// What hasn't gone back yet on one line. `tax` is part of `amount`.
data Balance { units: Int, amount: Cents, tax: Cents }
  where units >= 0 and tax <= amount and (units > 0 or amount == 0)

// This is what the line's last units were worth at checkout.
spec fn Balance.is_rest_of(self, line: PricedLine) -> Bool {
  @amount == line.paid - first_shares(line.paid, line.quantity, line.quantity - @units)
    and @tax == line.tax - first_shares(line.tax, line.quantity, line.quantity - @units)
}

// The units that are left share the balance equally, and the next ones get the leftover cents.
fn Balance.refund_for(self, units: Quantity) -> Refund {
  require units <= @units

  Refund { amount: first_units(@amount, @units, units), tax: first_units(@tax, @units, units) }
}

// Returns what's left once `refund` has been paid, and `units` have come back.
fn Balance.less(self, refund: Refund, units: Int) -> Balance {
  Balance { units: @units - units, amount: @amount - refund.amount, tax: @tax - refund.tax }
}

pub type ReturnError = no_such_line | too_many_units

ReturnError is Shown {
  fn text(self) -> Text {
    match self {
      :no_such_line => "the order has no such line"
      :too_many_units => "the line doesn't have that many units left to return"
    }
  }
}

pub fn Returns.new(lines: [PricedLine]) -> Returns {
  claim result.refunded == 0 and result.paid() == lines.sum(line => line.paid)
  claim result.tax_refunded() == 0 and result.tax_paid() == lines.sum(line => line.tax)
  claim result.order() == lines
  claim every at, line in lines { result.units_left(at) == line.quantity }
  claim every at, line in lines {
    result.amount_left(at) == line.paid and result.tax_left(at) == line.tax
  }

  claim every at: Int { not result.is_credited(at) }

  whole_lines = lines.map(priced => ReturnLine {
    priced,
    left: Balance { units: priced.quantity, amount: priced.paid, tax: priced.tax },
  })

  Returns { lines: whole_lines, refunded: 0 }
}

// Returns how many of a line's units can still come back, or none if there's no such line.
pub fn Returns.units_left(self, line: Int) -> Int? {
  found = try @lines.get(line)
  found.left.units
}

pub fn Returns.is_complete(self) -> Bool {
  claim result == every line in 0..@lines.size { @units_left(line) == 0 }

  @lines.all(line => line.left.units == 0)
}

// Takes back the next units of a line, and returns what to pay for them. That's their share of what
// earlier refunds and credits have left on the line.
pub fn Returns.refund(edit self, line: Int, units: Quantity = 1) -> Refund fails ReturnError {
  claim succeeds == ((old self).units_left(line) is some(left) and units <= left)
  claim if fails { identical(self, old self) }
  claim if succeeds { @refunded == old @refunded + result.amount }
  claim if succeeds { @tax_refunded() == (old self).tax_refunded() + result.tax }
  claim if succeeds { result.tax <= result.amount }
  claim if succeeds and (old self).units_left(line) is some(left) {
    @units_left(line) == left - units
      and (@is_credited(line) or @order()[line].is_worth(left, units, result))
  }

  claim if succeeds { (old self).lines[line].left.is_worth(units, result) }
  claim if succeeds { @has_paid_out(old self, line, result) }
  claim every other: Int { other == line or @has_same_line(old self, other) }
  claim @is_credited(line) == (old self).is_credited(line)
  claim @order() == (old self).order()
  claim @paid() == (old self).paid() and @tax_paid() == (old self).tax_paid()

  ReturnLine { priced, left, is_credited } = @lines.get(line) else fail :no_such_line
  if units > left.units { fail :too_many_units }

  proof shares_between(left.amount, left.units, 0, units)
  proof shares_between(left.tax, left.units, 0, units)

  // Sharing what's left among the units that are left gives each the share that it had at checkout.
  spec returned = priced.quantity - left.units
  proof shares_of_rest(priced.paid, priced.quantity, returned, units)
  proof shares_of_rest(priced.tax, priced.quantity, returned, units)

  refund = left.refund_for(units)
  @lines[line] = ReturnLine { priced, left: left.less(refund, units), is_credited }
  @refunded += refund.amount
  refund
}

// The next `units` of the last `left` units of a line come to this refund.
spec fn PricedLine.is_worth(self, left: Int, units: Int, refund: Refund) -> Bool {
  next = range_list(@quantity - left, @quantity - left + units)
  refund.amount == next.sum(unit => unit_share(@paid, @quantity, unit))
    and refund.tax == next.sum(unit => unit_share(@tax, @quantity, unit))
}

// The next `units` have equal shares of the balance, and those come to this refund.
spec fn Balance.is_worth(self, units: Int, refund: Refund) -> Bool {
  @units >= 1
    and refund.amount == range_list(0, units).sum(unit => unit_share(@amount, @units, unit))
    and refund.tax == range_list(0, units).sum(unit => unit_share(@tax, @units, unit))
}

pub type CreditError = no_such_line | too_small | too_large

CreditError is Shown {
  fn text(self) -> Text {
    match self {
      :no_such_line => "the order has no such line"
      :too_small => "a credit has to be at least a cent"
      :too_large => "the credit is more than what's left to refund on the line"
    }
  }
}

// Gives back `amount` cents, tax included, on a line whose units the customer keeps. If those are
// returned later, they refund that much less between them.
pub fn Returns.credit(edit self, line: Int, amount: Int) -> Refund fails CreditError {
  claim succeeds == ((old self).credit_error(line, amount) is none)
  claim if fails reason { (old self).credit_error(line, amount) == reason }
  claim if fails { identical(self, old self) }
  claim if succeeds {
    result.amount == amount and @refunded == old @refunded + amount
  }

  claim if succeeds { @tax_refunded() == (old self).tax_refunded() + result.tax }
  claim if succeeds { result.tax <= result.amount }
  claim if succeeds { (old self).lines[line].has_right_tax(result) }
  claim if succeeds { @has_paid_out(old self, line, result) }
  claim every other: Int { other == line or @has_same_line(old self, other) }
  claim @units_left(line) == (old self).units_left(line)
  claim @is_complete() == (old self).is_complete()
  claim @order() == (old self).order()
  claim @paid() == (old self).paid() and @tax_paid() == (old self).tax_paid()

  ReturnLine { priced, left, .. } = @lines.get(line) else fail :no_such_line
  if amount < 1 { fail :too_small }
  if amount > left.amount { fail :too_large }

  // Each share is rounded, so several could give back more tax than was paid, or leave more tax on
  // the line than there's money to return it in.
  share = amount.mul_div(priced.tax, priced.paid, :half_up) else never
  tax = share.clamp(left.tax - (left.amount - amount), left.tax)

  credit = Refund { amount, tax }
  @lines[line] = ReturnLine { priced, left: left.less(credit, 0), is_credited: proof_only(true) }
  @refunded += amount
  credit
}

// The first reason to refuse a credit, if there's any.
pub spec fn Returns.credit_error(self, line: Int, amount: Int) -> CreditError? {
  left = @amount_left(line) else return :no_such_line
  if amount < 1 { :too_small } else if amount > left { :too_large } else { none }
}

// The tax is the line's proportion to the nearest cent, with a half going up. It's only less if
// it's all the tax that's left, and only more if the rest of the credit is all that's left besides
// tax.
spec fn ReturnLine.has_right_tax(self, credit: Refund) -> Bool {
  excess = 2 * (credit.tax * @priced.paid - credit.amount * @priced.tax)
  (excess > -@priced.paid or credit.tax == @left.tax)
    and (excess <= @priced.paid or credit.amount - credit.tax == @left.amount - @left.tax)
}

// What was paid for a line, and the tax in that, less its refunds and credits so far.
pub spec fn Returns.amount_left(self, line: Int) -> Int? { @lines.get(line)?.left.amount }
pub spec fn Returns.tax_left(self, line: Int) -> Int? { @lines.get(line)?.left.tax }

// What's left on the line has gone down by just this refund.
pub spec fn Returns.has_paid_out(self, before: Returns, line: Int, refund: Refund) -> Bool {
  @amount_left(line) is some(amount)
    and before.amount_left(line) == amount + refund.amount
    and @tax_left(line) is some(tax)
    and before.tax_left(line) == tax + refund.tax
}

pub spec fn Returns.has_same_line(self, before: Returns, line: Int) -> Bool {
  @units_left(line) == before.units_left(line)
    and @amount_left(line) == before.amount_left(line)
    and @tax_left(line) == before.tax_left(line)
    and @is_credited(line) == before.is_credited(line)
}

pub spec fn Returns.is_credited(self, line: Int) -> Bool {
  @lines.get(line) is some(found) and found.is_credited
}

pub spec fn Returns.order(self) -> [PricedLine] { @lines.map(line => line.priced) }
pub spec fn Returns.paid(self) -> Int { @lines.sum(line => line.priced.paid) }
pub spec fn Returns.tax_paid(self) -> Int { @lines.sum(line => line.priced.tax) }

// The sum of the tax that `refund` and `credit` have reported so far.
pub spec fn Returns.tax_refunded(self) -> Int { @lines.sum(line => line.tax_refunded()) }

// This holds of every Returns, so it holds after any refunds and credits in any order.
pub proof fn refunds_match_payment(returns: Returns) {
  claim returns.refunded <= returns.paid()
  claim if returns.is_complete() { returns.refunded == returns.paid() }
  claim returns.tax_refunded() <= returns.tax_paid()
  claim if returns.is_complete() { returns.tax_refunded() == returns.tax_paid() }
}

// The same goes for each line by itself.
pub proof fn line_refunds_match_payment(returns: Returns, line: Int) {
  require 0 <= line < returns.order().size
  claim returns.amount_left(line) is some(amount)
    and returns.tax_left(line) is some(tax)
    and 0 <= tax <= amount
    and (returns.units_left(line) != 0 or amount == 0)
}

// Nobody gains or loses by bringing back only part of a line. Unless it has had a credit, its
// refunds so far are within a cent of the returned units' share, and so is the tax in them.
pub proof fn part_returns_are_fair(returns: Returns, line: Int) {
  require 0 <= line < returns.order().size and not returns.is_credited(line)

  spec priced = returns.order()[line]
  claim returns.units_left(line) is some(units)
    and returns.amount_left(line) is some(amount)
    and is_near_share(priced.paid - amount, priced.paid, priced.quantity - units, priced.quantity)
  claim returns.amount_left(line) is some(amount)
    and returns.tax_left(line) is some(tax)
    and (priced.paid == 0
      or is_near_share(priced.tax - tax, priced.tax, priced.paid - amount, priced.paid))
}

// `share` is less than a cent from `part / whole` of the amount.
spec fn is_near_share(share: Int, amount: Int, part: Int, whole: Int) -> Bool {
  -whole < share * whole - amount * part < whole
}

// No line or amount that staff type can stop the program, if the order's total fits in an Int.
fn credit_never_panics(edit returns: Returns, line: Int, amount: Int) -> Refund {
  proved require returns.paid() <= Int.max_value()
  claim never panics

  returns.credit(line, amount)
}
