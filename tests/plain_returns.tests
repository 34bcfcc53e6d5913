// Drawn credits and returns, against a plain version that keeps a list of each unit's worth.

import pricing { CreditError, PricedLine, Refund, Returns }

data PlainLine { priced: PricedLine, units: List<Refund> }

// Deals out the cents one at a time. Each unit takes them until the units so far have their share,
// and then takes tax for as long as that comes no further from the proportion.
fn deal(amount: Int, tax: Int, count: Int) -> List<Refund> {
  var dealt = Refund { amount: 0, tax: 0 }, units = List<Refund>()
  for back in 1..=count {
    before = copy dealt
    while dealt.amount * count < amount * back { dealt.amount += 1 }
    while dealt.tax < tax and (2 * dealt.tax + 1) * amount <= 2 * dealt.amount * tax {
      dealt.tax += 1
    }

    units.push(Refund { amount: dealt.amount - before.amount, tax: dealt.tax - before.tax })
  }

  units
}

fn total(refunds: [Refund]) -> Refund {
  Refund { amount: refunds.sum(refund => refund.amount), tax: refunds.sum(refund => refund.tax) }
}

fn PlainLine.refund(edit self, units: Int) -> Refund {
  refund = total(@units[..units])
  @units.remove_range(0, units)
  refund
}

fn PlainLine.credit(edit self, amount: Int) -> Refund {
  left = total(@units)
  if amount < 1 { fail CreditError.too_small }
  if amount > left.amount { fail CreditError.too_large }

  // Of the taxes that the line can bear, this is the nearest to its proportion, or the higher of
  // two.
  tax = List
      .filled_by(amount + 1, cents => cents)
      .filter(cents => 0 <= left.tax - cents <= left.amount - amount)
      .min_by(cents => ((cents * @priced.paid - amount * @priced.tax).abs(), -cents))
    else panic("some tax always fits")

  @units = deal(left.amount - amount, left.tax - tax, @units.size)
  Refund { amount, tax }
}

// Amounts are small, so that lines run out and rounding matters.
type FewCents = Int where 0 <= it <= 20
type FewUnits = Int where 1 <= it <= 3
type LineUnits = Int where 1 <= it <= 6
type OrderLine = Int where 0 <= it < 2
type Amount = Int where -1 <= it <= 12
type Step = credit(Amount) | refund(FewUnits)

data Bought { quantity: LineUnits, net: FewCents, tax: FewCents }

fn Bought.priced(self) -> PricedLine {
  PricedLine { quantity: @quantity, discount: 0, tax: @tax, paid: @net + @tax }
}

test "credits and returns in any order agree with the plain version" (
  bought: [Bought; 2],
  steps: [(OrderLine, Step)],
) {
  order = bought.map(line => line.priced())
  var returns = Returns.new(order), paid_out = List<Refund>()
  var plain =
    order.map(priced => PlainLine { priced, units: deal(priced.paid, priced.tax, priced.quantity) })

  for (line, step) in steps {
    match step {
      :credit(amount) => {
        expected = plain[line].credit(amount) catch reason {
          expect returns.credit(line, amount) fails reason
          continue
        }

        expect returns.credit(line, amount) == expected
        paid_out.push(expected)
      }
      :refund(units) if units > plain[line].units.size => {
        expect returns.refund(line, units) fails :too_many_units
      }
      :refund(units) => {
        expected = plain[line].refund(units)
        expect returns.refund(line, units) == expected
        paid_out.push(expected)
      }
    }

    expect returns.refunded == total(paid_out).amount
    expect returns.is_complete() == plain.all(each => each.units.is_empty())
  }

  for line, rest in plain {
    expect returns.units_left(line) == rest.units.size
    for unit in rest.units { expect returns.refund(line) == unit }
    paid_out.extend(rest.units)
  }

  expect total(paid_out) == total(order.map(line => Refund { amount: line.paid, tax: line.tax }))
}

// This is what README.md tells a store to save about a credit, and how to bring an order back.
data SavedCredit { line: Int, amount: Int, units_left: Int }

fn restore(order: [PricedLine], credits: [SavedCredit], units_left: [Int]) -> Returns {
  var returns = Returns.new(order)
  for credit in credits {
    return_down_to(edit returns, credit.line, credit.units_left)
    _ = returns.credit(credit.line, credit.amount)
  }

  for line, left in units_left { return_down_to(edit returns, line, left) }
  returns
}

fn units_left(returns: Returns, line: Int) -> Int {
  returns.units_left(line) else panic("the order has that line")
}

fn return_down_to(edit returns: Returns, line: Int, left: Int) {
  units = units_left(returns, line) - left
  if units > 0 { _ = returns.refund(line, units) }
}

test "an order that's restored from what was saved goes on as it would have" (
  bought: [Bought; 2],
  steps: [(OrderLine, Step)],
) {
  order = bought.map(line => line.priced())
  var returns = Returns.new(order), credits = List<SavedCredit>()
  for (line, step) in steps {
    match step {
      :credit(amount) => {
        _ = returns.credit(line, amount) catch _ { continue }
        credits.push(SavedCredit { line, amount, units_left: units_left(returns, line) })
      }
      :refund(units) => {
        _ = returns.refund(line, units) catch _ { continue }
      }
    }
  }

  var restored = restore(order, credits, [units_left(returns, 0), units_left(returns, 1)])
  expect restored.refunded == returns.refunded
  for line in 0..order.size {
    for _ in 0..units_left(returns, line) { expect restored.refund(line) == returns.refund(line) }
  }

  expect restored.is_complete()
}
