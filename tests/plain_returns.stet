// The plain version of returns and credits, which keeps a list of each unit's worth.

import pricing { CreditError, PricedLine, Refund }

pub data PlainLine { priced: PricedLine, units: List<Refund> }

pub fn PlainLine.new(priced: PricedLine) -> PlainLine {
  PlainLine { priced, units: deal(priced.paid, priced.tax, priced.quantity) }
}

// Deals out the cents one at a time. Each unit takes them until the units so far have their share,
// and then takes tax for as long as that comes no further from the proportion.
fn deal(amount: Int, tax: Int, count: Int) -> List<Refund> {
  var dealt = Refund { amount: 0, tax: 0 }, units = List<Refund>()
  for back in 1..=count {
    before = copy dealt
    while dealt.amount * count < amount * back { dealt.amount += 1 }
    while dealt.tax < tax and (2 * dealt.tax + 1) * amount <= 2 * dealt.amount * tax {
      dealt.tax += 1
    }

    units.push(Refund { amount: dealt.amount - before.amount, tax: dealt.tax - before.tax })
  }

  units
}

pub fn total(refunds: [Refund]) -> Refund {
  Refund { amount: refunds.sum(refund => refund.amount), tax: refunds.sum(refund => refund.tax) }
}

pub fn PlainLine.refund(edit self, units: Int) -> Refund {
  refund = total(@units[..units])
  @units.remove_range(0, units)
  refund
}

pub fn PlainLine.credit(edit self, amount: Int) -> Refund {
  left = total(@units)
  if amount < 1 { fail CreditError.too_small }
  if amount > left.amount { fail CreditError.too_large }

  // Of the taxes that the line can bear, this is the nearest to its proportion, or the higher of
  // two.
  tax = List
      .filled_by(amount + 1, cents => cents)
      .filter(cents => 0 <= left.tax - cents <= left.amount - amount)
      .min_by(cents => ((cents * @priced.paid - amount * @priced.tax).abs(), -cents))
    else panic("some tax always fits")

  @units = deal(left.amount - amount, left.tax - tax, @units.size)
  Refund { amount, tax }
}
