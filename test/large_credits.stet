// A million credits, with returns between them, on an order at a cart's limits. This would never
// finish if either took time for each unit.

import pricing { Cart, Line, Returns, Rules, TaxClass, cart_limit, percent }

const rounds = 1_000_000

data Mismatch { lines: Int, amount: Int, tax: Int }

fn main() {
  rules = Rules.new([TaxClass { rate: 1000 * percent, is_included: false }], [])
  for count in [1, 100_000] {
    line = Line { quantity: cart_limit / count, unit_price: 1, tax_class: 0 }
    receipt = rules.price(Cart { lines: List.filled(count, line) })

    var returns = Returns.new(receipt.lines), amount = 0, tax = 0

    // Half the units stay until the end, so that there's always money left to credit.
    for round in 0..rounds {
      credit = returns.credit(round % count, 500_000_000 + round)
      refund = returns.refund(round % count, units: cart_limit / 2 / rounds)
      amount += credit.amount + refund.amount
      tax += credit.tax + refund.tax
    }

    for at in 0..count {
      refund = returns.refund(at, units: line.quantity / 2)
      amount += refund.amount
      tax += refund.tax
    }

    if not returns.is_complete() or amount != receipt.totals.total or tax != receipt.totals.tax {
      fail Mismatch { lines: count, amount, tax }
    }

    Console.print("{count.with_noun("line", "lines")} gave back {amount}, with {tax} of tax")
  }
}
