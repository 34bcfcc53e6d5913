// Checks out a cart, and then takes it all back a unit at a time.

import pricing { Cart, Cents, Line, Promotion, Returns, Rules, TaxClass, percent }

// Tax classes, by their positions in the rules.
const untaxed = 0
const standard = 1

// A tag for lines, and one for carts.
const books: u64 = 1
const has_coupon: u64 = 1

fn main() {
  classes = [
    TaxClass { rate: 0, is_included: false },
    TaxClass { rate: 88_750, is_included: false },
  ]
  sale = Promotion {
    name: "Book sale",
    discount: :percent_off(15 * percent),
    combines: :with_any,
    line_tags: books,
  }

  spend = Promotion {
    name: "$10 off $50",
    discount: :amount_off(1000),
    combines: :with_any,
    min_spend: 5000,
  }

  coupon = Promotion {
    name: "Welcome coupon",
    discount: :percent_off(20 * percent),
    combines: :with_none,
    cart_tags: has_coupon,
  }

  rules = Rules.new(classes, [sale, spend, coupon])

  names = ["Novel", "Mug"]
  novels = Line { quantity: 3, unit_price: 1299, tax_class: untaxed, tags: books }
  mugs = Line { quantity: 2, unit_price: 850, tax_class: standard }
  receipt = rules.price(Cart { lines: [novels, mugs], tags: has_coupon })

  for saving in receipt.offer {
    Console.print("{rules.promotions[saving.promotion].name} saves {dollars(saving.amount)}")
  }

  for at, line in receipt.lines {
    Console.print(
      "{line.quantity} x {names[at]}: {dollars(line.paid)} with {dollars(line.tax)} tax"
    )
  }

  Console.print("Paid {dollars(receipt.totals.total)}")

  var returns = Returns.new(receipt.lines)
  for line in [1, 0, 0, 1, 0] {
    Console.print("{names[line]} returned for {dollars(returns.refund(line).amount)}")
  }

  Console.print("Refunded {dollars(returns.refunded)}")
}

fn dollars(amount: Cents) -> Text { "${amount / 100}.{(amount % 100).zero_pad(2)}" }
