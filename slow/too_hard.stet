// Prices carts against the real limit on work, which takes minutes unless it's built with
// `stet build`.

import pricing { Cart, InvalidCart, Line, Promotion, Rules }
import ../tests/builders { one_of_each, receipt_alone }
import ../tests/close_deals { deals }
import ../tests/weekly_shops { classes, sales }

const empty = Cart { lines: [] }

data Unexpected { what: Text }

fn check(what: Str, holds: Bool) {
  Console.print(what)
  if not holds { fail Unexpected { what } }
}

fn refusal(rules: Rules, carts: [Cart]) -> InvalidCart? {
  _ = rules.price_all(carts) catch invalid { return invalid }
  none
}

// Any of the vouchers might be better left unused, for all that the floor can tell.
fn check_hopeless_cart() {
  vouchers = List.filled_by(60, at => Promotion {
    name: "voucher {at}",
    discount: :amount_off(1),
    combines: :with_any,
  })

  rules = Rules.new(classes, vouchers + sales)
  hard = one_of_each(60, at => 100 + at, at => at % 3)
  invalid = Cart { lines: [Line { unit_price: 100, tax_class: 3 }] }
  check("a cart with sixty close calls is refused", receipt_alone(rules, hard) is none)
  check("it has a subtotal", rules.subtotal(hard) == 7770)
  check(
    "it fails its batch",
    refusal(rules, [empty, hard, invalid]) == InvalidCart { position: 1, reason: :too_hard },
  )
  check(
    "an invalid cart before it does so first",
    refusal(rules, [empty, invalid, hard])
      == InvalidCart { position: 1, reason: :unknown_tax_class(3) },
  )
}

// The owner allows this one to be either priced or refused.
fn check_borderline_cart() {
  rules = Rules.new(classes, deals(60) + sales)
  cart = one_of_each(60, _ => 100, at => at % 3)
  batch = [empty, cart, empty]
  if receipt_alone(rules, cart) is some(receipt) {
    check(
      "sixty deals that are a cent apart are priced in a batch too",
      rules.price_all(batch).receipt(1) == receipt,
    )
  } else {
    check(
      "sixty deals that are a cent apart are refused in a batch too",
      refusal(rules, batch) == InvalidCart { position: 1, reason: :too_hard },
    )
  }
}

fn main() {
  check_hopeless_cart()
  check_borderline_cart()
}
