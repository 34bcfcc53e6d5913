// Prices carts that can reach the real limit on work, which takes too long for the ordinary tests.

import pricing { Cart, Promotion, Receipt, Rules }
import ../tests/close_deals { classes, one_of_each, sales }

data Unexpected { what: Text }

fn check(what: Str, holds: Bool) {
  Console.print(what)
  if not holds { fail Unexpected { what } }
}

fn receipt_alone(rules: Rules, cart: Cart) -> Receipt? {
  rules.price(cart) catch _ { none }
}

fn main() {
  vouchers = List.filled_by(60, at => Promotion {
    name: "voucher {at}",
    discount: :amount_off(1),
    combines: :with_any,
  })

  // Any of the vouchers might be better left unused, for all that the floor can tell.
  rules = Rules.new(classes, vouchers + sales)
  hard = one_of_each(60, at => 100 + at, at => at % 3)
  check("a cart with sixty close calls is refused", receipt_alone(rules, hard) is none)
}
