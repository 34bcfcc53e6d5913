# Notes

## Open questions
SPEC.md is silent on these, so each has a provisional answer.
- **In what order do stacked promotions apply?** In the order that the store lists them, each to what
  the earlier ones left. The search tries every permitted combination, but no other order.
- **Is a minimum spend judged before or after other discounts?** Before, at list prices, and on the
  lines that the promotion covers. So one promotion never disqualifies another.
- **Where is tax rounded?** Once for each tax class in a cart, after discounts, and then it's spread
  over the class's lines. Some countries round each line instead.
- **Does a return take back a promotion that the rest of the cart wouldn't have earned?** No, since
  each unit's refund is fixed at checkout.
- **May a very hard cart be refused, or given a nearly cheapest offer?** No. It gets the cheapest,
  however long that takes, and its batch waits for it. README.md says which carts can take minutes.
- **Should a multi-buy count a product that's on two lines?** It doesn't, since a line doesn't say
  what its product is. Two lines of one unit each get nothing from "buy one, get one free".

## Rules that must always hold
1. A cart's lines add up to the cart exactly: its discount, its tax and its total.
2. Returning every unit, in any order, gives back exactly what was paid, and never more.
3. The customer gets the cheapest offer that the store permits, tax and all.
4. Nobody gets a promotion that they don't qualify for, or two that may not combine.
5. No line, tax or refund goes below zero.
6. A cart costs what the plain version says, to the cent, whatever else is in its batch.

## Other rules
- A percentage is rounded once for the cart, and a tax once for each class. A half cent goes up.
- A discount is spread in proportion to what's left on the lines that it covers. Leftover cents go to
  the lines that lost most in rounding down, and then to the earliest.
- A promotion that would take nothing off isn't part of an offer.
- Of offers that cost the same, the first in dictionary order of their promotions' positions wins. So
  an early coupon may be used even where a later promotion would have made the cart free by itself.
- A discount on a price that includes tax comes off the whole price, and the tax is worked out from
  what's left.
- `buy_get` counts units within one line, so a product should be on one line. A free unit is worth
  its share of what earlier promotions left, rounded down for the line.
- The units of a line share its price equally, free ones included, and the first to be returned get
  the leftover cents.
- One invalid cart fails its whole batch. `Rules.subtotal` tests a cart beforehand.
