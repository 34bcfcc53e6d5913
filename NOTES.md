# Notes

## Open questions
None.

## Rules that must always hold
1. A cart's lines add up to the cart exactly: its discount, its tax and its total.
2. Returning every unit, in any order, gives back exactly what was paid, and never more.
3. A customer who gets a receipt gets the cheapest offer that the store permits, tax and all, and never
   a nearly cheapest one.
4. Nobody gets a promotion that they don't qualify for, or two that may not combine.
5. No line, tax or refund goes below zero.
6. A receipt is what the plain version says, to the cent.
7. No cart holds up a checkout without end. It's priced, or refused with a reason.
8. A cart gets the same receipt, or the same refusal, on any machine and whatever else is in its batch.
9. Where no earlier promotion has touched its lines, a mix and match takes off the same amount however
   the cart's units are split into lines or ordered.
10. A mix and match takes nothing from a line that has no unit in a set.

## Other rules
- Stacked promotions apply in the order that the store lists them, each to what the earlier ones left.
  No other order is tried.
- A minimum spend is judged at list prices, on the lines that the promotion covers. So one promotion
  never disqualifies another.
- Tax is rounded once for each class in a cart, after discounts, and then spread over the class's lines.
- A return takes back no promotion, since each unit's refund is fixed at checkout.
- A percentage is rounded once for the cart. There and in tax, a half cent goes up.
- A discount is spread in proportion to what's left on the lines that it covers, or for a mix and match,
  to what their units in sets are worth, paid and reduced alike. A cap applies before that. Leftover
  cents go to the lines that lost most in rounding down, and then to the earliest.
- A promotion that would take nothing off isn't part of an offer.
- Of offers that cost the same, the first in dictionary order of their promotions' positions wins. So
  an early coupon may be used even where a later promotion would have made the cart free by itself.
- A discount on a price that includes tax comes off the whole price, and the tax is worked out from
  what's left.
- `buy_get` counts units within one line, so a product should be on one line. A free unit is worth
  its share of what earlier promotions left, rounded down for the line.
- A mix and match lines up its covered units by list price, dearest first, and at the same price the
  earlier line's first. It takes sets from the front, up to any limit, whatever earlier promotions did.
  A unit may be in the sets of two promotions.
- In `mix_buy_get`, the units after a set's first `buy` are reduced, and a short last set counts if it has
  any of those. The percentage comes off what all the reduced units are worth, rounded once.
- In `mix_for_price`, a set counts only if it's full and lists at more than the price. It takes off what
  all the units in its sets are worth, less the price for each set, or nothing if that isn't above zero.
- A line's reduced units are together worth their share of what earlier promotions left on it, rounded
  down. So are its units in sets.
- The units of a line share its price equally, free ones included, and the first to be returned get
  the leftover cents.
- A valid cart whose cheapest offer isn't settled within a fixed limit on work is refused as too hard.
- One cart that's invalid or too hard fails its whole batch, which names the first of those.
  `Rules.subtotal` tests beforehand that a cart is valid, but doesn't foresee that it's too hard.
