# Notes

## Open questions
None.

## Rules that must always hold
1. A cart's lines add up to the cart exactly: its discount, its tax and its total.
2. Returning every unit, in any order, gives back exactly what was paid, and never more. That holds for
   each line and for its tax, and counts any credits. No refund or credit has more tax than money in it.
3. A customer who gets a receipt gets the cheapest offer that the store permits, tax and all, and never
   a nearly cheapest one.
4. Nobody gets a promotion that they don't qualify for, or two that may not combine.
5. No line, tax or refund goes below zero.
6. A receipt is what the plain version says, to the cent.
7. No cart holds up a checkout without end. It's priced, or refused with a reason.
8. A cart gets the same receipt, or the same refusal, on any machine and whatever else is in its batch.
9. Where no earlier promotion has touched its lines, a mix and match takes off the same amount however
   the cart's units are split into lines or ordered.
10. A mix and match takes nothing from a line that has no unit in a set.
11. A credit takes back no unit, and changes nothing on any other line.
12. A return or a credit that's refused changes nothing.
13. On a line that has had no credit, each unit refunds its `unit_refund`.
14. On a line that has had no credit, the refunds so far are within a cent of the returned units' share
    of what was paid.
15. Adding a promotion that a cart doesn't qualify for, anywhere in the list, never changes its price or
    gets it refused.

## Other rules
- Stacked promotions apply in the order that the store lists them, each to what the earlier ones left.
  No other order is tried.
- A minimum spend is judged at list prices, on the lines that the promotion covers. So one promotion
  never disqualifies another.
- Tax is rounded once for each class in a cart, after discounts, and then spread over the class's lines.
- A return takes back no promotion, since what each line cost is fixed at checkout.
- A percentage is rounded once for the cart. There and in tax, a half cent goes up.
- A discount is spread in proportion to what's left on the lines that it covers, or for a mix and match,
  to what their units in sets are worth, paid and reduced alike. A cap applies before that. Leftover
  cents go to the lines that lost most in rounding down, and then to the earliest.
- A promotion that would take nothing off isn't part of an offer.
- Of offers that cost the same, the first in dictionary order of their promotions' positions wins. So
  an early coupon may be used even where a later promotion would have made the cart free by itself.
- A discount on a price that includes tax comes off the whole price, and the tax is worked out from
  what's left.
- `buy_get` counts units within one line, so a product should be on one line. A free unit is worth
  its share of what earlier promotions left, rounded down for the line.
- A mix and match lines up its covered units by list price, dearest first, and at the same price the
  earlier line's first. It takes sets from the front, up to any limit, whatever earlier promotions did.
  A unit may be in the sets of two promotions.
- In `mix_buy_get`, the units after a set's first `buy` are reduced, and a short last set counts if it has
  any of those. The percentage comes off what all the reduced units are worth, rounded once.
- In `mix_for_price`, a set counts only if it's full and lists at more than the price. It takes off what
  all the units in its sets are worth, less the price for each set, or nothing if that isn't above zero.
- A line's reduced units are together worth their share of what earlier promotions left on it, rounded
  down. So are its units in sets.
- The units of a line share its price equally, free ones included. Once k of its n units are back, its
  refunds total k/n of what was paid, rounded up to a cent. The tax in that total is in the line's
  proportion, and a half cent goes up. A return pays the rise in those two totals.
- A credit starts that count afresh, from the units, money and tax that it leaves on the line. So it
  comes equally off the units that the customer still has: after 3.00 on two mugs at 6.00, each refunds
  4.50. They can still be returned if nothing is left, for 0.
- A credit is too large if it's more than what's left on its line, which is what was paid less the
  line's refunds and credits so far. So a line whose units are all back can't be credited.
- A credit's tax is in the proportion that the line had at checkout, and a half cent goes up. If that's
  more tax than is left on the line, or would leave more tax than money there, it's the nearest amount
  that does neither. So a credit of all that's left has all the tax that's left.
- A valid cart whose cheapest offer isn't settled within a fixed limit on work is refused as too hard.
- One cart that's invalid or too hard fails its whole batch, which names the first of those.
  `Rules.subtotal` tests beforehand that a cart is valid, but doesn't foresee that it's too hard.
