# Notes

## Open questions
None.

## Rules that must always hold
1. A receipt is what the plain version says, to the cent, and its lines add up to it exactly: its
   discount, its tax and its total.
2. A customer who gets a receipt gets the cheapest offer that the store permits, tax and all, and never
   a nearly cheapest one.
3. Nobody gets a promotion that they don't qualify for, or two that may not combine.
4. No line, tax or refund goes below zero, and no refund or credit has more tax than money in it.
5. No cart holds up a checkout without end. It's priced, or refused with a reason.
6. A cart gets the same receipt, or the same refusal, on any machine and whatever else is in its batch.
   Adding a promotion that it doesn't qualify for, anywhere in the list, never changes its price or gets
   it refused.
7. A mix and match takes nothing from a line that has no unit in a set. Where no earlier promotion has
   touched its lines, it takes off the same amount however the cart's units are split into lines or ordered.
8. Returning every unit, in any order, gives back exactly what was paid, and never more. That holds for
   each line and for its tax, and counts any credits.
9. Once k of a line's n units are back, its refunds total k/n of what was paid, rounded up to a cent, unless
   it has had a credit. Free units count too. The tax in that total is in the line's proportion, and a half
   cent goes up. A return pays the rise in those two totals, which for one unit is its `unit_refund`.
10. A credit takes back no unit, and changes nothing on any other line.
11. A return or a credit that's refused changes nothing.

## Other rules
### Offers
- Each promotion of an offer applies to what the earlier ones left.
- A minimum spend is judged at list prices, on the lines that the promotion covers. So one promotion
  never disqualifies another.
- A promotion that excludes its own name is no different for it.
- A promotion that would take nothing off isn't part of an offer.
- Of offers that cost the same, the first in dictionary order of their promotions' positions wins. So
  an early coupon may be used even where a later promotion would have made the cart free by itself.

### Rounding and spreading
- A percentage is rounded once for the cart. Tax is rounded once for each class in a cart, after
  discounts, and then spread over the class's lines. In both, a half cent goes up.
- A discount is spread in proportion to what's left on the lines that it covers, or for a mix and match,
  to what their units in sets are worth, paid and reduced alike. A cap applies before that. Leftover
  cents go to the lines that lost most in rounding down, and then to the earliest.
- A discount on a price that includes tax comes off the whole price, and the tax is worked out from
  what's left.

### Multi-buys, and mix and match
- `buy_get` counts units within one line, so a product should be on one line.
- A mix and match lines up its covered units by list price, dearest first, and at the same price the
  earlier line's first. It takes sets from the front, up to any limit, whatever earlier promotions did.
  A unit may be in the sets of two promotions.
- In `mix_buy_get`, the units after a set's first `buy` are reduced, and a short last set counts if it has
  any of those. The percentage comes off what all the reduced units are worth, rounded once.
- In `mix_for_price`, a set counts only if it's full and lists at more than the price. It takes off what
  all the units in its sets are worth, less the price for each set, or nothing if that isn't above zero.
- A line's free units are together worth their share of what earlier promotions left on it, rounded down.
  So are its reduced units, and its units in sets.

### Returns and credits
- A return takes back no promotion, since what each line cost is fixed at checkout.
- A credit starts rule 9's count afresh, from the units, money and tax that it leaves on the line. So it
  comes equally off the units that the customer still has: after 3.00 on two mugs at 6.00, each refunds
  4.50. They can still be returned if nothing is left, for 0.
- A credit's tax is in the proportion that the line had at checkout, and a half cent goes up. If that's
  more tax than is left on the line, or would leave more tax than money there, it's the nearest amount
  that does neither. So a credit of all that's left has all the tax that's left.

### Refusals and speed
- A repeated name is reported before an unknown one, and a cart's fault is that of its first bad line.
- Each cart of a batch has the whole limit on work.
- A cart is never too hard if it would take the shortcut in a store with only the promotions that it
  qualifies for. That takes at most 256 lines of under 65,536 units, a cost of at most 40,000.00 at list
  prices with tax, promotions of the shapes in shortcut/layout.stet, and not too many offers that nearly
  tie. Its tax classes and promotions also have to be among the first thousand or so.
- A promotion that's added to the end of the list, on lines that a cart lacks, leaves the cart on the
  shortcut. Others that it doesn't qualify for can slow it.
- A line's quantity adds no time to making sets, or to a return.
