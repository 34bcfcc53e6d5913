# pricing
This package applies a store's promotions and tax to shopping carts. It finds each cart's cheapest
permitted offer, and spreads every discount and tax across the lines, so that each unit has an exact
refund. Checkout, refunds and a replay of a year's orders all get the same cents.

## Pricing and refunding a cart
Add the package to a program with `stet add PATH/TO/THIS/FOLDER shop/pricing`. Money is in whole cents,
and rates are in millionths, so 8.875% is `88_750`.

```stet
import shop/pricing { Cart, Line, Promotion, Returns, Rules, TaxClass, percent }

fn main() {
  vat = TaxClass { rate: 20 * percent, is_included: true }
  voucher = Promotion { name: "voucher", discount: :amount_off(500), combines: :with_any }
  sale = Promotion { name: "sale", discount: :percent_off(10 * percent), combines: :with_none }
  rules = Rules.new([vat], [voucher, sale])

  // A line names its tax class by its position in the rules.
  cart = Cart { lines: [Line { quantity: 3, unit_price: 1000, tax_class: 0 }] }
  receipt = rules.price(cart)
  Console.print("{receipt.totals.total}")  // 2500, since the voucher beats the sale.

  // One unit of line 0 comes back. Then the customer gets 3.00 for a scratch, and returns the rest.
  var returns = Returns.new(receipt.lines)
  Console.print("{returns.refund(0).amount}")  // 834
  Console.print("{returns.credit(0, 300).tax}")  // 50, which is the tax in the credit.
  Console.print("{returns.refund(0, units: 2).amount}")  // 1366
  Console.print("{returns.refunded}")  // 2500

  // A batch is priced on all cores.
  receipts = rules.price_all([cart, cart])
  Console.print("{receipts.totals(1).tax}")  // 417
}
```

A promotion takes off a percentage, an amount, an amount for each unit or the free units of a multi-buy,
or it mixes and matches units from several lines. It can be capped, cover only lines with certain tags,
and need a minimum spend, a minimum number of units, or tags on the cart, such as a coupon. Promotions
that combine apply in the order that the store lists them, and no other order is tried. rules.stet
describes each field, NOTES.md has the rules for rounding and ties, and demo/main.stet is a longer example.

A credit gives back an amount on one line, tax included, while the customer keeps the goods. Always pay
what `Returns` says. A line's `unit_refund` tells what a unit was worth at checkout, but it doesn't know of
credits.

Each call fails with a reason if it's given something wrong:
- `Rules.new` fails if two promotions have the same name, or if one excludes a name that none has.
- `price` fails if the cart has an unknown tax class, is too large or is too hard. `price_all` fails the
  whole batch, and names the first such cart. `rules.subtotal(cart)` tests for the first two beforehand.
- `refund` fails if there's no such line, or else if it's for fewer than one unit or more than are left.
- `credit` fails if there's no such line, or else if it's for less than a cent or more than the line's
  refunds and credits have left of what was paid.

## Saving an order
A `Returns` knows only of the calls that were made on it. **Two `Returns` for the same order can each pay
it all out, so the store has to prevent that,** for example by locking the order from when it's brought
back until it's saved again.

Save the receipt's lines, and each line's `units_left`. Also save every credit that was paid, in order,
with its line, its amount and that line's `units_left` at the time. A total of the credits isn't enough,
since each one's tax is rounded by itself, and a return pays less after a credit than before it.

To bring the order back, repeat those calls without paying any of them out again, as `restore` in
tests/refunds.tests does:
1. Make a new `Returns` from the saved lines.
2. For each credit in turn, `refund` its line down to the `units_left` that was saved with it, and then
   call `credit`.
3. `refund` each line down to its own saved `units_left`.

Skip any of those refunds that would be for no units, since it would be refused.

## Carts that are too hard
A cart gets its cheapest offer or no receipt. If that offer isn't settled within `work_limit`, the cart is
refused with `CartError.too_hard`, which `subtotal` doesn't foresee. The limit counts steps and not time,
so trying again, on another machine or in another batch, gives the same answer. A cart of up to 300 lines
against up to 200 promotions reaches it within about five seconds, and a larger one may take longer.

A cart that qualifies for at most 12 promotions is never too hard. Others can be if they have many choices
that are too close to call, which mostly takes lines with different rates of added tax. These were refused:
- Sixty items had two deals each that were a cent apart, and then two sales.
- Dozens of small vouchers, or of mix and match promotions, were stacked on the same lines.
- Twenty to fifty items had their own deals, and then a `mix_for_price` sold them all at a fixed price. An
  ordinary weekly shop can be refused in such a store.
- A cart of 100,000 lines met a supermarket's fifty promotions.

A checkout can tell the customer, and offer to split the order into smaller carts. Or it can price the
cart against other `Rules` with fewer promotions, though that receipt is only the cheapest under those. A
batch can be priced again without the cart that it names.

## Speed and limits
An everyday cart takes about a microsecond, and a batch of five million takes under a second on four cores.
bench/replay.stet times that, once it's built with `stet build bench/replay.stet -o tmp/replay`. Those carts
and their receipts take about 3.4 GB, so pass a long history in pieces if memory is short.

- **The limit on work doesn't cover a cart with at most 12 promotions.** One of 100,000 lines with twelve
  vouchers took 47 s. A cart that long with no voucher, and a short one with twelve, took under 0.1 s each,
  but 34 s as a batch, since carts that are priced side by side wait for each other.
- A cart can hold up to 10^14 cents and as many units, and a tax can be up to 1000%. There are 64 tags for
  lines, and 64 for carts.
- The time and memory that `Rules.new` takes grow with the square of the number of promotions.

## What's proved, and what's only tested
In short, it's proved that a receipt adds up, and that refunds and credits give back what was paid. It's
only tested that the receipt has the right promotions and amounts.

**These are proved of pricing:**
- `Rules.new` fails just when a name is repeated or unknown. It records that two promotions may combine just
  when both allow it.
- `price`, `price_all` and `subtotal` refuse every invalid cart, with a true reason. A valid cart is refused
  only as too hard, and only after it has been tried by itself. The carts before the one that a batch names
  are valid.
- Every receipt has its own cart's subtotal and number of lines, and those lines add up to its discount, its
  tax and its total.

**These are proved of one `Returns`:**
- Refunds and credits never give back more money or tax than was paid for a line. Once all its units are
  back they've given exactly that, whatever the order. A line's `unit_refund`s add up in the same way.
- Returns and credits pay the money and tax that NOTES.md says, and change no other line. On a line that has
  had no credit, the refunds so far are within a cent of the returned units' share.
- A return or a credit is refused just when one of the reasons above applies, and then changes nothing.
- Neither panics on any line or number, if the order's total fits in an Int, as every receipt's does. Nor do
  `subtotal`, and `unit_refund` for a unit that the line has. No other call is proved not to panic.

**Some steps in choosing an offer are proved, but not that the receipt follows from them.** The search never
chooses two promotions that may not combine, and makes no more sets than the limit that it's given. The
shortcut's sorting of the promotions keeps to their exclusions, apart from groups that it marks as having deals
which no sale can follow. In a model with exact numbers, a discount's shares add up and leave no line below
zero, and each step of the bounds by which offers are skipped is sound. It's only tested that the vector code
does what that model does.

**These are checked on every call,** with a panic if they fail: no amount is below zero, and a cart's lines
come to the discount and the total that were worked out before any cent was placed.

**The rest is only tested.** That includes which promotions a cart qualifies for, that its offer is the cheapest
permitted one and keeps to exclusions, and the amounts on each line. Those are worked out in floats, which the
prover can't follow, so tests compare them to the cent with a plain version that prices every offer in whole
numbers. It's also only tested which carts are too hard, that a batch or an unrelated promotion never changes
a cart's answer, and that a saved order can be brought back.

## Working on the package
Start at engine/routes.stet, which says how each cart is priced. Everyday carts take the vector code in
shortcut/, and the others take the search in engine/. refunds.stet pays out. The proofs/ folders and model/
hold what's only there for the prover.

`stet prove --thorough` checks the claims, and `stet test --thorough --scripts` runs the tests. The programs
in slow/ try the real limit on work, and have to be built with `stet build` and run by hand.
