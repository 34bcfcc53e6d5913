# pricing
A package that applies promotions and tax to batches of shopping carts. It finds each cart's cheapest
permitted offer, and spreads every discount and tax across the lines, so that each unit has an exact
refund. Checkout, refunds and a replay of a year's orders all get the same cents.

Add it to a program with `stet add PATH/TO/THIS/FOLDER shop/pricing`.

```stet
import shop/pricing { Cart, Line, Promotion, Returns, Rules, TaxClass, percent }

fn main() {
  vat = TaxClass { rate: 20 * percent, is_included: true }
  voucher = Promotion { name: "voucher", discount: :amount_off(500), combines: :with_any }
  sale = Promotion { name: "sale", discount: :percent_off(10 * percent), combines: :with_none }
  rules = Rules.new([vat], [voucher, sale])

  cart = Cart { lines: [Line { quantity: 3, unit_price: 1000, tax_class: 0 }] }
  receipt = rules.price(cart)
  Console.print("{receipt.totals.total}")  // 2500, since the voucher beats the sale.

  var returns = Returns.new(receipt.lines)
  Console.print("{returns.refund(0).amount}")  // 834
  Console.print("{returns.refund(0, units: 2).amount}")  // 1666

  receipts = rules.price_all([cart, cart])
  Console.print("{receipts.totals(1).tax}")  // 417
}
```

demo/main.stet is a longer example, which `stet build demo/main.stet -o tmp/demo` builds.

| Call | What it does |
|-|-|
| `Rules.new(tax_classes, promotions)` | Prepares a store's rules. Stacked promotions apply in this order. |
| `rules.price(cart)` | Returns a cart's totals, its offer and its priced lines. |
| `rules.price_all(carts)` | Prices a batch on all cores. Read the result with `totals(i)`, `offer(i)`, `lines(i)` or `receipt(i)`. |
| `rules.subtotal(cart)` | Returns the cost at list prices, or fails if the cart can't be priced. |
| `line.unit_refund(unit)` | Returns what one unit of a priced line is worth, and the tax in that. |
| `Returns.new(lines)`, `returns.refund(line, units)` | Pays out an order's returns, and refuses more units than were bought. |

Money is in whole cents, and rates are in millionths. A promotion takes off a percentage, an amount,
an amount for each unit, or the free units of a multi-buy. It can be capped, cover only lines with
certain tags, and need a minimum spend, a minimum number of units, or tags on the cart, such as a
coupon. rules.stet describes each field, and NOTES.md has the rules for rounding and ties.

To refund an order later, save its priced lines and how many units of each have come back. Then make
a new `Returns`, and call `refund` for those units first, without paying them out again.

## Speed and limits
Everyday carts take a shortcut, sixteen at a time, one in each vector lane. It estimates each offer,
and prices to the cent only those that rounding could make the cheapest (shortcut/margins.stet). Any
other cart goes to a search, eight at a time. Both give the same receipts.

bench/replay.stet replays a supermarket's year: five million carts with 40 million lines, against
fifty promotions. Build it with `stet build bench/replay.stet -o tmp/replay`. On four cores of an
Intel Xeon with AVX-512:

| | Time | For a cart |
|-|-:|-:|
| Pricing the year | 0.30 s | 60 ns |
| The same in memory that's new to the program | 0.40 s | 80 ns |
| The same as the first, with only AVX2 | 0.52 s | 105 ns |
| The same as the first, on one core | 1.0 s | 200 ns |
| Reading every receipt on one core, with a refund for one in ten | 0.33 s | 65 ns |
| One small cart by itself | | 1 to 2 µs |
| A weekly shop that needs the search | | about 1 ms |

The carts take 1.5 GB and their receipts 1.9 GB, so pass a long history in pieces if memory is short.
bench/unusual.stet times loads like the last two, and bench/main.stet a store whose promotions overlap.

A cart takes the shortcut if it has up to 256 lines of under 65,536 units, costs up to $40,000 at list
prices with tax, and qualifies only for these kinds of promotion (shortcut/layout.stet):
- Deals on groups of products, where no line is in two groups. Those on one group exclude each other,
  and combine with all other deals.
- Percentages or amounts off the whole cart, which either come after the deals and combine with all
  of them, or combine with nothing.

It also needs the search if a great many of its offers nearly tie, or if it uses a tax class or a
promotion past the first thousand or so. For any cart:
- A cart can hold up to 10^14 cents and as many units, and a tax can be up to 1000%. Within those
  limits the vector arithmetic is exact. There are 64 tags for lines, and 64 for carts.
- The search is always exact, and skips offers that can't win. A cart with 60 stacked promotions, or
  with a choice of two deals on each of 30 products, takes milliseconds.
- At worst, the time still doubles with each promotion that a cart qualifies for. Twenty stacked
  vouchers of 25 cents on a cart of 60 lines take a second, because rounding could favor any of them.

## What's proved, and what's tested
**Proved:**
- Refunding each unit of a priced line once, in any order, returns exactly what was paid for the line,
  and exactly its tax.
- `Returns` never pays out more than was paid, and has paid exactly that once every unit is back,
  whatever the order. It refuses a return just when the line lacks those units, and then changes
  nothing. The tax that it reports is only tested.
- `Rules.subtotal` is right, and refuses just the carts that are too large or have an unknown tax class.
  That `price` and `price_all` refuse the same carts is only tested, since the shortcut has its own check.

**Checked on every call,** with a panic if it fails: a cart's lines add up to its total and its
discount, and no amount is below zero.

**Only tested:** all of the code in engine/ and shortcut/. That covers which promotions a cart qualifies
for, that its offer is the cheapest permitted one, and the amounts of its discounts and tax. The tests
compare both ways of pricing, to the cent, with tests/plain.stet, which prices every permitted offer in
whole numbers. They use carts that were worked out by hand, generated shops from pennies up to the
limits, and a sample from a batch of a million. The supermarket's weekly shops have too many offers for
the plain version, so a sample of those is compared with the search.
