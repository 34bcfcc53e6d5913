# pricing
A package that applies promotions and tax to batches of shopping carts. It finds each cart's cheapest
permitted offer, and spreads every discount and tax across the lines, so that each unit has an exact
refund. Checkout, refunds and a replay of a year's orders all get the same cents.

Add it to a program with `stet add PATH/TO/THIS/FOLDER shop/pricing`.

```stet
import shop/pricing { Cart, Line, Promotion, Returns, Rules, TaxClass, percent }

fn main() {
  vat = TaxClass { rate: 20 * percent, is_included: true }
  voucher = Promotion { name: "voucher", discount: :amount_off(500), combines: :with_any }
  sale = Promotion { name: "sale", discount: :percent_off(10 * percent), combines: :with_none }
  rules = Rules.new([vat], [voucher, sale])

  cart = Cart { lines: [Line { quantity: 3, unit_price: 1000, tax_class: 0 }] }
  receipt = rules.price(cart)
  Console.print("{receipt.totals.total}")  // 2500, since the voucher beats the sale.

  var returns = Returns.new(receipt.lines)
  Console.print("{returns.refund(0).amount}")  // 834
  Console.print("{returns.refund(0, units: 2).amount}")  // 1666

  receipts = rules.price_all([cart, cart])
  Console.print("{receipts.totals(1).tax}")  // 417
}
```

demo/main.stet is a longer example, which `stet build demo/main.stet -o tmp/demo` builds.

| Call | What it does |
|-|-|
| `Rules.new(tax_classes, promotions)` | Prepares a store's rules. Stacked promotions apply in this order. |
| `rules.price(cart)` | Returns a cart's totals, its offer and its priced lines. It fails if the cart is invalid or too hard. |
| `rules.price_all(carts)` | Prices a batch on all cores. Read the result with `totals(i)`, `offer(i)`, `lines(i)` or `receipt(i)`. It fails with the first cart that's refused for any reason. |
| `rules.subtotal(cart)` | Returns the cost at list prices, or fails if the cart is invalid. It doesn't foresee that one is too hard. |
| `line.unit_refund(unit)` | Returns what one unit of a priced line is worth, and the tax in that. It doesn't know of credits. |
| `Returns.new(lines)`, `returns.refund(line, units)` | Pays out an order's returns, and refuses a bad one. |
| `returns.credit(line, amount)` | Gives money back on a line that the customer keeps, and returns it with the tax in it. |

Money is in whole cents, and rates are in millionths. A promotion takes off a percentage, an amount,
an amount for each unit or the free units of a multi-buy, or it's a mix and match. It can be capped,
cover only lines with certain tags, and need a minimum spend, a minimum number of units, or tags on the
cart, such as a coupon. rules.stet describes each field, and NOTES.md has the rules for rounding and ties.

A bad return changes nothing, and fails with the first `ReturnError` that applies: `no_such_line`,
`too_few_units` for fewer than one, or `too_many_units` for more than the line has left.

To refund an order later, save its priced lines and how many units of each have come back. Then make
a new `Returns`, and call `refund` for those units first, without paying them out again. Skip a line
that has had none back, since a return of 0 units is refused. An order that has had a
credit needs more, as the next section says.

## Credits
A credit gives back an amount on one line, tax included, while the customer keeps the goods. It counts
toward `returns.refunded`, and takes back no unit.

```stet
import shop/pricing { Cart, Line, Returns, Rules, TaxClass, percent }

fn main() {
  rules = Rules.new([TaxClass { rate: 20 * percent, is_included: true }], [])
  receipt = rules.price(Cart { lines: [Line { quantity: 2, unit_price: 4000, tax_class: 0 }] })

  var returns = Returns.new(receipt.lines)
  credit = returns.credit(0, 600)
  Console.print("{credit.amount}, of which {credit.tax} is tax")  // 600, of which 100 is tax
  Console.print("{returns.refund(0).amount}")  // 3700, since the two lamps share the credit.

  _ = returns.credit(0, 5000) catch reason {
    Console.print("{reason}")  // the credit is more than what's left to refund on the line
  }
}
```

A bad credit changes nothing, and fails with the first `CreditError` that applies: `no_such_line`,
`too_small` for less than a cent, or `too_large` for more than the line's refunds and credits have left
of what was paid. Units that come back later share what's left, so a line never gives back more than it
cost. The tax is in the line's proportion, except where that would keep the line's tax from coming out
exact. NOTES.md has those rules.

**Save each credit that was paid, in order: its line, its amount, and that line's `units_left` at the
time.** A total isn't enough, since each credit's tax is rounded by itself, and a return pays less after
a credit than before it. To bring the order back, make a new `Returns`. For each credit in turn, `refund`
its line down to the saved `units_left` if it's above that, and call `credit`. Then `refund` any other
units that have come back. Pay none of those out again. `restore` in tests/refunds.tests does this.

## Mix and match
`buy_get` counts units within one line. These two kinds count them across all the lines that they cover,
and make sets of them from the dearest down. Either can have a limit, `max_sets`.

```stet
import shop/pricing { Cart, Line, MixBuyGet, MixForPrice, Promotion, Rules, TaxClass, percent }

const books: u64 = 1
const snacks: u64 = 2

fn main() {
  three_for_two = Promotion {
    name: "3 for 2 on books",
    discount: :mix_buy_get(MixBuyGet { buy: 2, get: 1, rate: 100 * percent }),
    combines: :with_any,
    line_tags: books,
  }

  any_three = Promotion {
    name: "any 3 snacks for 10.00",
    discount: :mix_for_price(MixForPrice { units: 3, price: 1000, max_sets: 2 }),
    combines: :with_any,
    line_tags: snacks,
  }

  rules = Rules.new([TaxClass { rate: 0, is_included: false }], [three_for_two, any_three])
  receipt = rules.price(Cart {
    lines: [
      Line { unit_price: 1299, tax_class: 0, tags: books },
      Line { unit_price: 999, tax_class: 0, tags: books },
      Line { unit_price: 899, tax_class: 0, tags: books },
      Line { unit_price: 499, tax_class: 0, tags: books },
      Line { quantity: 2, unit_price: 450, tax_class: 0, tags: snacks },
      Line { quantity: 2, unit_price: 400, tax_class: 0, tags: snacks },
    ],
  })

  Console.print("{receipt.offer.map(saving => saving.amount)}")  // [899, 300]
  Console.print("{receipt.lines.map(line => line.discount)}")  // [365, 281, 253, 0, 208, 92]
}
```

The amount is spread over all the units in sets, paid and reduced alike, so returning the free book here
refunds 6.46. The fourth book is in no set, and gets nothing. NOTES.md says which sets count, and what
their units are worth after earlier promotions.

## Speed and limits
Everyday carts take a shortcut, sixteen at a time, one in each vector lane. It estimates each offer,
and prices to the cent only those that rounding could make the cheapest (shortcut/margins.stet). Any
other cart goes to a search, eight at a time, or by itself if it may have over 4,096 offers
(engine/shortlists.stet). All give the same receipts.

bench/replay.stet replays a supermarket's year: five million carts with 40 million lines, against
fifty promotions. Build it with `stet build bench/replay.stet -o tmp/replay`. On four cores of an
Intel Xeon with AVX-512:

| | Time | For a cart |
|-|-:|-:|
| Pricing the year | 0.30 s | 60 ns |
| The same in memory that's new to the program | 0.40 s | 80 ns |
| The same as the first, with only AVX2 | 0.52 s | 105 ns |
| The same as the first, on one core | 1.0 s | 200 ns |
| Reading every receipt on one core, with a refund for one in ten | 0.33 s | 65 ns |
| One small cart by itself | | 1 to 2 µs |
| A weekly shop that needs the search | | about 0.1 ms |

The carts take 1.5 GB and their receipts 1.9 GB, so pass a long history in pieces if memory is short.
bench/unusual.stet times loads like the last two, and bench/main.stet a store whose promotions overlap.

`tmp/replay 5000000 mix_buy_get`, or `mix_for_price`, makes the nine multi-buys mix and match. These were
timed side by side, in a later run than the table above:

| Pricing the year with | AVX-512 | Only AVX2 |
|-|-:|-:|
| `buy_get` | 0.20 s | 0.32 s |
| `mix_buy_get` | 0.22 s | 0.39 s |
| `mix_for_price` | 0.24 s | 0.40 s |

A cart takes the shortcut if it has up to 256 lines of under 65,536 units, costs up to $40,000 at list
prices with tax, and qualifies only for these kinds of promotion (shortcut/layout.stet):
- Deals on groups of products, where no line is in two groups. Up to eight on one group exclude each
  other, and combine with all other deals. A deal can be of any kind, including mix and match.
- Percentages or amounts off the whole cart, which either come after the deals and combine with all
  of them, or combine with nothing. Those that follow the deals can stack in up to 256 ways.

It also needs the search if a great many of its offers nearly tie, or if it uses a tax class or a
promotion past the first thousand or so.

Promotions that a cart doesn't qualify for never change its price or get it refused. One that's added to
the end of the list, on lines that the cart lacks, also leaves it on the shortcut: the year takes 1.1 to
1.3 times as long. Others can slow it, as when a coupon for two groups is listed before their deals.

For any cart:
- A cart can hold up to 10^14 cents and as many units, and a tax can be up to 1000%. Within those
  limits the vector arithmetic is exact. There are 64 tags for lines, and 64 for carts.
- The search is always exact, and skips offers that can't win. A cart with 60 stacked promotions that
  don't mix and match, a choice of two deals on each of 30 products, or a few exclusions anywhere among
  them, takes milliseconds. Against the supermarket's promotions, 300 lines take 2 ms, and 8,000 take 0.1 s.
- Against 5% or 6% off each of 60 groups and then two sales, a weekly shop in three tax classes
  typically takes 0.3 to 3 ms. The slowest of 8,000 took 60 ms.
- Against 5% off the cart, a mix and match on each of 40 groups and then two sales, a weekly shop
  typically takes 0.15 ms. The slowest of 24,000 took 0.7 ms. A line's quantity adds no time to making sets.
- The time and memory that `Rules.new` takes grow with the square of the promotions. For 20,000 that's
  3 s and about 400 MB.

### Carts that are too hard
A cart gets its cheapest offer or no receipt, and never a nearly cheapest one. If that offer isn't
settled within `work_limit`, which is three billion steps, the cart is refused with
`CartError.too_hard`. In a batch that's the `reason` of an `InvalidCart`. Steps count work and not time
(engine/work.stet), so a cart is priced or refused alike on any machine, alone or in any batch.
That depends only on the cart, the tax classes and the promotions that it qualifies for.

On the machine above, a cart of up to 300 lines against up to 200 promotions reaches the limit in 1 to
4 s, whatever their kinds. A longer cart or a larger store may take longer. Each cart of a batch has the
whole limit.

A cart is never too hard if it qualifies for at most 12 promotions, or if it would take the shortcut in a
store with only the ones that it qualifies for. Others can be if they have many choices that are too close
to call. That mostly takes lines with different rates of added tax, and later promotions whose leftover
cents could fall on either. These were refused:
- Sixty items at 1.00 in three tax classes, each with two deals that are a cent apart, and then two
  sales. Forty such items take 60 ms, and refusals begin at about fifty.
- 22 stacked vouchers of a cent or two on 60 lines in three tax classes, and 200 of a dollar on 300.
- 200 small promotions whose exclusions are tangled together.
- Some carts that 30 or more stacked promotions bring down to a few cents, even in one tax class.
- Many deals, and then a `mix_for_price` whose sets have all their lines. The sets cost the same with or
  without each deal, so only tax and leftover cents tell the offers apart. With 20% off each item and then
  everything at 0.99, in two tax classes, 30 items take 20 ms on an AMD EPYC and 45 take 0.4 s, but 48 were
  refused. So were 33 in three classes, 18 with a choice of two deals each, and 21 of which all but
  one are taxed. The supermarket's weekly shops can be too, if a fixed price follows its promotions.
- 50 stacked `mix_buy_get`s on the same three lines.
- 100,000 lines against the supermarket's promotions.

Trying such a cart again gives the same answer. A checkout can tell the customer, and offer to split the
order into smaller carts. Or it can price the cart against other `Rules` with fewer promotions, though
that receipt is only the cheapest under those. A batch can be priced again without the cart that it names.

## What's proved, and what's tested
In short, it's proved that a receipt adds up, and that refunds and credits give back what was paid. It's
only tested that the receipt has the right promotions and amounts.

The proofs don't rule out a panic, except in four calls: `Rules.subtotal`, `unit_refund` for a unit that
the line has, and `refund` and `credit` on an order whose total fits in an Int, as every receipt's does.

**Proved of pricing:**
- `Rules.new` fails just when a promotion's name is repeated or unknown. It records that two promotions
  may combine just when both allow it.
- `price`, `price_all` and `Rules.subtotal` refuse every cart that's too large or has an unknown tax
  class, and give a true reason. `Rules.subtotal` gives any other cart's cost at list prices.
- `price` and `price_all` refuse a valid cart only as too hard, and only after trying it by itself. Which
  carts are too hard, and how long that takes to find out, is only tested.
- When a batch fails, every cart before the one that it names is valid.
- Every receipt has its own cart's subtotal and number of lines, and those lines add up to its discount,
  its tax and its total. What's on each line, its quantity included, is only tested.

It's only tested that a cart that's too hard by itself is refused in every batch, and that promotions which
it doesn't qualify for make no difference.

**Proved of refunds and credits:**
- A line's `unit_refund`s, taken once each in any order, add up to exactly what was paid for it, and to
  exactly its tax.
- `refund` pays the rise in a line's two totals: the returned units' share of the money, rounded up, and
  the tax in that, to the nearest cent. They're shares of what checkout or the last credit left on the
  line. If it has had no credit, that's what the units were worth at checkout. A return is refused just
  when one of the three reasons applies, gives the first, and then changes nothing.
- On a line that has had no credit, the refunds so far are within a cent of the returned units' share of
  what was paid, and the tax in them is within a cent of the line's proportion.
- A credit pays the amount asked for, takes back no unit, and changes nothing on any other line. Its tax is
  the line's proportion to the nearest cent, or else the nearest amount that what's left on the line allows.
  It's refused just when one of the three reasons applies, gives the first, and then changes nothing.
- Refunds and credits together never give back more money or tax than was paid for a line. Once all its
  units are back they've given exactly that, whatever the order.

The last four are about one `Returns`, which knows only of the calls that were made on it. Bringing an
order back from what was saved is only tested.

**Proved of single steps in choosing an offer.** For each of these, it's only tested that the receipt then
follows from that step. So it isn't proved that a receipt keeps to exclusions, or to `max_sets`.
- The search never chooses two promotions that may not combine.
- Given a mix and match's size and limit, the search makes no more sets than the limit, and puts no more
  units in them than they have room for. Which sets count and which units are in them is only tested, as
  are all of the shortcut's sets.
- The shortcut sorts the store's promotions into deals on groups, sales on the whole cart, and the rest.
  That sorting keeps to the exclusions, leaves no promotion out, and lists every permitted stack of sales.
  It may mark a group whose deals no sale can follow. It's only tested that a cart with both a sale and a
  line in such a group is kept from the shortcut.

**Proved of a model, and not of the code that prices carts.** The model is in exact numbers, in model/ and
in the plain version, tests/plain.stet and tests/plain_mixes.stet. It's only tested that the vector code
does the same.
- A discount's shares add up to it, each is within a cent of its exact value, and no line goes below zero.
  A mix and match takes nothing from a line that has no unit in a set.
- The shortcut skips an offer whose estimated cost is too high, or that has a much smaller deal. In the
  model, such an offer always costs more, and the shortcut's real margins are wide enough for that
  (shortcut/proofs/margins.stet). It's only tested that the margins are given a cart's true measures, that
  they allow enough for the floats in an estimate, and that every offer that isn't skipped gets priced.
- The search skips offers by a floor under their cost, which it builds a promotion at a time. In the model,
  no promotion leaves less than its step of the floor, on a line or in all. It's only tested that the steps
  and their tax are put together rightly, and that the search never loses the best offer as it narrows down.

**Checked on every call,** with a panic if it fails: no amount is below zero, and a cart's lines come to
the discount and the total that were worked out before any cent was placed.

**Only tested:** which promotions a cart qualifies for, that its offer is the cheapest permitted one, and
the amounts of its discounts and tax. All of those rest on floats being exact, which the prover can't
follow, though claims do keep the package's limits within the range where they should be.
- Both ways of pricing are compared, to the cent, with tests/plain.stet, which prices every permitted
  offer in whole numbers. The carts were worked out by hand, or come from generated shops, from pennies
  up to the limits, or from a batch of a million. The supermarket's weekly shops have too many offers
  for the plain version, so a sample of those is compared with the search.
- tests/many_offers.tests has carts with billions of offers and a known answer, which have to finish in time.
  test/close_shops.stet compares weekly shops that have close deals with every offer that's nearly as good.
- tests/mixes.tests has carts with a mix and match that were worked out by hand, and engine/sets.tests
  compares sets with ones made a unit at a time. test/mixed_shops.stet compares weekly shops against forty
  such deals with every offer that's nearly as good.
- tests/too_hard.tests refuses carts with a lower limit on work. slow/too_hard.stet has the real one, and
  slow/hard_carts.stet times it. The gate runs neither, so build them with `stet build` and run them.
  tests/independence.tests varies a cart's batch and its store.
- tests/promises.tests checks the receipts of both ways without using the plain version. That includes
  that a mix and match takes off the same amount however its units are split into lines or ordered.
- tests/credits.tests and tests/part_returns.tests have credits and returns that were worked out by hand, and
  tests/plain_returns.tests compares drawn ones with a version that keeps each unit's worth.
  test/large_credits.stet runs them at a cart's limits.
- shortcut/margins.tests prices the offers that the margins rule out, and has carts that come within a
  tenth of a margin.
- The shortcut's floats are tried on every amount for seven fractions, and the search's on products that
  fall next to a whole or a half cent.
