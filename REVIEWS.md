# Reviews
Since these were written, the first two bugs have been fixed, and so have the owner's cases 1, 5 and 9.
Stacked mix and match promotions can still get a cart refused, which README.md now says.

## 2027-01-08, of 4c6215d
I found one bug, and no wrong amount.

### What I tried
- 8.5 million drawn carts against tests/plain.stet: alone, in batches, and through the one-cart search.
  They had every kind of promotion, up to 260 lines and 17 tax classes, repeated deals, and numbers at
  2^16, 2^22, 2^24, the cart's limit and the largest Int. Some had promotions and tax classes on both
  sides of the thousandth. Each was then returned in full, with credits between returns. All agreed.
- The supermarket with carts of up to 8,000 lines, and with each kind of storewide promotion listed first
  or last. Stores with a multi-buy and a rival percentage on each of up to 40 groups.
- The same cart in different batches, for its answer and its time, and the gaps listed below.

### Bug: a cart that's refused by itself is priced in some batches
**Input,** with the real `work_limit`:

```stet
classes = [50_000, 60_000, 70_000, 80_000, 0, 88_750]
  .map(rate => TaxClass { rate, is_included: false })

// Each of 22 groups has buy one, get one free, or else 5.04 off.
promotions = List.filled_by(44, at => Promotion {
  name: "p{at}",
  discount: if at % 2 == 0 { :buy_get(MultiBuy { buy: 1, free: 1 }) } else { :amount_off(504) },
  combines: :except(["p{at ^ 1}"]),
  line_tags: u64(1) << (at / 2),
})

var lines: List<Line> = [Line { unit_price: 300, tax_class: 4 }]
for group in 0..22 {
  lines.push(Line { quantity: 2, unit_price: 500, tax_class: 5, tags: u64(1) << group })
  lines.push(Line { quantity: 1, unit_price: 2000, tax_class: 5, tags: u64(1) << group })
}

rules = Rules.new(classes, promotions)
cart = Cart { lines }
```

**The right answer** is the same one from every call: either a total of 600.85, with 5.04 off each group
and 48.73 of tax, or `too_hard`. NOTES.md's rule 8 says that a cart gets the same receipt or refusal
"whatever else is in its batch", and README.md that it's "priced or refused alike ... alone or in any batch".

**What it did:**

| Call | Answer |
|-|-|
| `rules.price(cart)` | `too_hard`, after about 2 s |
| `price_all` of 15 copies | Cart 0 is too hard. |
| `price_all` of 16 copies | It succeeds, and cart 0 costs 600.85. |
| `price_all` of 17 copies | Cart 16 is too hard, though the same carts before it aren't. |
| `price_all` of the cart and 15 others, each with 45 untagged lines at 1.00 in class 5 | It succeeds, and the cart costs 600.85. |

So checkout and a replay can disagree on whether a cart has a price. I built this cart on purpose. With 24
or 30 groups it does the same, and with 20 every call prices it.

### For the owner to decide
The documents allow each of these. I saw them all, and each could hurt a store or a customer.
1. **Should a part return of cheap units pay more than its share?** The first units back get all the
   leftover cents. 10,000 screws at 0.03 with 50% off cost 150.00, and returning half refunds 100.00. With
   1,000 units at 0.10 and 5% added, returning half refunds all 5.00 of the tax.
2. **Should a return take back a promotion?** With 20.00 off a spend of 100.00, a customer can buy items
   at 80.00 and 20.00, return the second for 16.00, and keep the first for 64.00.
3. **May ordinary carts be too hard?** With "any 10 for 10.00" on everything, listed after the
   supermarket's promotions, three of four drawn 50-line shops were refused. With "any 3 for 5.00", one of
   nine was. So is a box of 14 items for a fixed price, if each also has a choice of two deals. Each takes 2
   to 3 s to refuse, and fails its whole batch. With the storewide deal listed first, none of 200 was refused.
4. **Should the limit on work cover carts with at most 12 promotions?** A cart of 100,000 lines with twelve
   stacked 1.00 vouchers, in three tax classes, took 70 s. Such a cart can also be slowed by its neighbor.
   With no voucher it takes 0.1 s, and a 60-line cart with twelve 0.01 vouchers takes 14 ms, but a batch of
   just those two took 57 s. With 8,000 lines in place of 100,000, each case takes under 3 s.
5. **Should `refund` of 0 units be refused with a reason, as a credit of 0 is?** It panics, and staff may
   type that number too.
6. **Should `unit_refund` stay public beside credits?** After a credit of 3.00 on two mugs at 6.00, it
   still gives 6.00 for a mug, where `Returns` pays 4.50. A store that pays from it gives back too much.
7. **Should a coupon be used when it saves nothing?** A 5.00 coupon that's listed before 100% off is in the
   offer, so a store would mark it as spent.
8. **Should `buy_get` count a product that's scanned twice?** With buy one, get one free, two lines of one
   unit at 5.00 cost 10.00, and one line of two costs 5.00.

## 2027-01-08, of 322b3b0
I found two more bugs, and no wrong amount. In both, a cart that README.md says is priced is refused as too
hard. I built both carts on purpose. The bug above is still open, since the code hasn't changed.

### What I tried
- Calling the package from another project, after `stet add`. README.md's three examples print what they say.
- About 31,000 drawn carts against a separate plain version in Python, alone and in batches, built for
  AVX-512, for AVX2 alone and with `--dev`. They had up to 8 lines, many ties, and up to 110 promotions with
  tangled exclusions. All agreed. I didn't try arm64 or Wasm.
- 300 batches of up to 5,000 carts, each with two invalid ones. Each named the first.
- 20,000 orders, saved as JSON and brought back as README.md says before each credit or return. All agreed
  with a `Returns` that was kept in memory.
- 60-line shops against 720 stores with one or two deals on each of 30 groups, and sales or a voucher for
  more than the cart. None took over 20 ms.
- Adding a promotion that the cart doesn't qualify for, stacks of 60, and stores of up to 20,000 promotions.

### Bug: a promotion that a cart doesn't qualify for gets it refused
**Input:**

```stet
classes = [0, 88_750].map(rate => TaxClass { rate, is_included: false })

// Each of 24 groups has buy one, get one free, or else 5.20 off.
deals = List.filled_by(48, at => Promotion {
  name: "p{at}",
  discount: if at % 2 == 0 { :buy_get(MultiBuy { buy: 1, free: 1 }) } else { :amount_off(520) },
  combines: :except(["p{at ^ 1}"]),
  line_tags: u64(1) << (at / 2),
})

sale = Promotion { name: "sale", discount: :percent_off(5 * percent), combines: :with_any }

// The cart has no line for the first of these, and lacks the tag for the second.
garden = Promotion { ..sale, name: "garden", line_tags: u64(1) << 63 }
coupon = Promotion { ..sale, name: "coupon", line_tags: 3, cart_tags: 1 }

var lines: List<Line> = [Line { unit_price: 300, tax_class: 0 }]
for group in 0..24 {
  lines.push(Line { quantity: 2, unit_price: 500, tax_class: 1, tags: u64(1) << group })
  lines.push(Line { quantity: 1, unit_price: 2000, tax_class: 1, tags: u64(1) << group })
}

cart = Cart { lines }
```

**The right answer** is 618.47 in every row below, since the cart always qualifies for the same promotions in
the same order. README.md says that a cart takes the shortcut if it "qualifies only for" deals on groups and
sales that come after them, and that such a cart "is never too hard".

**What it did,** from both `price` and `price_all`:

| The store's promotions, in order | Answer |
|-|-|
| deals, sale | 618.47, in under 0.1 ms |
| deals, garden, sale | 618.47 |
| deals, sale, coupon | 618.47 |
| deals, sale, garden | `too_hard`, after 1.6 s |
| coupon, deals, sale | `too_hard`, after 1.6 s |

So adding a deal to the end of the list can stop a checkout that has nothing to do with it. No drawn shop was
refused for this, but they're slowed. A million of the supermarket's carts took 0.05 to 0.12 s, and 1.45 s
with `garden` added last, though none of them qualifies for it.

### Bug: 60 stacked promotions can get a three-line cart refused
**Input:** three untaxed lines of one unit, at 10.00, 20.00 and 30.00. Each of 60 promotions covers every
line, is `:with_any`, and has the discount `:mix_buy_get(MixBuyGet { buy: 2, get: 1, rate: 10 * percent })`.

**The right answer** is 21.87, with all 60. README.md says that "a cart with 60 stacked promotions ... takes
milliseconds". Nothing here is too close to call, since each promotion saves at least 0.37.

**What it did:** `too_hard`, after 1.3 s, and the same with 50. It priced 45 in 1.1 s, and 40 in 0.14 s.
A store is unlikely to stack so many, so this one is minor.

### For the owner to decide
The documents allow these too, and I saw each of them.

9. **Should "everything at 0.99" be able to get a small cart refused?** Take 21 items at 4.99 to 8.99, each
   with its own 20% off, and every other one with 8.875% tax added. With a `mix_for_price` of one unit for
   0.99 listed after those deals, the cart is too hard, though no promotion excludes another.
10. **Should the limit on work bound the time in a very large store?** I gave 60 groups 20,000 deals between
    them, of 10%, 20% or 30%, where a group's deals exclude each other. A cart that qualified for them all
    took 23 s with 300 lines, and 173 s with 2,000. It was priced both times.
11. **Should README.md warn against two desks working on one order?** If both bring back an order for a lamp
    at 40.00, one can credit 5.00 while the other refunds 40.00. The store has to prevent that itself.
12. **Should a credit for one damaged unit lower the refund for a good one?** After 30.00 for one of two lamps
    at 40.00, returning the other refunds 25.00. This is NOTES.md's first open question.
