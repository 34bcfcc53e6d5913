// What must never happen to a customer or a store. None of this uses the plain version, so it would
// catch a mistake that the two versions share.

import pricing { Cart, Discount, Line, Promotion, Receipt, Returns, Rules, TaxClass }
import random
import ./shops { Scale, Shop }

// Most carts of the second kind of shop take the shortcut, and most of the others go to the search.
fn small_shop(seed: u32, scale: Scale) -> Shop {
  each(
    shops.shop(seed, scale, carts: 4, max_lines: 6, max_promotions: 7),
    shops.regular_shop(seed, scale, carts: 4, max_lines: 6),
    shops.mixed_shop(seed, scale, carts: 4, max_lines: 6, count: 4),
  )
}

fn covers(promotion: Promotion, line: Line) -> Bool {
  promotion.line_tags is not some(tags) or (tags & line.tags) != 0
}

fn receipts_of(shop: Shop) -> List<Receipt> {
  receipts = Rules.new(shop.classes, shop.promotions).price_all(shop.carts)
  List.filled_by(receipts.size, at => receipts.receipt(at))
}

test "every cent of a receipt is accounted for" (seed: u32, scale: Scale) {
  shop = small_shop(seed, scale)
  for at, Receipt { totals, offer, lines } in receipts_of(shop) {
    expect lines.sum(line => line.paid) == totals.total
    expect lines.sum(line => line.tax) == totals.tax
    expect lines.sum(line => line.discount) == totals.discount
    expect offer.sum(saving => saving.amount) == totals.discount
    expect totals.subtotal == shop.carts[at].lines.sum(line => line.quantity * line.unit_price)
    expect lines.map(line => line.quantity) == shop.carts[at].lines.map(line => line.quantity)
    for index, bought in shop.carts[at].lines {
      line = lines[index]
      added = if shop.classes[bought.tax_class].is_included { 0 } else { line.tax }
      expect line.discount <= bought.quantity * bought.unit_price
      expect line.paid == bought.quantity * bought.unit_price - line.discount + added
    }
  }
}

test "returning everything in a shuffled order gives back what was paid" (seed: u32) {
  var rng = random.new(seed)
  for receipt in receipts_of(small_shop(seed, each(Scale.pennies, Scale.everyday, Scale.huge))) {
    var units = List<Int>()
    for at, line in receipt.lines { units.grow_by(line.quantity, at) }
    rng.shuffle(edit units)

    var returns = Returns.new(receipt.lines), amount = 0, tax = 0
    for line in units {
      refund = returns.refund(line)
      amount += refund.amount
      tax += refund.tax
    }

    expect returns.is_complete() and amount == receipt.totals.total and tax == receipt.totals.tax
  }
}

test "running one more promotion never makes a cart cost more" (seed: u32, scale: Scale) {
  shop = small_shop(seed, scale)
  receipts = receipts_of(shop)
  for ended in 0..shop.promotions.size {
    var without = copy shop
    without.promotions[ended].line_tags = 0
    for at, receipt in receipts_of(without) {
      expect receipts[at].totals.total <= receipt.totals.total
    }
  }
}

test "the store gives only what it offered" (seed: u32, scale: Scale) {
  shop = small_shop(seed, scale)
  for at, receipt in receipts_of(shop) {
    cart = shop.carts[at]
    used = receipt.offer.map(saving => shop.promotions[saving.promotion])
    for index, promotion in used {
      expect (promotion.cart_tags & ~cart.tags) == 0
      covered = cart.lines.filter(line => covers(promotion, line))
      spend = covered.sum(line => line.quantity * line.unit_price)
      expect spend >= promotion.min_spend and 0 < receipt.offer[index].amount <= spend
      expect covered.sum(line => line.quantity) >= promotion.min_units
      if promotion.max_discount is some(cap) { expect receipt.offer[index].amount <= cap }
      expect used.count(other => other.name == promotion.name) == 1
      match promotion.combines {
        :with_any => {}
        :with_none => expect used.size == 1
        :except(names) =>
          expect used.all(other => other.name == promotion.name or not names.has(other.name))
      }
    }

    for index, line in cart.lines {
      is_covered = used.any(promotion => covers(promotion, line))
      expect is_covered or receipt.lines[index].discount == 0
    }
  }
}

test "checkout and a replay agree" (seed: u32, scale: Scale) {
  shop = small_shop(seed, scale)
  rules = Rules.new(shop.classes, shop.promotions)
  expect receipts_of(shop) == shop.carts.map(cart => rules.price(cart))
}

// Prices untaxed lines against a mix and match alone. The other promotion covers none of them, and
// is there to combine with, since the shortcut only takes a deal that combines with something.
fn receipt_with(discount: Discount, line_tags: u64?, take lines: List<Line>) -> Receipt {
  mix = Promotion { name: "mix", discount, combines: :with_any, line_tags }
  other = Promotion { ..mix, name: "other", line_tags: 2 }
  Rules.new([TaxClass { rate: 0, is_included: false }], [mix, other]).price(Cart { lines })
}

fn drawn_lines(seed: u32, scale: Scale) -> List<Line> {
  lines = shops.shop(seed, scale, carts: 1, max_lines: 8).carts[0].lines
  lines.map(line => Line { ..line, tax_class: 0 })
}

test "a mix and match takes as much off however its units are split or ordered" (
  seed: u32,
  scale: Scale,
) {
  var rng = random.new(seed), pieces = List<Line>()
  discount = shops.mix(edit rng, scale)
  line_tags: u64? = each(none, 1)
  lines = drawn_lines(seed, scale)
  for line in lines {
    var rest: Int = line.quantity
    while rest > 0 {
      quantity = 1 + rng.below(rest)
      pieces.push(Line { ..line, quantity })
      rest -= quantity
    }
  }

  rng.shuffle(edit pieces)
  expect receipt_with(discount, line_tags, pieces).offer
    == receipt_with(discount, line_tags, lines).offer
}

// A line that comes after enough dearer ones to fill the only set has no unit in it.
test "a mix and match takes nothing from a line that's in no set" (seed: u32, scale: Scale) {
  var rng = random.new(seed), discount = shops.mix(edit rng, scale)
  var size = 0
  match edit discount {
    :mix_buy_get(deal) => {
      deal.max_sets = 1
      size = deal.buy + deal.get
    }

    :mix_for_price(deal) => {
      deal.max_sets = 1
      size = deal.units
    }

    else => panic("it's a mix and match")
  }

  line_tags: u64? = each(none, 1)
  lines = drawn_lines(seed, scale)
  covered = lines.filter(line => line_tags is none or (line.tags & 1) != 0)
  for at, priced in receipt_with(discount, line_tags, lines).lines {
    dearer = covered.filter(line => line.unit_price > lines[at].unit_price)
    if dearer.sum(line => line.quantity) >= size or not covered.has(lines[at]) {
      expect priced.discount == 0
    }
  }
}
