// Carts with billions of offers, whose cheapest is known anyway, because most of their promotions
// are sure to be in it. The package has to find it without trying them all, or the test runs out of
// steps.

import pricing { Cart, Line, Promotion, Receipt, Rules, TaxClass, percent }
import random { Rng }
import ./plain

const products = 36

const classes: List<TaxClass> = [
  TaxClass { rate: 0, is_included: false },
  TaxClass { rate: 88_750, is_included: false },
  TaxClass { rate: 20 * percent, is_included: true },
]

// A promotion is sure if it excludes nothing and nothing names it. These tests make each worth far
// more than rounding could take back, so only the choices among the others need pricing.
fn cheapest(promotions: [Promotion], cart: Cart) -> Receipt {
  named = promotions.flat_map(promotion => match promotion.combines {
    :except(names) => names
    :with_any | :with_none => []
  })

  all = List<Size>.filled_by(promotions.size, at => at)
  sure =
    all.filter(at => promotions[at].combines is :with_any and not named.has(promotions[at].name))
  others = all.filter(at => not sure.has(at))
  receipts = plain.permitted_offers(others.map(at => promotions[at]), cart).map(choice => {
    offer = choice.map(at => others[at])
    is_alone = offer.any(at => promotions[at].combines is :with_none)
    plain.price_offer(
      classes,
      promotions,
      cart,
      if is_alone { offer } else { (offer + sure).sorted() },
    )
  })

  best = receipts.min_by(
    receipt => (receipt.totals.total, receipt.offer.map(saving => saving.promotion))
  )
  best else panic("the empty choice is always permitted")
}

fn deals(edit rng: Rng, least: Int) -> List<Promotion> {
  List.filled_by(products, product => Promotion {
    name: "deal {product}",
    discount: :amount_off(least + rng.below(least)),
    combines: :with_any,
    line_tags: u64(1) << product,
  })
}

// It covers the whole cart, or at least eight products.
fn sale(edit rng: Rng, number: Int, most: Int) -> Promotion {
  Promotion {
    name: "sale {number}",
    discount: if rng.chance(0.5) {
      :percent_off((5 + rng.below(16)) * percent)
    } else {
      :amount_off(most - rng.below(most / 2))
    },
    combines: :with_any,
    line_tags: if rng.chance(0.5) { none } else { rng.next() | (0xff << rng.below(products - 8)) },
  }
}

fn cart_of(edit rng: Rng, size: Int, least_price: Int) -> Cart {
  Cart {
    lines: List.filled_by(size, at => Line {
      unit_price: least_price + rng.below(least_price),
      tax_class: rng.below(classes.size),
      tags: u64(1) << (at % products),
    }),
  }
}

test "a few exclusions don't hold up the other promotions, wherever they are" (seed: u32) {
  var rng = random.new(seed), promotions = deals(edit rng, least: 500)
  for number in 0..3 {
    excluded = List.filled_by(rng.below(2), _ => promotions[rng.below(promotions.size)].name)
      + List.filled_by(min(number, 1), _ => "sale {rng.below(number)}")
    added = Promotion {
      ..sale(edit rng, number, most: 50_000),
      combines: if rng.chance(0.1) { :with_none } else { :except(excluded) },
    }

    promotions.insert(
      if rng.chance(0.5) { promotions.size } else { rng.below(promotions.size) },
      added,
    )
  }

  cart = cart_of(edit rng, products, least_price: 50_000)
  expect Rules.new(classes, promotions).price(cart) == cheapest(promotions, cart)
}

type ExtraLines = Int where 0 <= it <= 120

test "small promotions don't hold up a cart, however long it is" (seed: u32, extra: ExtraLines) {
  var rng = random.new(seed), promotions = deals(edit rng, least: 20)
  for edit deal in promotions {
    if rng.chance(0.2) { deal.line_tags = none }
  }

  for number in 0..1 + rng.below(3) {
    promotions.insert(rng.below(promotions.size + 1), sale(edit rng, number, most: 1000))
  }

  cart = cart_of(edit rng, products + extra, least_price: 500)
  expect Rules.new(classes, promotions).price(cart) == cheapest(promotions, cart)
}

test "deals that are on offer twice don't hold up a cart" (seed: u32) {
  var rng = random.new(seed), promotions = deals(edit rng, least: 500)
  for edit deal in promotions {
    if rng.chance(0.5) { deal.discount = :percent_off((1 + rng.below(30)) * percent) }
  }

  // The earlier of two wins their tie, so the later might as well cover nothing.
  var idle = copy promotions
  for deal in copy promotions {
    first = promotions.find_where(other => other.name == deal.name) else panic("it's in the list")
    at = first + 1 + rng.below(promotions.size - first)
    again = Promotion { ..deal, name: "{deal.name} again", combines: :except([deal.name]) }
    promotions.insert(at, again)
    idle.insert(at, Promotion { ..again, combines: :except([]), line_tags: 0 })
  }

  for number in 0..1 + rng.below(2) {
    at = if rng.chance(0.5) { promotions.size } else { 0 }
    added = sale(edit rng, number, most: 50_000)
    promotions.insert(at, added)
    idle.insert(at, added)
  }

  cart = cart_of(edit rng, products, least_price: 200_000)
  expect Rules.new(classes, promotions).price(cart) == cheapest(idle, cart)
}
