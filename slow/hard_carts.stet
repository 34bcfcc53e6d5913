// Times carts that are built to be hard, with up to 300 lines against up to 200 promotions. Each
// has to be priced or refused in about five seconds, so run it on an idle machine with AVX-512.

import pricing { Cart, Discount, Line, MixBuyGet, MixForPrice, Promotion, Rules, TaxClass, percent }
import random { Rng }
import ../tests/builders { rival_deals }
import ../tests/close_deals
import ../tests/weekly_shops { sales }

const max_time = 6s

data TooSlow { carts: Int }

// Each spends its work in a different place.
type Store =
  | few_vouchers
  | many_vouchers
  | close_rivals
  | few_offers
  | sparse_tangle
  | dense_tangle
  | tangled_deals
  | few_mixes
  | many_mixes
  | tangled_mixes
  | few_mixed_offers
  | absorbed_deals
  | mix_then_vouchers

fn promotions_of(store: Store, edit rng: Rng) -> List<Promotion> {
  match store {
    :few_vouchers => tangle(edit rng, 30, exclusions: 0.0, whole_cart: 1.0)
    :many_vouchers => tangle(edit rng, 200, exclusions: 0.0, whole_cart: 1.0)
    :sparse_tangle => tangle(edit rng, 200, exclusions: 0.05, whole_cart: 0.5)
    :dense_tangle => tangle(edit rng, 200, exclusions: 0.5, whole_cart: 1.0)
    :tangled_deals => tangle(edit rng, 200, exclusions: 0.05, whole_cart: 0.0)
    :few_offers => few_offers(edit rng)
    :close_rivals => rival_deals(60, :amount_off(3), :amount_off(4)) + sales

    :few_mixes => as_mixes(tangle(edit rng, 30, exclusions: 0.0, whole_cart: 1.0))
    :many_mixes => as_mixes(tangle(edit rng, 200, exclusions: 0.0, whole_cart: 1.0))
    :tangled_mixes => as_mixes(tangle(edit rng, 200, exclusions: 0.05, whole_cart: 0.5))
    :few_mixed_offers => as_mixes(few_offers(edit rng))
    :mix_then_vouchers => {
      vouchers = tangle(edit rng, 200, exclusions: 0.0, whole_cart: 1.0)
      as_mixes(copy vouchers[..2]) + vouchers[2..]
    }

    :absorbed_deals => {
      // The set's price is the same with or without each deal.
      discount = Discount.mix_for_price(MixForPrice { units: 2, price: 101 })
      close_deals.deals(60) + [Promotion { name: "set", discount, combines: :with_any }] + sales
    }
  }
}

// This has nearly as many offers as a block's search takes, and it can skip few of them.
fn few_offers(edit rng: Rng) -> List<Promotion> {
  rivals = tangle(edit rng, 196, exclusions: 1.0, whole_cart: 1.0)
  rivals + List.filled_by(4, at => Promotion { ..rivals[0], name: "stacked {at}" })
}

// Promotions of a few cents, where each pair has some chance of excluding each other.
fn tangle(edit rng: Rng, count: Size, exclusions: F64, whole_cart: F64) -> List<Promotion> {
  List.filled_by(count, at => Promotion {
    name: "{at}",
    discount: :amount_off(1 + rng.below(3)),
    combines: :except(List.filled_by(at, other => "{other}").filter(_ => rng.chance(exclusions))),
    line_tags: if rng.chance(whole_cart) { none } else { u64(1) << rng.below(60) },
  })
}

// Has each take its few cents off as a mix and match, with nearly every line in a set.
fn as_mixes(take promotions: List<Promotion>) -> List<Promotion> {
  for at, edit promotion in promotions {
    if promotion.discount is :amount_off(cents) { promotion.max_discount = cents }
    promotion.discount = if at % 2 == 0 {
      :mix_buy_get(MixBuyGet { buy: 1 + at % 3, get: 1, rate: 100 * percent })
    } else {
      :mix_for_price(MixForPrice { units: 1 + at % 3, price: at })
    }
  }

  promotions
}

fn time_of(store: Store, size: Size, class_count: Size, max_price: Int) -> Duration {
  var rng = random.new(1)
  classes = List.filled_by(class_count, at => TaxClass {
    rate: at * 50 * percent / class_count,
    is_included: false,
  })

  rules = Rules.new(classes, promotions_of(store, edit rng))
  cart = Cart {
    lines: List.filled_by(size, at => Line {
      unit_price: max_price - rng.below(max_price / 2),
      tax_class: at % class_count,
      tags: u64(1) << (at % 60),
    }),
  }

  start = Clock.monotonic()
  outcome = "{rules.price(cart).totals.total}" catch reason { "{reason}" }
  time = Clock.monotonic() - start
  Console.print("{store}, {size} lines, {class_count} classes: {time}, {outcome}")
  time
}

fn main() {
  var too_slow = 0
  for store in Store.all {
    for size in [4, 20, 64, 300] {
      for (class_count, max_price) in [(3, 1000), (3, 100_000_000_000), (300, 1000)] {
        if time_of(store, size, class_count, max_price) > max_time { too_slow += 1 }
      }
    }
  }

  if too_slow > 0 { fail TooSlow { carts: too_slow } }
}
