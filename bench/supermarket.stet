// Makes up a supermarket with fifty promotions, and its year of orders.

import pricing {
  Cart, Discount, Line, MixBuyGet, MixForPrice, MultiBuy, Promotion, Rules, TaxClass, percent,
}
import random { Rng }

const groups = 60

const member: u64 = 1
const welcome_code: u64 = 2
const holiday_code: u64 = 4

const classes: List<TaxClass> = [
  TaxClass { rate: 5 * percent, is_included: true },
  TaxClass { rate: 20 * percent, is_included: true },
  TaxClass { rate: 6 * percent, is_included: false },
  TaxClass { rate: 88_750, is_included: false },
]

// The kind of promotion that its nine multi-buys are.
pub type MultiBuys = buy_get | mix_buy_get | mix_for_price

pub fn rules(multi_buys: MultiBuys = :buy_get) -> Rules {
  members = Promotion {
    name: "members",
    discount: :percent_off(5 * percent),
    combines: :with_any,
    cart_tags: member,
  }

  Rules.new(
    classes,
    List.filled_by(36, group => deal(group, multi_buys)) + List.filled_by(8, coupon) + [
      members,
      tier(0, spend: 10_000, off: 500),
      tier(1, spend: 25_000, off: 1500),
      tier(2, spend: 50_000, off: 4000),
      code("welcome", welcome_code, rate: 20 * percent, cap: 5000),
      code("holiday", holiday_code, rate: 25 * percent, cap: 10_000),
    ],
  )
}

// A deal that none of the carts qualifies for.
pub const garden = Promotion {
  name: "garden",
  discount: :percent_off(5 * percent),
  combines: :with_any,
  line_tags: u64(1) << 63,
}

fn deal(group: Int, multi_buys: MultiBuys) -> Promotion {
  step = group / 4
  discount: Discount = match group % 4 {
    0 => :percent_off((5 + 3 * step) * percent)
    1 => :amount_off(100 + 50 * step)
    2 => :amount_off_each(20 + 10 * step)
    else => multi_buy(multi_buys, 1 + step % 3)
  }

  Promotion {
    name: "deal {group}",
    discount,
    combines: :with_any,
    line_tags: u64(1) << group,
    min_spend: if discount is :amount_off(_) { 2000 } else { 0 },
  }
}

// Gives about one unit free, after `buy` at the average price.
fn multi_buy(kind: MultiBuys, buy: Int) -> Discount {
  match kind {
    :buy_get => :buy_get(MultiBuy { buy, free: 1 })
    :mix_buy_get => :mix_buy_get(MixBuyGet { buy, get: 1, rate: 100 * percent })
    :mix_for_price => :mix_for_price(MixForPrice { units: buy + 1, price: 5000 * buy })
  }
}

fn coupon(number: Int) -> Promotion {
  group = 5 * number
  Promotion {
    name: "coupon {group}",
    discount: if number % 3 == 0 { :amount_off(300) } else { :percent_off(15 * percent) },
    combines: :except(["deal {group}"]),
    line_tags: u64(1) << group,
    cart_tags: member,
  }
}

fn tier(number: Int, spend: Int, off: Int) -> Promotion {
  Promotion {
    name: "tier {number}",
    discount: :amount_off(off),
    combines: :except(List.filled_by(number, lower => "tier {lower}")),
    min_spend: spend,
  }
}

fn code(name: Str, tag: u64, rate: Int, cap: Int) -> Promotion {
  Promotion {
    name,
    discount: :percent_off(rate),
    combines: :with_none,
    cart_tags: tag,
    max_discount: cap,
  }
}

// Nine carts in ten have 1 to 8 lines, and the rest are weekly shops of 20 to 60.
pub fn carts(count: Size) -> List<Cart> {
  var rng = random.new(1)
  List.filled_by(count, _ => {
    size = if rng.chance(0.9) { 1 + rng.below(8) } else { 20 + rng.below(41) }
    var tags = if rng.chance(0.5) { member } else { 0 }
    if rng.chance(0.1) {
      tags |= if rng.chance(0.5) { welcome_code } else { holiday_code }
    }

    Cart { lines: List.filled_by(size, _ => line(edit rng)), tags }
  })
}

fn line(edit rng: Rng) -> Line {
  group = rng.below(groups)
  Line {
    quantity: 1 + rng.below(6),
    unit_price: 50 + rng.below(9951),
    tax_class: group / 3 % classes.size,
    tags: u64(1) << group,
  }
}
