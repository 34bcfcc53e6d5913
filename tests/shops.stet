// Makes up shops and their carts for the tests, with few enough values that things often collide.

import pricing {
  Cart, Combines, Discount, Line, MixBuyGet, MixForPrice, MultiBuy, Promotion, TaxClass, cart_limit,
  percent,
}
import random { Rng }
import ./builders { rival_deals }

// Rounding decides everything at the smallest scale, and the largest comes close to `cart_limit`.
// Costly carts fall on both sides of the shortcut's limit.
pub table Scale | max_price: Int | max_quantity: Int {
  pennies       | 6              | 3
  everyday      | 5000           | 6
  costly        | 400_000        | 4
  bulk          | 200            | 100_000
  huge          | cart_limit / 5 | 5
}

pub data Shop { classes: List<TaxClass>, promotions: List<Promotion>, carts: List<Cart> }

pub fn shop(
  seed: u32,
  scale: Scale,
  carts: Size,
  max_lines: Size,
  max_promotions: Size = 0,
) -> Shop {
  var rng = random.new(seed)
  classes = List.filled_by(1 + rng.below(4), _ => tax_class(edit rng))
  count = rng.below(max_promotions + 1)
  Shop {
    classes,
    promotions: List.filled_by(count, at => promotion(edit rng, scale, at, count)),
    carts: List.filled_by(carts, _ => cart(edit rng, scale, classes.size, max_lines)),
  }
}

const department_tags: List<u64> = [1, 1 << 31, 1 << 63, (1 << 5) | (1 << 40)]

// Makes a shop that suits the shortcut. Each department has deals that exclude each other, and then
// come promotions for the whole cart. Many are worth about the same as another, or next to nothing.
pub fn regular_shop(seed: u32, scale: Scale, carts: Size, max_lines: Size) -> Shop {
  var rng = random.new(seed), promotions = List<Promotion>()
  for at in 0..rng.below(7) {
    line_tags = department_tags[rng.below(department_tags.size)]
    rivals = promotions.filter(other => other.line_tags == line_tags)
    var deal = promotion(edit rng, scale, at, 1)
    if rivals.last() is some(rival) and rng.chance(0.4) {
      deal.discount = nudged(edit rng, rival.discount)
    }

    promotions.push(Promotion {
      ..deal,
      line_tags,
      combines: :except(rivals.map(rival => rival.name)),
    })
  }

  deal_count = promotions.size
  for at in deal_count..deal_count + rng.below(4) {
    var sale = Promotion { ..promotion(edit rng, scale, at, 1), line_tags: none }
    if sale.combines is not :with_none {
      sale.combines = :except(["p{deal_count + rng.below(at - deal_count + 1)}"])
      while sale.discount is not :percent_off(_) | :amount_off(_) {
        sale.discount = discount(edit rng, scale)
      }
    }

    promotions.push(sale)
  }

  highest_rate = [10 * percent, 30 * percent, 100 * percent, 1000 * percent][rng.below(4)]
  classes = List.filled_by(1 + rng.below(6), _ => {
    class = tax_class(edit rng)
    TaxClass { ..class, rate: min(class.rate, highest_rate) }
  })

  var all_carts = List.filled_by(carts, _ => cart(edit rng, scale, classes.size, max_lines))
  for edit made in all_carts {
    for edit line in made.lines {
      line.tags = 2 | (u64(1) << [0, 5, 7, 31, 40, 63][rng.below(6)])
    }
  }

  Shop { classes, promotions, carts: all_carts }
}

// Makes a shop whose offers differ by less than its leftover cents are worth. Its lines cost a few
// cents, and sit on both sides of a very high tax, so it matters which of them gets each cent.
pub fn close_shop(seed: u32, carts: Size, max_lines: Size) -> Shop {
  var rng = random.new(seed), promotions = List<Promotion>()
  max_price = [2, 5, 30][rng.below(3)]
  for at in 0..rng.below(4) {
    line_tags = u64(1) << rng.below(2)
    rivals = promotions.filter(other => other.line_tags == line_tags).map(rival => rival.name)
    var deal = small_promotion(edit rng, at, max_price)
    if rng.chance(0.3) { deal.discount = mix(edit rng, :pennies) }
    promotions.push(Promotion { ..deal, line_tags, combines: :except(rivals) })
  }

  for _ in 0..1 + rng.below(3) {
    promotions.push(small_promotion(edit rng, promotions.size, max_price))
  }

  classes = List.filled_by(3, at => TaxClass {
    rate: if at == 0 { 0 } else { [30, 100, 300, 1000][rng.below(4)] * percent },
    is_included: false,
  })

  all_carts = List.filled_by(carts, _ => Cart {
    lines: List.filled_by(2 + rng.below(max_lines - 1), _ => Line {
      unit_price: 1 + rng.below(if rng.chance(0.3) { 2 } else { max_price }),
      tax_class: [0, 0, 1, 2][rng.below(4)],
      tags: u64(1) << rng.below(3),
    }),
  })

  Shop { classes, promotions, carts: all_carts }
}

// Makes a shop where about half the promotions mix and match, and most stack on the same lines. In
// half of its carts no line is in two groups.
pub fn mixed_shop(seed: u32, scale: Scale, carts: Size, max_lines: Size, count: Size) -> Shop {
  var rng = random.new(seed), made = shop(seed, scale, carts, max_lines)
  made.promotions = List.filled_by(count, at => {
    drawn = promotion(edit rng, scale, at, count)
    Promotion {
      name: drawn.name,
      discount: if rng.chance(0.4) { mix(edit rng, scale) } else { drawn.discount },
      combines: if rng.chance(0.5) { :with_any } else { drawn.combines },
      line_tags: if rng.chance(0.7) { one_tag(edit rng) } else { none },
      max_discount: drawn.max_discount,
    }
  })

  for edit drawn in made.carts {
    if rng.chance(0.5) { continue }
    for edit line in drawn.lines { line.tags = one_tag(edit rng) }
  }

  made
}

// Makes a shop whose deals come before a fixed price, so they mostly just move it between classes.
pub fn fixed_price_shop(seed: u32, scale: Scale, carts: Size, max_lines: Size) -> Shop {
  var rng = random.new(seed), made = shop(seed, scale, carts, max_lines)
  count = 7
  fixed = count - 1 - rng.below(3)
  made.promotions = List.filled_by(count, at => {
    drawn = promotion(edit rng, scale, at, count)
    units = 1 + rng.below(3)
    set = MixForPrice { units, price: units * amount(edit rng, scale) / 4 }
    Promotion {
      name: drawn.name,
      discount: if at == fixed { :mix_for_price(set) } else { drawn.discount },
      combines: if rng.chance(0.7) { :with_any } else { drawn.combines },
      line_tags: if at < fixed { u64(1) << rng.below(max_lines) } else { none },
      max_discount: drawn.max_discount,
    }
  })

  for edit drawn in made.carts {
    for at, edit line in drawn.lines { line.tags = u64(1) << at }
  }

  made
}

// No promotion of a crowded shop has this tag, but all of its lines do.
const on_every_line: u64 = 1 << 40

// No line of a regular or a crowded shop has this one.
pub const on_no_line: u64 = 1 << 62

// Makes a shop whose carts have too many offers for a block's search, and deals so close that they
// only just take the shortcut, or only just don't. Each cart uses one or two of many tax classes.
pub fn crowded_shop(seed: u32, carts: Size) -> Shop {
  var rng = random.new(seed)
  groups = 9 + rng.below(4)
  gap = 1 + rng.below(8)
  var promotions = rival_deals(groups, :amount_off(50), :amount_off(50 + gap))

  for _ in 0..rng.below(3) {
    discount = Discount.percent_off((1 + rng.below(10)) * percent)
    promotions.push(Promotion { name: "p{promotions.size}", discount, combines: :with_any })
  }

  classes = List.filled_by(1 + rng.below(12), _ => TaxClass {
    rate: [0, 5, 10, 100][rng.below(4)] * percent,
    is_included: rng.chance(0.2),
  })

  all_carts = List.filled_by(carts, _ => {
    own_classes = List.filled_by(2, _ => rng.below(classes.size))
    Cart {
      lines: List.filled_by(groups + rng.below(4), at => Line {
        unit_price: 100 + rng.below(900),
        tax_class: own_classes[rng.below(2)],
        tags: (u64(1) << at) | on_every_line,
      }),
    }
  })

  Shop { classes, promotions, carts: all_carts }
}

// Draws a promotion of any shape that no cart of a crowded shop qualifies for.
pub fn idle_promotion(edit rng: Rng, name: Str, others: [Promotion]) -> Promotion {
  coverages: List<u64?> = [none, none, 1, 3, on_every_line]
  combinations: List<Combines> = [
    :with_any,
    :with_any,
    :with_none,
    :except(others.map(other => other.name).filter(_ => rng.chance(0.2))),
  ]

  drawn = Promotion {
    name,
    discount: discount(edit rng, :everyday),
    combines: combinations[rng.below(combinations.size)],
    line_tags: coverages[rng.below(coverages.size)],
  }

  match rng.below(4) {
    0 => Promotion { ..drawn, line_tags: on_no_line }
    1 => Promotion { ..drawn, cart_tags: 1 }
    2 => Promotion { ..drawn, min_spend: 100_000 }
    else => Promotion { ..drawn, min_units: 100 }
  }
}

fn one_tag(edit rng: Rng) -> u64 { u64(1) << [0, 63][rng.below(2)] }

fn small_promotion(edit rng: Rng, position: Size, max_price: Int) -> Promotion {
  Promotion {
    name: "p{position}",
    discount: if rng.chance(0.5) {
      :percent_off(rng.below(60 * percent))
    } else {
      :amount_off(1 + rng.below(max_price))
    },
    combines: if rng.chance(0.2) { :with_none } else { :with_any },
    max_discount: if rng.chance(0.2) { 1 + rng.below(max_price) } else { none },
  }
}

fn nudged(edit rng: Rng, original: Discount) -> Discount {
  match original {
    :percent_off(rate) => :percent_off(max(rate - 1000 * rng.below(3), 0))
    :amount_off(cents) | :amount_off_each(cents) => :amount_off(cents + rng.below(4))
    :buy_get(_) | :mix_buy_get(_) | :mix_for_price(_) => original
  }
}

fn tax_class(edit rng: Rng) -> TaxClass {
  rates = [0, 88_750, 20 * percent, 50 * percent, 1000 * percent, rng.below(1000 * percent)]
  TaxClass { rate: rates[rng.below(rates.size)], is_included: rng.chance(0.4) }
}

fn promotion(edit rng: Rng, scale: Scale, position: Size, count: Size) -> Promotion {
  combines: Combines = match rng.below(6) {
    0 => :with_none
    1 | 2 => :except(List.filled_by(2, _ => "p{rng.below(count)}"))
    else => :with_any
  }

  Promotion {
    name: "p{position}",
    discount: discount(edit rng, scale),
    combines,
    line_tags: if rng.chance(0.5) { tags(edit rng) } else { none },
    cart_tags: if rng.chance(0.3) { tags(edit rng) } else { 0 },
    min_spend: if rng.chance(0.3) { 3 * amount(edit rng, scale) } else { 0 },
    min_units: if rng.chance(0.3) { rng.below(2 * scale.max_quantity) } else { 0 },
    max_discount: if rng.chance(0.3) { amount(edit rng, scale) } else { none },
  }
}

fn discount(edit rng: Rng, scale: Scale) -> Discount {
  match rng.below(12) {
    0 | 1 => :percent_off(rng.below(60 * percent))
    2 => :percent_off(rng.below(11) * 10 * percent)
    3 | 4 => :amount_off(amount(edit rng, scale))
    5 => :amount_off(1 + rng.below(3))
    6 => :amount_off_each(amount(edit rng, scale) / 2)
    7 | 8 => :buy_get(MultiBuy { buy: 1 + rng.below(3), free: 1 + rng.below(2) })
    else => mix(edit rng, scale)
  }
}

// Draws a mix and match of either kind.
pub fn mix(edit rng: Rng, scale: Scale) -> Discount {
  most = if rng.chance(0.8) { 3 } else { 2 * scale.max_quantity }
  max_sets: Int? = if rng.chance(0.3) { 1 + rng.below(most) } else { none }
  units = 1 + rng.below(most)
  if rng.chance(0.5) {
    price = units * amount(edit rng, scale) / (1 + rng.below(3))
    return :mix_for_price(MixForPrice { units, price, max_sets })
  }

  rate = [100 * percent, 50 * percent, rng.below(100 * percent)][rng.below(3)]
  :mix_buy_get(MixBuyGet { buy: units, get: 1 + rng.below(most), rate, max_sets })
}

fn amount(edit rng: Rng, scale: Scale) -> Int { rng.below(scale.max_price + 1) }

fn cart(edit rng: Rng, scale: Scale, classes: Size, max_lines: Size) -> Cart {
  size = rng.below(max_lines + 1)
  lines = List.filled_by(size, _ => {
    quantity = 1 + rng.below(scale.max_quantity)
    max_price = min(scale.max_price, cart_limit / size / quantity)
    Line {
      quantity,
      unit_price: if rng.chance(0.2) { max_price } else { rng.below(max_price + 1) },
      tax_class: rng.below(classes),
      tags: tags(edit rng),
    }
  })

  Cart { lines, tags: tags(edit rng) | tags(edit rng) }
}

// Returns some of three bits, which include the lowest and the highest.
fn tags(edit rng: Rng) -> u64 { rng.next() & 0x8000_0001_0000_0001 }
