// Makes up a store with twelve promotions, and its orders.

import pricing { Cart, Line, MultiBuy, Promotion, Rules, TaxClass, percent }
import random { Rng }

const books: u64 = 1
const food: u64 = 2
const clothes: u64 = 4
const toys: u64 = 8
const garden: u64 = 16
const clearance: u64 = 32

const member: u64 = 1
const welcome_code: u64 = 2
const summer: u64 = 4
const staff: u64 = 8

pub fn rules() -> Rules {
  classes = [0, 5 * percent, 88_750].map(rate => TaxClass { rate, is_included: false })
  Rules.new(classes + [TaxClass { rate: 20 * percent, is_included: true }], [
    Promotion {
      name: "books",
      discount: :buy_get(MultiBuy { buy: 2, free: 1 }),
      combines: :with_any,
      line_tags: books,
      min_units: 3,
    },
    Promotion {
      name: "food",
      discount: :amount_off_each(50),
      combines: :with_any,
      line_tags: food,
    },
    Promotion {
      name: "clothes",
      discount: :percent_off(15 * percent),
      combines: :with_any,
      line_tags: clothes,
    },
    Promotion {
      name: "toys",
      discount: :amount_off(800),
      combines: :with_any,
      line_tags: toys,
      min_spend: 4000,
    },
    Promotion {
      name: "garden",
      discount: :percent_off(25 * percent),
      combines: :with_any,
      line_tags: garden,
      cart_tags: summer,
    },
    Promotion {
      name: "clearance",
      discount: :percent_off(40 * percent),
      combines: :except(["clothes", "member"]),
      line_tags: clearance,
    },
    Promotion {
      name: "member",
      discount: :percent_off(5 * percent),
      combines: :with_any,
      cart_tags: member,
    },
    Promotion {
      name: "spend 100",
      discount: :amount_off(1000),
      combines: :with_any,
      min_spend: 10_000,
    },
    Promotion {
      name: "spend 250",
      discount: :amount_off(3000),
      combines: :except(["spend 100"]),
      min_spend: 25_000,
    },
    Promotion {
      name: "bulk",
      discount: :percent_off(10 * percent),
      combines: :except(["spend 100", "spend 250"]),
      min_units: 12,
    },
    Promotion {
      name: "welcome",
      discount: :percent_off(20 * percent),
      combines: :with_none,
      cart_tags: welcome_code,
      max_discount: 5000,
    },
    Promotion {
      name: "staff",
      discount: :percent_off(30 * percent),
      combines: :with_none,
      cart_tags: staff,
    },
  ])
}

// The carts have four lines on average, and a few have dozens.
pub fn carts(count: Size) -> List<Cart> {
  var rng = random.new(1)
  List.filled_by(count, _ => {
    var size = 1, tags: u64 = 0
    while rng.chance(0.75) { size += 1 }
    for (tag, share) in [(member, 0.4), (welcome_code, 0.1), (summer, 0.25), (staff, 0.01)] {
      if rng.chance(share) { tags |= tag }
    }

    Cart { lines: List.filled_by(size, _ => line(edit rng)), tags }
  })
}

pub fn line(edit rng: Rng) -> Line {
  department = rng.below(8)
  Line {
    quantity: if rng.chance(0.7) { 1 } else { 2 + rng.below(4) },
    unit_price: 99 + 50 * rng.below(100),
    tax_class: min(department, 3),
    tags: (if department < 5 { u64(1) << department } else { 0 })
      | (if rng.chance(0.05) { clearance } else { 0 }),
  }
}
