import random
import ../pricing { Cart, Discount, Line, MixBuyGet, Promotion, percent }
import ../tests/plain
import ../tests/plain_mixes
import ../tests/shops { Scale }
import ./lanes { width }

test "no permitted offer leaves a line, or costs, less than the floor" (seed: u32, scale: Scale) {
  shop = each(
    shops.shop(seed, scale, carts: width, max_lines: 4, max_promotions: 6),
    shops.mixed_shop(seed, scale, carts: width, max_lines: 4, count: 5),
    shops.fixed_price_shop(seed, scale, carts: width, max_lines: 4),
  )

  rules = pricing.Rules.new(shop.classes, shop.promotions)
  var lines = List<LineRow>(), floor = Floor.new()
  block.load(edit lines, shop.carts, List<Size>.filled_by(width, at => at))
  floor.reset(lines.map(line => line.listed))
  for at, promotion in shop.promotions {
    var discount = DiscountRow.new()
    for k, cart in shop.carts { discount.set(k, promotion, cart.lines) }
    addable = lanes.mask(k => plain.qualifies(shop.carts[k], promotion))
    combinable = List.filled_by(at, earlier => lanes.mask(_ => rules.may_combine(at, earlier)))
    floor.allow_for(discount, addable, combinable, lines)
  }

  var taxes = Taxes.new()
  taxes.load(lines, shop.classes)
  least = floor.total(lines, taxes)
  for k, cart in shop.carts {
    for offer in plain.permitted_offers(shop.promotions, cart) {
      totals = plain.price_offer(shop.classes, shop.promotions, cart, offer).totals
      expect floor.sum[k] <= F64(totals.subtotal - totals.discount)
        and least[k] <= F64(totals.total)
      for at, line in plain.price_offer([], shop.promotions, cart, offer).lines {
        expect 0.0 <= floor.left[at][k] <= F64(line.paid)
      }
    }
  }
}

// The plain version's step is proved never to go above what a promotion leaves.
test "a step of the floor is the plain version's, from any amounts" (seed: u32, scale: Scale) {
  var rng = random.new(seed)
  shop = shops.shop(seed, scale, carts: width, max_lines: 5, max_promotions: width)
  var lines = List<LineRow>(), discount = DiscountRow.new()
  block.load(edit lines, shop.carts, List<Size>.filled_by(width, at => at))
  for k, promotion in shop.promotions { discount.set(k, promotion, shop.carts[k].lines) }

  low = lines.map(line => drawn_up_to(edit rng, line.listed))
  var least = copy low
  discount.least_left(lines, low, lines.map(line => line.listed), edit least)
  for k, promotion in shop.promotions {
    bought = shop.carts[k].lines
    own = low[..bought.size].map(amounts => Int(amounts[k]))
    listed: List<Int> = bought.map(line => line.quantity * line.unit_price)
    found = least[..bought.size].map(amounts => amounts[k])
    if plain.is_mix(promotion) {
      sets = plain_mixes.sets_of(promotion, bought)
      left = List.filled_by(own.size, at => if rng.chance(0.5) { own[at] } else { listed[at] })
      expect found == sets.least_left(own, listed).map(amount => F64(amount))
      expect sets.keeps_to_floor(own, listed, left)
    } else {
      expect found == plain.least_left(promotion, bought, own).map(amount => F64(amount))
      expect plain.keeps_to_floor(promotion, bought, own, listed)
    }
  }
}

// This step of the plain version is proved too.
test "a step of the floor's sum is the plain version's, from any amounts" (
  seed: u32,
  scale: Scale,
) {
  var rng = random.new(seed)
  shop = shops.shop(seed, scale, carts: width, max_lines: 5, max_promotions: width)
  var lines = List<LineRow>(), discount = DiscountRow.new()
  block.load(edit lines, shop.carts, List<Size>.filled_by(width, at => at))
  for k, promotion in shop.promotions { discount.set(k, promotion, shop.carts[k].lines) }

  high = lines.map(line => drawn_up_to(edit rng, line.listed))
  low = high.map(amounts => drawn_up_to(edit rng, amounts))
  sum = drawn_up_to(edit rng, lanes.sum(high))
  var scratch = List.filled(lines.size, zeros)
  least = discount.least_sum(lines, low, high, sum, edit scratch)
  for k, promotion in shop.promotions {
    bought = shop.carts[k].lines
    own_low = low[..bought.size].map(amounts => Int(amounts[k]))
    own_high = high[..bought.size].map(amounts => Int(amounts[k]))
    if plain.is_mix(promotion) {
      sets = plain_mixes.sets_of(promotion, bought)
      expect least[k] == F64(sets.least_sum(own_low, own_high, Int(sum[k])))
      expect sets.keeps_to_sum(own_low, own_high, Int(sum[k]), own_high)
    } else {
      expect least[k] == F64(plain.least_sum(promotion, bought, own_low, own_high, Int(sum[k])))
      expect plain.keeps_to_sum(promotion, bought, own_low, own_high, Int(sum[k]), own_high)
    }
  }
}

fn drawn_up_to(edit rng: random.Rng, most: Row) -> Row {
  lanes.row(k => F64(rng.below(Int(most[k]) + 1)))
}

// Half of each line may go to a sale, and then half of the rest to a mix and match. From the full
// price that would be all of the rest, so each line's own floor is 0.
test "what a mix and match puts back is only taken by promotions on its lines" {
  cart = Cart {
    lines: List.filled_by(2, at => Line {
      quantity: 2,
      unit_price: 1000,
      tax_class: 0,
      tags: u64(1) << at,
    }),
  }

  var lines = List<LineRow>(), floor = Floor.new()
  block.load(edit lines, [cart], [0])
  floor.reset(lines.map(line => line.listed))
  half = Discount.percent_off(50 * percent)
  two_for_one = Discount.mix_buy_get(MixBuyGet { buy: 1, get: 1, rate: 100 * percent })
  steps: List<(Discount, u64)> = [(half, 3), (two_for_one, 1), (two_for_one, 2), (half, 1)]
  var sums = List<F64>()
  for slot, (discount, line_tags) in steps {
    promotion = Promotion { name: "p", discount, combines: :with_any, line_tags }
    floor.allow_for(
      DiscountRow.in_every_lane(promotion, cart.lines),
      1,
      List.filled(slot, Mask(1)),
      lines,
    )
    sums.push(floor.sum[0])
  }

  // The real offers leave at least 2000, 1500, 1000 and 750.
  expect sums[0] == 2000.0 and 1495.0 <= sums[1] <= 1500.0 and 995.0 <= sums[2] <= 1000.0
  expect sums[3] <= 750.0
}

// Two vouchers stack, though all the slots before them are idle, or are rivals of both.
test "slots past the 64th still stack" {
  first = each(62, 63, 64, 65, 127, 128)
  earlier: Mask = each(0, 1)
  var lines = List<LineRow>(), floor = Floor.new(), voucher = DiscountRow.new()
  cart = Cart { lines: [Line { unit_price: 1000, tax_class: 0 }] }
  block.load(edit lines, [cart], [0])
  voucher.set(
    0,
    Promotion { name: "voucher", discount: :amount_off(100), combines: :with_any },
    cart.lines,
  )

  floor.reset([lines[0].listed])
  for slot in 0..first {
    floor.allow_for(voucher, earlier, List.filled(slot, Mask(0)), lines)
  }

  floor.allow_for(voucher, 1, List.filled(first, Mask(0)), lines)
  expect floor.left[0][0] == 900.0
  floor.allow_for(voucher, 1, List.filled(first, Mask(0)) + [Mask(1)], lines)
  expect floor.left[0][0] == 800.0
}
