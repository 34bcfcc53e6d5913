import ../pricing { Cart, Line, MixBuyGet, MixForPrice, MultiBuy }
import ../tests/plain
import ../tests/shops { Scale }
import ./block

// Applies each promotion to the cart at the same position.
fn expect_same_as_plain(promotions: [Promotion], carts: [Cart]) {
  var lines = List<LineRow>(), discounts = DiscountRow.new()
  block.load(edit lines, carts, List<Size>.filled_by(carts.size, at => at))
  for k, promotion in promotions { discounts.set(k, promotion, carts[k].lines) }

  var after = List.filled(lines.size, zeros), scratch = List.filled(lines.size, zeros)
  taken = discounts.apply(lines, lines.map(line => line.listed), edit after, edit scratch)
  for k, cart in carts {
    offer: List<Size> = if k < promotions.size { [k] } else { [] }
    expected = plain.price_offer([], promotions, cart, offer)
    expect taken[k] == F64(expected.totals.discount)
    for at, line in expected.lines { expect after[at][k] == F64(line.paid) }
  }
}

test "each lane gets its own promotion's discount" (seed: u32, scale: Scale) {
  shop = shops.shop(seed, scale, carts: width, max_lines: 5, max_promotions: width)
  expect_same_as_plain(shop.promotions, shop.carts)
}

test "a promotion's numbers can be too large for a float to hold exactly" {
  large = each(cart_limit - 1, (1 << 53) + 1, Int.max_value())
  discount = each(
    pricing.Discount.amount_off(large),
    pricing.Discount.amount_off_each(large),
    pricing.Discount.buy_get(MultiBuy { buy: 1, free: large }),
    pricing.Discount.buy_get(MultiBuy { buy: large, free: large }),
    pricing.Discount.mix_buy_get(MixBuyGet { buy: 1, get: large, rate: 333_333, max_sets: large }),
    pricing.Discount.mix_buy_get(MixBuyGet { buy: large, get: large, rate: 100 * percent }),
    pricing.Discount.mix_for_price(MixForPrice { units: large, price: 7 }),
    pricing.Discount.mix_for_price(MixForPrice { units: cart_limit, price: large }),
  )

  promotion = Promotion { name: "large", discount, combines: :with_any, max_discount: large }
  line = Line { quantity: cart_limit, unit_price: 1, tax_class: 0 }
  expect_same_as_plain([promotion], [Cart { lines: [line] }])
}
