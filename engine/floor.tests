import ../pricing
import ../tests/plain
import ../tests/shops { Scale }
import ./lanes { width }

test "no permitted offer leaves a line below the floor" (seed: u32, scale: Scale) {
  shop = shops.shop(seed, scale, carts: width, max_lines: 4, max_promotions: 6)
  rules = pricing.Rules.new(shop.classes, shop.promotions)
  var lines = List<LineRow>(), floor = Floor.new()
  block.load(edit lines, shop.carts, List<Size>.filled_by(width, at => at))
  floor.reset(lines.map(line => line.listed))
  for at, promotion in shop.promotions {
    var discount = DiscountRow.new()
    for k in 0..width { discount.set(k, promotion) }
    addable = lanes.mask(k => plain.qualifies(shop.carts[k], promotion))
    combinable = List.filled_by(at, earlier => lanes.mask(_ => rules.may_combine(at, earlier)))
    floor.allow_for(discount, addable, combinable, lines)
  }

  for k, cart in shop.carts {
    for offer in plain.permitted_offers(shop.promotions, cart) {
      for at, line in plain.price_offer([], shop.promotions, cart, offer).lines {
        expect 0.0 <= floor.left[at][k] <= F64(line.paid)
      }
    }
  }
}
