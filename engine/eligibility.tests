import ../tests/plain
import ../tests/shops { Scale }

test "a cart qualifies for what the plain version says it does" (seed: u32, scale: Scale) {
  shop = shops.shop(seed, scale, carts: 4, max_lines: 4, max_promotions: 20)
  conditions = Conditions.new(shop.promotions)
  for cart in shop.carts {
    var found = List<Size>()
    conditions.find_met(cart, edit found)

    positions = List<Size>.filled_by(shop.promotions.size, at => at)
    expect found == positions.filter(at => plain.qualifies(cart, shop.promotions[at]))
  }
}
