import ../pricing { Rules }
import ../tests/plain
import ../tests/shops { Scale }
import ./block { Catalog }
import ./layout { Layout }

test "each department gets the deal that takes the most off it" (seed: u32) {
  shop = shops.regular_shop(seed, each(Scale.pennies, Scale.everyday), carts: width, max_lines: 12)
  rules = Rules.new(shop.classes, shop.promotions)
  departments = Layout.new(shop.promotions, rules.pairs).departments
  deal_table = DealTable.new(departments, shop.promotions)

  var carts = Block {}, deals = Deals.new()
  carts.reset(12)
  for k, cart in shop.carts {
    expect carts.load(k, cart, Catalog.new(departments, shop.classes.size))
  }

  sorting.sort_pairs(edit carts.lines, carts.size)
  deals.choose(deal_table, carts)

  var left = List.filled(carts.size, zeros), keys = List.filled(carts.size, zero_words)
  var saved = List.filled(deals.choices.size, zero_words)
  deals.apply(deal_table, carts.lines[..carts.size], edit left, edit saved, edit keys)

  for k, cart in shop.carts {
    offer = departments.flat_map(department => {
      open = department.deals.filter(deal => plain.qualifies(cart, shop.promotions[deal]))
      ranked =
        open.sorted_by(deal => plain.price_offer([], shop.promotions, cart, [deal]).totals.total)
      ranked.first_items(1).list()
    })

    expected = plain.price_offer([], shop.promotions, cart, offer.sorted())
    for at, line in expected.lines { expect left[at][k] == F32(line.paid) }
    taken = expected.offer.filter(saving => saving.amount > 0)
    expect saved.map(lanes => lanes[k]).filter(word => word != sorting.last_word).sorted()
      == taken.map(saving => packed.label(saving.promotion) | u32(saving.amount))
  }
}
