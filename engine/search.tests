import ../pricing { Cart, Line, Promotion, TaxClass, percent }

// The floor can't rule out leaving a voucher unused, so searching the first lane would never end.
test "a settled lane gets all of its slots, while the lane beside it is searched" {
  vouchers = List.filled_by(50, at => Promotion {
    name: "p{at}",
    discount: :amount_off(2),
    combines: :with_any,
  })

  large = Promotion { name: "large", discount: :amount_off(5), combines: :with_none }
  classes = [
    TaxClass { rate: 0, is_included: false },
    TaxClass { rate: 50 * percent, is_included: false },
  ]
  rules = Rules.new(classes, vouchers + [large])
  cart = Cart { lines: List.filled_by(20, at => Line { unit_price: 100 + at, tax_class: at % 2 }) }
  var lines = List<LineRow>(), taxes = Taxes.new(), search = Search.new()
  block.load(edit lines, [cart], [0, 0])
  taxes.load(lines, classes)
  search.reset(50)
  search.add_cart(0, rules, cart, List<Size>.filled_by(50, at => at))
  search.add_cart(1, rules, cart, [0, 1, 50])
  search.run(lines, taxes, settled: 1)

  expect search.best.taken.all(taken => taken[0] == 2.0)
  expect search.best.taken[..3].map(taken => taken[1]) == [0.0, 0.0, 5.0]
}
