fn named(name: Str, take combines: Combines) -> Promotion {
  Promotion { name, discount: :amount_off(100), combines }
}

test "either of two promotions can keep them apart" {
  rules = Rules.new(
    [],
    [
      named("a", :with_any),
      named("b", :except(["a"])),
      named("c", :with_any),
      named("d", :with_none),
    ],
  )
  expect not rules.may_combine(0, 1) and not rules.may_combine(1, 0)
  expect rules.may_combine(0, 2) and rules.may_combine(2, 1)
  other = each(0..3)
  expect not rules.may_combine(3, other) and not rules.may_combine(other, 3)
}

test "a misspelled or ambiguous exclusion is refused" {
  expect Rules.new([], [named("a", :except(["b"]))]) fails :unknown_name("b")
  expect Rules.new([], [named("a", :with_any), named("a", :with_none)]) fails :duplicate_name("a")
}

fn subtotal_of(take lines: List<Line>) -> Cents {
  Rules.new([TaxClass { rate: 0, is_included: false }], []).subtotal(Cart { lines })
}

fn line_of(quantity: Quantity, unit_price: Cents) -> Line {
  Line { quantity, unit_price, tax_class: 0 }
}

expect subtotal_of([]) == 0
expect subtotal_of([line_of(3, 250), line_of(1, 99)]) == 849
expect subtotal_of([line_of(1, cart_limit)]) == cart_limit
expect subtotal_of([line_of(1, cart_limit), line_of(1, 1)]) fails CartError.too_large
expect subtotal_of([line_of(cart_limit, 0), line_of(1, 0)]) fails CartError.too_large
expect subtotal_of([line_of(2, Int.max_value())]) fails CartError.too_large
expect subtotal_of([Line { unit_price: 1, tax_class: 1 }]) fails CartError.unknown_tax_class(1)
