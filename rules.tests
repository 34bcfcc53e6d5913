import ./tests/builders { added, line, promotion }

test "either of two promotions can keep them apart" {
  rules = Rules.new(
    [],
    [
      promotion("a", :amount_off(100)),
      promotion("b", :amount_off(100), :except(["a"])),
      promotion("c", :amount_off(100)),
      promotion("d", :amount_off(100), :with_none),
    ],
  )
  expect not rules.may_combine(0, 1) and not rules.may_combine(1, 0)
  expect rules.may_combine(0, 2) and rules.may_combine(2, 1)
  other = each(0..3)
  expect not rules.may_combine(3, other) and not rules.may_combine(other, 3)
}

test "a misspelled or ambiguous exclusion is refused" {
  expect Rules.new([], [promotion("a", :amount_off(100), :except(["b"]))]) fails :unknown_name("b")
  namesakes = [promotion("a", :amount_off(100)), promotion("a", :amount_off(100), :with_none)]
  expect Rules.new([], namesakes) fails :duplicate_name("a")
}

fn failure_of(promotions: [Promotion]) -> Text {
  _ = Rules.new([], promotions) catch reason { return "{reason}" }
  "they were accepted"
}

test "a repeated name is reported before an unknown one" {
  first = promotion("p0", :amount_off(100), :except(["p9"]))
  second = promotion("p1", :amount_off(100))
  expect failure_of([first, second, second]) == "two promotions are named p1"
  expect failure_of([first, second]) == "a promotion excludes p9, but none has that name"
}

fn subtotal_of(take lines: List<Line>) -> Cents {
  Rules.new([added(0)], []).subtotal(Cart { lines })
}

expect subtotal_of([]) == 0
expect subtotal_of([line(3, 250), line(1, 99)]) == 849
expect subtotal_of([line(1, cart_limit)]) == cart_limit
expect subtotal_of([line(1, cart_limit), line(1, 1)]) fails CartError.too_large
expect subtotal_of([line(cart_limit, 0), line(1, 0)]) fails CartError.too_large
expect subtotal_of([line(2, Int.max_value())]) fails CartError.too_large
expect subtotal_of([Line { unit_price: 1, tax_class: 1 }]) fails CartError.unknown_tax_class(1)
