import ../bench/supermarket
import ../pricing { Discount, Rules }
import ../tests/builders { promotion }

fn layout_of(rules: Rules) -> Layout { Layout.new(rules.promotions, rules.pairs) }

fn irregular_among(take promotions: List<Promotion>) -> List<Size> {
  layout_of(Rules.new([], promotions)).irregular
}

// A layout doesn't depend on how much a promotion takes off.
const dollar_off = Discount.amount_off(100)

test "all of the supermarket's promotions are regular" {
  layout = layout_of(supermarket.rules())
  expect layout.departments.size == 36 and layout.departments[5].deals == [5, 37]
  expect layout.plans == [[], [44], [44, 45], [44, 46], [44, 47], [45], [46], [47]]
  expect layout.solos == [48, 49] and layout.irregular == []
}

test "a deal is irregular if its worth or its place depends on another deal" {
  second = each(
    promotion("b", dollar_off, line_tags: 3),
    promotion("b", dollar_off, line_tags: 6),
    promotion("b", dollar_off, :except(["a"]), line_tags: 6),
    promotion("b", dollar_off, :except(["a"]), line_tags: 4),
  )
  expect irregular_among([
    promotion("a", dollar_off, line_tags: 3),
    second,
    promotion("c", dollar_off, line_tags: 8),
  ]) == [1]
}

test "a sale is irregular unless it's in proportion and can follow every deal" {
  a = promotion("a", dollar_off, line_tags: 1)
  b = promotion("b", dollar_off, line_tags: 2)
  last = promotion("last", dollar_off)
  expect irregular_among([promotion("sale", dollar_off), a, last]) == [0]
  expect irregular_among([a, b, promotion("sale", dollar_off, :except(["a"])), last]) == [2]
  expect irregular_among([a, promotion("sale", :amount_off_each(5))]) == [1]
}

test "a department that no sale can follow is late, and leaves the sales regular" {
  a = promotion("a", dollar_off, line_tags: 1)
  b = promotion("b", dollar_off, line_tags: 2)
  sale = promotion("sale", dollar_off)
  promotions = each([a, sale, b], [a, b, Promotion { ..sale, combines: :except(["b"]) }])

  layout = layout_of(Rules.new([], promotions))
  expect layout.departments.map(department => department.is_late) == [false, true]
  expect layout.plans.size == 2 and layout.irregular == []
}

test "sales are irregular once there are too many ways to stack them" {
  expect irregular_among(List.filled_by(10, at => promotion("p{at}", dollar_off))) == [8, 9]
}
