import ../bench/supermarket
import ../pricing { Combines, Rules }

fn layout_of(rules: Rules) -> Layout { Layout.new(rules.promotions, rules.pairs) }

fn irregular_among(take promotions: List<Promotion>) -> List<Size> {
  layout_of(Rules.new([], promotions)).irregular
}

fn on(name: Str, line_tags: u64?, take combines: Combines = :with_any) -> Promotion {
  Promotion { name, discount: :amount_off(100), combines, line_tags }
}

test "all of the supermarket's promotions are regular" {
  layout = layout_of(supermarket.rules())
  expect layout.departments.size == 36 and layout.departments[5].deals == [5, 37]
  expect layout.plans == [[], [44], [44, 45], [44, 46], [44, 47], [45], [46], [47]]
  expect layout.solos == [48, 49] and layout.irregular == []
}

test "a deal is irregular if its worth or its place depends on another deal" {
  second = each(on("b", 3), on("b", 6), on("b", 6, :except(["a"])), on("b", 4, :except(["a"])))
  expect irregular_among([on("a", 3), second, on("c", 8)]) == [1]
}

test "a sale is irregular unless it's in proportion and can follow every deal" {
  last = on("last", none)
  expect irregular_among([on("sale", none), on("a", 1), last]) == [0]
  expect irregular_among([on("a", 1), on("b", 2), on("sale", none, :except(["a"])), last]) == [2]

  each_unit = Promotion { ..on("sale", none), discount: :amount_off_each(5) }
  expect irregular_among([on("a", 1), each_unit]) == [1]
}

test "a department that no sale can follow is late, and leaves the sales regular" {
  promotions = each(
    [on("a", 1), on("sale", none), on("b", 2)],
    [on("a", 1), on("b", 2), on("sale", none, :except(["b"]))],
  )

  layout = layout_of(Rules.new([], promotions))
  expect layout.departments.map(department => department.is_late) == [false, true]
  expect layout.plans.size == 2 and layout.irregular == []
}

test "sales are irregular once there are too many ways to stack them" {
  expect irregular_among(List.filled_by(10, at => on("p{at}", none))) == [8, 9]
}
