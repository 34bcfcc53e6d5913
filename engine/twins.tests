import ../pricing { Line, TaxClass }

test "a rival is only left out if it's the same discount on the same lines" {
  first = Promotion { name: "a", discount: :amount_off(500), combines: :with_none, line_tags: 1 }
  twin = Promotion { ..first, name: "b", min_units: 1 }
  second = each(
    twin,
    Promotion { ..twin, discount: :amount_off(501) },
    Promotion { ..twin, line_tags: 3 },
    Promotion { ..twin, max_discount: 400 },
  )

  rules = Rules.new([TaxClass { rate: 0, is_included: false }], [first, second])
  cart = Cart { lines: [Line { unit_price: 900, tax_class: 0, tags: 1 }] }
  kept: List<Size> = if second == twin { [0] } else { [0, 1] }
  expect without_twins(rules, cart, [0, 1]) == kept
}
