import random
import ../pricing { cart_limit }

// Lays out every unit, as the position of its line, and deals them into sets.
fn unit_by_unit(mix: Mix, lines: [Line], covered: [Size]) -> Sets {
  units = covered
    .flat_map(at => List.filled(lines[at].quantity, at))
    .sorted_by(at => (-lines[at].unit_price, at))

  var count = 0, in_sets = List.filled(lines.size, 0), reduced = List.filled(lines.size, 0)
  for set in units.chunks(mix.paid + mix.reduced) {
    counts = if mix.price is some(price) {
      set.size == mix.paid + mix.reduced and set.sum(at => lines[at].unit_price) > price
    } else {
      set.size > mix.paid
    }

    if not counts or count == mix.max_sets { continue }
    count += 1
    for at in set { in_sets[at] += 1 }
    for at in set[mix.paid..] { reduced[at] += 1 }
  }

  all = covered.map(line => Member { line, in_sets: in_sets[line], reduced: reduced[line] })
  Sets { count, members: all.filter(member => member.in_sets > 0) }
}

test "sets are the same as if they were made a unit at a time" (seed: u32) {
  var rng = random.new(seed)
  for _ in 0..10 {
    lines = List.filled_by(rng.below(7), _ => Line {
      quantity: 1 + rng.below(if rng.chance(0.3) { 12 } else { 2 }),
      unit_price: rng.below(6),
      tax_class: 0,
    })

    covered = List<Size>.filled_by(lines.size, at => at).filter(_ => rng.chance(0.8))
    max_sets: Quantity? = if rng.chance(0.3) { 1 + rng.below(4) } else { none }
    mix = if rng.chance(0.5) {
      Mix { paid: 1 + rng.below(3), reduced: 1 + rng.below(3), max_sets }
    } else {
      Mix { paid: 0, reduced: 1 + rng.below(4), price: rng.below(14), max_sets }
    }

    expect mix.sets(lines, covered) == unit_by_unit(mix, lines, covered)
  }
}

test "a set can be larger than any cart" {
  lines = [Line { quantity: cart_limit, unit_price: 1, tax_class: 0 }]
  large = each(cart_limit + 1, Int.max_value())
  expect Mix { paid: large, reduced: large }.sets(lines, [0]).members == []
  expect Mix { paid: 0, reduced: large, price: 0 }.sets(lines, [0]).members == []
  expect Mix { paid: 2, reduced: large, max_sets: large }.sets(lines, [0]) == Sets {
    count: 1,
    members: [Member { line: 0, in_sets: cart_limit, reduced: cart_limit - 2 }],
  }
}
