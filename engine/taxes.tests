import random
import ../pricing { Cart, Line }
import ../tests/plain

type ClassCount = Int where 1 <= it <= 3
type Spare = Int where 0 <= it <= 12

// The cart has a line in each class, and the spare cents are tried on those in every way.
test "spare cents cost no less than their floor, and just that with one class" (
  seed: u32,
  count: ClassCount,
  spare: Spare,
) {
  var rng = random.new(seed)
  highest_rate = [20, 100, 1000][rng.below(3)] * percent
  classes = List.filled_by(count, _ => TaxClass {
    rate: highest_rate - rng.below(highest_rate / 2),
    is_included: rng.chance(0.1),
  })

  cart = Cart {
    lines: List.filled_by(count, at => Line { unit_price: rng.below(100), tax_class: at }),
  }

  var cheapest = Int.max_value()
  for second in 0..=spare {
    for third in 0..=spare - second {
      var dearer = copy cart
      for at, cents in [spare - second - third, second, third] {
        dearer.lines[at % count].unit_price += cents
      }

      cheapest = min(cheapest, plain.price_offer(classes, [], dearer, []).totals.total)
    }
  }

  var lines = List<LineRow>(), taxes = Taxes.new()
  block.load(edit lines, [cart], [0])
  taxes.load(lines, classes)
  least = taxes.least_total(lines, lines.map(line => line.listed), [F64(spare); width])
  expect F64(cheapest - (count - 1)) <= least[0] <= F64(cheapest)
}
