// Works out the tax on a block of carts. It's rounded once for each class in a cart.

import ../pricing { TaxClass, TaxRate, cart_limit, percent }
import ./block { LineRow, make_room, no_class }
import ./lanes { Fraction, Row, mask, row, width, zeros }
import ./spread { spread }

// The largest cart at the highest tax stays in the range where the arithmetic is exact.
claim every rate: TaxRate {
  cart_limit * (100 * percent + rate) <= lanes.max_amount * 100 * percent
}

// One tax class from each cart. The lanes needn't have the same one, so a block has only as many of
// these as its most varied cart needs, however many classes the store has.
type ClassRow {
  class: Row,
  rate: Fraction,  // The tax, as a fraction of the price.
  added: Row,      // 1 if the tax is added to the price, and 0 if it's included.
}

pub type Taxes { classes: List<ClassRow> = [], shares: List<Row> = [], losses: List<Row> = [] }

pub fn Taxes.new() -> Taxes { Taxes {} }

pub fn Taxes.class_count(self) -> Size { @classes.size }

// Finds the classes that each cart uses, from its lowest to its highest.
pub simd fn Taxes.load(edit self, lines: [LineRow], classes: [TaxClass]) {
  @classes.clear()
  var previous = [-1.0; width]
  loop {
    var next = [no_class; width]
    for line in lines {
      next = row(k => {
        class = line.tax_class[k]
        if (class > previous[k]) & (class < next[k]) { class } else { next[k] }
      })
    }

    if mask(k => next[k] != no_class) == 0 { break }
    @classes.push(class_row(next, classes))
    previous = next
  }

  make_room(edit @shares, lines.size)
  make_room(edit @losses, lines.size)
}

inline fn class_row(class: Row, classes: [TaxClass]) -> ClassRow {
  var rate = zeros, added = zeros
  for k in 0..width {
    if class[k] == no_class { continue }
    found = classes[class[k].to_int() else panic("a class is a whole number")]
    rate[k] = F64(found.rate)
    added[k] = if found.is_included { 0.0 } else { 1.0 }
  }

  whole = F64(100 * percent)
  price = row(k => if added[k] > 0.0 { whole } else { whole + rate[k] })
  ClassRow { class, rate: Fraction.new(rate, price), added }
}

// Returns what each cart would cost, if its discounts left these amounts on its lines.
pub inline fn Taxes.total(self, lines: [LineRow], left: [Row]) -> Row {
  require left.size == lines.size

  var total = zeros
  for class in @classes {
    cost = class.with_tax(class.sum(lines, left))
    total = row(k => total[k] + cost[k])
  }

  total
}

// Returns the least that each cart could cost, if it had `spare` more cents on any of its lines.
//
// They'd cost least in the class with the lowest rate. Sharing them with the other classes could
// save no more than a cent in the rounding of each one's tax.
pub inline fn Taxes.least_total(self, lines: [LineRow], left: [Row], spare: Row) -> Row {
  require left.size == lines.size

  var total = zeros, least_rise = zeros
  for at, class in @classes {
    taxed = class.sum(lines, left)
    cost = class.with_tax(taxed)
    with_spare = class.with_tax(row(k => taxed[k] + spare[k]))
    rise = row(k => with_spare[k] - cost[k])
    least_rise = if at == 0 { rise } else { lanes.lesser(least_rise, rise) }
    total = row(k => total[k] + cost[k])
  }

  other_classes = F64(max(@classes.size - 1, 0))
  spare_tax = lanes.excess(least_rise, row(k => spare[k] + other_classes))
  row(k => total[k] + spare[k] + spare_tax[k])
}

inline fn ClassRow.sum(self, lines: [LineRow], left: [Row]) -> Row {
  var taxed = zeros
  for at, line in lines {
    taxed = row(k => if line.tax_class[k] == @class[k] { taxed[k] + left[at][k] } else { taxed[k] })
  }

  taxed
}

inline fn ClassRow.with_tax(self, taxed: Row) -> Row {
  tax = @rate.rounded(taxed)
  row(k => tax[k].mul_add(@added[k], taxed[k]))
}

// Spreads each class's tax over its lines. `paid` starts as what the discounts left on each line.
pub simd fn Taxes.charge(edit self, lines: [LineRow], edit paid: [Row], edit taxes: [Row]) {
  require paid.size == lines.size, taxes.size == lines.size

  edit shares = @shares[..lines.size]
  taxes.fill(zeros)
  for class in @classes {
    var taxed = zeros
    for at, line in lines {
      weight = row(k => if line.tax_class[k] == class.class[k] { paid[at][k] } else { 0.0 })
      shares[at] = weight
      taxed = row(k => taxed[k] + weight[k])
    }

    spread(class.rate.rounded(taxed), taxed, edit shares, edit @losses[..lines.size])
    for at, share in shares {
      taxes[at] = row(k => taxes[at][k] + share[k])
      paid[at] = row(k => share[k].mul_add(class.added[k], paid[at][k]))
    }
  }
}
