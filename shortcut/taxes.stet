// Works out the tax on a block of carts, four classes at a time.

import ../pricing { TaxClass, TaxRate, percent }
import ./rows { Fraction, Row, Words, row, width, words, zero_words, zeros }
import ./shares { Share, max_groups }
import ./sorting { Pair }
import ./block

const whole_rate = 100 * percent

claim every rate: TaxRate { whole_rate + rate <= rows.max_term }

// The tax is `rate / divisor` of a price. `added` is that ratio, or 0 if the tax is included.
data Rate { rate: F32 = 0.0, divisor: F32 = 1.0, added: F32 = 0.0 }

// A band is as many neighboring classes as can be spread together.
pub type TaxTable { bands: List<[Rate; max_groups]> }

pub fn TaxTable.new(classes: [TaxClass]) -> TaxTable {
  var bands = List.filled(classes.size.ceil_div(max_groups), [Rate {}; max_groups])
  for at, TaxClass { rate, is_included } in classes {
    bands[at / max_groups][at % max_groups] = Rate {
      rate: F32(rate),
      divisor: F32(if is_included { whole_rate + rate } else { whole_rate }),
      added: if is_included { 0.0 } else { F32(rate) / F32(whole_rate) },
    }
  }

  TaxTable { bands }
}

// The padding below a cart's last line is in no band, so it adds nothing to the cart's survey.
const no_class = u32(block.max_classes)

// The same line of each cart.
pub data LineRow {
  quantity: Words = zero_words,
  listed: Row = zeros,
  class: Words = zero_words,
  added_rate: Row = zeros,
  tax: Row = zeros,
}

// What a cart's lines come to at list prices, and how far tax can move that. This decides whether
// it takes the shortcut, so none of it may depend on the other lanes.
pub data Survey {
  subtotal: Row = zeros,
  added_tax: Row = zeros,      // This is an estimate, with no rounding to cents.
  highest_rate: Row = zeros,   // Of added tax.
  added_classes: Row = zeros,  // How many classes add tax to the cart.
}

pub simd fn TaxTable.unpack(self, packed: [Pair], edit lines: [LineRow]) -> Survey {
  require lines.size == packed.size

  for at, line in packed {
    quantity = block.quantity(line)
    price = block.unit_price(line)
    class = block.tax_class(line)
    lines[at] = LineRow {
      quantity,
      listed: row(k => F32(quantity[k]) * price[k]),
      class: words(k => if quantity[k] == 0 { no_class } else { class[k] }),
    }
  }

  var band = @next_band(lines, 0), added_classes = zeros
  while band < @bands.size {
    rates = @bands[band]
    var used = [zeros; max_groups]
    for edit line in lines {
      own = group_in(band, line)
      var added = line.added_rate
      for group in 0..max_groups {
        added = row(k => if own[k] == u32(group) { rates[group].added } else { added[k] })
        used[group] = row(k => if own[k] == u32(group) { 1.0 } else { used[group][k] })
      }

      line.added_rate = added
    }

    for group in 0..max_groups {
      if rates[group].added > 0.0 { added_classes = row(k => added_classes[k] + used[group][k]) }
    }

    band = @next_band(lines, band + 1)
  }

  var subtotal = zeros, added_tax = zeros, highest_rate = zeros
  for line in lines {
    subtotal = row(k => subtotal[k] + line.listed[k])
    added_tax = row(k => line.listed[k].mul_add(line.added_rate[k], added_tax[k]))
    highest_rate = rows.greater(highest_rate, line.added_rate)
  }

  Survey { subtotal, added_tax, highest_rate, added_classes }
}

// A cart's tax, and the part of it that's added to the price.
pub data Charged { all: Row, added: Row }

// Spreads the tax on what's left of each line. `taxes` and `keys` are scratch space.
pub simd fn TaxTable.charge(
  self,
  edit lines: [LineRow],
  left: [Row],
  edit taxes: [Share],
  edit keys: [Words],
) -> Charged {
  require left.size == lines.size, taxes.size == lines.size

  var band = @next_band(lines, 0), all = zeros, added = zeros
  while band < @bands.size {
    var taxed = [zeros; max_groups], amounts = [zeros; max_groups]
    for at, line in lines {
      own = group_in(band, line)
      for group in 0..max_groups {
        sum = taxed[group]
        taxed[group] = row(k => if own[k] == u32(group) { sum[k] + left[at][k] } else { sum[k] })
      }
    }

    for group in 0..max_groups {
      class = @bands[band][group]
      amount = Fraction.new([class.rate; width], [class.divisor; width]).rounded(taxed[group])
      amounts[group] = amount
      all = row(k => all[k] + amount[k])
      if class.added > 0.0 { added = row(k => added[k] + amount[k]) }
    }

    shares.spread(amounts, taxed, left, edit taxes, edit keys, at => group_in(band, lines[at]))
    for at, edit line in lines { line.tax = row(k => line.tax[k] + taxes[at].amount[k]) }
    band = @next_band(lines, band + 1)
  }

  Charged { all, added }
}

// Returns the place of a line's class in a band, or a higher number if it's in another band.
inline fn group_in(band: Size, line: LineRow) -> Words {
  first = u32(band * max_groups)
  words(k => line.class[k] ^ first)
}

// Skips the bands that no line is in, if there's more than one left to choose from.
inline fn TaxTable.next_band(self, lines: [LineRow], from: Size) -> Size {
  if from + 1 >= @bands.size { return from }

  first = u32(from * max_groups)
  var lowest = [u32(@bands.size * max_groups); width]
  for line in lines {
    lowest =
      words(k => if line.class[k] >= first { min(lowest[k], line.class[k]) } else { lowest[k] })
  }

  var class = lowest[0]
  for other in lowest { class = min(class, other) }
  class / max_groups
}
