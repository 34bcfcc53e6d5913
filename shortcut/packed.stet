// Holds the shortcut's receipts as the lanes leave them, until they can be put in the carts' order.

import ../pricing { Cart, Cents, PricedLine, Receipt, Saving, Totals }
import ./rows { Row, Words, amount_bits, amount_mask, width, words, zero_words }
import ./sorting { last_word }

// A saving is one word, so that sorting a cart's words gives its offer. This is the part that names
// the promotion.
pub fn label(promotion: Size) -> u32 { u32(promotion << amount_bits) }

// A promotion that takes nothing off has no place in an offer.
pub inline fn saving(labels: Words, amounts: Row) -> Words {
  cents = rows.to_words(amounts)
  words(k => if amounts[k] > 0.0 { labels[k] | cents[k] } else { last_word })
}

// A record has the fields of a PricedLine, at these offsets.
const quantity_field = 0
const discount_field = 1
const tax_field = 2
const paid_field = 3
const record_size = 4

// A record for each lane, one after another.
type Records = [u32; record_size * width]

// A block has a row of records for each line.
pub type Packed { records: List<Records> = [], savings: List<Words> = [] }

// Where one cart's receipt is.
pub data Place {
  first_record: Size,
  first_saving: Size,
  subtotal: Cents = 0,
  line_count: u32 = 0,
  saving_count: u16 = 0,
  lane: u8 where it < width = 0,
}

// Where the cart's record starts in each row of them.
inline fn Place.record_start(self) -> Int { record_size * Int(@lane) }

// Each cart that has a place has its own subtotal and number of lines there.
pub spec fn are_places_for(places: [Place?], carts: [Cart]) -> Bool {
  places.size == carts.size and every at, cart in carts {
    if places[at] is some(place) {
      place.subtotal == cart.list_cost() and place.line_count == cart.lines.size
    }
  }
}

pub fn Packed.new() -> Packed { Packed {} }

pub fn Packed.clear(edit self) {
  @records.clear()
  @savings.clear()
}

pub inline fn Packed.next_place(self) -> Place {
  Place { first_record: @records.size, first_saving: @savings.size }
}

pub inline fn Packed.push_saving(edit self, savings: Words) { @savings.push(savings) }

// Adds the next line of each lane's cart.
pub inline fn Packed.push_line(
  edit self,
  quantity: Words,
  discount: Words,
  tax: Words,
  paid: Words,
) {
  var fields = [zero_words; record_size]
  fields[quantity_field] = quantity
  fields[discount_field] = discount
  fields[tax_field] = tax
  fields[paid_field] = paid
  @records.push(by_lane(fields))
}

// Turns a row for each field into a record for each lane, with the fields in the same order.
inline fn by_lane(fields: [Words; record_size]) -> Records {
  (even_low, even_high) = interleave(fields[0], fields[2])
  (odd_low, odd_high) = interleave(fields[1], fields[3])
  (first, second) = interleave(even_low, odd_low)
  (third, fourth) = interleave(even_high, odd_high)

  var records = [u32(0); record_size * width]
  for k in 0..width { records[k] = first[k] }
  for k in 0..width { records[width + k] = second[k] }
  for k in 0..width { records[2 * width + k] = third[k] }
  for k in 0..width { records[3 * width + k] = fourth[k] }
  records
}

inline fn interleave(a: Words, b: Words) -> (Words, Words) {
  low = words(k => if k % 2 == 0 { a[k / 2] } else { b[k / 2] })
  (low, words(k => if k % 2 == 0 { a[width / 2 + k / 2] } else { b[width / 2 + k / 2] }))
}

pub fn Packed.total(self, place: Place) -> Cents {
  @records[place.first_record..][..place.line_count].sum(
    records => Int(records[place.record_start() + paid_field])
  )
}

pub inline fn Packed.copy_offer(self, place: Place, edit out: List<Saving>) {
  for savings in @savings[place.first_saving..][..place.saving_count] {
    word = savings[place.lane]
    out.push(Saving { promotion: word >> amount_bits, amount: word & amount_mask })
  }
}

// Appends a cart's lines, and returns what they add up to.
pub inline fn Packed.copy_lines(self, place: Place, edit out: List<PricedLine>) -> Totals {
  claim out.size == old out.size + place.line_count and (old out).is_prefix_of(out)
  claim result.subtotal == place.subtotal and result.is_sum_of(out[old out.size..])

  start = place.record_start()
  var totals = Totals { subtotal: place.subtotal, discount: 0, tax: 0, total: 0 }
  for records in @records[place.first_record..][..place.line_count] {
    line = PricedLine {
      quantity: records[start + quantity_field],
      discount: records[start + discount_field],
      tax: records[start + tax_field],
      paid: records[start + paid_field],
    }

    out.prefetch(out.size + 64)
    out.push(line)
    totals.add(line)
  }

  totals
}

pub fn Packed.receipt(self, place: Place) -> Receipt {
  claim result.totals.subtotal == place.subtotal and result.lines.size == place.line_count
  claim result.totals.is_sum_of(result.lines)

  var offer = List<Saving>(), lines = List<PricedLine>()
  offer.reserve_exact(place.saving_count)
  lines.reserve_exact(place.line_count)
  @copy_offer(place, edit offer)
  totals = @copy_lines(place, edit lines)
  Receipt { totals, offer, lines }
}

// Tests whether one offer is cheaper than another, or ties and is first in dictionary order.
pub fn Packed.beats(self, place: Place, other: Place) -> Bool {
  total = @total(place)
  other_total = @total(other)
  total < other_total or (total == other_total and @promotions(place) < @promotions(other))
}

pub fn Packed.promotions(self, place: Place) -> List<Size> {
  var offer = List<Saving>()
  @copy_offer(place, edit offer)
  offer.map(taken => taken.promotion)
}
