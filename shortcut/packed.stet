// Holds the shortcut's receipts as the lanes leave them, until they can be put in the carts' order.

import ../pricing { Cart, Cents, PricedLine, Receipt, Saving, Totals }
import ./rows { Row, Words, amount_bits, amount_mask, width, words }
import ./sorting { last_word }

// A saving is one word, so that sorting a cart's words gives its offer. This is the part that names
// the promotion.
pub fn label(promotion: Size) -> u32 { u32(promotion << amount_bits) }

// A promotion that takes nothing off has no place in an offer.
pub inline fn saving(labels: Words, amounts: Row) -> Words {
  cents = rows.to_words(amounts)
  words(k => if amounts[k] > 0.0 { labels[k] | cents[k] } else { last_word })
}

// The fields of a PricedLine, with each lane's four next to each other.
type Records = [u32; 4 * width]

// A block has a row of records for each line.
pub type Packed { records: List<Records> = [], savings: List<Words> = [] }

// Where one cart's receipt is.
pub data Place {
  first_record: Size,
  first_saving: Size,
  subtotal: Cents = 0,
  line_count: u32 = 0,
  saving_count: u16 = 0,
  lane: u8 where it < width = 0,
}

// Each cart that has a place has its own subtotal and number of lines there.
pub spec fn are_places_for(places: [Place?], carts: [Cart]) -> Bool {
  places.size == carts.size and every at, cart in carts {
    if places[at] is some(place) {
      place.subtotal == cart.list_cost() and place.line_count == cart.lines.size
    }
  }
}

pub fn Packed.new() -> Packed { Packed {} }

pub fn Packed.clear(edit self) {
  @records.clear()
  @savings.clear()
}

pub inline fn Packed.next_place(self) -> Place {
  Place { first_record: @records.size, first_saving: @savings.size }
}

pub inline fn Packed.push_saving(edit self, savings: Words) { @savings.push(savings) }

pub inline fn Packed.push_record(edit self, a: Words, b: Words, c: Words, d: Words) {
  (ac_low, ac_high) = interleave(a, c)
  (bd_low, bd_high) = interleave(b, d)
  (first, second) = interleave(ac_low, bd_low)
  (third, fourth) = interleave(ac_high, bd_high)

  var records = [u32(0); 4 * width]
  for k in 0..width { records[k] = first[k] }
  for k in 0..width { records[width + k] = second[k] }
  for k in 0..width { records[2 * width + k] = third[k] }
  for k in 0..width { records[3 * width + k] = fourth[k] }
  @records.push(records)
}

inline fn interleave(a: Words, b: Words) -> (Words, Words) {
  low = words(k => if k % 2 == 0 { a[k / 2] } else { b[k / 2] })
  (low, words(k => if k % 2 == 0 { a[width / 2 + k / 2] } else { b[width / 2 + k / 2] }))
}

pub fn Packed.total(self, place: Place) -> Cents {
  @records[place.first_record..][..place.line_count].sum(
    fields => Int(fields[4 * Int(place.lane) + 3])
  )
}

pub inline fn Packed.copy_offer(self, place: Place, edit out: List<Saving>) {
  for savings in @savings[place.first_saving..][..place.saving_count] {
    word = savings[place.lane]
    out.push(Saving { promotion: word >> amount_bits, amount: word & amount_mask })
  }
}

// Appends a cart's lines, and returns what they add up to.
pub inline fn Packed.copy_lines(self, place: Place, edit out: List<PricedLine>) -> Totals {
  claim out.size == old out.size + place.line_count and (old out).is_prefix_of(out)
  claim result.subtotal == place.subtotal and result.is_sum_of(out[old out.size..])

  at = 4 * Int(place.lane)
  var totals = Totals { subtotal: place.subtotal, discount: 0, tax: 0, total: 0 }
  for fields in @records[place.first_record..][..place.line_count] {
    line = PricedLine {
      quantity: fields[at],
      discount: fields[at + 1],
      tax: fields[at + 2],
      paid: fields[at + 3],
    }

    out.prefetch(out.size + 64)
    out.push(line)
    totals.add(line)
  }

  totals
}

pub fn Packed.receipt(self, place: Place) -> Receipt {
  claim result.totals.subtotal == place.subtotal and result.lines.size == place.line_count
  claim result.totals.is_sum_of(result.lines)

  var offer = List<Saving>(), lines = List<PricedLine>()
  offer.reserve_exact(place.saving_count)
  lines.reserve_exact(place.line_count)
  @copy_offer(place, edit offer)
  totals = @copy_lines(place, edit lines)
  Receipt { totals, offer, lines }
}

// Tests whether one offer is cheaper than another, or ties and is first in dictionary order.
pub fn Packed.beats(self, place: Place, other: Place) -> Bool {
  total = @total(place)
  other_total = @total(other)
  total < other_total or (total == other_total and @promotions(place) < @promotions(other))
}

pub fn Packed.promotions(self, place: Place) -> List<Size> {
  var offer = List<Saving>()
  @copy_offer(place, edit offer)
  offer.map(taken => taken.promotion)
}
