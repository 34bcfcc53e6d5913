// Holds the shortcut's receipts as the lanes leave them, until they can be put in the carts' order.

import ../pricing { PricedLine, Receipt, Saving, Totals }
import ./rows { Row, Words, amount_bits, amount_mask, width, words }
import ./sorting { last_word }

// A saving is one word, so that sorting a cart's words gives its offer. This is the part that names
// the promotion.
pub fn label(promotion: Size) -> u32 { u32(promotion << amount_bits) }

// A promotion that takes nothing off has no place in an offer.
pub inline fn saving(labels: Words, amounts: Row) -> Words {
  cents = rows.to_words(amounts)
  words(k => if amounts[k] > 0.0 { labels[k] | cents[k] } else { last_word })
}

// The fields of a PricedLine or of Totals, with each lane's four next to each other.
type Records = [u32; 4 * width]

// A block has a row of records for its totals, and then one for each line.
pub type Packed { records: List<Records> = [], savings: List<Words> = [] }

// Where one cart's receipt is.
pub data Place {
  first_record: Size,
  first_saving: Size,
  saving_count: u32 = 0,
  lane: u8 where it < width = 0,
}

pub fn Packed.new() -> Packed { Packed {} }

pub fn Packed.clear(edit self) {
  @records.clear()
  @savings.clear()
}

pub inline fn Packed.next_place(self) -> Place {
  Place { first_record: @records.size, first_saving: @savings.size }
}

pub inline fn Packed.push_saving(edit self, savings: Words) { @savings.push(savings) }

pub inline fn Packed.push_record(edit self, a: Words, b: Words, c: Words, d: Words) {
  (ac_low, ac_high) = interleave(a, c)
  (bd_low, bd_high) = interleave(b, d)
  (first, second) = interleave(ac_low, bd_low)
  (third, fourth) = interleave(ac_high, bd_high)

  var records = [u32(0); 4 * width]
  for k in 0..width { records[k] = first[k] }
  for k in 0..width { records[width + k] = second[k] }
  for k in 0..width { records[2 * width + k] = third[k] }
  for k in 0..width { records[3 * width + k] = fourth[k] }
  @records.push(records)
}

inline fn interleave(a: Words, b: Words) -> (Words, Words) {
  low = words(k => if k % 2 == 0 { a[k / 2] } else { b[k / 2] })
  (low, words(k => if k % 2 == 0 { a[width / 2 + k / 2] } else { b[width / 2 + k / 2] }))
}

pub inline fn Packed.totals(self, place: Place) -> Totals {
  at = 4 * Int(place.lane)
  fields = @records[place.first_record]
  Totals {
    subtotal: fields[at],
    discount: fields[at + 1],
    tax: fields[at + 2],
    total: fields[at + 3],
  }
}

pub inline fn Packed.copy_offer(self, place: Place, edit out: List<Saving>) {
  for savings in @savings[place.first_saving..][..place.saving_count] {
    word = savings[place.lane]
    out.push(Saving { promotion: word >> amount_bits, amount: word & amount_mask })
  }
}

pub inline fn Packed.copy_lines(self, place: Place, count: Size, edit out: List<PricedLine>) {
  at = 4 * Int(place.lane)
  for fields in @records[place.first_record + 1..][..count] {
    out.prefetch(out.size + 64)
    out.push(PricedLine {
      quantity: fields[at],
      discount: fields[at + 1],
      tax: fields[at + 2],
      paid: fields[at + 3],
    })
  }
}

pub fn Packed.receipt(self, place: Place, line_count: Size) -> Receipt {
  var receipt = Receipt { totals: @totals(place), offer: [], lines: [] }
  receipt.offer.reserve_exact(place.saving_count)
  receipt.lines.reserve_exact(line_count)
  @copy_offer(place, edit receipt.offer)
  @copy_lines(place, line_count, edit receipt.lines)
  receipt
}

// Tests whether one offer is cheaper than another, or ties and is first in dictionary order.
pub fn Packed.beats(self, place: Place, other: Place) -> Bool {
  total = @totals(place).total
  other_total = @totals(other).total
  total < other_total or (total == other_total and @promotions(place) < @promotions(other))
}

fn Packed.promotions(self, place: Place) -> List<Size> {
  var offer = List<Saving>()
  @copy_offer(place, edit offer)
  offer.map(taken => taken.promotion)
}
