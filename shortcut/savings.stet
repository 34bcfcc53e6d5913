// Packs a saving into a word, so that sorting a cart's words gives its offer.

import ../pricing { Saving }
import ./rows { Row, Words, amount_bits, amount_mask, words }
import ./sorting { last_word }

// Returns the part of a word that names a promotion.
pub fn label(promotion: Size) -> u32 { u32(promotion << amount_bits) }

// A promotion that takes nothing off has no place in an offer.
pub inline fn pack(labels: Words, amounts: Row) -> Words {
  cents = rows.to_words(amounts)
  words(k => if amounts[k] > 0.0 { labels[k] | cents[k] } else { last_word })
}

pub inline fn unpack(word: u32) -> Saving {
  Saving { promotion: word >> amount_bits, amount: word & amount_mask }
}
