// Prices a page of carts, which is the share of a batch that one core takes at a time.

import ../pricing { Cart, InvalidCart, Rules }
import ../shortcut/trials { Trials }
import ./drafts { Draft, Page }
import ./routes

// A sheet is enough carts to fill blocks with ones that are alike, and few enough to stay in the
// cache.
pub const sheet_size = 2048

// A page's size is a power of two. The largest have lists of several megabytes, which the system
// supplies far more quickly than the same memory in small pieces.
const min_page_bits = 10
const max_page_bits = 16

pub type PageBits = Int where min_page_bits <= it <= max_page_bits

// Makes at least 16 pages where it can, so that the cores finish at about the same time.
pub fn page_bits_for(batch_size: Size) -> PageBits {
  (batch_size / 32).bit_width().clamp(min_page_bits, max_page_bits)
}

// `first` is the position of the page's first cart in its batch.
pub fn price_page(rules: Rules, carts: [Cart], first: Size) -> Page fails InvalidCart {
  claim if succeeds { result.carts == carts and rules.can_price_all(carts) }
  claim if fails invalid {
    rules.is_first_invalid(carts, invalid.position - first, invalid.reason)
  }

  var draft = Draft.new(carts), trials = Trials.new()
  for start in 0..carts.size by sheet_size {
    // Every cart before this sheet is valid, so the sheet's first invalid cart is the page's.
    invariant rules.can_price_all(carts.first_items(start))

    sheet = carts[start..].first_items(sheet_size)
    routes.price_sheet(rules, sheet, edit trials, edit draft) catch invalid {
      fail InvalidCart { ..invalid, position: first + start + invalid.position }
    }
  }

  draft.finish()
}
