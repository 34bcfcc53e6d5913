// Finds the departments whose largest deal might not be the cheapest.

import masks
import ./block
import ./deals { Deals, no_deal }
import ./margins { Margins }
import ./rows { Lane, Mask, words, zero_words }
import ./sorting { Pair }

// A run of a cart's sorted lines, with a bit for each rival that might beat the one that was
// chosen.
pub data Doubt { last_row: Size, contenders: u64 }

// Returns the lanes that may have a doubt.
pub inline fn suspects(deals: Deals, lines: [Pair], margins: Margins) -> Mask {
  var previous = sorting.last_words, first_class = zero_words, changes = zero_words, found: Mask = 0
  for at, choice in deals.choices {
    department = block.department(lines[at])
    class = block.tax_class(lines[at])
    first_class = words(k => if department[k] == previous[k] { first_class[k] } else { class[k] })
    changes = words(k => if department[k] == previous[k] { changes[k] } else { 0 })
    changes = words(k => changes[k] | (class[k] ^ first_class[k]))
    previous = department

    found |= rows.mask(k => {
      best = choice.amount[k]
      (best > 0.0) & margins.may_deal_win(k, best, choice.runner_up[k], changes[k] != 0)
    })
  }

  found
}

// Appends the doubts about one lane's cart.
pub simd fn find(deals: Deals, lines: [Pair], margins: Margins, k: Lane, edit found: List<Doubt>) {
  var first = 0, is_mixed = false
  for last, choice in deals.choices {
    if block.department(lines[last])[k] != block.department(lines[first])[k] {
      first = last
      is_mixed = false
    }

    is_mixed = is_mixed or block.tax_class(lines[last])[k] != block.tax_class(lines[first])[k]
    best = choice.amount[k]
    if best == 0.0 or not margins.may_deal_win(k, best, choice.runner_up[k], is_mixed) { continue }

    var contenders: u64 = if margins.may_deal_win(k, best, 0.0, is_mixed) {
      1 << no_deal
    } else {
      0
    }

    for rival in 0..deals.rival_count {
      amount = deals.bids_of(rival)[last].amount[k]
      if amount == 0.0 or not margins.may_deal_win(k, best, amount, is_mixed) { continue }

      // Of two deals that do just the same, the earlier one wins every tie, and it was chosen.
      is_same = amount == best and weigh_alike(deals, rival, choice.rival[k], k, first, last)
      if not is_same { contenders |= u64(1) << rival }
    }

    if contenders != 0 { found.push(Doubt { last_row: last, contenders }) }
  }
}

fn weigh_alike(deals: Deals, rival: Size, other: Size, k: Lane, first: Size, last: Size) -> Bool {
  if first == last { return true }
  for at in first..=last {
    if deals.bids_of(rival)[at].weight[k] != deals.bids_of(other)[at].weight[k] { return false }
  }

  true
}

// Returns the number of ways to settle the doubts, unless it's over a limit.
pub fn count_variants(doubts: [Doubt], limit: Int) -> Int? {
  var count = 1
  for doubt in doubts {
    count *= doubt.contenders.count_ones() + 1
    if count > limit { return none }
  }

  count
}

// Settles the doubts in one of those ways. The variant has a digit for each doubt, where 0 keeps
// the deal that was chosen.
pub fn settle(doubts: [Doubt], variant: Size, k: Lane, edit deals: Deals) {
  var digits = variant
  for doubt in doubts {
    base = doubt.contenders.count_ones() + 1
    digit = digits % base
    digits /= base
    if digit == 0 { continue }

    var contenders = doubt.contenders
    for _ in 1..digit { contenders = masks.clear_first_set_bit(contenders) }
    deals.overrule(k, doubt.last_row, masks.first_set_bit(contenders))
  }
}
