// Finds the departments whose largest deal might not be the cheapest.

import ./deals { Deals }
import ./margins { Margins }
import ./rows { Lane, Mask, width, words }
import ./sorting { Pair }
import ./block

// Calls `visit` with the lane and the last row of each run that's in doubt.
pub inline fn for_doubts(
  deals: Deals,
  lines: [Pair],
  margins: Margins,
  among: Mask,
  visit: fn(Lane, Size),
) {
  var previous = sorting.last_words, first_class = rows.zero_words, changes = rows.zero_words
  for at, choice in deals.choices {
    department = block.department(lines[at])
    class = block.tax_class(lines[at])
    first_class = words(k => if department[k] == previous[k] { first_class[k] } else { class[k] })
    changes = words(k => if department[k] == previous[k] {
      changes[k] | (class[k] ^ first_class[k])
    } else {
      0
    })

    previous = department

    close = rows.mask(
      k => (choice.amount[k] > 0.0)
        & margins.may_deal_win(k, choice.amount[k], choice.runner_up[k], changes[k] != 0)
    )
    rows.for_lanes_in(close & among, k => visit(k, at))
  }
}
