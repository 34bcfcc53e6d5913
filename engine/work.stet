// Counts the work that goes into settling a cart's offer, so that it can be stopped at a limit.
//
// The count depends only on the cart and the rules. Each job is paid for before it's done, at about
// a step for each nanosecond that it takes on an Intel Xeon with AVX-512, which
// slow/hard_carts.stet checks. Changing these prices changes which carts are refused.

pub data OutOfWork {}

pub type Allowance { steps: Int }

pub fn Allowance.new(steps: Int) -> Allowance { Allowance { steps } }

fn Allowance.spend(edit self, steps: Int) fails OutOfWork {
  if steps > @steps { fail OutOfWork {} }
  @steps -= steps
}

// Lines past the first hundred count double, since they don't fit in the fastest cache.
fn pass_over(lines: Size) -> Int { lines + max(lines - 100, 0) }

// Sorting out a shortlist compares each two of its entries.
pub fn Allowance.pay_for_shortlist(edit self, candidates: Size, entries: Size, lines: Size)
    fails OutOfWork {
  @spend(300 + 10 * candidates + 3 * entries * entries + 2 * pass_over(lines))
}

// On more lines, placing the leftover cents takes more passes, up to a point. `members` is how
// many of the lines have units in the sets of a mix and match.
pub fn Allowance.pay_for_cut(edit self, lines: Size, members: Size) fails OutOfWork {
  @spend(100 + (15 + min(lines, 64) / 2) * pass_over(lines) + 10 * members)
}

pub fn Allowance.pay_for_total(edit self, lines: Size, classes: Size) fails OutOfWork {
  @spend(100 + classes * (20 + 2 * pass_over(lines)))
}

// `cut_lines` is how many lines the ready entries cover between them.
pub fn Allowance.pay_for_floor(edit self, lines: Size, entries: Size, cut_lines: Size, later: Size)
    fails OutOfWork {
  @spend(
    20 * entries + 2 * cut_lines + later * (50 + later / 2) + (5 + 8 * later) * pass_over(lines)
  )
}

// A floor takes this much more if some of its later entries mix and match. They have `members`
// between them, and every later entry has to look for the lines that they hold.
pub fn Allowance.pay_for_mixes(edit self, lines: Size, later: Size, mixes: Size, members: Size)
    fails OutOfWork {
  if mixes > 0 {
    @spend(100 * mixes + 45 * members + (10 * mixes + 2 * later) * pass_over(lines))
  }
}
