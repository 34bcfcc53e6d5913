// What the shortcut relies on a layout for. `pairs` is asked about the later promotion first.

part of layout

// Every offer that the shortcut can put together from it is permitted, and it leaves none out.
// That's apart from offers with both a sale and a late department's deal, whose carts store.stet
// turns away.
pub spec fn Layout.is_sound(self, count: Size, pairs: Combinable) -> Bool {
  are_departments(@departments, pairs)
    and are_plans(@plans, @departments, pairs)
    and are_all_plans(@plans, pairs)
    and every solo in @solos { is_solitary(solo, count, pairs) }
}

// A promotion that's in none of these would be ignored.
spec fn Layout.has(self, promotion: Size) -> Bool {
  has_deal(@departments, promotion)
    or @plans.has([promotion])
    or @solos.has(promotion)
    or @irregular.has(promotion)
}

spec fn has_deal(departments: [Department], deal: Size) -> Bool {
  any department in departments { department.deals.has(deal) }
}

spec fn is_solitary(promotion: Size, count: Size, pairs: Combinable) -> Bool {
  every other in 0..count { other == promotion or not pairs.allows(promotion, other) }
}

// Departments share no tags, and two deals combine just when their departments differ.
spec fn are_departments(departments: [Department], pairs: Combinable) -> Bool {
  every i, first in departments {
    first.tags != 0 and first.deals.size <= max_rivals and every j, second in departments {
      (i == j or (first.tags & second.tags) == 0) and every later in first.deals {
        every earlier in second.deals {
          later <= earlier or pairs.allows(later, earlier) == (i != j)
        }
      }
    }
  }
}

spec fn are_plans(plans: [List<Size>], departments: [Department], pairs: Combinable) -> Bool {
  plans.has([])
    and plans.size <= max_plans
    and every plan in plans { is_plan(plan, plans, departments, pairs) }
}

spec fn is_plan(
  plan: [Size],
  plans: [List<Size>],
  departments: [Department],
  pairs: Combinable,
) -> Bool {
  every at, sale in plan {
    plans.has([sale])
      and (every earlier in 0..at { plan[earlier] < sale and pairs.allows(sale, plan[earlier]) })
      and every department in departments { department.admits(sale, pairs) }
  }
}

spec fn Department.admits(self, sale: Size, pairs: Combinable) -> Bool {
  @is_late or may_follow(sale, @deals, pairs)
}

// Any sale that may follow a plan makes another plan.
spec fn are_all_plans(plans: [List<Size>], pairs: Combinable) -> Bool {
  every plan in plans {
    every single in plans {
      if single.size == 1 and may_follow(single[0], plan, pairs) { plans.has(plan + single) }
    }
  }
}

spec fn may_follow(promotion: Size, others: [Size], pairs: Combinable) -> Bool {
  every other in others { other < promotion and pairs.allows(promotion, other) }
}
