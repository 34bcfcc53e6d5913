// What the shortcut relies on a layout for. `may_combine` is asked about the later promotion first.

part of layout

// Every offer that the shortcut can put together from it is permitted, and it leaves none out.
pub spec fn Layout.is_sound(self, count: Size, may_combine: fn(Size, Size) -> Bool) -> Bool {
  are_departments(@departments, may_combine)
    and are_plans(@plans, @departments, may_combine)
    and are_all_plans(@plans, may_combine)
    and every solo in @solos { is_solitary(solo, count, may_combine) }
}

// A promotion that's in none of these would be ignored.
spec fn Layout.has(self, promotion: Size) -> Bool {
  has_deal(@departments, promotion)
    or @plans.has([promotion])
    or @solos.has(promotion)
    or @irregular.has(promotion)
}

spec fn has_deal(departments: [Department], deal: Size) -> Bool {
  any department in departments { department.deals.has(deal) }
}

spec fn is_solitary(promotion: Size, count: Size, may_combine: fn(Size, Size) -> Bool) -> Bool {
  every other in 0..count { other == promotion or not may_combine(promotion, other) }
}

// Departments share no tags, and two deals combine just when their departments differ.
spec fn are_departments(departments: [Department], may_combine: fn(Size, Size) -> Bool) -> Bool {
  every i, first in departments {
    first.tags != 0 and first.deals.size <= max_rivals and every j, second in departments {
      (i == j or (first.tags & second.tags) == 0) and every later in first.deals {
        every earlier in second.deals {
          later <= earlier or may_combine(later, earlier) == (i != j)
        }
      }
    }
  }
}

spec fn are_plans(
  plans: [List<Size>],
  departments: [Department],
  may_combine: fn(Size, Size) -> Bool,
) -> Bool {
  plans.has([])
    and plans.size <= max_plans
    and every plan in plans { is_plan(plan, plans, departments, may_combine) }
}

spec fn is_plan(
  plan: [Size],
  plans: [List<Size>],
  departments: [Department],
  may_combine: fn(Size, Size) -> Bool,
) -> Bool {
  every at, sale in plan {
    plans.has([sale])
      and (every earlier in 0..at { plan[earlier] < sale and may_combine(sale, plan[earlier]) })
      and every department in departments { may_follow(sale, department.deals, may_combine) }
  }
}

// Any sale that may follow a plan makes another plan.
spec fn are_all_plans(plans: [List<Size>], may_combine: fn(Size, Size) -> Bool) -> Bool {
  every plan in plans {
    every single in plans {
      if single.size == 1 and may_follow(single[0], plan, may_combine) { plans.has(plan + single) }
    }
  }
}

spec fn may_follow(promotion: Size, others: [Size], may_combine: fn(Size, Size) -> Bool) -> Bool {
  every other in others { other < promotion and may_combine(promotion, other) }
}
