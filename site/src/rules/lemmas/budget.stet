// A plan's cost rises from zero with its factor, which is why a binary search can fit it.
part of budget

proof fn larger_factor_gives_larger_plan(
  plan: Plan,
  small: Plan,
  less: Int,
  large: Plan,
  more: Int,
) {
  require 0 <= less <= more and is_scaled(small, plan, less) and is_scaled(large, plan, more)
  claim is_at_most(small, large)
}

proof fn larger_plan_costs_no_less(small: Plan, large: Plan, reps: [Rep]) {
  require is_at_most(small, large)
  claim cost_of(small, reps) <= cost_of(large, reps)

  prove every rep in reps { owed_to(small, rep) <= owed_to(large, rep) } by {
    prove every period in rep.periods { owed_in(small, period) <= owed_in(large, period) } by {
      larger_plan_pays_no_less(small, large, period)
    }
  }
}

proof fn larger_plan_pays_no_less(small: Plan, large: Plan, period: Period) {
  require is_at_most(small, large)
  claim owed_in(small, period) <= owed_in(large, period)

  (sales, quota) = (period.deals.sum(deal => deal.amount), period.quota)
  prove every i in range_list(0, small.tiers.size) {
    small.unrounded_in_tier(i, sales, quota) <= large.unrounded_in_tier(i, sales, quota)
  } by {
    larger_tier_pays_no_less(small, large, i, sales, quota)
  }

  prove small.unrounded(sales, quota) <= large.unrounded(sales, quota)
}

proof fn larger_tier_pays_no_less(small: Plan, large: Plan, i: Int, sales: Int, quota: Quota) {
  require is_at_most(small, large) and 0 <= i < small.tiers.size
  claim small.unrounded_in_tier(i, sales, quota) <= large.unrounded_in_tier(i, sales, quota)

  (less, more) = (small.tiers[i], large.tiers[i])
  if i + 1 < small.tiers.size {
    width = small.tiers[i + 1].from - less.from
    prove large.tiers[i + 1].from == small.tiers[i + 1].from and width > 0
  }
}

proof fn cost_starts_at_zero(plan: Plan, other: Plan, factor: Int, reps: [Rep]) {
  require is_scaled(other, plan, factor)
  claim cost_of(other, reps) >= 0
  claim if factor == 0 { cost_of(other, reps) == 0 }

  prove every rep in reps {
    owed_to(other, rep) >= 0 and (factor != 0 or owed_to(other, rep) == 0)
  } by {
    prove every period in rep.periods {
      owed_in(other, period) >= 0 and (factor != 0 or owed_in(other, period) == 0)
    } by {
      pay_starts_at_zero(plan, other, factor, period)
    }
  }
}

proof fn pay_starts_at_zero(plan: Plan, other: Plan, factor: Int, period: Period) {
  require is_scaled(other, plan, factor)
  claim owed_in(other, period) >= 0
  claim if factor == 0 { owed_in(other, period) == 0 }

  spec sales = period.deals.sum(deal => deal.amount)
  if factor == 0 {
    prove every i in range_list(0, other.tiers.size) {
      other.unrounded_in_tier(i, sales, period.quota) == 0
    }
  }
}
