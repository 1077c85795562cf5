// A plan's cost rises from zero with its factor, which is why a binary search can fit it.
part of budget

proof fn larger_factor_gives_larger_plan(
  plan: Plan,
  small: Plan,
  less: Int,
  large: Plan,
  more: Int,
) {
  require 0 <= less <= more and is_scaled(small, plan, less) and is_scaled(large, plan, more)
  claim is_at_most(small, large)
}

proof fn larger_plan_costs_no_less(small: Plan, large: Plan, reps: [Rep]) {
  require is_at_most(small, large)
  claim cost_of(small, reps) <= cost_of(large, reps)

  prove every rep in reps { owed_to(small, rep) <= owed_to(large, rep) } by {
    prove every period in rep.periods {
      small.owed(period.deals.sum(deal => deal.amount), period.quota)
        <= large.owed(period.deals.sum(deal => deal.amount), period.quota)
    } by {
      larger_plan_pays_no_less(small, large, period.deals.sum(deal => deal.amount), period.quota)
    }
  }
}

proof fn larger_plan_pays_no_less(small: Plan, large: Plan, sales: Int, quota: Quota) {
  require is_at_most(small, large)
  claim small.owed(sales, quota) <= large.owed(sales, quota)

  prove every i in range_list(0, small.tiers.size) {
    small.earned_in_tier(i, sales, quota) <= large.earned_in_tier(i, sales, quota)
  }
}

proof fn cost_starts_at_zero(plan: Plan, other: Plan, factor: Int, reps: [Rep]) {
  require is_scaled(other, plan, factor)
  claim cost_of(other, reps) >= 0
  claim if factor == 0 { cost_of(other, reps) == 0 }
}
