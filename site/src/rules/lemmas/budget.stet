// A plan's cost rises from zero with its factor, which is why a binary search can fit it.
part of budget

proof fn larger_factor_gives_larger_plan(
  plan: Plan,
  small: Plan,
  less: Int,
  large: Plan,
  more: Int,
) {
  require 0 <= less <= more and is_scaled(small, plan, less) and is_scaled(large, plan, more)
  claim is_at_most(small, large)
}

proof fn larger_plan_costs_no_less(small: Plan, large: Plan, reps: [Rep]) {
  require is_at_most(small, large)
  claim cost_of(small, reps) <= cost_of(large, reps)

  prove every rep in reps { owed_to(small, rep) <= owed_to(large, rep) } by {
    prove every period in rep.periods { owed_in(small, period) <= owed_in(large, period) } by {
      larger_plan_pays_no_less(small, large, period)
    }
  }
}

proof fn larger_plan_pays_no_less(small: Plan, large: Plan, period: Period) {
  require is_at_most(small, large)
  claim owed_in(small, period) <= owed_in(large, period)

  (sales, quota) = (period.deals.sum(deal => deal.amount), period.quota)
  larger_tiers_pay_no_less(small, large, small.tiers.size, sales, quota)
}

// A higher rate can shrink the next tier's top-up, so it's only together that tiers pay no less.
proof fn larger_tiers_pay_no_less(small: Plan, large: Plan, count: Size, sales: Int, quota: Quota) {
  require is_at_most(small, large) and count <= small.tiers.size
  claim range_list(0, count).sum(i => small.tier_owed_times_quota(i, sales, quota))
    <= range_list(0, count).sum(i => large.tier_owed_times_quota(i, sales, quota))

  if count > 0 {
    last = count - 1
    larger_tiers_pay_no_less(small, large, last, sales, quota)
    if small.reaches(last, sales, quota) {
      passed_tiers_pay_in_full(small, last, sales, quota)
      passed_tiers_pay_in_full(large, last, sales, quota)
      larger_terms_come_to_no_less(small, large, last)
      larger_tier_ends_no_lower(small, large, last, sales, quota)
    }
  }
}

proof fn larger_terms_come_to_no_less(small: Plan, large: Plan, i: Size) {
  require is_at_most(small, large) and i < small.tiers.size
  claim small.owed_in_steps(i) <= large.owed_in_steps(i)
  claim small.owed_by_rates(i) <= large.owed_by_rates(i)

  if i > 0 { larger_terms_come_to_no_less(small, large, i - 1) }
}

proof fn larger_tier_ends_no_lower(small: Plan, large: Plan, i: Size, sales: Int, quota: Quota) {
  require is_at_most(small, large) and small.reaches(i, sales, quota)
  require small.owed_by_rates(i) <= large.owed_by_rates(i)
  claim small.owed_by_rates(i) * quota + small.tier_owed_times_quota(i, sales, quota)
    <= large.owed_by_rates(i) * quota + large.tier_owed_times_quota(i, sales, quota)

  // Each climbs the same stretch at its own rate, from the top of its jump.
  spec end = if small.reaches(i + 1, sales, quota) {
    small.tiers[i + 1].from * quota
  } else {
    sales * 100
  }

  spec stretch = end - small.tiers[i].from * quota
  prove stretch >= 0
  prove small.tier_owed_times_quota(i, sales, quota)
    == small.jump_owed(i) * quota + small.tiers[i].rate * stretch
  prove large.tier_owed_times_quota(i, sales, quota)
    == large.jump_owed(i) * quota + large.tiers[i].rate * stretch
  prove small.owed_by_rates(i) + small.jump_owed(i) <= large.owed_by_rates(i) + large.jump_owed(i)
}

proof fn cost_starts_at_zero(plan: Plan, other: Plan, factor: Int, reps: [Rep]) {
  require is_scaled(other, plan, factor)
  claim cost_of(other, reps) >= 0
  claim if factor == 0 { cost_of(other, reps) == 0 }

  prove every rep in reps {
    owed_to(other, rep) >= 0 and (factor != 0 or owed_to(other, rep) == 0)
  } by {
    prove every period in rep.periods {
      owed_in(other, period) >= 0 and (factor != 0 or owed_in(other, period) == 0)
    } by {
      pay_starts_at_zero(plan, other, factor, period)
    }
  }
}

proof fn pay_starts_at_zero(plan: Plan, other: Plan, factor: Int, period: Period) {
  require is_scaled(other, plan, factor)
  claim owed_in(other, period) >= 0
  claim if factor == 0 { owed_in(other, period) == 0 }

  spec sales = period.deals.sum(deal => deal.amount)
  if factor == 0 {
    prove every i in range_list(0, other.tiers.size) {
      other.tier_owed_times_quota(i, sales, period.quota) == 0
    }
  }
}
