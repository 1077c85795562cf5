// The pay before rounding is within a cent of what's drawn, so the standard pays just that. And the
// tiers, with their top-ups, add up to what the steps and the rates come to.
part of plan

pub proof fn own_pay_rounds_down(plan: Plan, sales: Cents, quota: Quota, target_pay: TargetPay?) {
  spec own = plan.own_owed(sales, quota, target_pay)
  spec target = target_pay else plan.standard
  claim own >= 0
  claim if target == plan.standard { own == plan.owed(sales, quota) }
  claim if plan.cap is some(cap) { own * plan.standard <= cap * target }

  only_the_last_tier_adds_a_fraction(plan, plan.tiers.size, sales, quota)
  unrounded_pay_is_never_negative(plan, sales, quota)
}

proof fn only_the_last_tier_adds_a_fraction(plan: Plan, count: Size, sales: Int, quota: Quota) {
  require count <= plan.tiers.size

  spec fraction = range_list(0, count).sum(i => plan.tier_owed_times_quota(i, sales, quota))
    - range_list(0, count).sum(i => plan.tier_owed(i, sales, quota)) * quota
  claim 0 <= fraction < quota
  claim if count < plan.tiers.size and sales * 100 >= plan.tiers[count].from * quota {
    fraction == 0
  }

  if count > 0 {
    only_the_last_tier_adds_a_fraction(plan, count - 1, sales, quota)
  }
}

// All that's owed is the pay on reaching the last tier, and its rate on the stretch past that.
proof fn the_last_tier_adds_its_stretch(plan: Plan, i: Size, sales: Int, quota: Quota) {
  require plan.reaches(i, sales, quota) and not plan.reaches(i + 1, sales, quota)

  spec on_stretch = plan.tiers[i].rate * (sales * 100 - plan.tiers[i].from * quota)
  claim plan.owed_before_cap(sales, quota) == plan.owed_on_reaching(i) + on_stretch / quota
  claim range_list(0, plan.tiers.size).sum(j => plan.tier_owed_times_quota(j, sales, quota))
    == plan.owed_on_reaching(i) * quota + on_stretch

  passed_tiers_pay_in_full(plan, i, sales, quota)
  tiers_out_of_reach_pay_nothing(plan, i + 1, plan.tiers.size, sales, quota)
}

// The tiers before one that's reached have paid their steps, and all that their rates come to.
pub proof fn passed_tiers_pay_in_full(plan: Plan, count: Size, sales: Int, quota: Quota) {
  require plan.reaches(count, sales, quota)

  spec in_full = plan.owed_in_steps(count) + plan.owed_by_rates(count)
  claim range_list(0, count).sum(i => plan.tier_owed(i, sales, quota)) == in_full
  claim range_list(0, count).sum(i => plan.tier_owed_times_quota(i, sales, quota))
    == in_full * quota

  if count > 0 { passed_tiers_pay_in_full(plan, count - 1, sales, quota) }
}

proof fn tiers_out_of_reach_pay_nothing(
  plan: Plan,
  first: Size,
  count: Size,
  sales: Int,
  quota: Quota,
) {
  require first <= count <= plan.tiers.size and not plan.reaches(first, sales, quota)
  claim not plan.reaches(count, sales, quota)
  claim range_list(0, count).sum(i => plan.tier_owed(i, sales, quota))
    == range_list(0, first).sum(i => plan.tier_owed(i, sales, quota))
  claim range_list(0, count).sum(i => plan.tier_owed_times_quota(i, sales, quota))
    == range_list(0, first).sum(i => plan.tier_owed_times_quota(i, sales, quota))

  if count > first {
    tiers_out_of_reach_pay_nothing(plan, first, count - 1, sales, quota)
  }
}

proof fn rates_pay_no_more_than_the_highest(plan: Plan, i: Size, highest: Rate) {
  require i < plan.tiers.size
  claim if (every earlier in 0..i { plan.tiers[earlier].rate <= highest }) {
    plan.owed_by_rates(i) <= highest * plan.tiers[i].from
  }

  if i > 0 { rates_pay_no_more_than_the_highest(plan, i - 1, highest) }
}
