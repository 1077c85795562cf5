// The pay before rounding is within a cent of what's drawn, so the standard pays just that.
part of plan

pub proof fn own_pay_rounds_down(plan: Plan, sales: Cents, quota: Quota, target_pay: TargetPay?) {
  spec own = plan.own_owed(sales, quota, target_pay)
  spec target = target_pay else plan.standard
  claim own >= 0
  claim if target == plan.standard { own == plan.owed(sales, quota) }
  claim if plan.cap is some(cap) { own * plan.standard <= cap * target }

  spec exact = plan.unrounded(sales, quota)
  only_the_last_tier_adds_a_fraction(plan, plan.tiers.size, sales, quota)
  prove 0 <= exact - plan.owed(sales, quota) * quota < quota
  unrounded_pay_is_never_negative(plan, sales, quota)
}

proof fn only_the_last_tier_adds_a_fraction(plan: Plan, count: Size, sales: Int, quota: Quota) {
  require count <= plan.tiers.size

  spec fraction = range_list(0, count).sum(i => plan.unrounded_in_tier(i, sales, quota))
    - range_list(0, count).sum(i => plan.earned_in_tier(i, sales, quota)) * quota
  claim 0 <= fraction < quota
  claim if count < plan.tiers.size and sales * 100 >= plan.tiers[count].from * quota {
    fraction == 0
  }

  if count > 0 {
    only_the_last_tier_adds_a_fraction(plan, count - 1, sales, quota)
  }
}
