// If neither the curve nor the target pay favors the quarter that rises, only rounding can.
part of causes

proof fn rounding_gains_at_most_a_cent(fall: Stretch, rise: Stretch, plan: Plan) {
  require fall.low <= fall.high and rise.low <= rise.high
  require worth(rise, plan) <= worth(fall, plan)
  require target_of(rise, plan) * fall.quota <= target_of(fall, plan) * rise.quota
  claim own_worth(rise, plan) <= own_worth(fall, plan) + 1

  own_worth_is_within_a_cent(rise, plan)
  own_worth_is_within_a_cent(fall, plan)
  unrounded_pay_never_falls(plan, rise.low, rise.high, rise.quota)

  // Before rounding, these are won and lost, times the standard and both quotas.
  spec won = worth(rise, plan) * target_of(rise, plan) * fall.quota
  spec lost = worth(fall, plan) * target_of(fall, plan) * rise.quota
  prove won <= worth(rise, plan) * (target_of(fall, plan) * rise.quota) <= lost

  // Rounding moves each by less than a cent, so they end up less than two cents apart.
  spec cent = plan.standard * rise.quota * fall.quota
  prove (own_worth(rise, plan) - 1) * cent < won
  prove lost < (own_worth(fall, plan) + 1) * cent
}

proof fn own_worth_is_within_a_cent(stretch: Stretch, plan: Plan) {
  spec cent = stretch.quota * plan.standard
  spec exact = worth(stretch, plan) * target_of(stretch, plan)
  claim (own_worth(stretch, plan) - 1) * cent < exact < (own_worth(stretch, plan) + 1) * cent

  unrounded_pay_is_never_negative(plan, stretch.low, stretch.quota)
}

// How far the rep's own pay moves along a stretch.
spec fn own_worth(stretch: Stretch, plan: Plan) -> Int {
  plan.own_owed(stretch.high, stretch.quota, stretch.target_pay)
    - plan.own_owed(stretch.low, stretch.quota, stretch.target_pay)
}

spec fn target_of(stretch: Stretch, plan: Plan) -> Int { stretch.target_pay else plan.standard }
