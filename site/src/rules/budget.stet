// Stretches or shrinks a whole curve, so that it costs what there is to spend.
import ./money { Cents, Quota }
import ./payroll { cost_of, owed_in, owed_to }
import ./plan { Pay, Plan, Rate, Tier, max_pay, passed_tiers_pay_in_full }
import ./team { Period, Rep }

part lemmas/budget

// Factors are in billionths, which is fine enough to move the largest pay by a cent.
const unchanged = 1_000_000_000
const max_factor = unchanged * max_pay

type Factor = Int where it >= 0

// Returns the largest plan of the same shape that's within the budget. It's none if even the
// largest that's allowed wouldn't spend it, as when nobody reaches a threshold.
pub fn fit(plan: Plan, reps: [Rep], budget: Cents) -> Plan? {
  claim if result is some(fitted) { payroll.run(fitted, reps).cost <= budget }
  claim if result is some(fitted) { has_shape_of(fitted, plan) }

  // No plan of that shape that's within the budget has a larger step, rate or cap.
  claim if result is some(fitted) {
    every other: Plan {
      if has_shape_of(other, plan) and cost_of(other, reps) <= budget { is_at_most(other, fitted) }
    }
  }

  claim (result is not none) == (budget >= 0 and can_spend(plan, reps, budget))

  var best: Plan? = none
  var low = 0, high = max_factor, is_reachable = false
  while low <= high {
    invariant 0 <= low <= high + 1 and high <= max_factor
    invariant if high < 0 { budget < 0 }
    invariant (best is none) == (low == 0)
    invariant if best is some(found) {
      is_scaled(found, plan, low - 1)
        and 0 <= cost_of(found, reps) <= budget
        and (is_reachable or cost_of(found, reps) < budget)
    }

    invariant if is_reachable { can_spend(plan, reps, budget) }
    invariant every larger: Factor {
      every other: Plan {
        if high < larger <= max_factor and is_scaled(other, plan, larger) {
          is_reachable and cost_of(other, reps) > budget
        }
      }
    }

    factor = low + (high - low) / 2
    candidate = scaled(plan, factor) else {
      high = factor - 1
      continue
    }

    prove every larger: Factor {
      every other: Plan {
        if larger >= factor and is_scaled(other, plan, larger) {
          cost_of(other, reps) >= cost_of(candidate, reps)
        }
      }
    } by {
      larger_factor_gives_larger_plan(plan, candidate, factor, other, larger)
      larger_plan_costs_no_less(candidate, other, reps)
    }

    proof cost_starts_at_zero(plan, candidate, factor, reps)

    cost = payroll.run(candidate, reps).cost
    if cost >= budget { is_reachable = true }
    if cost > budget { high = factor - 1 } else { (best, low) = (candidate, factor + 1) }
  }

  if best is some(found) {
    prove every factor: Factor {
      every other: Plan {
        if is_scaled(other, plan, factor) {
          (is_at_most(other, found) and cost_of(other, reps) <= cost_of(found, reps))
            or (is_reachable and cost_of(other, reps) > budget)
        }
      }
    } by {
      prove is_scaled(other, plan, min(factor, max_factor))
      if min(factor, max_factor) < low {
        larger_factor_gives_larger_plan(plan, other, min(factor, max_factor), found, low - 1)
        larger_plan_costs_no_less(other, found, reps)
      }
    }
  }

  if is_reachable { best } else { none }
}

// Returns none if an amount would pass its limit.
fn scaled(plan: Plan, factor: Factor) -> Plan? {
  claim if result is some(other) { is_scaled(other, plan, factor) }
  claim if result is none {
    factor > 0 and every larger: Factor {
      every other: Plan { larger < factor or not is_scaled(other, plan, larger) }
    }
  }

  var tiers = List<Tier>()
  for tier in plan.tiers {
    step = try Pay.of(try times(tier.step, factor))
    rate = try Rate.of(try times(tier.rate, factor))
    tiers.push(Tier { ..tier, step, rate })
  }

  cap = plan.cap else return Plan { ..plan, tiers }
  Plan { ..plan, tiers, cap: try Pay.of(try times(cap, factor)) }
}

fn times(amount: Cents, factor: Int) -> Cents? { amount.mul_div(factor, unchanged, :floor) }

pub spec fn can_spend(plan: Plan, reps: [Rep], budget: Cents) -> Bool {
  any other: Plan { has_shape_of(other, plan) and cost_of(other, reps) >= budget }
}

pub spec fn has_shape_of(other: Plan, plan: Plan) -> Bool {
  any factor: Factor { is_scaled(other, plan, factor) }
}

// It has the plan's thresholds, standard and switch, and each of its other amounts times the
// factor, rounded down to a cent.
spec fn is_scaled(other: Plan, plan: Plan, factor: Int) -> Bool {
  billion = 1_000_000_000
  other.tiers.size == plan.tiers.size
    and other.standard == plan.standard
    and other.is_retroactive == plan.is_retroactive
    and (other.cap is none) == (plan.cap is none)
    and (other.cap else 0) == (plan.cap else 0) * factor / billion
    and every i, tier in plan.tiers {
      other.tiers[i].from == tier.from
        and other.tiers[i].step == tier.step * factor / billion
        and other.tiers[i].rate == tier.rate * factor / billion
    }
}

// They have the same thresholds, standard and switch, and no amount is larger in the first.
pub spec fn is_at_most(small: Plan, large: Plan) -> Bool {
  small.tiers.size == large.tiers.size
    and small.standard == large.standard
    and small.is_retroactive == large.is_retroactive
    and (small.cap is none) == (large.cap is none)
    and (small.cap else 0) <= (large.cap else 0)
    and every i, tier in small.tiers {
      tier.from == large.tiers[i].from
        and tier.step <= large.tiers[i].step
        and tier.rate <= large.tiers[i].rate
    }
}
