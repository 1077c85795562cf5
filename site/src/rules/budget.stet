// Stretches or shrinks a whole curve, so that it costs what there is to spend.
import ./money { Cents }
import ./payroll
import ./plan { Pay, Plan, Rate, Tier, max_pay }
import ./team { Rep }

// Factors are in billionths, which is fine enough to move the largest pay by a cent.
const unchanged = 1_000_000_000

// Returns the largest plan of the same shape that's within the budget. It's none if even the
// largest that's allowed wouldn't spend it, as when nobody reaches a threshold.
pub fn fit(plan: Plan, reps: [Rep], budget: Cents) -> Plan? {
  claim if result is some(fitted) { payroll.run(fitted, reps).cost <= budget }

  var best: Plan? = none
  var low = 0, high = unchanged * max_pay, is_reachable = false
  while low <= high {
    factor = low + (high - low) / 2
    candidate = scaled(plan, factor) else {
      high = factor - 1
      continue
    }

    cost = payroll.run(candidate, reps).cost
    if cost >= budget { is_reachable = true }
    if cost > budget { high = factor - 1 } else { (best, low) = (candidate, factor + 1) }
  }

  if is_reachable { best } else { none }
}

// Returns none if an amount would pass its limit.
fn scaled(plan: Plan, factor: Int) -> Plan? {
  var tiers = List<Tier>()
  for tier in plan.tiers {
    step = try Pay.of(try times(tier.step, factor))
    rate = try Rate.of(try times(tier.rate, factor))
    tiers.push(Tier { ..tier, step, rate })
  }

  cap = plan.cap else return Plan { tiers }
  Plan { tiers, cap: try Pay.of(try times(cap, factor)) }
}

fn times(amount: Cents, factor: Int) -> Cents? { amount.mul_div(factor, unchanged, :floor) }
