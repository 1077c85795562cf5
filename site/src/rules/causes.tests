import ./examples { capped_plan, period, plan_of, rep }
import ./plan { Tier }

// The cause for holding a deal from the first of two quarters. The figures are shares of quota.
fn cause(first: Int, second: Int, deal: Int) -> Cause? {
  point = 1_000_00
  ann = rep("Ann", [period(1, [deal * point, (first - deal) * point]), period(2, [second * point])])
  cause_of(try loopholes.try_delay(capped_plan, delays.all([ann], 0)[0]), capped_plan)
}

test "each part of the curve is blamed for its own loopholes" {
  expect cause(170, 90, 20) == :cap
  expect cause(30, 60, 10) == :floor
  expect cause(80, 90, 10) == :step
  expect cause(80, 100, 10) == :rate
}

test "a refund's quarters change places" {
  expect cause(99, 170, -1) == :cap
  expect cause(99, 80, -1) == :step
}

test "a cent's difference in rate is seen at the largest figures" {
  largest = money.max_amount
  ann = rep("Ann", [
    period(1, List.filled(5, largest), quota: largest),
    period(2, List.filled(999, largest), quota: largest - 1_000_00),
  ])

  (extra, expected) = each((0, Cause.quota), (1, Cause.rate))
  first = Tier { from: 0, step: plan.max_pay, rate: plan.max_rate - 1 }
  steepest = Plan { tiers: [first, Tier { from: 500, rate: first.rate + extra }] }
  loophole = loopholes.try_delay(steepest, delays.all([ann], 0)[0])
  expect loophole.map(it => cause_of(it, steepest)) == expected
}

// With figures this small, rates tie, rounding matters and refunds often outweigh sales.
type SmallPercent = Int where 0 <= it <= 150
type SmallRate = Int where 0 <= it <= 3
type SmallPay = Int where 0 <= it <= 300
type SmallQuota = Int where 1 <= it <= 60
type SmallAmount = Int where -30 <= it <= 60
type Year = [(SmallQuota, List<SmallAmount>); 3]

fn loopholes_in(year: Year, plan: Plan) -> List<Loophole> {
  periods = List.filled_by(3, i => period(i + 1, year[i].1.map(it => it), quota: year[i].0))
  loopholes.find(plan, delays.all([rep("Ann", periods)], 0))
}

// What the curve pays for each 1% between two totals of sales, as a numerator and a denominator.
// A plan whose amounts are all multiples of the quota has nothing to round.
fn average_rate(plan: Plan, low: Cents, high: Cents, quota: Quota) -> (Int, Int) {
  tiers = plan.tiers.map(tier => Tier { ..tier, step: tier.step * quota, rate: tier.rate * quota })
  magnified = Plan { tiers, cap: plan.cap.map(cap => cap * quota) }
  (magnified.pay(high, quota) - magnified.pay(low, quota), (high - low) * 100)
}

fn expected_title(loophole: Loophole, plan: Plan, is_straight: Bool) -> Text {
  (delay, size) = (loophole.delay, loophole.delay.deal.amount.abs())
  (down, up) = if delay.deal.amount < 0 { (delay.to, delay.from) } else { (delay.from, delay.to) }
  if plan.pay(down.sales, down.quota) == plan.cap { return "Past the cap" }
  if plan.pay(down.sales, down.quota) == 0 { return "Unpaid quarter" }
  for tier in plan.tiers {
    foot = plan.pay_before_cap(tier.from, 100) - tier.step
    if tier.step == 0 or (plan.cap is some(cap) and foot >= cap) { continue }
    if up.sales < (tier.from * up.quota).ceil_div(100) <= up.sales + size {
      return "Reaches a step"
    }
  }

  (won, over) = average_rate(plan, up.sales, up.sales + size, up.quota)
  (lost, under) = average_rate(plan, down.sales - size, down.sales, down.quota)
  if won * under > lost * over and not is_straight { return "Steeper stretch" }
  if up.quota < down.quota { return "Lower quota" }
  if won * under > lost * over { "Below zero" } else { "Rounding" }
}

test "the causes on a curve match a plain model" (
  terms: [(SmallPercent, SmallPay?, SmallRate)],
  cap: SmallPay?,
  year: Year,
) {
  tiers = terms.map(((from, step, rate)) => Tier { from, step: step else 0, rate })
  plan = plan_of(tiers, cap.map(it => it))
  is_straight = cap is none
    and plan.tiers.first()?.from == 0
    and plan.tiers.all(tier => tier == Tier { from: tier.from, rate: plan.tiers[0].rate })

  for loophole in loopholes_in(year, plan) {
    expect cause_of(loophole, plan).title == expected_title(loophole, plan, is_straight)
  }
}

test "the causes on a straight line match it too, however many tiers the line has" (
  thresholds: List<SmallPercent>,
  rate: SmallRate,
  year: Year,
) {
  plan = plan_of((thresholds + [0]).map(from => Tier { from, rate }), none)
  for loophole in loopholes_in(year, plan) {
    expect cause_of(loophole, plan).title == expected_title(loophole, plan, true)
  }
}
