import ./examples { capped_plan, period, plan_of, rep }
import ./plan { Pay, Tier }

// The cause for holding a deal from the first of two quarters. The figures are shares of quota.
fn cause(first: Int, second: Int, deal: Int) -> Cause? {
  point = 1_000_00
  ann = rep("Ann", [period(1, [deal * point, (first - deal) * point]), period(2, [second * point])])
  cause_of(try loopholes.try_delay(capped_plan, delays.all([ann], 0)[0]), capped_plan)
}

test "each part of the curve is blamed for its own loopholes" {
  expect cause(170, 90, 20) == :cap
  expect cause(30, 60, 10) == :floor
  expect cause(80, 90, 10) == :step
  expect cause(80, 100, 10) == :rate
}

test "a refund's quarters change places" {
  expect cause(99, 170, -1) == :cap
  expect cause(99, 80, -1) == :step
}

// The cause for holding the first deal, where each quarter has a quota, a target pay and its deals.
fn cause_with(plan: Plan, quarters: [(Quota, TargetPay, List<money.Amount>)]) -> Cause? {
  periods = List.filled_by(2, i => {
    (quota, target_pay, amounts) = quarters[i]
    period(i + 1, amounts, quota: quota, target_pay: target_pay)
  })

  cause_of(try loopholes.try_delay(plan, delays.all([rep("Ann", periods)], 0)[0]), plan)
}

test "a top-up counts as a step, unless there's none to pay or it's wholly above the cap" {
  (rate, cap, expected) = each<(Int, Pay?, Cause)>(
    (150_00, none, Cause.step),
    (150_00, some(10_000_01), Cause.step),
    (150_00, some(10_000_00), Cause.quota),
    (100_00, none, Cause.quota),
    (90_00, none, Cause.quota),
  )
  tiers: List<Tier> = [Tier { from: 0, rate: 100_00 }, Tier { from: 100, rate }]
  plan = Plan { tiers, cap, is_retroactive: true }

  // The second quarter rises from 80% to 100%, while the first falls from 25% to 20%.
  expect cause_with(plan, [(400_00, 15_000_00, [20_00, 80_00]), (100_00, 15_000_00, [80_00])])
    == expected
}

test "the cap is judged on the curve as drawn, and an unpaid quarter on the rep's own pay" {
  (sales, target_pay, expected) = each(
    (170_00, 7_500_00, Cause.cap),    // Their own pay is half of the drawn cap.
    (115_00, 26_666_67, Cause.step),  // Their own pay is just the drawn cap.
    (60_00, 1, Cause.floor),          // The curve pays $1,000, which comes to under a cent.
  )
  first: List<money.Amount> = [10_00, sales - 10_00]
  expect cause_with(capped_plan, [(100_00, target_pay, first), (100_00, 45_000_00, [90_00])])
    == expected
}

test "more target pay for each dollar of quota is blamed on the quota only if that's smaller" {
  line = Plan { tiers: [Tier { from: 0, rate: 150_00 }] }
  (quota, target_pay, expected) = each(
    (120_00, 24_000_00, Cause.target_pay),
    (100_00, 15_001_00, Cause.target_pay),
    (80_00, 24_000_00, Cause.quota),
    (50_00, 10_000_00, Cause.quota),
  )
  expect cause_with(line, [(100_00, 15_000_00, [60_00]), (quota, target_pay, [])]) == expected

  // For a refund, it's the earlier quarter that rises.
  expect cause_with(line, [(quota, target_pay, [-10_00, 50_00]), (100_00, 15_000_00, [50_00])])
    == expected
}

test "a cent's difference in rate is seen at the largest figures" {
  largest = money.max_amount
  ann = rep("Ann", [
    period(1, List.filled(5, largest), quota: largest),
    period(2, List.filled(999, largest), quota: largest - 1_000_00),
  ])

  (extra, expected) = each((0, Cause.quota), (1, Cause.rate))
  first = Tier { from: 0, step: plan.max_pay, rate: plan.max_rate - 1 }
  steepest = Plan { tiers: [first, Tier { from: 500, rate: first.rate + extra }] }
  loophole = loopholes.try_delay(steepest, delays.all([ann], 0)[0])
  expect loophole.map(it => cause_of(it, steepest)) == expected
}

// With figures this small, rates tie, rounding matters and refunds often outweigh sales.
type SmallPercent = Int where 0 <= it <= 150
type SmallRate = Int where 0 <= it <= 3
type SmallPay = Int where 0 <= it <= 300
type SmallQuota = Int where 1 <= it <= 60
type SmallAmount = Int where -30 <= it <= 60
type Year = [(SmallQuota, List<SmallAmount>); 3]

// Target pay is drawn in thirds of the standard, so that it ties too.
type Thirds = Int where 1 <= it <= 6
type Raises = [Thirds; 3]

fn loopholes_in(year: Year, raises: Raises?, plan: Plan) -> List<Loophole> {
  var periods = List.filled_by(3, i => period(i + 1, year[i].1.map(it => it), quota: year[i].0))
  if raises is some(thirds) {
    for i in 0..3 { periods[i].target_pay = thirds[i] * 5_000_00 }
  }

  loopholes.find(plan, delays.all([rep("Ann", periods)], 0))
}

// What the curve pays for each 1% between two totals of sales, as a numerator and a denominator.
// A plan whose amounts are all multiples of the quota has nothing to round.
fn average_rate(plan: Plan, low: Cents, high: Cents, quota: Quota) -> (Int, Int) {
  tiers = plan.tiers.map(tier => Tier { ..tier, step: tier.step * quota, rate: tier.rate * quota })
  magnified = Plan { ..plan, tiers, cap: plan.cap.map(cap => cap * quota) }
  (magnified.pay(high, quota) - magnified.pay(low, quota), (high - low) * 100)
}

fn expected_title(loophole: Loophole, plan: Plan, is_straight: Bool) -> Text {
  (delay, size) = (loophole.delay, loophole.delay.deal.amount.abs())
  (down, up) = if delay.deal.amount < 0 { (delay.to, delay.from) } else { (delay.from, delay.to) }
  if plan.pay(down.sales, down.quota) == plan.cap { return "Past the cap" }
  (down_target, up_target) = (down.target_pay else 15_000_00, up.target_pay else 15_000_00)
  exact_pay = average_rate(plan, -1, down.sales, down.quota).0
  if exact_pay * down_target < down.quota * 15_000_00 { return "Unpaid quarter" }
  for i, tier in plan.tiers {
    // Without this tier, the curve would arrive at the foot of its jump.
    foot = Plan { ..plan, tiers: plan.tiers[..i] }.pay_before_cap(tier.from, 100)
    if foot == plan.pay_before_cap(tier.from, 100) or (plan.cap is some(cap) and foot >= cap) {
      continue
    }

    if up.sales < (tier.from * up.quota).ceil_div(100) <= up.sales + size {
      return "Reaches a step"
    }
  }

  (won, over) = average_rate(plan, up.sales, up.sales + size, up.quota)
  (lost, under) = average_rate(plan, down.sales - size, down.sales, down.quota)
  if won * under > lost * over and not is_straight { return "Steeper stretch" }
  if up_target * down.quota > down_target * up.quota {
    return if up.quota < down.quota { "Lower quota" } else { "Higher target pay" }
  }

  if won * under > lost * over { "Below zero" } else { "Rounding" }
}

test "the causes on a curve match a plain model" (
  terms: [(SmallPercent, SmallPay?, SmallRate)],
  cap: SmallPay?,
  year: Year,
  raises: Raises,
) {
  tiers = terms.map(((from, step, rate)) => Tier { from, step: step else 0, rate })
  plan = plan_of(tiers, cap.map(it => it), is_retroactive: each(false, true))
  is_straight = cap is none
    and plan.tiers.first()?.from == 0
    and plan.tiers.all(tier => tier == Tier { from: tier.from, rate: plan.tiers[0].rate })

  for loophole in loopholes_in(year, none, plan) + loopholes_in(year, raises, plan) {
    expect cause_of(loophole, plan).title == expected_title(loophole, plan, is_straight)
  }
}

test "the causes on a straight line match it too, however many tiers the line has" (
  thresholds: List<SmallPercent>,
  rate: SmallRate,
  year: Year,
  raises: Raises,
) {
  tiers = (thresholds + [0]).map(from => Tier { from, rate })
  plan = plan_of(tiers, none, is_retroactive: each(false, true))
  for loophole in loopholes_in(year, none, plan) + loopholes_in(year, raises, plan) {
    expect cause_of(loophole, plan).title == expected_title(loophole, plan, true)
  }
}

test "a team that's all on the standard has the loopholes and causes of one with no target pay" (
  terms: [(SmallPercent, SmallPay?, SmallRate)],
  cap: SmallPay?,
  year: Year,
  thirds: Thirds,
) {
  tiers = terms.map(((from, step, rate)) => Tier { from, step: step else 0, rate })
  plain = plan_of(tiers, cap.map(it => it), is_retroactive: each(false, true))
  plan = Plan { ..plain, standard: thirds * 5_000_00 }
  expect loopholes_in(year, [thirds; 3], plan).map(it => (it.on_time, it.held, cause_of(it, plan)))
    == loopholes_in(year, none, plain).map(it => (it.on_time, it.held, cause_of(it, plain)))
}
