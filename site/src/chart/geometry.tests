import ../rules/examples { capped_plan, plan_of }
import ../rules/plan { Pay, Rate, Tier }
import ../rules/terms

test "the scale has room for the cap and for the best quarter, within reason" {
  expect Scale.fitting([capped_plan], 170)
    == Scale { max_percent: 200, max_pay: 20_000_00, pay_tick: 5_000_00 }
  expect Scale.fitting([capped_plan], 900).max_percent == 300
}

test "the outline passes through what the plan pays" (tiers: [Tier], cap: Pay?) {
  plan = plan_of(tiers, cap, is_retroactive: each(false, true))
  scale = Scale.fitting([plan], 0)
  points = outline(plan, scale.max_percent)
  expect points.all(point => point.pay <= scale.max_pay)

  // Half points are never on a step, where the outline has two heights.
  for halves in 1..scale.max_percent * 2 by 14 {
    percent = F64(halves) / 2.0
    at = points.partition_point(point => point.percent < percent)
    (left, right) = (points[at - 1], points[at])
    slope = F64(right.pay - left.pay) / (right.percent - left.percent)
    drawn = F64(left.pay) + slope * (percent - left.percent)
    expect (drawn - F64(plan.pay(halves, 200))).abs() < 1.0
  }
}

test "a rate that goes back is found again from the height of its handle" (
  tiers: [Tier],
  rate: Rate,
) {
  plan = plan_of(tiers, none, is_retroactive: true)
  for i in 0..plan.tiers.size {
    lift = rate_point(terms.with_value(plan, :rate(i), rate), i).pay - rate_point(plan, i).pay

    // A point's height is rounded to a cent, and may be just half of 1% into its tier.
    expect (retroactive_rate_for(plan, i, F64(lift)) - F64(rate)).abs() < 1.001
  }
}

expect [0, 1, 2, 3, 6, 11, 501].map(round_number_from) == [1, 1, 2, 5, 10, 20, 1000]
expect rows_for([0.0, 1.0, 1.5, 2.0, 9.0], 3, 2.0) == [0, 1, 2, 0, 0]
