// A proof says nothing of a calculation that overflows, so this runs them all on the most extreme
// sheets and plans that the page accepts.
import decimal
import ./chart/geometry { Scale }
import ./reading/sheets { Sheets }
import ./rules/budget
import ./rules/causes
import ./rules/delays
import ./rules/loopholes
import ./rules/money { Cents, max_amount, max_target_pay }
import ./rules/payroll
import ./rules/plan { Plan, Tier, max_pay, max_rate, max_threshold, min_standard }

// Deals that come to 1,000 times the quota, or refunds if the sign is negative.
fn rows_at_the_limit(quarter: Str, quota: Cents, sign: Int) -> Text {
  amount = min(quota * 1000, max_amount)
  "\nAnn,{quarter},{decimal.text(sign * amount, 2)}".repeat(quota * 1000 / amount)
}

test "nothing overflows at the limits" {
  quota = each(1, max_amount)
  (first, second) = each((1, 1), (1, -1), (-1, 1), (-1, -1))
  reps = Sheets {
    quotas: "Rep,Q1,Q2\nAnn" + ",{decimal.text(quota, 2)}".repeat(2),
    deals: "Rep,Quarter,Amount"
      + rows_at_the_limit("Q1", quota, first)
      + rows_at_the_limit("Q2", quota, second),
  }.read().reps

  from = each(0, max_threshold)
  steepest = Plan {
    tiers: [Tier { from, step: max_pay, rate: max_rate }],
    cap: each(none, some(max_pay)),
    is_retroactive: each(false, true),
  }

  paid_from = if steepest.is_retroactive { 0 } else { from }
  full_pay = steepest.cap else (max_pay + max_rate * (100_000 - paid_from))
  pay = payroll.run(steepest, reps)
  expect pay.cost == full_pay * (Int(first > 0) + Int(second > 0))
  expect Scale.fitting([steepest], pay.best_percent()).max_pay > max_pay

  for loophole in loopholes.find(steepest, delays.all(reps, max_threshold)) {
    expect causes.cause_of(loophole, steepest) != :rounding
  }

  expect budget.fit(steepest, reps, pay.cost) == steepest
  expect budget.fit(steepest, reps, Int.max_value()) is none
}

test "nor does it with the highest target pay and the lowest standard, or the other way round" {
  quota = each(1, max_amount)
  (first, second) = each((1, 1), (1, -1), (-1, 1))
  (early, late) = (each(1, max_target_pay), each(1, max_target_pay))
  written = decimal.text(quota, 2)
  reps = Sheets {
    quotas: "Rep,Quarter,Quota,Target pay"
      + "\nAnn,Q1,{written},{decimal.text(early, 2)}"
      + "\nAnn,Q2,{written},{decimal.text(late, 2)}",
    deals: "Rep,Quarter,Amount"
      + rows_at_the_limit("Q1", quota, first)
      + rows_at_the_limit("Q2", quota, second),
  }.read().reps

  standard = each(min_standard, max_target_pay)
  steepest = Plan { tiers: [Tier { from: 0, step: max_pay, rate: max_rate }], standard }
  full_pay = i128(max_pay + max_rate * 100_000)
  cost = payroll.run(steepest, reps).cost
  expect cost
    == full_pay * early * Int(first > 0) / standard + full_pay * late * Int(second > 0) / standard

  for loophole in loopholes.find(steepest, delays.all(reps, max_threshold)) {
    expect causes.cause_of(loophole, steepest) != :rounding
  }

  expect budget.fit(steepest, reps, cost) == steepest
  expect budget.fit(steepest, reps, Int.max_value()) is none
}

test "nor does it with a top-up and the largest step at every threshold" {
  tiers = List.filled_by(max_threshold + 1, from => {
    Tier { from, step: max_pay, rate: max_rate - max_threshold + from }
  })

  steepest = Plan { tiers, standard: min_standard, is_retroactive: true }
  full_pay = (max_threshold + 1) * max_pay + max_rate * 100_000
  quota = each(1, max_amount)
  expect steepest.pay(1000 * quota, quota) == full_pay
  expect steepest.own_pay(1000 * quota, quota, max_target_pay) == 250 * full_pay
  expect geometry.outline(steepest, 550).size == 2 * tiers.size + 2
}
