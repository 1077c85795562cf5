import ./examples { capped_plan }

const quota = 200_000_00

test "nothing is paid up to the first threshold" {
  expect capped_plan.pay(each(-5_000_00, 0, 99_999_99, 100_000_00), quota) == 0
}

test "a step is paid at its threshold, and not a cent before" {
  expect capped_plan.pay(199_999_99, quota) == 4_999_99
  expect capped_plan.pay(200_000_00, quota) == 6_000_00
}

test "an accelerator applies only to the sales past its threshold" {
  expect capped_plan.pay(251_000_00, quota) == 11_100_00
}

test "the cap limits the pay" {
  expect capped_plan.pay(299_000_00, quota) == 15_900_00
  expect capped_plan.pay(400_000_00, quota) == 16_000_00
  expect capped_plan.pay_before_cap(400_000_00, quota) == 26_000_00
}

test "a fraction of a cent is dropped" { expect capped_plan.pay(2_00, 3_00) == 1_666_66 }

test "multiplying by the quota keeps that fraction" {
  expect capped_plan.pay_times_quota(2_00, 3_00) == 1_666_66 * 3_00 + 2_00
}

test "a plan with no tiers pays nothing" { expect Plan { tiers: [] }.pay(quota, quota) == 0 }

test "the largest rate, quota and sales don't overflow" {
  steepest = Plan { tiers: [Tier { from: 0, rate: max_rate }] }
  expect steepest.pay(1000 * money.max_amount - 1, money.max_amount) == 100_000 * max_rate - 1
}

test "a saved plan whose thresholds are out of order can't be read" {
  expect json.try_decode<Plan>(`{"tiers":[{"from":80},{"from":90}]}`) is not none
  expect json.try_decode<Plan>(`{"tiers":[{"from":90},{"from":80}]}`) is none
}
