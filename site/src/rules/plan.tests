import ./examples { capped_plan, plan_of }

const quota = 200_000_00

test "nothing is paid up to the first threshold" {
  expect capped_plan.pay(each(-5_000_00, 0, 99_999_99, 100_000_00), quota) == 0
}

test "a step is paid at its threshold, and not a cent before" {
  expect capped_plan.pay(199_999_99, quota) == 4_999_99
  expect capped_plan.pay(200_000_00, quota) == 6_000_00
}

test "an accelerator applies only to the sales past its threshold" {
  expect capped_plan.pay(251_000_00, quota) == 11_100_00
}

test "the cap limits the pay" {
  expect capped_plan.pay(299_000_00, quota) == 15_900_00
  expect capped_plan.pay(400_000_00, quota) == 16_000_00
  expect capped_plan.pay_before_cap(400_000_00, quota) == 26_000_00
}

test "a fraction of a cent is dropped" { expect capped_plan.pay(2_00, 3_00) == 1_666_66 }

test "multiplying by the quota keeps that fraction" {
  expect capped_plan.pay_times_quota(2_00, 3_00) == 1_666_66 * 3_00 + 2_00
}

test "a plan with no tiers pays nothing" { expect Plan { tiers: [] }.pay(quota, quota) == 0 }

test "the largest rate, quota and sales don't overflow" {
  steepest = Plan { tiers: [Tier { from: 0, rate: max_rate }] }
  expect steepest.pay(1000 * money.max_amount - 1, money.max_amount) == 100_000 * max_rate - 1
}

test "a saved plan whose thresholds are out of order can't be read" {
  expect json.try_decode<Plan>(`{"tiers":[{"from":80},{"from":90}]}`) is not none
  expect json.try_decode<Plan>(`{"tiers":[{"from":90},{"from":80}]}`) is none
}

test "a plan that was saved with no standard is drawn for $15,000" {
  expect json.decode<Plan>(`{"tiers":[]}`).standard == 15_000_00
}

test "a saved plan whose standard is out of range can't be read" {
  (cents, is_read) =
    each((999_99, false), (1_000_00, true), (250_000_00, true), (250_000_01, false))
  expect (json.try_decode<Plan>(`{"tiers":[],"standard":` + "{cents}}") is not none) == is_read
}

test "a rep's pay and cap are in proportion to their target pay" {
  expect capped_plan.own_pay(quota, quota, 30_000_00) == 12_000_00
  expect capped_plan.own_pay(2 * quota, quota, 30_000_00) == 32_000_00
  expect capped_plan.own_pay(2 * quota, quota, 7_500_00) == 8_000_00
  expect Plan { ..capped_plan, standard: 20_000_00 }.own_pay(quota, quota, 30_000_00) == 9_000_00
}

// The curve pays $1,666.66 and two thirds of a cent.
test "their pay is rounded just once" {
  expect capped_plan.own_pay(2_00, 3_00, 45_000_00) == 5_000_00
  expect capped_plan.own_pay(2_00, 3_00, 30_000_00) == 3_333_33
}

test "with no target pay, or the standard one, they're paid what's drawn" (
  standard: Standard,
  sales: u16,
) {
  plan = Plan { ..capped_plan, standard }
  expect plan.own_pay(sales, 30_001, each(none, some(standard))) == capped_plan.pay(sales, 30_001)
}

test "a plan that was saved with no switch pays each rate only within its tier" {
  expect not json.decode<Plan>(`{"tiers":[],"standard":2000000}`).is_retroactive
}

test "a rate that goes back is paid on all of the sales, with the steps on top and then the cap" {
  plan = Plan { ..capped_plan, cap: 25_000_00, is_retroactive: true }
  (sales, expected) = each(
    (-5_000_00, 0),
    (99_999_99, 0),
    (100_000_00, 5_000_00),
    (199_999_99, 9_999_99),
    (200_000_00, 21_000_00),
    (221_000_00, 23_100_00),
    (400_000_00, 25_000_00),
  )
  expect plan.pay(sales, quota) == expected
  expect plan.own_pay(sales, quota, 7_500_00) == expected / 2
}

test "a lower rate takes nothing back, and a later one tops up only what the total is short of" {
  plan = Plan {
    tiers: [
      Tier { from: 20, step: 1_000_00, rate: 300_00 },
      Tier { from: 50, rate: 100_00 },
      Tier { from: 100, rate: 150_00 },  // The rates have paid $20,000, which is over $15,000.
      Tier { from: 120, rate: 200_00 },  // They've paid $23,000, which is $1,000 short.
    ],
    is_retroactive: true,
  }

  (percent, expected) =
    each((50, 16_000_00), (60, 17_000_00), (100, 21_000_00), (119, 23_850_00), (120, 25_000_00))
  expect plan.pay(percent, 100) == expected
  expect plan.own_pay(percent, 100, 30_000_00) == 2 * expected
}

test "the last cent before a threshold never pays more than the threshold does" (tiers: [Tier]) {
  plan = plan_of(tiers, none, is_retroactive: true)
  for tier in plan.tiers {
    expect plan.pay(tier.from * quota / 100 - 1, quota) <= plan.pay(tier.from, 100)
  }
}
