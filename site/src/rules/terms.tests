import ./examples { capped_plan, plan_of }

fn moved(term: Term, wanted: Int) -> Int? { get(with_value(capped_plan, term, wanted), term) }

test "a threshold stops beside its neighbor, or at the end of the range" {
  expect moved(:threshold(0), 400) == 99 and moved(:threshold(0), -3) == 0
  expect moved(:threshold(1), 10) == 51 and moved(:threshold(1), 900) == 500
}

test "no amount goes below zero" {
  expect moved(each(Term.step(1), Term.rate(0), Term.cap), -1) == 0
}

test "a term that the plan doesn't have is left alone" {
  expect with_value(capped_plan, :rate(2), 5) == capped_plan
}

test "a new tier changes nobody's pay" (tiers: [Tier], from: Threshold, sales: u16, quota: u16) {
  plan = plan_of(tiers, none, is_retroactive: each(false, true))
  longer = with_tier(plan, from) else {
    expect tiers.any(tier => tier.from == from)
    return
  }

  expect longer.pay(sales, Int(quota) + 1) == plan.pay(sales, Int(quota) + 1)
  expect longer.own_pay(sales, Int(quota) + 1, 47_111_11)
    == plan.own_pay(sales, Int(quota) + 1, 47_111_11)
  expect longer != plan and without_tier(longer, from) == plan
}

test "a new cap starts at 150%, or 25 points past the last threshold, within its limit" {
  expect with_cap(without_cap(capped_plan)) == capped_plan
  expect with_cap(Plan { tiers: [Tier { from: 200, rate: 100_00 }] }).cap == 2_500_00
  expect with_cap(Plan { tiers: [Tier { from: 0, rate: max_rate }] }).cap == max_pay
  expect with_cap(Plan { tiers: [] }).cap == 0
}

test "every change to the curve keeps the standard" {
  plan = Plan { ..capped_plan, standard: 20_000_00 }
  changed = each(
    with_value(plan, each(Term.threshold(0), Term.step(0), Term.rate(0), Term.cap), 60),
    with_tier(plan, 75) else panic("no tier begins there"),
    without_tier(plan, 50),
    with_cap(plan),
    without_cap(plan),
  )
  expect changed.standard == 20_000_00
}
