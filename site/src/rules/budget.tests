import ./examples { capped_plan, period, rep }

// The example plan pays Ann $16,000 and $4,000.
const ann = rep("Ann", [period(1, [170_000_00]), period(2, [90_000_00])])

test "half the budget halves every amount, and leaves the thresholds" {
  expect fit(capped_plan, [ann], 10_000_00) == Plan {
    tiers: [Tier { from: 50, rate: 50_00 }, Tier { from: 100, step: 500_00, rate: 100_00 }],
    cap: 8_000_00,
  }
}

// A cent more on the first rate costs 40 cents, and the cap can rise by a cent along with it.
test "the budget is spent as nearly as whole cents allow" (budget: u16) {
  fitted = fit(capped_plan, [ann], Int(budget) * 1000) else panic("this budget can be reached")
  expect 0 <= Int(budget) * 1000 - payroll.run(fitted, [ann]).cost <= 40
}

test "a plan that pays nobody can't be fitted" {
  expect fit(capped_plan, [rep("Bo", [period(1, [10_000_00])])], 5_000_00) is none
}

test "a budget of nothing can be met, but a negative one can't" {
  expect fit(capped_plan, [ann], 0).map(fitted => payroll.run(fitted, [ann]).cost) == 0
  expect fit(capped_plan, [ann], -1) is none
}

test "a step of one cent can be stretched to the limit, and no further" {
  tiny = Plan { tiers: [Tier { from: 100, step: 1 }] }
  expect fit(tiny, [ann], max_pay) == Plan { tiers: [Tier { from: 100, step: max_pay }] }
  expect fit(tiny, [ann], max_pay + 1) is none
}

test "the largest step can be shrunk by one cent" {
  largest = Plan { tiers: [Tier { from: 100, step: max_pay }] }
  expect fit(largest, [ann], max_pay - 1) == Plan { tiers: [Tier { from: 100, step: max_pay - 1 }] }
}

test "the fit goes by each rep's own pay, and leaves the standard" {
  senior = rep("Ann", [period(1, [100_000_00], target_pay: 40_000_00)])
  plan = Plan {
    tiers: [Tier { from: 100, step: 6_000_00 }],
    cap: each(none, some(6_000_00)),
    standard: 20_000_00,
  }

  fitted = fit(plan, [senior], 6_000_00) else panic("this budget can be reached")
  expect fitted.tiers[0].step == 3_000_00 and fitted.standard == 20_000_00
}
