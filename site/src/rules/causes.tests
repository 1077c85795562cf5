import ./examples { capped_plan, period, rep }

// The cause for holding a deal from the first of two quarters. The figures are shares of quota.
fn cause(first: Int, second: Int, deal: Int) -> Cause? {
  point = 1_000_00
  ann = rep("Ann", [period(1, [deal * point, (first - deal) * point]), period(2, [second * point])])
  cause_of(try loopholes.try_delay(capped_plan, delays.all([ann], 0)[0]), capped_plan)
}

test "each part of the curve is blamed for its own loopholes" {
  expect cause(170, 90, 20) == :cap
  expect cause(30, 60, 10) == :floor
  expect cause(80, 90, 10) == :step
  expect cause(80, 100, 10) == :rate
}

test "a refund's quarters change places" {
  expect cause(99, 170, -1) == :cap
  expect cause(99, 80, -1) == :step
}
