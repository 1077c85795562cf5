import ./examples { capped_plan, period, rep }

test "each quarter is paid against its own quota" {
  payroll = run(capped_plan, [
    rep("Ann", [period(1, [60_000_00, 50_000_00]), period(2, [120_000_00], quota: 200_000_00)]),
    rep("Bo", [period(1, []), period(2, [90_000_00, -10_000_00])]),
  ])

  pay = payroll.statements.flat_map(statement => statement.payouts.map(payout => payout.pay))
  expect pay == [8_000_00, 1_000_00, 0, 3_000_00]
  expect payroll.statements.map(statement => statement.total) == [9_000_00, 3_000_00]
  expect payroll.cost == 12_000_00
  expect payroll.statements.map(statement => statement.sales()) == [230_000_00, 80_000_00]
}

test "the cost is the sum of the rounded payouts" {
  two_thirds = rep("Ann", [period(1, [2_00], quota: 3_00)])
  expect run(capped_plan, [two_thirds, two_thirds, two_thirds]).cost == 4_999_98
}

test "an empty team costs nothing" { expect run(capped_plan, []).cost == 0 }

test "a raise changes the pay of its own quarter, and of no other" {
  (raised, pay) = each((15_000_00, 6_000_00), (20_000_00, 8_000_00))
  payroll = run(capped_plan, [
    rep("Ann", [
      period(1, [100_000_00], target_pay: 7_500_00),
      period(2, [100_000_00], target_pay: raised),
    ]),
    rep("Bo", [period(2, [100_000_00], target_pay: 30_000_00)]),
  ])

  expect payroll.payouts().map(payout => payout.pay) == [3_000_00, pay, 12_000_00]
}
