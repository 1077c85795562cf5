import ./examples { capped_plan, period, plan_of, rep }
import ./money { TargetPay }
import ./payroll
import ./plan { Pay, Threshold, Tier }
import ./team { Rep }

fn found(plan: Plan, reps: [Rep], outlook: Threshold = 0) -> List<(Text, Cents, Cents)> {
  find(plan, delays.all(reps, outlook))
    .map(it => (it.delay.deal.name, it.on_time.total, it.held.total))
}

test "a deal past the cap is worth more next quarter" {
  ann = rep("Ann", [period(1, [150_000_00, 20_000_00]), period(2, [90_000_00])])
  expect found(capped_plan, [ann]) == [("20000", 20_000_00, 24_000_00)]
}

test "a refund is worth holding until it won't cost a step" {
  ann = rep("Ann", [period(1, [100_000_00, -1_000_00]), period(2, [170_000_00])])
  expect found(capped_plan, [ann]) == [("-1000", 20_900_00, 22_000_00)]
}

test "a quarter that isn't on record is assumed to reach the outlook" {
  // Q3 is on record, but a deal from Q1 can only be held until Q2.
  ann = rep("Ann", [period(1, [30_000_00]), period(3, [170_000_00])])
  expect found(capped_plan, [ann]) == []
  expect found(capped_plan, [ann], outlook: 80) == [("30000", 3_000_00, 8_000_00)]
}

test "an assumed quarter takes the quota just before it, and its sales are rounded up" {
  ann = rep("Ann", [period(3, []), period(4, [10_000_00], quota: 50_000_01)])
  to = delays.all([ann], 80)[0].to
  expect to.quarter.label() == "2027 Q1" and (to.quota, to.sales) == (50_000_01, 40_000_01)

  // A cent less, and the deal would miss the step.
  expect found(capped_plan, [ann], outlook: 80) == [("10000", 3_000_00, 6_000_00)]
}

test "a held deal is paid at the target pay of the quarter that it joins" {
  ann = rep("Ann", [
    period(1, [60_000_00, 10_000_00], target_pay: 15_000_00),
    period(2, [60_000_00], target_pay: 30_000_00),
  ])
  expect found(capped_plan, [ann]).has(("10000", 4_000_00, 5_000_00))
}

test "an assumed quarter takes the target pay just before it" {
  ann = rep("Ann", [
    period(1, [], target_pay: 7_500_00),
    period(2, [30_000_00], target_pay: 30_000_00),
    period(4, [], target_pay: 45_000_00),
  ])
  expect found(capped_plan, [ann], outlook: 80) == [("30000", 6_000_00, 16_000_00)]
}

test "only each rep's best gain counts" {
  ann = rep("Ann", [period(1, [10_000_00, 20_000_00]), period(2, [60_000_00])])
  bo = rep("Bo", [period(1, [5_000_00]), period(2, [60_000_00])])
  best = best_gains(find(capped_plan, delays.all([ann, bo], 0)))
  expect best.map((name, gain) => (name, gain)) == [("Ann", 2_000_00), ("Bo", 500_00)]
}

type SmallAmount = Int where -20 <= it <= 90
type SmallQuota = Int where 1 <= it <= 150

test "the gains match moving each deal and running the payroll again" (
  tiers: [Tier],
  cap: Pay?,
  quarters: [(SmallQuota, TargetPay?, List<SmallAmount>); 3],
) {
  plan = plan_of(tiers, cap)
  var ann = rep("Ann", [])
  for i, (quota, target_pay, amounts) in quarters {
    ann.periods.push(
      period(i + 1, amounts.map(amount => amount * 100), quota: quota * 100, target_pay: target_pay)
    )
  }

  var with_next = copy ann
  with_next.periods.push(
    period(4, [], quota: ann.periods[2].quota, target_pay: ann.periods[2].target_pay)
  )
  var gains = List<Cents>()
  for i, source in ann.periods {
    for at in 0..source.deals.size {
      var moved = copy with_next
      deal = moved.periods[i].deals.remove(at)
      moved.periods[i + 1].deals.push(deal)
      gains.push(payroll.run(plan, [moved]).cost - payroll.run(plan, [with_next]).cost)
    }
  }

  expected = gains.filter(gain => gain > 0).sorted().reversed()
  expect find(plan, delays.all([ann], 0)).map(loophole => loophole.gain) == expected
}
