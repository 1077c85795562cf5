// Which part of the curve makes a loophole pay, and so which part to change.
import ./delays { Standing }
import ./loopholes { Loophole }
import ./money { Cents, Quota }
import ./plan { Plan }
import ./quarter { Quarter }

pub table Cause | title: Str        | explanation: Str {
  cap           | "Past the cap"    | "One quarter is at the cap, so its last sales earn more in the other."
  floor         | "Unpaid quarter"  | "One quarter pays nothing anyway, so its sales are free to go to the other."
  step          | "Reaches a step"  | "The move lifts one quarter onto a step, and costs the other less than it brings."
  rate          | "Steeper stretch" | "The same sales earn a higher rate in one quarter than in the other."
}

// What a delay does to one of its two quarters.
pub data Shift {
  quarter: Quarter,
  quota: Quota,
  sales: Cents,
  sales_if_held: Cents,
  pay: Cents,
  pay_if_held: Cents,
}

// Returns the quarter that the deal leaves, and the one that it joins.
pub fn shifts(loophole: Loophole) -> (Shift, Shift) {
  (delay, on_time, held) = (loophole.delay, loophole.on_time, loophole.held)
  left = shift(delay.from, -delay.deal.amount, on_time.first, held.first)
  joined = shift(delay.to, delay.deal.amount, on_time.second, held.second)
  (left, joined)
}

fn shift(standing: Standing, extra_sales: Cents, pay: Cents, pay_if_held: Cents) -> Shift {
  (quarter, quota, sales) = (standing.quarter, standing.quota, standing.sales)
  Shift { quarter, quota, sales, sales_if_held: sales + extra_sales, pay, pay_if_held }
}

pub fn cause_of(loophole: Loophole, plan: Plan) -> Cause {
  claim if is_one_straight_line(plan) { result != :rate }

  // Holding a refund raises the first quarter and lowers the second.
  (left, joined) = shifts(loophole)
  (falling, rising) = if loophole.delay.deal.amount > 0 { (left, joined) } else { (joined, left) }

  if falling.pay == plan.cap { return :cap }
  if falling.pay == 0 { return :floor }
  if climbs_step(rising, plan) { :step } else { :rate }
}

// A step that's wholly above the cap pays nothing, so it doesn't count.
fn climbs_step(rising: Shift, plan: Plan) -> Bool {
  plan.tiers.any(tier => {
    is_crossed = rising.sales * 100 < tier.from * rising.quota <= rising.sales_if_held * 100
    is_crossed and plan.pay(tier.from, 100) > plan.pay_before_cap(tier.from, 100) - tier.step
  })
}

// The line starts at 0%, and may be split into several tiers.
pub spec fn is_one_straight_line(plan: Plan) -> Bool {
  plan.cap is none and any first in plan.tiers {
    first.from == 0 and every tier in plan.tiers { tier.step == 0 and tier.rate == first.rate }
  }
}
