// What makes a loophole pay, and so what to change.
import ./delays { Delay, Standing }
import ./loopholes { Loophole }
import ./money { Cents, Quota, TargetPay }
import ./plan {
  Plan, own_pay_rounds_down, unrounded_pay_is_never_negative, unrounded_pay_never_falls,
}
import ./quarter { Quarter }

part lemmas/causes

pub table Cause | title: Str          | explanation: Str {
  cap           | "Past the cap"      | "One quarter is at the cap, so its last sales earn more in the other."
  floor         | "Unpaid quarter"    | "One quarter pays nothing anyway, so its sales are free to go to the other."
  step          | "Reaches a step"    | "The move lifts one quarter onto a step, and costs the other less than it brings."
  rate          | "Steeper stretch"   | "The same sales earn a higher rate in one quarter than in the other."
  quota         | "Lower quota"       | "The same sales count for more against a smaller quota."
  target_pay    | "Higher target pay" | "The same sales earn more in the quarter with the higher target pay."
  below_zero    | "Below zero"        | "The move leaves one quarter's sales below zero, where refunds cost nothing."
  rounding      | "Rounding"          | "The gain comes only from rounding pay to a cent."
}

// What a delay does to one of its two quarters. The pay is the rep's own.
pub data Shift {
  quarter: Quarter,
  quota: Quota,
  target_pay: TargetPay?,
  sales: Cents,
  sales_if_held: Cents,
  pay: Cents,
  pay_if_held: Cents,
}

// Returns the quarter that the deal leaves, and the one that it joins.
pub fn shifts(loophole: Loophole) -> (Shift, Shift) {
  (delay, on_time, held) = (loophole.delay, loophole.on_time, loophole.held)
  left = shift(delay.from, -delay.deal.amount, on_time.first, held.first)
  joined = shift(delay.to, delay.deal.amount, on_time.second, held.second)
  (left, joined)
}

fn shift(standing: Standing, extra_sales: Cents, pay: Cents, pay_if_held: Cents) -> Shift {
  (quarter, quota, sales) = (standing.quarter, standing.quota, standing.sales)
  (target_pay, sales_if_held) = (standing.target_pay, sales + extra_sales)
  Shift { quarter, quota, target_pay, sales, sales_if_held, pay, pay_if_held }
}

pub fn cause_of(loophole: Loophole, plan: Plan) -> Cause {
  claim if loopholes.has_true_figures(loophole, plan) {
    result == first_cause(fall_of(loophole.delay), rise_of(loophole.delay), plan)
  }

  // Nobody is sent to change a part of the curve that isn't there.
  claim if result == :cap { plan.cap is not none }
  claim if result == :step {
    any tier in plan.tiers {
      tier.step > 0 or (plan.is_retroactive and tier.from > 0 and tier.rate > 0)
    }
  }

  claim if is_one_straight_line(plan) { result != :rate and result != :step }

  claim if result == :quota { rising_quarter_has_smaller_quota(loophole.delay) }
  claim if result == :target_pay { rising_quarter_has_higher_target_pay(loophole.delay, plan) }
  claim if result == :below_zero { leaves_a_quarter_below_zero(loophole.delay) }
  claim if result == :rounding and loopholes.has_true_figures(loophole, plan) { loophole.gain == 1 }

  // Holding a refund raises the first quarter and lowers the second.
  (left, joined) = shifts(loophole)
  (falling, rising) = if loophole.delay.deal.amount > 0 { (left, joined) } else { (joined, left) }
  prove stretch_of(falling) == fall_of(loophole.delay)
  prove stretch_of(rising) == rise_of(loophole.delay)

  if plan.pay(falling.sales, falling.quota) == plan.cap { return :cap }
  if falling.pay == 0 { return :floor }
  if climbs_step(rising, plan) { return :step }

  // Even a straight line is flat below 0%, so a quarter that falls that far averages a lower rate.
  // But there's no stretch of the line to blame for that.
  is_steeper = steepness(rising, plan) > steepness(falling, plan)
  if is_steeper and not plan.is_straight() { return :rate }
  if has_more_target_pay_per_dollar(rising, falling, plan) {
    return if rising.quota < falling.quota { :quota } else { :target_pay }
  }

  if is_steeper { return :below_zero }

  // Before rounding, no more is won than is lost, and rounding moves each by less than a cent.
  proof rounding_gains_at_most_a_cent(stretch_of(falling), stretch_of(rising), plan)
  :rounding
}

// For each dollar of quota, that is. Multiplying across leaves no fraction.
fn has_more_target_pay_per_dollar(rising: Shift, falling: Shift, plan: Plan) -> Bool {
  (rising.target_pay else plan.standard) * falling.quota
    > (falling.target_pay else plan.standard) * rising.quota
}

// The average pay for each 1% of quota that a quarter moves along, times 100 times the deal's size.
// Both quarters move by the same deal, so these compare as their averages do.
fn steepness(moved: Shift, plan: Plan) -> i128 {
  spec stretch = stretch_of(moved)
  claim result == worth(stretch, plan)
  claim if plan.is_straight() {
    result == plan.tiers[0].rate * 100 * (max(stretch.high, 0) - max(stretch.low, 0))
  }

  proof unrounded_pay_never_falls(plan, stretch.low, stretch.high, stretch.quota)
  before = plan.pay_times_quota(moved.sales, moved.quota)
  (plan.pay_times_quota(moved.sales_if_held, moved.quota) - before).abs()
}

// A top-up counts as a step. A jump that's wholly above the cap pays nothing, so it doesn't count.
fn climbs_step(rising: Shift, plan: Plan) -> Bool {
  claim if rising.sales <= rising.sales_if_held { result == reaches_step(stretch_of(rising), plan) }

  for i, tier in plan.tiers {
    is_crossed = rising.sales * 100 < tier.from * rising.quota <= rising.sales_if_held * 100
    if not is_crossed { continue }
    foot = plan.pay_before_cap_at(tier.from) - plan.jump_pay(i)
    if plan.pay_at(tier.from) > foot { return true }
  }

  false
}

// The sales that a quarter moves between, in either direction.
pub spec data Stretch { quota: Quota, target_pay: TargetPay?, low: Int, high: Int }

pub spec fn fall_of(delay: Delay) -> Stretch {
  falling = if delay.deal.amount > 0 { delay.from } else { delay.to }
  low = falling.sales - delay.deal.amount.abs()
  Stretch { quota: falling.quota, target_pay: falling.target_pay, low, high: falling.sales }
}

pub spec fn rise_of(delay: Delay) -> Stretch {
  rising = if delay.deal.amount > 0 { delay.to } else { delay.from }
  high = rising.sales + delay.deal.amount.abs()
  Stretch { quota: rising.quota, target_pay: rising.target_pay, low: rising.sales, high }
}

spec fn stretch_of(moved: Shift) -> Stretch {
  (before, after) = (moved.sales, moved.sales_if_held)
  (low, high) = (min(before, after), max(before, after))
  Stretch { quota: moved.quota, target_pay: moved.target_pay, low, high }
}

// The list in README.md, under "How a cause is chosen".
pub spec fn first_cause(fall: Stretch, rise: Stretch, plan: Plan) -> Cause {
  is_steeper = worth(rise, plan) > worth(fall, plan)
  is_richer = (rise.target_pay else plan.standard) * fall.quota
    > (fall.target_pay else plan.standard) * rise.quota
  if plan.cap is some(cap) and plan.owed_before_cap(fall.high, fall.quota) >= cap { return :cap }
  if plan.own_owed(fall.high, fall.quota, fall.target_pay) == 0 { return :floor }
  if reaches_step(rise, plan) { return :step }
  if is_steeper and not is_one_straight_line(plan) { return :rate }
  if is_richer and rise.quota < fall.quota { return :quota }
  if is_richer { return :target_pay }
  if is_steeper and is_one_straight_line(plan) and fall.low < 0 { return :below_zero }
  :rounding
}

// Where both quarters are on the standard, the cause depends on just the drawn curve and the
// quotas.
pub proof fn the_standard_changes_no_cause(fall: Stretch, rise: Stretch, plan: Plan) {
  require target_of(fall, plan) == plan.standard and target_of(rise, plan) == plan.standard
  claim first_cause(fall, rise, plan) == first_cause_as_drawn(fall, rise, plan)

  own_pay_rounds_down(plan, fall.high, fall.quota, fall.target_pay)
}

spec fn first_cause_as_drawn(fall: Stretch, rise: Stretch, plan: Plan) -> Cause {
  is_steeper = worth(rise, plan) > worth(fall, plan)
  if plan.cap is some(cap) and plan.owed_before_cap(fall.high, fall.quota) >= cap { return :cap }
  if plan.owed(fall.high, fall.quota) == 0 { return :floor }
  if reaches_step(rise, plan) { return :step }
  if is_steeper and not is_one_straight_line(plan) { return :rate }
  if rise.quota < fall.quota { return :quota }
  if is_steeper and is_one_straight_line(plan) and fall.low < 0 { return :below_zero }
  :rounding
}

spec fn reaches_step(rise: Stretch, plan: Plan) -> Bool {
  any i, tier in plan.tiers {
    plan.jump_owed(i) > 0
      and rise.low * 100 < tier.from * rise.quota <= rise.high * 100
      and if plan.cap is some(cap) { plan.owed_before_cap_at(tier.from) - plan.jump_owed(i) < cap }
  }
}

// A stretch covers (high - low) * 100 / quota points, and a delay's two stretches have the same
// high - low. So their average pay for a point compares as their pay times their quota does.
spec fn worth(stretch: Stretch, plan: Plan) -> Int {
  plan.owed_times_quota(stretch.high, stretch.quota)
    - plan.owed_times_quota(stretch.low, stretch.quota)
}

// The line starts at 0%, and may be split into several tiers.
pub spec fn is_one_straight_line(plan: Plan) -> Bool {
  plan.cap is none and any first in plan.tiers {
    first.from == 0 and every tier in plan.tiers { tier.step == 0 and tier.rate == first.rate }
  }
}

pub spec fn rising_quarter_has_smaller_quota(delay: Delay) -> Bool {
  if delay.deal.amount > 0 {
    delay.to.quota < delay.from.quota
  } else {
    delay.from.quota < delay.to.quota
  }
}

pub spec fn rising_quarter_has_higher_target_pay(delay: Delay, plan: Plan) -> Bool {
  (from, to) = (delay.from.target_pay else plan.standard, delay.to.target_pay else plan.standard)
  if delay.deal.amount > 0 { to > from } else { from > to }
}

pub spec fn leaves_a_quarter_below_zero(delay: Delay) -> Bool {
  delay.from.sales - delay.deal.amount < 0 or delay.to.sales + delay.deal.amount < 0
}
