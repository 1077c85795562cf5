// A commission plan, and what it pays one person for one quarter.
//
// A spec function that checks a running one has its name, with "owed" for "pay", as
// `owed_before_cap` checks `pay_before_cap`. They share no code, so one slip can't change both.
import json { Json }
import ./money { Cents, Quota, TargetPay, dollar, max_target_pay }

part lemmas/plan

pub const max_threshold = 500
pub const max_rate = 100_000 * dollar
pub const max_pay = 10_000_000 * dollar
pub const min_standard = 1_000 * dollar

// A share of quota, in percentage points.
pub type Threshold = Int where 0 <= it <= max_threshold
pub type Rate = Cents where 0 <= it <= max_rate
pub type Pay = Cents where 0 <= it <= max_pay

// The target pay that a curve is drawn for.
pub type Standard = Cents where min_standard <= it <= max_target_pay

// Reaching `from` earns `step` at once. Each point of quota after that earns `rate`, until the next
// tier begins.
pub data Tier { from: Threshold, step: Pay = 0, rate: Rate = 0 }
pub Tier is Json

// If it's retroactive, its rates go back to the first dollar: reaching a tier also tops up what the
// rates have paid so far to that tier's rate on all of the sales.
pub data Plan {
  tiers: List<Tier>,
  cap: Pay? = none,
  standard: Standard = 15_000_00,
  is_retroactive: Bool = false,
} where every i in 1..tiers.size { tiers[i - 1].from < tiers[i].from }

pub Plan is Json

// What a rep is paid for a quarter's sales. One with no target pay is on the standard.
pub fn Plan.own_pay(self, sales: Cents, quota: Quota, target_pay: TargetPay?) -> Cents {
  claim result >= 0
  claim if @cap is some(cap) { result * @standard <= cap * (target_pay else @standard) }
  claim result == @own_owed(sales, quota, target_pay)

  // On the standard, it's just what the curve shows.
  claim if (target_pay else @standard) == @standard { result == @owed(sales, quota) }

  proof own_pay_rounds_down(self, sales, quota, target_pay)
  target = target_pay else return @pay(sales, quota)
  Int(@pay_times_quota(sales, quota) * target / (quota * @standard))
}

// The pay for a quarter's sales on the curve as it's drawn, rounded down to a whole cent.
pub fn Plan.pay(self, sales: Cents, quota: Quota) -> Cents {
  claim result >= 0
  claim if @cap is some(cap) { result <= cap }
  claim result == @owed(sales, quota)

  earned = @pay_before_cap(sales, quota)
  min(earned, @cap else earned)
}

pub fn Plan.pay_before_cap(self, sales: Cents, quota: Quota) -> Cents {
  claim result >= 0
  claim result == @owed_before_cap(sales, quota)

  i = @last_tier_reached(sales, quota) else return 0
  proof the_last_tier_adds_its_stretch(self, i, sales, quota)
  @pay_on_reaching(i) + pro_rata(@tiers[i].rate, @tiers[i].stretch_to(sales, quota), quota)
}

// The pay at a whole percentage of quota. It's the same whatever the quota, so these take a quota
// of 100 cents, against which each cent of sales is 1%.
pub fn Plan.pay_at(self, percent: Int) -> Cents { @pay(percent, 100) }
pub fn Plan.pay_before_cap_at(self, percent: Int) -> Cents { @pay_before_cap(percent, 100) }

// The pay with the cap, but before it's rounded. Multiplying it by the quota leaves no fraction.
pub fn Plan.pay_times_quota(self, sales: Cents, quota: Quota) -> i128 {
  claim result == @owed_times_quota(sales, quota)
  claim 0 <= result - @owed(sales, quota) * quota < quota
  claim if @is_straight() { result == @tiers[0].rate * max(sales * 100, 0) }

  i = @last_tier_reached(sales, quota) else return 0
  proof the_last_tier_adds_its_stretch(self, i, sales, quota)
  stretch = @tiers[i].stretch_to(sales, quota)
  total = i128(@pay_on_reaching(i)) * quota + i128(@tiers[i].rate) * stretch
  if @cap is some(cap) { min(total, i128(cap) * quota) } else { total }
}

fn Plan.last_tier_reached(self, sales: Cents, quota: Quota) -> Size? {
  claim if result is some(i) {
    @reaches(i, sales, quota) and not @reaches(i + 1, sales, quota)
  } else {
    every tier in @tiers { sales * 100 < tier.from * quota }
  }

  reached = sales * 100
  for i in reverse 0..@tiers.size {
    if @tiers[i].from * quota <= reached { return i }
  }

  none
}

// How many points past its threshold the sales go, times the quota, so that nothing is rounded.
fn Tier.stretch_to(self, sales: Cents, quota: Quota) -> Int { sales * 100 - @from * quota }

// The pay at the top of a tier's jump, before the cap. It's whole cents, whatever the quota.
fn Plan.pay_on_reaching(self, i: Size) -> Cents {
  require i < @tiers.size
  claim result == @owed_on_reaching(i)

  var steps = 0
  for reached in 0..=i { steps += @tiers[reached].step }
  by_rates = @pay_by_rates(i)
  steps + by_rates + @top_up(@tiers[i], by_rates)
}

// How far the curve rises at a tier's threshold, before the cap: its step, and any top-up.
pub fn Plan.jump_pay(self, i: Size) -> Cents {
  require i < @tiers.size
  claim result == @jump_owed(i)
  claim result >= @tiers[i].step and (@is_retroactive or result == @tiers[i].step)

  @tiers[i].step + @top_up(@tiers[i], @pay_by_rates(i))
}

// What the rates and their top-ups have paid on the way to a tier, before its own top-up.
pub fn Plan.pay_by_rates(self, i: Size) -> Cents {
  require i < @tiers.size
  claim result == @owed_by_rates(i)

  var paid = 0
  for done in 0..i {
    tier = @tiers[done]
    paid += @top_up(tier, paid) + tier.rate * (@tiers[done + 1].from - tier.from)
  }

  paid
}

// If rates go back, reaching a tier makes up what the rates have paid to its rate on all of the
// sales. It never takes pay away.
pub fn Plan.top_up(self, tier: Tier, paid_by_rates: Cents) -> Cents {
  if @is_retroactive { max(0, tier.rate * tier.from - paid_by_rates) } else { 0 }
}

// Whole points are paid apart from the fraction, since `rate * stretch` may not fit in an Int.
fn pro_rata(rate: Rate, stretch: Int, quota: Quota) -> Cents {
  require stretch >= 0
  claim result == rate * stretch / quota and result >= 0

  rate * (stretch / quota) + rate * (stretch % quota) / quota
}

// Whether it pays one rate all the way from 0%, with no step or cap.
pub fn Plan.is_straight(self) -> Bool {
  first = @tiers.first() else return false
  @cap is none
    and first.from == 0
    and @tiers.all(tier => tier.step == 0 and tier.rate == first.rate)
}

// The curve's pay before rounding, times the target pay, over the standard, and rounded down once.
pub spec fn Plan.own_owed(self, sales: Int, quota: Quota, target_pay: TargetPay?) -> Int {
  @owed_times_quota(sales, quota) * (target_pay else @standard) / (quota * @standard)
}

pub spec fn Plan.owed(self, sales: Int, quota: Quota) -> Int {
  match @cap {
    some(cap) => min(cap, @owed_before_cap(sales, quota))
    none => @owed_before_cap(sales, quota)
  }
}

pub spec fn Plan.owed_before_cap(self, sales: Int, quota: Quota) -> Int {
  range_list(0, @tiers.size).sum(i => @tier_owed(i, sales, quota))
}

// Against a quota of 100 cents, each cent of sales is 1%.
pub spec fn Plan.owed_before_cap_at(self, percent: Int) -> Int { @owed_before_cap(percent, 100) }

// A tier pays nothing before it's reached, and its full price once it's been passed. So only the
// tier that the quarter ends in has anything to round.
pub spec fn Plan.tier_owed(self, i: Int, sales: Int, quota: Quota) -> Int {
  tier = @tiers.get(i) else return 0
  if sales * 100 < tier.from * quota { return 0 }
  if @tiers.get(i + 1) is some(next) and sales * 100 >= next.from * quota {
    return @jump_owed(i) + tier.rate * (next.from - tier.from)
  }

  @jump_owed(i) + tier.rate * (sales * 100 - tier.from * quota) / quota
}

// What reaching a tier earns: its step, and any top-up. That's never negative, even where the rate
// falls, or selling more would pay less.
pub spec fn Plan.jump_owed(self, i: Int) -> Int {
  tier = @tiers.get(i) else return 0
  if not @is_retroactive { return tier.step }
  tier.step + max(0, tier.rate * tier.from - @owed_by_rates(i))
}

// What the rates and their top-ups have earned on the way to a tier, before its own top-up.
pub spec fn Plan.owed_by_rates(self, i: Int) -> Int {
  claim result >= 0
  claim if @is_straight() and 0 <= i < @tiers.size { result == @tiers[i].rate * @tiers[i].from }

  if i <= 0 or i >= @tiers.size { return 0 }
  (last, before) = (@tiers[i - 1], @owed_by_rates(i - 1))
  topped_up = if @is_retroactive { max(before, last.rate * last.from) } else { before }
  topped_up + last.rate * (@tiers[i].from - last.from)
}

pub spec fn Plan.reaches(self, i: Int, sales: Int, quota: Quota) -> Bool {
  0 <= i < @tiers.size and sales * 100 >= @tiers[i].from * quota
}

pub spec fn Plan.owed_on_reaching(self, i: Size) -> Int {
  @owed_in_steps(i) + @owed_by_rates(i) + @jump_owed(i)
}

// The steps of the first `count` tiers.
pub spec fn Plan.owed_in_steps(self, count: Size) -> Int {
  range_list(0, count).sum(i => @tiers.get(i)?.step else 0)
}

// What's owed before it's rounded, times the quota.
pub spec fn Plan.owed_times_quota(self, sales: Int, quota: Quota) -> Int {
  total = range_list(0, @tiers.size).sum(i => @tier_owed_times_quota(i, sales, quota))
  if @cap is some(cap) { min(cap * quota, total) } else { total }
}

pub spec fn Plan.tier_owed_times_quota(self, i: Int, sales: Int, quota: Quota) -> Int {
  tier = @tiers.get(i) else return 0
  if sales * 100 < tier.from * quota { return 0 }
  if @tiers.get(i + 1) is some(next) and sales * 100 >= next.from * quota {
    return (@jump_owed(i) + tier.rate * (next.from - tier.from)) * quota
  }

  @jump_owed(i) * quota + tier.rate * (sales * 100 - tier.from * quota)
}

// With no target pay, this is about the curve as it's drawn too.
pub proof fn selling_more_never_pays_less(
  plan: Plan,
  less: Cents,
  more: Cents,
  quota: Quota,
  target_pay: TargetPay?,
) {
  require less <= more
  claim plan.own_pay(less, quota, target_pay) <= plan.own_pay(more, quota, target_pay)
  claim plan.own_owed(less, quota, target_pay) <= plan.own_owed(more, quota, target_pay)

  unrounded_pay_never_falls(plan, less, more, quota)
}

pub proof fn a_higher_target_pay_never_pays_less(
  plan: Plan,
  sales: Cents,
  quota: Quota,
  lower: TargetPay,
  higher: TargetPay,
) {
  require lower <= higher
  claim plan.own_pay(sales, quota, lower) <= plan.own_pay(sales, quota, higher)
}

// Before the cap, a rep has their steps and at least their tier's rate on all of their sales. They
// have no more than that unless an earlier rate was higher.
pub proof fn a_tier_pays_back_to_the_first_dollar(plan: Plan, i: Size, sales: Cents, quota: Quota) {
  require plan.is_retroactive
  require plan.reaches(i, sales, quota) and not plan.reaches(i + 1, sales, quota)

  spec rate = plan.tiers[i].rate
  spec promised = plan.owed_in_steps(i + 1) + rate * sales * 100 / quota
  claim plan.owed_before_cap(sales, quota) >= promised
  claim if (every earlier in 0..i { plan.tiers[earlier].rate <= rate }) {
    plan.owed_before_cap(sales, quota) == promised
  }

  passed_tiers_pay_in_full(plan, i, sales, quota)
  tiers_out_of_reach_pay_nothing(plan, i + 1, plan.tiers.size, sales, quota)
  rates_pay_no_more_than_the_highest(plan, i, rate)
}

pub proof fn nothing_is_paid_below_the_first_tier(
  plan: Plan,
  sales: Cents,
  quota: Quota,
  target_pay: TargetPay?,
) {
  require not plan.reaches(0, sales, quota)
  claim plan.owed(sales, quota) == 0 and plan.own_owed(sales, quota, target_pay) == 0

  tiers_out_of_reach_pay_nothing(plan, 0, plan.tiers.size, sales, quota)
}

pub proof fn going_back_never_pays_less(
  plan: Plan,
  sales: Cents,
  quota: Quota,
  target_pay: TargetPay?,
) {
  spec retroactive = Plan { ..plan, is_retroactive: true }
  claim plan.own_owed(sales, quota, target_pay) <= retroactive.own_owed(sales, quota, target_pay)

  prove every i in range_list(0, plan.tiers.size) {
    plan.tier_owed_times_quota(i, sales, quota)
      <= retroactive.tier_owed_times_quota(i, sales, quota)
  }
}

pub proof fn unrounded_pay_is_never_negative(plan: Plan, sales: Int, quota: Quota) {
  claim plan.owed_times_quota(sales, quota) >= 0
}

pub proof fn unrounded_pay_never_falls(plan: Plan, less: Cents, more: Cents, quota: Quota) {
  claim if less <= more {
    plan.owed_times_quota(less, quota) <= plan.owed_times_quota(more, quota)
  }

  prove every i in range_list(0, plan.tiers.size) {
    less > more
      or plan.tier_owed_times_quota(i, less, quota) <= plan.tier_owed_times_quota(i, more, quota)
  }
}
