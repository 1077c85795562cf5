// A commission plan, and what it pays one person for one quarter.
import json { Json }
import ./money { Cents, Quota, dollar }

pub const max_threshold = 500
pub const max_rate = 100_000 * dollar
pub const max_pay = 10_000_000 * dollar

// A share of quota, in percentage points.
pub type Threshold = Int where 0 <= it <= max_threshold
pub type Rate = Cents where 0 <= it <= max_rate
pub type Pay = Cents where 0 <= it <= max_pay

// Reaching `from` earns `step` at once. Each point of quota after that earns `rate`, until the next
// tier begins.
pub data Tier { from: Threshold, step: Pay = 0, rate: Rate = 0 }
pub Tier is Json

pub data Plan { tiers: List<Tier>, cap: Pay? = none }
  where every i in 1..tiers.size { tiers[i - 1].from < tiers[i].from }

pub Plan is Json

// The pay for a quarter's sales, rounded down to a whole cent.
pub fn Plan.pay(self, sales: Cents, quota: Quota) -> Cents {
  claim result >= 0
  claim if @cap is some(cap) { result <= cap }
  claim result == @owed(sales, quota)

  earned = @pay_before_cap(sales, quota)
  min(earned, @cap else earned)
}

pub fn Plan.pay_before_cap(self, sales: Cents, quota: Quota) -> Cents {
  claim result >= 0
  claim result == @earned(sales, quota)

  // Shares of quota are compared after multiplying them by the quota, so that none is rounded.
  reached = sales * 100
  var total = 0
  for i, tier in @tiers {
    invariant total >= 0
    invariant total == range_list(0, i).sum(done => @earned_in_tier(done, sales, quota))

    start = tier.from * quota
    if reached < start { continue }
    end = if @tiers.get(i + 1) is some(next) { min(reached, next.from * quota) } else { reached }
    total += tier.step + pro_rata(tier.rate, end - start, quota)
  }

  total
}

// Whole points are paid apart from the fraction, since `rate * stretch` may not fit in an Int.
fn pro_rata(rate: Rate, stretch: Int, quota: Quota) -> Cents {
  require stretch >= 0
  claim result == rate * stretch / quota and result >= 0

  rate * (stretch / quota) + rate * (stretch % quota) / quota
}

pub spec fn Plan.owed(self, sales: Int, quota: Quota) -> Int {
  match @cap {
    some(cap) => min(cap, @earned(sales, quota))
    none => @earned(sales, quota)
  }
}

pub spec fn Plan.earned(self, sales: Int, quota: Quota) -> Int {
  range_list(0, @tiers.size).sum(i => @earned_in_tier(i, sales, quota))
}

// A tier pays nothing before it's reached, and its full price once it's been passed. So only the
// tier that the quarter ends in has anything to round.
pub spec fn Plan.earned_in_tier(self, i: Int, sales: Int, quota: Quota) -> Int {
  tier = @tiers.get(i) else return 0
  if sales * 100 < tier.from * quota { return 0 }
  if @tiers.get(i + 1) is some(next) and sales * 100 >= next.from * quota {
    return tier.step + tier.rate * (next.from - tier.from)
  }

  tier.step + tier.rate * (sales * 100 - tier.from * quota) / quota
}

pub proof fn selling_more_never_pays_less(plan: Plan, less: Cents, more: Cents, quota: Quota) {
  require less <= more
  claim plan.pay(less, quota) <= plan.pay(more, quota)

  // No tier pays less, so neither does their sum, with or without a cap.
  tiers = range_list(0, plan.tiers.size)
  prove every i in tiers {
    plan.earned_in_tier(i, less, quota) <= plan.earned_in_tier(i, more, quota)
  }
}
