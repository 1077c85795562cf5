// A plan and a team that are small enough to work out by hand.
import ./money { Amount, Quota, TargetPay }
import ./plan { Pay, Plan, Tier }
import ./quarter { Quarter, QuarterNumber }
import ./team { Deal, Period, Rep }

// It pays $100 a point from 50%, then a step of $1,000 and $200 a point from 100%, up to $16,000.
pub const capped_plan = Plan {
  tiers: [Tier { from: 50, rate: 100_00 }, Tier { from: 100, step: 1_000_00, rate: 200_00 }],
  cap: 16_000_00,
}

// Each deal is named after its amount in dollars.
pub fn period(
  number: QuarterNumber,
  amounts: [Amount],
  quota: Quota = 100_000_00,
  target_pay: TargetPay? = none,
) -> Period {
  deals = amounts.map(amount => Deal { name: "{amount / 100}", amount })
  Period { quarter: Quarter { year: 2026, number }, quota, target_pay, deals }
}

pub fn rep(name: Str, periods: [Period]) -> Rep { Rep { name, periods } }

// Generated tiers are seldom in order, so this sorts them and drops those that repeat a threshold.
pub fn plan_of(tiers: [Tier], cap: Pay?, is_retroactive: Bool = false) -> Plan {
  by_threshold = Map.of(tiers, tier => (tier.from, tier))
  Plan { tiers: by_threshold.values().sorted_by(tier => tier.from), cap, is_retroactive }
}
