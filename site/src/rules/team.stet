// Last year's record: who had what quota, and which deals they closed.
import ./money { Amount, Cents, Quota, TargetPay }
import ./quarter { Quarter }

pub data Deal { name: Text, amount: Amount }

// One quarter of one rep's year. It has no target pay if the sheets give none.
pub data Period {
  quarter: Quarter,
  quota: Quota,
  target_pay: TargetPay? = none,
  deals: List<Deal> = [],
}

pub data Rep { name: Text, periods: List<Period> = [] }

pub fn Period.sales(self) -> Cents { @deals.sum(deal => deal.amount) }

pub fn count_deals(reps: [Rep]) -> Int {
  reps.sum(rep => rep.periods.sum(period => period.deals.size))
}

pub fn total_sales(reps: [Rep]) -> Cents {
  reps.sum(rep => rep.periods.sum(period => period.sales()))
}

// Sheets give a target pay for every quarter, or for none.
pub fn has_target_pay(reps: [Rep]) -> Bool {
  reps.any(rep => rep.periods.any(period => period.target_pay is not none))
}

// No rep appears twice, and nor does any of a rep's quarters.
pub spec fn has_distinct_periods(reps: [Rep]) -> Bool {
  reps.all_distinct(rep => rep.name)
    and every rep in reps { rep.periods.all_distinct(period => period.quarter) }
}

// A name is enough to tell which deal is meant.
pub spec fn has_distinct_deals(reps: [Rep]) -> Bool {
  every name: Text { count_named(reps, name) <= 1 }
}

// How many of the team's deals have this name.
pub spec fn count_named(reps: [Rep], name: Text) -> Int { reps.sum(rep => rep.count_named(name)) }

pub spec fn Rep.count_named(self, name: Text) -> Int {
  @periods.sum(period => period.deals.count(deal => deal.name == name))
}
