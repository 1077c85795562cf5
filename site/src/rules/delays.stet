// The ways to hold one deal until the next quarter. They don't depend on the plan, so they're
// listed once and priced again whenever the curve moves.
import ./money { Cents, Quota, TargetPay }
import ./plan { Threshold }
import ./quarter { Quarter }
import ./team { Deal, Period, Rep }

// Where a quarter stands before any deal is moved.
pub data Standing {
  quarter: Quarter,
  quota: Quota,
  target_pay: TargetPay?,
  sales: Cents,
  is_assumed: Bool = false,
}

pub data Delay { rep: Text, deal: Deal, from: Standing, to: Standing }

// `outlook` is the share of quota that a rep is assumed to reach in a quarter that isn't on record.
pub fn all(reps: [Rep], outlook: Threshold) -> List<Delay> {
  // Every deal is tried, and nothing else is.
  claim every rep in reps {
    every period in rep.periods {
      every deal in period.deals { result.has(delay_of(rep, period, deal, outlook)) }
    }
  }

  claim every delay in result {
    any rep in reps {
      any period in rep.periods {
        any deal in period.deals { delay == delay_of(rep, period, deal, outlook) }
      }
    }
  }

  // None is tried twice.
  claim every name: Text {
    result.count(delay => delay.deal.name == name) == team.count_named(reps, name)
  }

  reps.flat_map(rep => all_for(rep, outlook))
}

fn all_for(rep: Rep, outlook: Threshold) -> List<Delay> {
  claim every name: Text {
    result.count(delay => delay.deal.name == name) == rep.count_named(name)
  }

  rep.periods.flat_map(period => period.deals.map(deal => delay_of(rep, period, deal, outlook)))
}

pub fn delay_of(rep: Rep, period: Period, deal: Deal, outlook: Threshold) -> Delay {
  claim result.rep == rep.name and result.deal == deal
  claim describes(result.from, period) and result.to.quarter == period.quarter.next()
  claim result.to.is_assumed or any next in rep.periods { describes(result.to, next) }
  claim result.to.is_assumed == every other in rep.periods { other.quarter != result.to.quarter }
  claim if result.to.is_assumed { is_assumed_after(result.to, period, outlook) }
  claim not result.from.is_assumed

  Delay { rep: rep.name, deal, from: standing_of(period), to: standing_after(rep, period, outlook) }
}

fn standing_of(period: Period) -> Standing {
  (quarter, quota, target_pay) = (period.quarter, period.quota, period.target_pay)
  Standing { quarter, quota, target_pay, sales: period.sales() }
}

fn standing_after(rep: Rep, period: Period, outlook: Threshold) -> Standing {
  quarter = period.quarter.next()
  if rep.periods.first_where(other => other.quarter == quarter) is some(next) {
    return standing_of(next)
  }

  // Rounding up makes an outlook of 80% reach a threshold at 80%.
  sales = (period.quota * outlook).ceil_div(100)
  Standing { quarter, quota: period.quota, target_pay: period.target_pay, sales, is_assumed: true }
}

pub spec fn describes(standing: Standing, period: Period) -> Bool {
  standing.quarter == period.quarter
    and standing.quota == period.quota
    and standing.target_pay == period.target_pay
    and standing.sales == period.deals.sum(deal => deal.amount)
}

// It has the quota and the target pay of the quarter before it, and the fewest cents of sales that
// reach the outlook.
pub spec fn is_assumed_after(standing: Standing, period: Period, outlook: Threshold) -> Bool {
  standing.quota == period.quota
    and standing.target_pay == period.target_pay
    and (standing.sales - 1) * 100 < outlook * period.quota <= standing.sales * 100
}
