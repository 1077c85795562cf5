// What a plan would have paid everyone.
import ./money { Cents, Quota }
import ./plan { Plan }
import ./quarter { Quarter }
import ./team { Period, Rep }

pub data Payout { quarter: Quarter, quota: Quota, sales: Cents, pay: Cents }

pub type Statement {
  pub readonly rep: Text,
  pub readonly payouts: List<Payout>,
  pub readonly total: Cents,
}
  claim @total == @payouts.sum(payout => payout.pay)

pub type Payroll { pub readonly statements: List<Statement>, pub readonly cost: Cents }
  claim @cost == @statements.sum(statement => statement.total)

pub fn run(plan: Plan, reps: [Rep]) -> Payroll {
  claim result.statements.size == reps.size
  claim every i, rep in reps { is_statement_of(result.statements[i], plan, rep) }
  claim result.cost == cost_of(plan, reps)

  statements = reps.map(rep => statement_of(plan, rep))
  Payroll { cost: statements.sum(statement => statement.total), statements }
}

fn statement_of(plan: Plan, rep: Rep) -> Statement {
  claim is_statement_of(result, plan, rep)
  claim result.total == owed_to(plan, rep)

  payouts = rep.periods.map(period => payout_for(plan, period))
  Statement { rep: rep.name, total: payouts.sum(payout => payout.pay), payouts }
}

fn payout_for(plan: Plan, period: Period) -> Payout {
  (quarter, quota, sales) = (period.quarter, period.quota, period.sales())
  Payout { quarter, quota, sales, pay: plan.pay(sales, quota) }
}

// Each of the rep's quarters is paid once, on all of its deals, at what the plan owes.
pub spec fn is_statement_of(statement: Statement, plan: Plan, rep: Rep) -> Bool {
  statement.rep == rep.name
    and statement.payouts.size == rep.periods.size
    and every i, period in rep.periods { is_payout_for(statement.payouts[i], plan, period) }
}

pub spec fn is_payout_for(payout: Payout, plan: Plan, period: Period) -> Bool {
  payout.quarter == period.quarter
    and payout.quota == period.quota
    and payout.sales == period.deals.sum(deal => deal.amount)
    and payout.pay == plan.owed(payout.sales, period.quota)
}

pub spec fn cost_of(plan: Plan, reps: [Rep]) -> Int { reps.sum(rep => owed_to(plan, rep)) }

pub spec fn owed_to(plan: Plan, rep: Rep) -> Int {
  rep.periods.sum(period => plan.owed(period.deals.sum(deal => deal.amount), period.quota))
}

pub fn Statement.sales(self) -> Cents { @payouts.sum(payout => payout.sales) }

pub fn Statement.quota(self) -> Cents { @payouts.sum(payout => payout.quota) }

// Every quarter in which somebody is paid, from the earliest.
pub fn Payroll.quarters(self) -> List<Quarter> {
  Set.of(@payouts().map(payout => payout.quarter)).keys().sorted()
}

// The highest share of quota that anyone reached in a quarter, rounded up.
pub fn Payroll.best_percent(self) -> Int {
  @payouts().map(payout => (payout.sales * 100).ceil_div(payout.quota)).max() else 0
}

pub fn Payroll.payouts(self) -> List<Payout> {
  @statements.flat_map(statement => statement.payouts)
}
