// What a plan would have paid everyone.
import ./money { Cents, Quota, TargetPay }
import ./plan { Plan }
import ./quarter { Quarter }
import ./team { Period, Rep }

pub data Payout { quarter: Quarter, quota: Quota, target_pay: TargetPay?, sales: Cents, pay: Cents }

pub type Statement {
  pub readonly rep: Text,
  pub readonly payouts: List<Payout>,
  pub readonly total: Cents,
}
  claim @total == @payouts.sum(payout => payout.pay)

pub type Payroll { pub readonly statements: List<Statement>, pub readonly cost: Cents }
  claim @cost == @statements.sum(statement => statement.total)

pub fn run(plan: Plan, reps: [Rep]) -> Payroll {
  claim result.statements.size == reps.size
  claim every i, rep in reps { is_statement_of(result.statements[i], plan, rep) }
  claim result.cost == cost_of(plan, reps)

  statements = reps.map(rep => statement_of(plan, rep))
  Payroll { cost: statements.sum(statement => statement.total), statements }
}

fn statement_of(plan: Plan, rep: Rep) -> Statement {
  claim is_statement_of(result, plan, rep)
  claim result.total == owed_to(plan, rep)

  payouts = rep.periods.map(period => payout_for(plan, period))
  Statement { rep: rep.name, total: payouts.sum(payout => payout.pay), payouts }
}

fn payout_for(plan: Plan, period: Period) -> Payout {
  (quota, target_pay, sales) = (period.quota, period.target_pay, period.sales())
  pay = plan.own_pay(sales, quota, target_pay)
  Payout { quarter: period.quarter, quota, target_pay, sales, pay }
}

// Each of the rep's quarters is paid once, on all of its deals, at what the plan owes.
pub spec fn is_statement_of(statement: Statement, plan: Plan, rep: Rep) -> Bool {
  statement.rep == rep.name
    and statement.payouts.size == rep.periods.size
    and every i, period in rep.periods { is_payout_for(statement.payouts[i], plan, period) }
}

pub spec fn is_payout_for(payout: Payout, plan: Plan, period: Period) -> Bool {
  payout.quarter == period.quarter
    and payout.quota == period.quota
    and payout.target_pay == period.target_pay
    and payout.sales == period.deals.sum(deal => deal.amount)
    and payout.pay == plan.own_owed(payout.sales, period.quota, period.target_pay)
}

pub spec fn cost_of(plan: Plan, reps: [Rep]) -> Int { reps.sum(rep => owed_to(plan, rep)) }

pub spec fn owed_to(plan: Plan, rep: Rep) -> Int {
  rep.periods.sum(period => owed_in(plan, period))
}

pub spec fn owed_in(plan: Plan, period: Period) -> Int {
  plan.own_owed(period.deals.sum(deal => deal.amount), period.quota, period.target_pay)
}

// Whatever else differs between two teams, such as another quarter's target pay, a quarter that's
// the same in both is paid the same.
pub proof fn a_quarter_is_paid_on_its_own(
  plan: Plan,
  before: [Rep],
  after: [Rep],
  i: Size,
  j: Size,
) {
  require i < before.size and j < before[i].periods.size
  require i < after.size and after[i].periods.get(j) == before[i].periods[j]
  claim run(plan, after).statements[i].payouts[j] == run(plan, before).statements[i].payouts[j]
}

pub fn Statement.sales(self) -> Cents { @payouts.sum(payout => payout.sales) }

pub fn Statement.quota(self) -> Cents { @payouts.sum(payout => payout.quota) }

// It's zero if the sheets give none.
pub fn Statement.target_pay(self) -> Cents {
  @payouts.filter_map(payout => payout.target_pay).sum()
}

// Every quarter in which somebody is paid, from the earliest.
pub fn Payroll.quarters(self) -> List<Quarter> {
  Set.of(@payouts().map(payout => payout.quarter)).keys().sorted()
}

// The highest share of quota that anyone reached in a quarter, rounded up.
pub fn Payroll.best_percent(self) -> Int {
  @payouts().map(payout => (payout.sales * 100).ceil_div(payout.quota)).max() else 0
}

pub fn Payroll.payouts(self) -> List<Payout> {
  @statements.flat_map(statement => statement.payouts)
}
