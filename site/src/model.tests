// Made-up cases, and a slow, plain model of what the page should say about them. It's written from
// README.md, and calls none of the page's code, so that one slip can't change both.
import decimal
import random
import ./reading/sheets { Sheets }
import ./rules/plan { Plan, Tier }

// A deal that's held from the third of these lands in a quarter that's never on record.
pub const quarters: List<Text> = ["2026 Q3", "2026 Q4", "2027 Q1", "2027 Q2"]
pub const reps: List<Text> = ["Ann", "Bo", "Cy"]

// A quarter is a position in `quarters`.
pub data Quota { rep: Text, quarter: Int, cents: Int, target_pay: Int? = none }
pub data Sale { name: Text, rep: Text, quarter: Int, amount: Int }
pub data Team { quotas: List<Quota> = [], sales: List<Sale> = [] }
pub data Gain { sale: Sale, is_assumed: Bool, on_time: Int, held: Int }

pub fn Gain.cents(self) -> Int { @held - @on_time }

pub fn made_up_plan(seed: Int) -> Plan {
  var rng = random.new(seed), tiers = List<Tier>()
  var from = rng.below(3) * 30
  for _ in 0..=rng.below(4) {
    tiers.push(Tier { from, step: rng.below(2) * rng.below(3_000_00), rate: rng.below(400_00) })
    from += 1 + rng.below(60)
  }

  Plan { tiers, cap: if rng.below(2) == 0 { rng.below(30_000_00) } else { none } }
}

// It has at most 25 deals, so that its loopholes fit on one page of the table.
pub fn made_up_team(seed: Int) -> Team {
  var rng = random.new(seed), team = Team {}
  for rep in reps {
    absence = rng.below(6)
    for quarter in 0..3 {
      if quarter == absence { continue }
      team.quotas.push(Quota { rep, quarter, cents: 50_000_00 + rng.below(100_000_00) })
    }
  }

  for number in 0..=rng.below(25) {
    quota = team.quotas[rng.below(team.quotas.size)]
    amount = rng.below(100_000_00) - 15_000_00
    team.sales.push(Sale { name: "D{number}", rep: quota.rep, quarter: quota.quarter, amount })
  }

  team
}

// Each quarter gets a target pay of its own.
pub fn Team.with_target_pay(self, seed: Int) -> Team {
  var rng = random.new(seed), team = copy self
  for edit quota in team.quotas { quota.target_pay = 5_000_00 + rng.below(30_000_00) }
  team
}

pub fn Team.has_target_pay(self) -> Bool { @quotas[0].target_pay is not none }

pub fn Team.sheets(self) -> Sheets {
  heading = if @has_target_pay() { ",Target pay" } else { "" }
  rows = @quotas.map(it => {
    target_pay = it.target_pay.map(cents => ",{decimal.text(cents, 2)}") else ""
    "\n{it.rep},{quarters[it.quarter]},{decimal.text(it.cents, 2)}{target_pay}"
  })

  deals =
    @sales.map(it => "\n{it.name},{it.rep},{quarters[it.quarter]},{decimal.text(it.amount, 2)}")
  Sheets {
    quotas: "Rep,Quarter,Quota{heading}{rows.join("")}",
    deals: "Deal,Rep,Quarter,Amount{deals.join("")}",
  }
}

// Climbs the curve by 1% of quota at a time. The total is kept times the quota, so that it's exact.
pub fn pay(plan: Plan, sales: Int, quota: Quota) -> Int {
  var total = 0, steps = 0, rate = 0, percent = 0
  while percent * quota.cents <= sales * 100 {
    if plan.tiers.first_where(it => it.from == percent) is some(tier) {
      steps += tier.step * quota.cents
      rate = tier.rate
    }

    total += rate * min(sales * 100 - percent * quota.cents, quota.cents)
    percent += 1

    // Wherever they've got to, they're owed at least this rate on all of it.
    if plan.is_retroactive {
      total = max(total, rate * min(sales * 100, percent * quota.cents))
    }
  }

  total += steps
  if plan.cap is some(cap) and total > cap * quota.cents { total = cap * quota.cents }
  target_pay = quota.target_pay else return total / quota.cents
  Int(i128(total) * target_pay / plan.standard / quota.cents)
}

pub fn Team.sold(self, rep: Str, quarter: Int) -> Int {
  @sales.filter(sale => sale.rep == rep and sale.quarter == quarter).sum(sale => sale.amount)
}

fn Team.quota(self, rep: Str, quarter: Int) -> Quota? {
  @quotas.first_where(quota => quota.rep == rep and quota.quarter == quarter)
}

pub fn Team.cost(self, plan: Plan) -> Int {
  @quotas.sum(quota => pay(plan, @sold(quota.rep, quota.quarter), quota))
}

// Moves each deal in turn, and keeps the moves that pay more.
pub fn Team.gains(self, plan: Plan, outlook: Int) -> List<Gain> {
  var gains = List<Gain>()
  for at, sale in @sales {
    (rep, next) = (sale.rep, sale.quarter + 1)
    is_assumed = @quota(rep, next) is none
    var trial = copy self
    trial.quotas.retain(quota => quota.rep == rep and sale.quarter <= quota.quarter <= next)
    if is_assumed {
      before = @quota(rep, sale.quarter) else panic("every deal has a quota")
      amount = (before.cents * outlook + 99) / 100
      trial.quotas.push(Quota { ..before, quarter: next })
      trial.sales.push(Sale { name: "Other sales", rep, quarter: next, amount })
    }

    on_time = trial.cost(plan)
    trial.sales[at].quarter = next
    held = trial.cost(plan)
    if held > on_time { gains.push(Gain { sale, is_assumed, on_time, held }) }
  }

  gains
}
