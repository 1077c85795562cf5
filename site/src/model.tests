// Made-up cases, and a slow, plain model of what the page should say about them. It's written from
// README.md, and calls none of the page's code, so that one slip can't change both.
import decimal
import random
import ./reading/sheets { Sheets }
import ./rules/plan { Plan, Tier }

// A deal that's held from the third of these lands in a quarter that's never on record.
pub const quarters: List<Text> = ["2026 Q3", "2026 Q4", "2027 Q1", "2027 Q2"]
pub const reps: List<Text> = ["Ann", "Bo", "Cy"]

// A quarter is a position in `quarters`.
pub data Target { rep: Text, quarter: Int, quota: Int }
pub data Sale { name: Text, rep: Text, quarter: Int, amount: Int }
pub data Team { targets: List<Target> = [], sales: List<Sale> = [] }
pub data Gain { sale: Sale, is_assumed: Bool, on_time: Int, held: Int }

pub fn Gain.cents(self) -> Int { @held - @on_time }

pub fn made_up_plan(seed: Int) -> Plan {
  var rng = random.new(seed), tiers = List<Tier>()
  var from = rng.below(3) * 30
  for _ in 0..=rng.below(4) {
    tiers.push(Tier { from, step: rng.below(2) * rng.below(3_000_00), rate: rng.below(400_00) })
    from += 1 + rng.below(60)
  }

  Plan { tiers, cap: if rng.below(2) == 0 { rng.below(30_000_00) } else { none } }
}

// It has at most 25 deals, so that its loopholes fit on one page of the table.
pub fn made_up_team(seed: Int) -> Team {
  var rng = random.new(seed), team = Team {}
  for rep in reps {
    absence = rng.below(6)
    for quarter in 0..3 {
      if quarter == absence { continue }
      team.targets.push(Target { rep, quarter, quota: 50_000_00 + rng.below(100_000_00) })
    }
  }

  for number in 0..=rng.below(25) {
    target = team.targets[rng.below(team.targets.size)]
    amount = rng.below(100_000_00) - 15_000_00
    team.sales.push(Sale { name: "D{number}", rep: target.rep, quarter: target.quarter, amount })
  }

  team
}

pub fn Team.sheets(self) -> Sheets {
  quotas = @targets.map(it => "\n{it.rep},{quarters[it.quarter]},{decimal.text(it.quota, 2)}")
  deals =
    @sales.map(it => "\n{it.name},{it.rep},{quarters[it.quarter]},{decimal.text(it.amount, 2)}")
  Sheets {
    quotas: "Rep,Quarter,Quota{quotas.join("")}",
    deals: "Deal,Rep,Quarter,Amount{deals.join("")}",
  }
}

// Climbs the curve by 1% of quota at a time.
pub fn pay(plan: Plan, sales: Int, quota: Int) -> Int {
  var total = 0, rate = 0, percent = 0
  while percent * quota <= sales * 100 {
    if plan.tiers.first_where(it => it.from == percent) is some(tier) {
      total += tier.step
      rate = tier.rate
    }

    total += rate * min(sales * 100 - percent * quota, quota) / quota
    percent += 1
  }

  if plan.cap is some(cap) and total > cap { cap } else { total }
}

pub fn Team.sold(self, rep: Str, quarter: Int) -> Int {
  @sales.filter(sale => sale.rep == rep and sale.quarter == quarter).sum(sale => sale.amount)
}

fn Team.quota(self, rep: Str, quarter: Int) -> Int? {
  @targets.first_where(target => target.rep == rep and target.quarter == quarter)?.quota
}

pub fn Team.cost(self, plan: Plan) -> Int {
  @targets.sum(target => pay(plan, @sold(target.rep, target.quarter), target.quota))
}

// Moves each deal in turn, and keeps the moves that pay more.
pub fn Team.gains(self, plan: Plan, outlook: Int) -> List<Gain> {
  var gains = List<Gain>()
  for at, sale in @sales {
    (rep, next) = (sale.rep, sale.quarter + 1)
    is_assumed = @quota(rep, next) is none
    var trial = copy self
    trial.targets.retain(target => target.rep == rep and sale.quarter <= target.quarter <= next)
    if is_assumed {
      quota = @quota(rep, sale.quarter) else panic("every deal has a quota")
      amount = (quota * outlook + 99) / 100
      trial.targets.push(Target { rep, quarter: next, quota })
      trial.sales.push(Sale { name: "Other sales", rep, quarter: next, amount })
    }

    on_time = trial.cost(plan)
    trial.sales[at].quarter = next
    held = trial.cost(plan)
    if held > on_time { gains.push(Gain { sale, is_assumed, on_time, held }) }
  }

  gains
}
