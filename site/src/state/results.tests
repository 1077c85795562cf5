// The proofs stop short of the page, which could still pass a rule the wrong plan, or draw the
// wrong figure. So these read it back, and compare it with a model.
import csv
import decimal
import json
import test_tabs { BrowserTab, css }
import ../format
import ../model { Gain, Team, quarters }
import ../pages { open_with, set_field, table_columns, table_rows }
import ../rules/plan { Plan }

const case_count = 40
const mixed_count = 20
const retroactive_count = 20

data Case { plan: Plan, team: Team, outlook: Int, least_gain: Int }

fn Case.new(seed: Int) -> Case {
  (plan, team, outlook) = (model.made_up_plan(seed), model.made_up_team(seed), seed % 4 * 35)

  // In half of the cases the limit is exactly one of the gains, which has to be listed.
  gain = team.gains(plan, outlook).first()?.cents() else 1
  Case { plan, team, outlook, least_gain: if seed < case_count / 2 { 1 } else { gain } }
}

// A case whose quarters have their own target pay, and whose plan has its own standard.
fn Case.mixed(seed: Int) -> Case {
  case = Case(seed)
  plan = Plan { ..case.plan, standard: 8_000_00 + seed * 777_77 }
  Case { ..case, plan, team: case.team.with_target_pay(seed) }
}

// A case whose rates go back to the first dollar. Every other one has target pay.
fn Case.retroactive(seed: Int) -> Case {
  case = if seed % 2 == 0 { Case(seed) } else { Case.mixed(seed) }
  Case { ..case, plan: Plan { ..case.plan, is_retroactive: true } }
}

fn Case.open(self) -> BrowserTab {
  tab = open_with(@plan, @team.sheets())
  set_field(tab, "Assume that a quarter with no record reaches", "{@outlook}")
  set_field(tab, "List gains of at least", decimal.text(@least_gain, 2))
  tab
}

fn Case.listed(self) -> List<Gain> {
  @team.gains(@plan, @outlook).filter(gain => gain.cents() >= @least_gain)
}

fn Case.hidden_count(self) -> Int { @team.gains(@plan, @outlook).size - @listed().size }

// The four figures at the top of the page.
fn Case.figures(self) -> [Int; 4] {
  gains = @listed()
  best =
    model.reps.filter_map(rep => gains.filter(it => it.sale.rep == rep).map(it => it.cents()).max())
  [@team.cost(@plan), gains.size, best.size, best.sum()]
}

fn write_figure(position: Int, figure: Int) -> Text {
  if position is 0 | 3 { format.exact(figure) } else { "{figure}" }
}

fn downloaded_rows(tab: BrowserTab) -> List<Text> {
  tab.click("Download all")
  sheet = tab.downloads().last()?.text() else ""
  csv.rows(sheet, ',')[1..].map(cells => cells.join(","))
}

fn cells_of(amounts: [Int]) -> Text { amounts.map(cents => decimal.text(cents, 2)).join(",") }

test "the cases have assumed quarters, refunds, hidden gains and empty lists" {
  cases = List.filled_by(case_count, seed => Case(seed))
  gains = cases.flat_map(case => case.listed())
  expect gains.count(gain => gain.is_assumed and gain.sale.quarter == 2) >= 10
  expect gains.count(gain => gain.is_assumed and gain.sale.quarter < 2) >= 5
  expect gains.count(gain => gain.sale.amount < 0) >= 10
  expect cases.count(case => case.hidden_count() > 0) >= 5
  expect cases.any(case => case.listed().is_empty())
}

test "all that the page reports matches the model" with test_tabs {
  set_time_limit(10m)
  seed = each(0..case_count)
  expect_page_matches(Case(seed), model.made_up_plan(seed + case_count))
}

test "it matches the model with target pay too" with test_tabs {
  set_time_limit(10m)
  seed = each(0..mixed_count)
  expect_page_matches(Case.mixed(seed), Case.mixed(seed + mixed_count).plan)
}

test "the cases whose rates go back have rates that rise, and rates that fall" {
  plans = List.filled_by(retroactive_count, seed => Case.retroactive(seed).plan)
  changes = plans.flat_map(plan => {
    List.filled_by(plan.tiers.size - 1, i => plan.tiers[i + 1].rate - plan.tiers[i].rate)
  })

  expect changes.count(change => change > 0) >= 8 and changes.count(change => change < 0) >= 8
}

test "it matches the model when rates go back to the first dollar" with test_tabs {
  set_time_limit(10m)
  case = Case.retroactive(each(0..retroactive_count))
  expect_page_matches(case, Plan { ..case.plan, is_retroactive: false })
}

// It ends by pinning the case's plan, and comparing the next plan with that.
fn expect_page_matches(case: Case, next_plan: Plan) {
  tab = case.open()
  expect_figures(tab, case)
  expect_loophole_table(tab, case)
  expect_evidence(tab, case)
  expect_payouts(tab, case)
  if case.team.has_target_pay() { expect_shares_of_target_pay(tab, case) }
  expect_comparison(tab, case, Case { ..case, plan: next_plan })
}

fn expect_figures(tab: BrowserTab, case: Case) {
  figures = case.figures()
  expect tab.texts(css(".figures dt + dd")) == List.filled_by(4, i => write_figure(i, figures[i]))
  expect tab.texts(css("#count dd"))[1] == "of {case.team.sales.size} tried a quarter later"
  hidden = case.hidden_count().with_noun("smaller one is", "smaller ones are")
  expect tab.is_visible("({hidden} hidden)") == (case.hidden_count() > 0)
}

fn expect_loophole_table(tab: BrowserTab, case: Case) {
  // The model has no causes.
  rows =
    table_columns(tab, ["Deal", "Rep", "Amount", "Delay", "Pay on time", "Pay if held", "Gain"])
  expect rows.sorted() == case.listed().map(table_row).sorted()
  largest_first = case.listed().map(gain => gain.cents()).sorted().reversed()
  expect tab.texts(css("td .gain")) == largest_first.map(format.change)
  expect downloaded_rows(tab).sorted() == case.listed().map(sheet_row).sorted()
}

fn table_row(gain: Gain) -> Text {
  (sale, mark) = (gain.sale, if gain.is_assumed { " assumed" } else { "" })
  [
    sale.name,
    sale.rep,
    format.short(sale.amount),
    "{quarters[sale.quarter]} → {quarters[sale.quarter + 1]}{mark}",
    format.exact(gain.on_time),
    format.exact(gain.held),
    format.change(gain.cents()),
  ].join(" | ")
}

fn sheet_row(gain: Gain) -> Text {
  (sale, mark) = (gain.sale, if gain.is_assumed { " (assumed)" } else { "" })
  amounts = cells_of([sale.amount, gain.on_time, gain.held, gain.cents()])
  "{sale.name},{sale.rep},{quarters[sale.quarter]},{quarters[sale.quarter + 1]}{mark},{amounts}"
}

fn expect_evidence(tab: BrowserTab, case: Case) {
  for gain in case.listed() {
    tab.click(gain.sale.name)
    expect tab.texts(css(".story strong")) == [format.exact(gain.cents()), gain.sale.name]
    expect tab.texts(css(".receipt .total dd")) == [gain.on_time, gain.held].map(format.exact)
  }
}

fn expect_payouts(tab: BrowserTab, case: Case) {
  tab.click("Everyone's pay")
  expect downloaded_rows(tab) == case.team.quotas.map(quota => {
    sales = case.team.sold(quota.rep, quota.quarter)
    var amounts: List<Int> = [quota.cents, sales, model.pay(case.plan, sales, quota)]
    if quota.target_pay is some(cents) { amounts.push(cents) }
    "{quota.rep},{quarters[quota.quarter]},{cells_of(amounts)}"
  })

  // The quarters that are drawn add up to the cost, and so do the reps' totals.
  cost = case.team.cost(case.plan)
  expect tab.texts(css("td .two-lines")).sum(leading_cents) == cost
  expect tab.texts(css("td strong")).sum(leading_cents) == cost
  expect tab.is_visible("Everyone's pay adds up to {format.exact(cost)}")
}

fn expect_shares_of_target_pay(tab: BrowserTab, case: Case) {
  whole = case.team.quotas.filter_map(quota => quota.target_pay).sum()
  share = format.share(case.team.cost(case.plan), whole)
  expect tab.is_visible("{share} of {format.short(whole)} in target pay")

  for rep in model.reps {
    own = Team { ..case.team, quotas: case.team.quotas.filter(quota => quota.rep == rep) }
    target_pay = own.quotas.filter_map(quota => quota.target_pay).sum()
    ending = "| {format.short(target_pay)} | {format.share(own.cost(case.plan), target_pay)}"
    expect table_rows(tab).any(row => row.starts_with(rep) and row.ends_with(ending))
  }
}

fn leading_cents(cell: Text) -> Int {
  digits = cell.cut(' ').0.bytes.filter(byte => byte.is_digit())
  digits.utf8_lossy().to_int() else panic("the cell doesn't begin with an amount")
}

// A pinned plan is searched with the same outlook and limit.
fn expect_comparison(tab: BrowserTab, pinned: Case, changed: Case) {
  tab.click("Pin to compare")
  tab.store(:local, "plan", json.encode(changed.plan))
  expect tab.texts(css(".comparison")) == List.filled_by(4, i => {
    change = changed.figures()[i] - pinned.figures()[i]
    if change == 0 { return Text("Same as pinned") }
    "{write_figure(i, change.abs())} {if change > 0 { "above" } else { "below" }} pinned"
  })
}
