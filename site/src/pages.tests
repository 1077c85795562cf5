// What the page tests share: a small team, whose figures are worked out by hand here.
//
// The plan pays $100 a point from 50%, then $1,000 and $200 a point from 100%, up to $16,000.
//
//   Ann Q1: 170% pays the cap of $16,000. Ann Q2: 90% pays $4,000.
//   Bo Q1: 30% pays nothing. Bo Q2: 60% of a doubled quota pays $1,000.
//   Cy Q2: 55.5% pays $550. Cy had no quota in Q1.
//
// Holding Birch leaves Ann's Q1 at the cap and lifts her Q2 to 110%, which gains $4,000. Holding
// Dune lifts Bo's Q2 to 70%, which gains $1,000, and holding Elm lifts it to 65%, which gains $500.
import json
import test_tabs { BrowserTab, css, open_tab }
import ./reading/sheets { Sheets }
import ./rules/examples { capped_plan }
import ./rules/plan { Plan }
import ./rules/presets { Preset }
import ./state/records

pub const quotas = "Rep,Q1 2026,Q2 2026\nAnn,100000,100000\nBo,100000,200000\nCy,,100000"

pub const deals = """
  Deal,Rep,Close date,Amount
  Acme,Ann,2026-02-01,150000
  Birch,Ann,2026-03-30,20000
  Cedar,Ann,2026-05-01,90000
  Elm,Bo,2026-03-01,10000
  Dune,Bo,2026-01-15,20000
  Fir,Bo,2026-06-30,120000
  Gorse,Cy,2026-04-01,55500
  """

pub fn open_small_team() -> BrowserTab { open_with(capped_plan, Sheets { quotas, deals }) }

// With its rates going back, the plan jumps to $5,000 at 50%, and from $10,000 to the cap at 100%.
// Ann is paid $16,000 and $9,000, Bo $6,000, and Cy $5,550.
pub fn open_small_retroactive_team() -> BrowserTab {
  open_with(Plan { ..capped_plan, is_retroactive: true }, Sheets { quotas, deals })
}

pub const standard_field = "Drawn for a target pay of"
pub const retroactive_switch = "Rates go back to the first dollar"

pub const ann_quotas = "Rep,Q1 2026,Q2 2026\nAnn,100000,100000"
pub const ann_deals = "Deal,Rep,Quarter,Amount\nA,Ann,Q1,100000\nB,Ann,Q2,100000"

// The headings of quotas whose rows give a target pay, and then a quota for each of two quarters.
pub const target_pay_headings = "Rep,Target pay,Q1 2026,Q2 2026"

// Ann's quotas for a plain Q1 and Q2, in dollars.
pub fn yearless_quotas(first: Int, second: Int) -> Text { "Rep,Q1,Q2\nAnn,{first},{second}" }

// Each row of the deals is written as "A,Ann,Q1,5000".
pub fn open_team(plan: Plan, quota_text: Str, rows: [Str]) -> BrowserTab {
  deal_text = "Deal,Rep,Quarter,Amount\n{rows.join("\n")}"
  open_with(plan, Sheets { quotas: quota_text, deals: deal_text })
}

// The opening plan is drawn to pay $15,000 for Q1, and its cap of $34,000 for Q2. Ann is paid twice
// that, and Bo half.
pub fn open_mixed_team() -> BrowserTab {
  quota_text = "{target_pay_headings}\nAnn,30000,100000,100000\nBo,7500,100000,100000"
  open_team(Preset.accelerator.plan(), quota_text, [
    "A,Ann,Q1,100000", "B,Bo,Q1,100000", "C,Ann,Q2,200000", "D,Bo,Q2,200000",
  ])
}

// Every rep's is $20,000.
pub fn sample_with_target_pay() -> Sheets {
  lines = records.sample.quotas.lines()
  rows = lines[1..].map(line => "\n{line},20000")
  Sheets { ..records.sample, quotas: "{lines[0]},Target pay{rows.join("")}" }
}

pub fn open_with(plan: Plan, sheets: Sheets) -> BrowserTab {
  tab = open_tab("/")
  tab.store(:local, "sheets", json.encode(sheets))
  tab.store(:local, "plan", json.encode(plan))
  tab
}

pub fn set_field(tab: BrowserTab, field: Str, text: Str) {
  tab.type(field, text)
  tab.press("enter")
}

pub fn cost(tab: BrowserTab) -> Text { tab.texts(css("#cost dd"))[0] }

// Each row of the table that's showing, with bars between its cells.
pub fn table_rows(tab: BrowserTab) -> List<Text> { table_cells(tab).map(row => row.join(" | ")) }

// The same, with just the columns that have these headings.
pub fn table_columns(tab: BrowserTab, headings: [Str]) -> List<Text> {
  shown = tab.texts(css("thead th"))
  places = headings.map(heading => shown.find(heading) else panic("no column has that heading"))
  table_cells(tab).map(row => places.map(at => row[at]).join(" | "))
}

fn table_cells(tab: BrowserTab) -> List<List<Text>> {
  cells = tab.texts(css("tbody :is(th, td)"))
  cells.chunks(tab.count(css("thead th"))).list().map(row => row.map(cell => cell))
}

pub fn loopholes(tab: BrowserTab) -> List<Text> {
  table_columns(tab, ["Deal", "Pay on time", "Pay if held"])
}

// With `ann_quotas` and `ann_deals`, Ann is at quota in both quarters. Holding A would take her
// second to the cap.
pub const usual_answer: List<Text> = ["$30,000.00", "A | $30,000.00 | $34,000.00"]

// The cost and each loophole's totals under the opening plan, or else the problems.
pub fn answer(quota_text: Str, deal_text: Str) -> List<Text> {
  tab = open_with(Preset.accelerator.plan(), Sheets { quotas: quota_text, deals: deal_text })
  if tab.count(css("#unusable")) == 0 { return [cost(tab)] + loopholes(tab) }
  tab.click("Edit your data")
  expect tab.is_disabled("Use these")
  tab.texts(css(".problems li"))
}

// `ann_deals` with their close dates under this heading, and the days they were opened under Date.
pub fn dated_deals(heading: Str) -> Text {
  "Deal,Rep,Date,{heading},Amount\nA,Ann,1/10/2026,3/20/2026,100000\nB,Ann,2/10/2026,4/10/2026,100000"
}
