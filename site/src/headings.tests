// What the page makes of saved sheets whose headings or years could be misread.
import test_tabs { css }
import ./pages
import ./reading/sheets { Sheets }
import ./rules/presets { Preset }

with test_tabs

const quotas = "Rep,Q1 2026,Q2 2026\nAnn,100000,100000"
const deals = "Deal,Rep,Quarter,Amount\nA,Ann,Q1,100000\nB,Ann,Q2,100000"

// Ann is at quota in both quarters. Holding A would take her second to the cap.
const usual_answer: List<Text> = ["$30,000.00", "A | $30,000.00 | $34,000.00"]

// The cost and each loophole's totals under the opening plan, or else the problems.
fn answer(quota_text: Str, deal_text: Str) -> List<Text> {
  tab = pages.open_with(Preset.accelerator.plan(), Sheets { quotas: quota_text, deals: deal_text })
  if tab.count(css("#unusable")) == 0 { return [pages.cost(tab)] + pages.loopholes(tab) }
  tab.click("Edit your data")
  expect tab.is_disabled("Use these")
  tab.texts(css(".problems li"))
}

fn dated_deals(heading: Str) -> Text {
  "Deal,Rep,Date,{heading},Amount\nA,Ann,1/10/2026,3/20/2026,100000\nB,Ann,2/10/2026,4/10/2026,100000"
}

test "deals go by their Close date, however its heading is spaced" {
  gap = each(" ", "  ", "\u{a0}", "\n", "_", "")
  expect answer(quotas, dated_deals("\"Close{gap}date\"")) == usual_answer
}

fn staged_deals(heading: Str) -> Text {
  "Deal,Rep,Quarter,Amount,{heading}\nA,Ann,Q1,100000,Won\nB,Ann,Q2,100000,Won\nC,Ann,Q1,50000,Lost"
}

fn near_miss(heading: Str, title: Str) -> List<Text> {
  ["Line 1: “{heading}” isn't read. Head it {title} if that's what it gives, or else remove it."]
}

test "a lost deal isn't paid on because its column is headed Status" {
  heading = each("Status", "Opportunity Stage", "StageName")
  expect answer(quotas, staged_deals(heading)) == near_miss(heading, "Stage")
}

test "Deal_Stage is read, and then a Status is passed over" {
  lines = staged_deals("Deal_Stage").lines()
  (heading, cell) = each(("", ""), (",Status", ",Paid"))
  sheet = lines[0] + heading + lines[1..].map(line => "\n{line}{cell}").join("")
  expect answer(quotas, sheet) == usual_answer

  tab = test_tabs.open_tab("/")
  tab.click("Edit your data")
  expect tab.has_text(css("#found"), "Left out 1 lost deal.")
}

test "a Currency Code isn't passed over, in either sheet" {
  (quota_text, deal_text) = each(
    (quotas.replace("Q2 2026", "Q2 2026,Currency Code"), Text(deals)),
    (Text(quotas), deals.replace("Amount", "Amount,Currency Code")),
  )
  expect answer(quota_text, deal_text) == near_miss("Currency Code", "Currency")
}

fn quotas_with_pay(heading: Str) -> Text {
  "Rep,{heading},Status,Q1 2026,Q2 2026\nAnn,7500,Active,100000,100000"
}

test "Target_Pay is read, and the quotas may have a Status" {
  expect answer(quotas_with_pay("Target_Pay"), deals)
    == ["$15,000.00", "A | $15,000.00 | $17,000.00"]
}

test "target pay isn't passed over for a note in its heading" {
  heading = each("Target pay ($)", "Quarterly target pay")
  expect answer(quotas_with_pay(heading), deals)
    == near_miss(heading, "Target pay or Annual target pay")
}
