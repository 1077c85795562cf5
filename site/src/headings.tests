// What the page makes of saved sheets whose headings or years could be misread.
import test_tabs { css }
import ./pages { ann_quotas }
import ./reading/sheets { Sheets }
import ./rules/presets { Preset }

with test_tabs

const deals = "Deal,Rep,Quarter,Amount\nA,Ann,Q1,100000\nB,Ann,Q2,100000"

// Ann is at quota in both quarters. Holding A would take her second to the cap.
const usual_answer: List<Text> = ["$30,000.00", "A | $30,000.00 | $34,000.00"]

// The cost and each loophole's totals under the opening plan, or else the problems.
fn answer(quota_text: Str, deal_text: Str) -> List<Text> {
  tab = pages.open_with(Preset.accelerator.plan(), Sheets { quotas: quota_text, deals: deal_text })
  if tab.count(css("#unusable")) == 0 { return [pages.cost(tab)] + pages.loopholes(tab) }
  tab.click("Edit your data")
  expect tab.is_disabled("Use these")
  tab.texts(css(".problems li"))
}

fn dated_deals(heading: Str) -> Text {
  "Deal,Rep,Date,{heading},Amount\nA,Ann,1/10/2026,3/20/2026,100000\nB,Ann,2/10/2026,4/10/2026,100000"
}

test "deals go by their Close date, however its heading is spaced" {
  gap = each(" ", "  ", "\u{a0}", "\n", "_", "")
  expect answer(ann_quotas, dated_deals("\"Close{gap}date\"")) == usual_answer
}

fn staged_deals(heading: Str) -> Text {
  "Deal,Rep,Quarter,Amount,{heading}\nA,Ann,Q1,100000,Won\nB,Ann,Q2,100000,Won\nC,Ann,Q1,50000,Lost"
}

fn near_miss(heading: Str, title: Str) -> List<Text> {
  ["Line 1: “{heading}” isn't read. Head it {title} if that's what it gives, or else remove it."]
}

test "a lost deal isn't paid on because its column is headed Status" {
  heading = each("Status", "Opportunity Stage", "StageName")
  expect answer(ann_quotas, staged_deals(heading)) == near_miss(heading, "Stage")
}

test "Deal_Stage is read, and then a Status is passed over" {
  lines = staged_deals("Deal_Stage").lines()
  (heading, cell) = each(("", ""), (",Status", ",Paid"))
  sheet = lines[0] + heading + lines[1..].map(line => "\n{line}{cell}").join("")
  expect answer(ann_quotas, sheet) == usual_answer

  tab = test_tabs.open_tab("/")
  tab.click("Edit your data")
  expect tab.has_text(css("#found"), "Left out 1 lost deal.")
}

test "a Currency Code isn't passed over, in either sheet" {
  (quota_text, deal_text) = each(
    (ann_quotas.replace("Q2 2026", "Q2 2026,Currency Code"), Text(deals)),
    (Text(ann_quotas), deals.replace("Amount", "Amount,Currency Code")),
  )
  expect answer(quota_text, deal_text) == near_miss("Currency Code", "Currency")
}

fn quotas_with_pay(heading: Str) -> Text {
  "Rep,{heading},Status,Q1 2026,Q2 2026\nAnn,7500,Active,100000,100000"
}

test "Target_Pay is read, and the quotas may have a Status" {
  expect answer(quotas_with_pay("Target_Pay"), deals)
    == ["$15,000.00", "A | $15,000.00 | $17,000.00"]
}

test "target pay isn't passed over for a note in its heading" {
  heading = each("Target pay ($)", "Quarterly target pay")
  expect answer(quotas_with_pay(heading), deals)
    == near_miss(heading, "Target pay or Annual target pay")
}

test "a contract's Period doesn't overrule the Close date" {
  rows = "A,Ann,3/20/2026,4/1/2026 - 3/31/2027,100000\nB,Ann,4/10/2026,5/1/2026,100000"
  fault =
    "“Period” needs a quarter such as Q1 2026. To go by “Close date”, rename or remove “Period”."
  expect answer(ann_quotas, "Deal,Rep,Close date,Period,Amount\n{rows}")
    == ["Line 2: {fault}", "Line 3: {fault}"]
  expect answer(ann_quotas, "Deal,Rep,Close date,Term,Amount\n{rows}") == usual_answer
}

test "a Period may have quarters beside the Close date, or dates by itself" {
  sheet = each(
    "Deal,Rep,Close date,Fiscal Period,Amount\nA,Ann,11/5/2025,Q1-2026,100000\nB,Ann,2/5/2026,Q2-2026,100000",
    "Deal,Rep,Period,Amount\nA,Ann,3/20/2026,100000\nB,Ann,4/10/2026,100000",
  )
  expect answer(ann_quotas, sheet) == usual_answer
}

test "a calendar Year doesn't overrule the Fiscal Year" {
  fiscal = "Rep,Q1 FY25,Q1 FY26,Q2 FY26\nAnn,50000,100000,100000"
  rest = "Fiscal Year,Fiscal Quarter,Amount\nA,Ann,2025,2026,Q1,100000\nB,Ann,2026,2026,Q2,100000"
  expect answer(fiscal, "Deal,Rep,Year,{rest}")
    == ["Line 1: “Year” and “Fiscal Year” could each give the year. Keep just one."]
  expect answer(fiscal, "Deal,Rep,Calendar year,{rest}") == usual_answer
}

test "a Quarter doesn't overrule the Fiscal Quarter" {
  expect answer(ann_quotas, "Deal,Rep,Quarter,Fiscal Quarter,Amount\nA,Ann,Q1,Q1,100000")
    == ["Line 1: “Quarter” and “Fiscal Quarter” could each give the quarter. Keep just one."]
}

fn repeated(heading: Str) -> Text {
  "Line 1: More than one column is headed “{heading}”. Keep just one."
}

test "a second table beside the first doesn't vanish" {
  expect answer(
    ann_quotas,
    "Deal,Rep,Quarter,Amount,,Deal,Rep,Quarter,Amount\nA,Ann,Q1,100000,,B,Ann,Q2,100000",
  ) == [repeated("Deal"), repeated("Rep"), repeated("Quarter"), repeated("Amount")]
  expect answer("Rep,Q1 2026,,Rep,Q2 2026\nAnn,100000,,Bo,50000\nBo,50000,,Ann,100000", deals)
    == [repeated("Rep")]
}

test "columns that aren't read may share a heading, or have none" {
  expect answer(ann_quotas, deals.replace("Amount", each("Amount,Notes,Notes", "Amount,,")))
    == usual_answer
}

fn lacks_year(line: Int, quarter: Str) -> Text {
  "Line {line}: {quarter} has no year, but other quarters in this sheet do. Give their years, as in Q4 2025."
}

test "a year that's written only where it changes has to be filled in" {
  (quota_year, deal_year) = (each("", "2026"), each("", "2026"))
  shown = answer(
    "Rep,Year,Quarter,Quota\nAnn,2025,Q4,100000\nAnn,2026,Q1,100000\nAnn,{quota_year},Q2,100000",
    "Deal,Rep,Quarter,Amount\nA,Ann,Q1 2026,100000\nB,Ann,Q2 {deal_year},100000",
  )
  var expected = List<Text>()
  if quota_year.is_empty() { expected.push(lacks_year(4, "Q2")) }
  if deal_year.is_empty() { expected.push(lacks_year(3, "Q2")) }
  expect shown == if expected.is_empty() { usual_answer } else { expected }
}

test "the Q1 after Q4 2025 isn't taken for 2025's" {
  expect answer(
    "Rep,Q4 2025,Q1\nAnn,100000,100000\nBo,100000,100000",
    "Deal,Rep,Quarter,Amount\nA,Ann,Q4,30000\nB,Ann,Q1,90000",
  ) == [lacks_year(1, "Q1")]
}

test "quotas with no years take the year of the deals' dates" {
  expect answer("Rep,Q1,Q2\nAnn,100000,100000", dated_deals("Close date")) == usual_answer
}

test "a sign in a quarter's heading isn't ignored" {
  (first, second) = each(
    ("Q1 2026", each("Q2 2026 (¥)", "Q2 2026 (円)", "2026Q2 (€)", "Q2 2026 %")),
    ("Q1", "Q2 (50%)"),
  )
  expect answer("Rep,{first},{second}\nAnn,100000,100000", deals)
    == ["Line 1: “{second}” isn't a quarter such as Q1 2026. Rename or remove that column."]
}

test "a quarter's heading may have a dollar sign, or the usual punctuation" {
  heading = each("Q2 2026 ($)", "Q2’26", "2026-Q2", "2026Q2", "Q2 (FY26)")
  expect answer(ann_quotas.replace("Q2 2026", heading), deals) == usual_answer
}

test "a missing column is reported alone, and near misses come before repeats" {
  sheet = "Deal,Rep,Rep,Quarter,Amount,Currency Code,Status\nA,Ann,Ann,Q1,100000,USD,Won"
  expect answer(ann_quotas, sheet)
    == near_miss("Status", "Stage") + near_miss("Currency Code", "Currency") + [repeated("Rep")]
  expect answer(ann_quotas, sheet.replace("Amount", "Sum"))
    == ["Line 1: No column is headed Amount."]
}

test "a repeated quarter is reported along with the rows' problems, and after its years" {
  expect answer("Rep,Q1 2026,Q1_2026\nAnn,100000,100000\nBo,lots,", deals)
    == [repeated("Q1 2026"), "Line 3: “lots” isn't an amount such as $12,500.00."]
  expect answer("Rep,Q1,Q1\nAnn,100000,100000", deals) == [
    "Line 1: The quarters don't rise from left to right. Give their years, as in Q4 2025.",
    repeated("Q1"),
  ]
  expect answer("Rep,Q1 2026,2026-Q1\nAnn,100000,100000", deals)
    == ["Line 2: Ann already has a quota for 2026 Q1."]
}
