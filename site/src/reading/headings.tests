// Which of a sheet's columns are read, and when its headings have to be mended first.
import test_tabs { css }
import ../pages { ann_deals, ann_quotas, answer, dated_deals, usual_answer }
import ./examples { one_deal, one_quota, outcome }

// The headings that README.md lists.
const rep_headings: List<Text> = [
  "Rep", "Sales rep", "Salesperson", "Seller", "Owner", "Opportunity owner", "Deal owner",
  "Employee",
]

const quarter_headings: List<Text> = ["Quarter", "Fiscal Quarter", "Fiscal Period", "Period"]
const date_headings: List<Text> = ["Close date", "Closed", "Date"]
const year_headings: List<Text> = ["Year", "Fiscal Year", "FY"]
const amount_headings: List<Text> = ["Amount", "Value", "ACV", "ARR", "Bookings", "Revenue"]
const quota_headings: List<Text> = ["Quota", "Target", "Amount"]

const deal_headings: List<Text> = [
  "Deal", "Deal name", "Opportunity", "Opportunity name", "Account", "Account name", "Customer",
  "ID",
]

fn any_of(headings: [Text]) -> Text { headings[each(0..headings.size)] }

// The same heading in another case, with a gap between its words or at any one place.
fn respelled(heading: Str) -> Text {
  gap = each("", "  ", "_", "\u{a0}", "\u{200b}", "\n", "\r\n")
  joined = heading.replace(" ", "")
  at = each(0..=joined.size)
  spaced = each(heading.replace(" ", gap), "{joined[..at]}{gap}{joined[at..]}")
  "\"{each(spaced.upper_ascii(), spaced.lower_ascii())}\""
}

test "each column of the deals is read, however its heading is spelled" {
  var headings: List<Text> = ["Deal", "Rep", "Quarter", "Year", "Amount", "Stage", "Currency"]
  (at, heading) = each(
    (0, any_of(deal_headings)),
    (1, any_of(rep_headings)),
    (2, any_of(quarter_headings + date_headings)),
    (3, any_of(year_headings)),
    (4, any_of(amount_headings)),
    (5, any_of(["Stage", "Deal Stage"])),
    (6, Text("Currency")),
  )
  headings[at] = respelled(heading)
  deals = "{headings.join(",")}\nA,Bo,Q1,2026,5,Won,USD\nB,Bo,Q1,2026,7,Lost,USD"
  expect outcome("Rep,Q1\nBo,9", deals) == ["Bo 2026 Q1 900 A=500"]
  expect outcome("Rep,Q1\nBo,9", deals.replace("USD", "JPY"))[0]
    .starts_with("{deals.lines().size - 1}: “JPY”")
}

test "each column of the quotas is read, however its heading is spelled" {
  var headings: List<Text> = ["Rep", "Quarter", "Year", "Quota", "Target pay", "Currency"]
  (at, heading) = each(
    (0, any_of(rep_headings)),
    (1, any_of(quarter_headings + date_headings)),
    (2, any_of(year_headings)),
    (3, any_of(quota_headings)),
    (4, any_of(["Target pay", "Annual target pay"])),
    (5, Text("Currency")),
  )
  headings[at] = respelled(heading)
  target_pay = if heading == "Annual target pay" { 80 } else { 20 }
  quotas = "{headings.join(",")}\nBo,Q1,2026,9,{target_pay},USD"
  expect outcome(quotas, one_deal) == ["Bo 2026 Q1 900 for 2000 A=500"]
  expect outcome(quotas.replace("USD", "JPY"), one_deal)[0]
    .starts_with("{quotas.lines().size}: “JPY”")
}

test "so is a quarter's column" {
  heading = respelled(any_of(["Q2 2026", "2026 Q2", "Q2 26", "Q2 FY26", "FY26 Q2"]))
  quotas = "Rep,{heading},Q1 2026\nBo,8,9".replace(",", each(",", "\t"))
  expect outcome(quotas, one_deal) == ["Bo 2026 Q1 900 A=500", "Bo 2026 Q2 800"]
}

// A sheet with another column at its end, whose cells all say the same.
fn with_column(sheet: Str, heading: Str, cell: Str) -> Text {
  lines = sheet.lines()
  "{lines[0]},{heading}" + lines[1..].map(line => "\n{line},{cell}").join("")
}

test "a column that may decide what's paid is passed over only beside one that's read for that" {
  (word, proper, cell) = each(
    ("stage", "Deal Stage", "Won"),
    ("status", "Stage", "Won"),
    ("currency", "Currency", "USD"),
    ("target pay", "Annual target pay", "20"),
  )
  (before, after) = each(("Old ", ""), ("", "Name"), ("", " ($)"), ("x", "2"))
  spelled = each(word.upper_ascii(), word.replace(" ", "_"), "{word[..3]}\n{word[3..]}")
  heading = "{before}{spelled}{after}"
  (is_in_deals, has_proper) = (each(false, true), each(false, true))

  var sheets: List<Text> = [each(one_quota, "Rep,Quarter,Quota\nBo,Q1,9"), one_deal]
  at = Int(is_in_deals)
  if has_proper { sheets[at] = with_column(sheets[at], proper, cell) }
  without = outcome(sheets[0], sheets[1])
  sheets[at] = with_column(sheets[at], "\"{heading}\"", "x")

  read = outcome(sheets[0], sheets[1])
  matters = word == "currency" or is_in_deals == (word != "target pay")
  if matters and not has_proper {
    expect read.size == 1 and read[0].starts_with("1: “{heading}”")
  } else {
    expect read == without and read[0].starts_with("Bo ")
  }
}

// A column's heading, and its cells in two rows. Columns for the same purpose disagree.
const deal_columns: List<(Text, Text, Text)> = [
  ("Rep", "Bo", "Cy"),
  ("Quarter", "Q1", "Q2"),
  ("Amount", "1", "2"),
  ("REP", "Cy", "Bo"),
  ("Owner", "Cy", "Cy"),
  ("Quarter", "Q2", "Q1"),
  ("Period", "Q2", "Q2"),
  ("Date", "2026-04-01", "2026-01-01"),
  ("Year", "2026", "2026"),
  ("Year", "2025", "2025"),
  ("Amount_", "3", "4"),
  ("Value", "5", "6"),
  ("Deal name", "A", "B"),
  ("DealName", "C", "D"),
  ("Stage", "Won", "Lost"),
  ("Stage", "Lost", "Won"),
]

const quota_columns: List<(Text, Text, Text)> = [
  ("Rep", "Bo", "Cy"),
  ("Quarter", "Q1", "Q1"),
  ("Quota", "1", "2"),
  ("rep", "Cy", "Bo"),
  ("Quarter", "Q1", "Q2"),
  ("Quota", "3", "4"),
  ("Target", "5", "6"),
  ("Q1 2026", "7", "8"),
  ("Q1_2026", "9", "10"),
  ("Q2 2026", "11", ""),
  ("2026-Q2", "", "12"),
  ("FY", "2026", "2026"),
  ("FY", "2026", "2025"),
  ("Target pay", "13", "14"),
  ("Target pay", "15", "16"),
]

fn sheet_of(columns: [(Text, Text, Text)]) -> Text {
  rows = [columns.map(it => it.0), columns.map(it => it.1), columns.map(it => it.2)]
  rows.map(row => row.join(",")).join("\n")
}

test "the order of a sheet's columns never changes what's read" {
  is_deals = each(false, true)
  pool = if is_deals { deal_columns } else { quota_columns }
  first = each(3..pool.size)
  columns = pool[..3] + [pool[first], pool[each(first..pool.size)]]

  // With no rotation, reversing them swaps every pair.
  at = each(0..columns.size)
  all_quotas = "Rep,Q1 2025,Q2 2025,Q1 2026,Q2 2026\nBo,9,9,9,9\nCy,9,9,9,9"
  other = if is_deals { each(all_quotas, "Rep,Q1,Q2\nBo,9,9\nCy,9,9") } else { one_deal }
  readings = [columns, (columns[at..] + columns[..at]).reversed()].map(order => {
    sheet = sheet_of(order)
    if is_deals { outcome(other, sheet) } else { outcome(sheet, other) }
  })

  if readings.all(read => not read[0][0].is_digit()) {
    expect readings[0].sorted() == readings[1].sorted()
  }
}

test "no sheet has two columns for the quarter, or two for the year" {
  (headings, cell) = each((quarter_headings, "Q1"), (year_headings, "2026"))
  (first, second) = (any_of(headings), any_of(headings))
  (is_deals, layout) =
    each((true, "Rep,Date,Amount\nBo,Q1,5"), (false, "Rep,Date,Quota\nBo,Q1,9"), (false, one_quota))
  sheet = with_column(with_column(layout, first, cell), second, cell)
  read = if is_deals { outcome(one_quota, sheet) } else { outcome(sheet, one_deal) }
  expect read.size == 1 and read[0].starts_with("1: ") and read[0].contains("“{first}”")
}

test "beside close dates, a won deal goes by a quarter or is refused" {
  (heading, dates) = (any_of(quarter_headings), any_of(date_headings))
  cell = each("Q2", "FY26 Q2", "4/1/2026", "2026-04-01 to 2027-03-31", "12 months", "")
  sheet = "Deal,Rep,{dates},{heading},Amount,Stage\nA,Bo,1/5/2026,{cell},5,Won\nB,Bo,,soon,5,Lost"
  read = outcome("Rep,Q2 2026\nBo,9", sheet)
  if cell.ends_with("Q2") {
    expect read == ["Bo 2026 Q2 900 A=500"]
  } else {
    expect read.size == 1 and read[0].starts_with("2: “{heading}”")
  }
}

test "a heading can be repeated just if its column isn't read, or has stages or currencies" {
  // The columns after the bar may be repeated.
  (is_deals, headings, cells) = each(
    (
      true,
      "Deal,Rep,Quarter,Year,Amount,|Stage,Currency,Account,Owner,Date,Value,Quota,Q1,",
      "A,Bo,Q1,2026,5,Won,USD,x,x,x,x,x,x,x",
    ),
    (true, "ID,Owner,Closed,ARR,|Date,Revenue,Target pay", "A,Bo,1/5/2026,5,x,x,x"),
    (
      false,
      "Rep,Date,Target,FY,Target pay,|Currency,Owner,Amount,Deal,Stage",
      "Bo,Q1,9,2026,5,USD,x,x,x,x",
    ),
    (false, "Rep,Q1 2026,Q2 2026,Year,Annual target pay,|Quota,Date,Total", "Bo,9,,9,5,x,x,x"),
  )
  all = headings.replace("|", "").split(',').list()
  at = each(0..all.size)
  sheet = "{all.join(",")}\n{cells}"
  twin = each(Text(all[at]), all[at].upper_ascii().replace(" ", "_"))
  readings = [sheet, with_column(sheet, twin, cells.split(',').list()[at])].map(it => {
    if is_deals { outcome(one_quota, it) } else { outcome(it, one_deal) }
  })

  expect readings[0][0].starts_with("Bo 2026 Q1")
  if at < headings.cut('|').0.split(',').list().size - 1 {
    expect readings[1] == ["1: More than one column is headed “{all[at]}”. Keep just one."]
  } else {
    expect readings[1] == readings[0]
  }
}

test "of several columns for one purpose, the one that README.md lists first is read" {
  (headings, sheet, good) = each(
    (rep_headings, "Deal,Quarter,Amount\nA,Q1,5", "Bo"),
    (date_headings, "Deal,Rep,Amount\nA,Bo,5", "1/5/2026"),
    (amount_headings, "Deal,Rep,Quarter\nA,Bo,Q1", "5"),
    (deal_headings, "Rep,Quarter,Amount\nBo,Q1,5", "A"),
    (quota_headings, "Rep,Quarter\nBo,Q1 2026", "9"),
  )
  at = each(1..headings.size)
  both = with_column(with_column(sheet, headings[at], "x"), headings[each(0..at)], good)
  read = if headings == quota_headings { outcome(both, one_deal) } else { outcome(one_quota, both) }
  expect read == ["Bo 2026 Q1 900 A=500"]
}

// These include the minus sign.
const dashes = "-‐‑‒–—―−﹘﹣－"

test "a quarter's heading is read just if its signs are harmless, wherever they are" {
  others = "¥€£₹¢＄円ユéＫ²½٥‰％（×°№·“”′´•✓💶\u{301}"
  (allowed, refused) =
    ("$/.,_() \t\u{a0}\u{3000}\u{200b}\u{feff}'’‘ʼ＇{dashes}", "!\"#%&*+:;<=>?@[\\]^`\{|}~{others}")
  is_allowed = each(true, false)
  (before, after) =
    each(("", "Q2 2026"), ("Q", "2 2026"), ("Q2", "26"), ("2026Q2 (", ")"), ("Q2FY26", ""))
  for sign in (if is_allowed { allowed } else { refused }).chars {
    heading = "{before}{sign}{after}"
    cell = "\"{heading.replace("\"", "\"\"")}\""
    for quotas in ["Rep,Q1 2026,{cell}\nBo,9,8", "Rep,{cell},Date\nBo,8"] {
      read = outcome(quotas, "Deal,Rep,Quarter,Amount\nA,Bo,Q2,5")
      if is_allowed {
        expect read.last() == "Bo 2026 Q2 800 A=500"
      } else {
        expect read
          == ["1: “{heading}” isn't a quarter such as Q1 2026. Rename or remove that column."]
      }
    }
  }
}

test "a column whose heading names a quarter is never passed over" {
  word = "{each("Q", "q")}{each(1..=4)}"
  gap = each(" ", "-", "_", "/", ": ", "\u{a0}", "–")
  heading = each("{word}{gap}2026 (ramp)", "Revised{gap}{word}", "{word}{gap}Q4", "{word}{gap}202")
  sheet = each("Rep,Q1,{heading}\nBo,9,9", "Rep,{heading},Q1\nBo,,9", "Rep,{heading}\nBo,9")
  expect outcome(sheet, one_deal)
    == ["1: “{heading}” isn't a quarter such as Q1 2026. Rename or remove that column."]
}

test "other headings are passed over, and so are all beside a Quarter column" {
  heading = each("HQ1", "FAQ 1", "Q10", "Q5 plan", "Q1x", "Q&A 1", "Total", "")
  sheet = each("Rep,{heading},Q1\nBo,x,9", "Rep,Quarter,Quota,Q2 notes\nBo,Q1,9,x")
  expect outcome(sheet, one_deal) == ["Bo Q1 900 A=500"]
}

test "target pay is found whatever its heading's case and spacing" {
  gap = each(" ", "", "  ", "\u{a0}", "\u{200b} ", "\n")
  (heading, cents) = each(("TARGET{gap}Pay", 20_00), (" annual{gap}Target{gap}PAY", 5_00))
  expect outcome("Rep,\"{heading}\",Q1\nBo,$20,9", one_deal) == ["Bo Q1 900 for {cents} A=500"]
}

test "a column that's headed just Target isn't target pay" {
  sheet = each(
    "Rep,Quarter,Target\nBo,Q1,9",
    "Rep,Quarter,Quota,Target\nBo,Q1,9,5",
    "Rep,Target,Q1\nBo,5,9",
  )
  expect outcome(sheet, one_deal) == ["Bo Q1 900 A=500"]
  expect outcome("Rep,Quarter,Target pay,Target\nBo,Q1,5,9", one_deal)
    == ["Bo Q1 900 for 500 A=500"]
  expect outcome("Rep,Quarter,Target pay\nBo,Q1,5", one_deal) == ["1: No column is headed Quota."]
}

test "two columns of target pay are refused, even if they agree" {
  (heading, cell, fault) = each(
    ("target pay", "5", "is headed “Target pay”"),
    ("Annual target pay", "20", "gives target pay"),
  )
  expect outcome("Rep,Target pay,Q1,{heading}\nBo,5,9,{cell}", one_deal)
    == ["1: More than one column {fault}. Keep just one."]
}

// The rest of these save their sheets, and read back what the page makes of them.

test "deals go by their Close date, however its heading is spaced" with test_tabs {
  gap = each(" ", "  ", "\u{a0}", "\n", "_", "")
  expect answer(ann_quotas, dated_deals("\"Close{gap}date\"")) == usual_answer
}

fn staged_deals(heading: Str) -> Text {
  "Deal,Rep,Quarter,Amount,{heading}\nA,Ann,Q1,100000,Won\nB,Ann,Q2,100000,Won\nC,Ann,Q1,50000,Lost"
}

fn near_miss(heading: Str, title: Str) -> List<Text> {
  ["Line 1: “{heading}” isn't read. Head it {title} if that's what it gives, or else remove it."]
}

test "a lost deal isn't paid on because its column is headed Status" with test_tabs {
  heading = each("Status", "Opportunity Stage", "StageName")
  expect answer(ann_quotas, staged_deals(heading)) == near_miss(heading, "Stage")
}

test "Deal_Stage is read, and then a Status is passed over" with test_tabs {
  lines = staged_deals("Deal_Stage").lines()
  (heading, cell) = each(("", ""), (",Status", ",Paid"))
  sheet = lines[0] + heading + lines[1..].map(line => "\n{line}{cell}").join("")
  expect answer(ann_quotas, sheet) == usual_answer

  tab = test_tabs.open_tab("/")
  tab.click("Edit your data")
  expect tab.has_text(css("#found"), "Left out 1 lost deal.")
}

test "a Currency Code isn't passed over, in either sheet" with test_tabs {
  (quota_text, deal_text) = each(
    (ann_quotas.replace("Q2 2026", "Q2 2026,Currency Code"), Text(ann_deals)),
    (Text(ann_quotas), ann_deals.replace("Amount", "Amount,Currency Code")),
  )
  expect answer(quota_text, deal_text) == near_miss("Currency Code", "Currency")
}

fn quotas_with_pay(heading: Str) -> Text {
  "Rep,{heading},Status,Q1 2026,Q2 2026\nAnn,7500,Active,100000,100000"
}

test "Target_Pay is read, and the quotas may have a Status" with test_tabs {
  expect answer(quotas_with_pay("Target_Pay"), ann_deals)
    == ["$15,000.00", "A | $15,000.00 | $17,000.00"]
}

test "target pay isn't passed over for a note in its heading" with test_tabs {
  heading = each("Target pay ($)", "Quarterly target pay")
  expect answer(quotas_with_pay(heading), ann_deals)
    == near_miss(heading, "Target pay or Annual target pay")
}

test "a contract's Period doesn't overrule the Close date" with test_tabs {
  rows = "A,Ann,3/20/2026,4/1/2026 - 3/31/2027,100000\nB,Ann,4/10/2026,5/1/2026,100000"
  fault =
    "“Period” needs a quarter such as Q1 2026. To go by “Close date”, rename or remove “Period”."
  expect answer(ann_quotas, "Deal,Rep,Close date,Period,Amount\n{rows}")
    == ["Line 2: {fault}", "Line 3: {fault}"]
  expect answer(ann_quotas, "Deal,Rep,Close date,Term,Amount\n{rows}") == usual_answer
}

test "a Period may have quarters beside the Close date, or dates by itself" with test_tabs {
  sheet = each(
    "Deal,Rep,Close date,Fiscal Period,Amount\nA,Ann,11/5/2025,Q1-2026,100000\nB,Ann,2/5/2026,Q2-2026,100000",
    "Deal,Rep,Period,Amount\nA,Ann,3/20/2026,100000\nB,Ann,4/10/2026,100000",
  )
  expect answer(ann_quotas, sheet) == usual_answer
}

test "a calendar Year doesn't overrule the Fiscal Year" with test_tabs {
  fiscal = "Rep,Q1 FY25,Q1 FY26,Q2 FY26\nAnn,50000,100000,100000"
  rest = "Fiscal Year,Fiscal Quarter,Amount\nA,Ann,2025,2026,Q1,100000\nB,Ann,2026,2026,Q2,100000"
  expect answer(fiscal, "Deal,Rep,Year,{rest}")
    == ["Line 1: “Year” and “Fiscal Year” could each give the year. Keep just one."]
  expect answer(fiscal, "Deal,Rep,Calendar year,{rest}") == usual_answer
}

test "a Quarter doesn't overrule the Fiscal Quarter" with test_tabs {
  expect answer(ann_quotas, "Deal,Rep,Quarter,Fiscal Quarter,Amount\nA,Ann,Q1,Q1,100000")
    == ["Line 1: “Quarter” and “Fiscal Quarter” could each give the quarter. Keep just one."]
}

fn repeated(heading: Str) -> Text {
  "Line 1: More than one column is headed “{heading}”. Keep just one."
}

test "a second table beside the first doesn't vanish" with test_tabs {
  expect answer(
    ann_quotas,
    "Deal,Rep,Quarter,Amount,,Deal,Rep,Quarter,Amount\nA,Ann,Q1,100000,,B,Ann,Q2,100000",
  ) == [repeated("Deal"), repeated("Rep"), repeated("Quarter"), repeated("Amount")]
  expect answer("Rep,Q1 2026,,Rep,Q2 2026\nAnn,100000,,Bo,50000\nBo,50000,,Ann,100000", ann_deals)
    == [repeated("Rep")]
}

test "columns that aren't read may share a heading, or have none" with test_tabs {
  expect answer(ann_quotas, ann_deals.replace("Amount", each("Amount,Notes,Notes", "Amount,,")))
    == usual_answer
}

test "a sign in a quarter's heading isn't ignored" with test_tabs {
  (first, second) = each(
    ("Q1 2026", each("Q2 2026 (¥)", "Q2 2026 (円)", "2026Q2 (€)", "Q2 2026 %")),
    ("Q1", "Q2 (50%)"),
  )
  expect answer("Rep,{first},{second}\nAnn,100000,100000", ann_deals)
    == ["Line 1: “{second}” isn't a quarter such as Q1 2026. Rename or remove that column."]
}

test "a quarter's heading may have a dollar sign, or the usual punctuation" with test_tabs {
  heading = each("Q2 2026 ($)", "Q2’26", "2026-Q2", "2026Q2", "Q2 (FY26)")
  expect answer(ann_quotas.replace("Q2 2026", heading), ann_deals) == usual_answer
}

test "a missing column is reported alone, and near misses come before repeats" with test_tabs {
  sheet = "Deal,Rep,Rep,Quarter,Amount,Currency Code,Status\nA,Ann,Ann,Q1,100000,USD,Won"
  expect answer(ann_quotas, sheet)
    == near_miss("Status", "Stage") + near_miss("Currency Code", "Currency") + [repeated("Rep")]
  expect answer(ann_quotas, sheet.replace("Amount", "Sum"))
    == ["Line 1: No column is headed Amount."]
}

test "a repeated quarter is reported along with the rows' problems, and after its years"
    with test_tabs {
  expect answer("Rep,Q1 2026,Q1_2026\nAnn,100000,100000\nBo,lots,", ann_deals)
    == [repeated("Q1 2026"), "Line 3: “lots” isn't an amount such as $12,500.00."]
  expect answer("Rep,Q1,Q1\nAnn,100000,100000", ann_deals) == [
    "Line 1: The quarters don't rise from left to right. Give their years, as in Q4 2025.",
    repeated("Q1"),
  ]
  expect answer("Rep,Q1 2026,2026-Q1\nAnn,100000,100000", ann_deals)
    == ["Line 2: Ann already has a quota for 2026 Q1."]
}
