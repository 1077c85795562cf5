// Which of a sheet's columns are read, and when its headings have to be mended first.
import ./examples { one_deal, one_quota, outcome }

// The headings that README.md lists.
const rep_headings: List<Text> = [
  "Rep", "Sales rep", "Salesperson", "Seller", "Owner", "Opportunity owner", "Deal owner",
  "Employee",
]

const quarter_headings: List<Text> = ["Quarter", "Fiscal Quarter", "Fiscal Period", "Period"]
const date_headings: List<Text> = ["Close date", "Closed", "Date"]
const year_headings: List<Text> = ["Year", "Fiscal Year", "FY"]
const amount_headings: List<Text> = ["Amount", "Value", "ACV", "ARR", "Bookings", "Revenue"]
const quota_headings: List<Text> = ["Quota", "Target", "Amount"]

const deal_headings: List<Text> = [
  "Deal", "Deal name", "Opportunity", "Opportunity name", "Account", "Account name", "Customer",
  "ID",
]

fn any_of(headings: [Text]) -> Text { headings[each(0..headings.size)] }

// The same heading in another case, with a gap between its words or at any one place.
fn respelled(heading: Str) -> Text {
  gap = each("", "  ", "_", "\u{a0}", "\u{200b}", "\n", "\r\n")
  joined = heading.replace(" ", "")
  at = each(0..=joined.size)
  spaced = each(heading.replace(" ", gap), "{joined[..at]}{gap}{joined[at..]}")
  "\"{each(spaced.upper_ascii(), spaced.lower_ascii())}\""
}

test "each column of the deals is read, however its heading is spelled" {
  var headings: List<Text> = ["Deal", "Rep", "Quarter", "Year", "Amount", "Stage", "Currency"]
  (at, heading) = each(
    (0, any_of(deal_headings)),
    (1, any_of(rep_headings)),
    (2, any_of(quarter_headings + date_headings)),
    (3, any_of(year_headings)),
    (4, any_of(amount_headings)),
    (5, any_of(["Stage", "Deal Stage"])),
    (6, Text("Currency")),
  )
  headings[at] = respelled(heading)
  deals = "{headings.join(",")}\nA,Bo,Q1,2026,5,Won,USD\nB,Bo,Q1,2026,7,Lost,USD"
  expect outcome("Rep,Q1\nBo,9", deals) == ["Bo 2026 Q1 900 A=500"]
  expect outcome("Rep,Q1\nBo,9", deals.replace("USD", "JPY"))[0]
    .starts_with("{deals.lines().size - 1}: “JPY”")
}

test "each column of the quotas is read, however its heading is spelled" {
  var headings: List<Text> = ["Rep", "Quarter", "Year", "Quota", "Target pay", "Currency"]
  (at, heading) = each(
    (0, any_of(rep_headings)),
    (1, any_of(quarter_headings + date_headings)),
    (2, any_of(year_headings)),
    (3, any_of(quota_headings)),
    (4, any_of(["Target pay", "Annual target pay"])),
    (5, Text("Currency")),
  )
  headings[at] = respelled(heading)
  target_pay = if heading == "Annual target pay" { 80 } else { 20 }
  quotas = "{headings.join(",")}\nBo,Q1,2026,9,{target_pay},USD"
  expect outcome(quotas, one_deal) == ["Bo 2026 Q1 900 for 2000 A=500"]
  expect outcome(quotas.replace("USD", "JPY"), one_deal)[0]
    .starts_with("{quotas.lines().size}: “JPY”")
}

test "so is a quarter's column" {
  heading = respelled(any_of(["Q2 2026", "2026 Q2", "Q2 26", "Q2 FY26", "FY26 Q2"]))
  quotas = "Rep,{heading},Q1 2026\nBo,8,9".replace(",", each(",", "\t"))
  expect outcome(quotas, one_deal) == ["Bo 2026 Q1 900 A=500", "Bo 2026 Q2 800"]
}

// A sheet with another column at its end, whose cells all say the same.
fn with_column(sheet: Str, heading: Str, cell: Str) -> Text {
  lines = sheet.lines()
  "{lines[0]},{heading}" + lines[1..].map(line => "\n{line},{cell}").join("")
}

test "a column that may decide what's paid is passed over only beside one that's read for that" {
  (word, proper, cell) = each(
    ("stage", "Deal Stage", "Won"),
    ("status", "Stage", "Won"),
    ("currency", "Currency", "USD"),
    ("target pay", "Annual target pay", "20"),
  )
  (before, after) = each(("Old ", ""), ("", "Name"), ("", " ($)"), ("x", "2"))
  spelled = each(word.upper_ascii(), word.replace(" ", "_"), "{word[..3]}\n{word[3..]}")
  heading = "{before}{spelled}{after}"
  (is_in_deals, has_proper) = (each(false, true), each(false, true))

  var sheets: List<Text> = [each(one_quota, "Rep,Quarter,Quota\nBo,Q1,9"), one_deal]
  at = Int(is_in_deals)
  if has_proper { sheets[at] = with_column(sheets[at], proper, cell) }
  without = outcome(sheets[0], sheets[1])
  sheets[at] = with_column(sheets[at], "\"{heading}\"", "x")

  read = outcome(sheets[0], sheets[1])
  matters = word == "currency" or is_in_deals == (word != "target pay")
  if matters and not has_proper {
    expect read.size == 1 and read[0].starts_with("1: “{heading}”")
  } else {
    expect read == without and read[0].starts_with("Bo ")
  }
}

// A column's heading, and its cells in two rows. Columns for the same purpose disagree.
const deal_columns: List<(Text, Text, Text)> = [
  ("Rep", "Bo", "Cy"),
  ("Quarter", "Q1", "Q2"),
  ("Amount", "1", "2"),
  ("REP", "Cy", "Bo"),
  ("Owner", "Cy", "Cy"),
  ("Quarter", "Q2", "Q1"),
  ("Period", "Q2", "Q2"),
  ("Date", "2026-04-01", "2026-01-01"),
  ("Year", "2026", "2026"),
  ("Year", "2025", "2025"),
  ("Amount_", "3", "4"),
  ("Value", "5", "6"),
  ("Deal name", "A", "B"),
  ("DealName", "C", "D"),
  ("Stage", "Won", "Lost"),
  ("Stage", "Lost", "Won"),
]

const quota_columns: List<(Text, Text, Text)> = [
  ("Rep", "Bo", "Cy"),
  ("Quarter", "Q1", "Q1"),
  ("Quota", "1", "2"),
  ("rep", "Cy", "Bo"),
  ("Quarter", "Q1", "Q2"),
  ("Quota", "3", "4"),
  ("Target", "5", "6"),
  ("Q1 2026", "7", "8"),
  ("Q1_2026", "9", "10"),
  ("Q2 2026", "11", ""),
  ("2026-Q2", "", "12"),
  ("FY", "2026", "2026"),
  ("FY", "2026", "2025"),
  ("Target pay", "13", "14"),
  ("Target pay", "15", "16"),
]

fn sheet_of(columns: [(Text, Text, Text)]) -> Text {
  rows = [columns.map(it => it.0), columns.map(it => it.1), columns.map(it => it.2)]
  rows.map(row => row.join(",")).join("\n")
}

test "the order of a sheet's columns never changes what's read" {
  is_deals = each(false, true)
  pool = if is_deals { deal_columns } else { quota_columns }
  first = each(3..pool.size)
  columns = pool[..3] + [pool[first], pool[each(first..pool.size)]]

  // With no rotation, reversing them swaps every pair.
  at = each(0..columns.size)
  all_quotas = "Rep,Q1 2025,Q2 2025,Q1 2026,Q2 2026\nBo,9,9,9,9\nCy,9,9,9,9"
  other = if is_deals { each(all_quotas, "Rep,Q1,Q2\nBo,9,9\nCy,9,9") } else { one_deal }
  readings = [columns, (columns[at..] + columns[..at]).reversed()].map(order => {
    sheet = sheet_of(order)
    if is_deals { outcome(other, sheet) } else { outcome(sheet, other) }
  })

  if readings.all(read => not read[0][0].is_digit()) {
    expect readings[0].sorted() == readings[1].sorted()
  }
}

test "no sheet has two columns for the quarter, or two for the year" {
  (headings, cell) = each((quarter_headings, "Q1"), (year_headings, "2026"))
  (first, second) = (any_of(headings), any_of(headings))
  (is_deals, layout) =
    each((true, "Rep,Date,Amount\nBo,Q1,5"), (false, "Rep,Date,Quota\nBo,Q1,9"), (false, one_quota))
  sheet = with_column(with_column(layout, first, cell), second, cell)
  read = if is_deals { outcome(one_quota, sheet) } else { outcome(sheet, one_deal) }
  expect read.size == 1 and read[0].starts_with("1: ") and read[0].contains("“{first}”")
}

test "beside close dates, a won deal goes by a quarter or is refused" {
  (heading, dates) = (any_of(quarter_headings), any_of(date_headings))
  cell = each("Q2", "FY26 Q2", "4/1/2026", "2026-04-01 to 2027-03-31", "12 months", "")
  sheet = "Deal,Rep,{dates},{heading},Amount,Stage\nA,Bo,1/5/2026,{cell},5,Won\nB,Bo,,soon,5,Lost"
  read = outcome("Rep,Q2 2026\nBo,9", sheet)
  if cell.ends_with("Q2") {
    expect read == ["Bo 2026 Q2 900 A=500"]
  } else {
    expect read.size == 1 and read[0].starts_with("2: “{heading}”")
  }
}

test "a heading can be repeated just if its column isn't read, or has stages or currencies" {
  // The columns after the bar may be repeated.
  (is_deals, headings, cells) = each(
    (
      true,
      "Deal,Rep,Quarter,Year,Amount,|Stage,Currency,Account,Owner,Date,Value,Quota,Q1,",
      "A,Bo,Q1,2026,5,Won,USD,x,x,x,x,x,x,x",
    ),
    (true, "ID,Owner,Closed,ARR,|Date,Revenue,Target pay", "A,Bo,1/5/2026,5,x,x,x"),
    (
      false,
      "Rep,Date,Target,FY,Target pay,|Currency,Owner,Amount,Deal,Stage",
      "Bo,Q1,9,2026,5,USD,x,x,x,x",
    ),
    (false, "Rep,Q1 2026,Q2 2026,Year,Annual target pay,|Quota,Date,Total", "Bo,9,,9,5,x,x,x"),
  )
  all = headings.replace("|", "").split(',').list()
  at = each(0..all.size)
  sheet = "{all.join(",")}\n{cells}"
  twin = each(Text(all[at]), all[at].upper_ascii().replace(" ", "_"))
  readings = [sheet, with_column(sheet, twin, cells.split(',').list()[at])].map(it => {
    if is_deals { outcome(one_quota, it) } else { outcome(it, one_deal) }
  })

  expect readings[0][0].starts_with("Bo 2026 Q1")
  if at < headings.cut('|').0.split(',').list().size - 1 {
    expect readings[1] == ["1: More than one column is headed “{all[at]}”. Keep just one."]
  } else {
    expect readings[1] == readings[0]
  }
}

test "of several columns for one purpose, the one that README.md lists first is read" {
  (headings, sheet, good) = each(
    (rep_headings, "Deal,Quarter,Amount\nA,Q1,5", "Bo"),
    (date_headings, "Deal,Rep,Amount\nA,Bo,5", "1/5/2026"),
    (amount_headings, "Deal,Rep,Quarter\nA,Bo,Q1", "5"),
    (deal_headings, "Rep,Quarter,Amount\nBo,Q1,5", "A"),
    (quota_headings, "Rep,Quarter\nBo,Q1 2026", "9"),
  )
  at = each(1..headings.size)
  both = with_column(with_column(sheet, headings[at], "x"), headings[each(0..at)], good)
  read = if headings == quota_headings { outcome(both, one_deal) } else { outcome(one_quota, both) }
  expect read == ["Bo 2026 Q1 900 A=500"]
}

// These include the minus sign.
const dashes = "-‐‑‒–—―−﹘﹣－"

test "a quarter's heading is read just if its signs are harmless, wherever they are" {
  others = "¥€£₹¢＄円ユéＫ²½٥‰％（×°№·“”′´•✓💶\u{301}"
  (allowed, refused) =
    ("$/.,_() \t\u{a0}\u{3000}\u{200b}\u{feff}'’‘ʼ＇{dashes}", "!\"#%&*+:;<=>?@[\\]^`\{|}~{others}")
  is_allowed = each(true, false)
  (before, after) =
    each(("", "Q2 2026"), ("Q", "2 2026"), ("Q2", "26"), ("2026Q2 (", ")"), ("Q2FY26", ""))
  for sign in (if is_allowed { allowed } else { refused }).chars {
    heading = "{before}{sign}{after}"
    cell = "\"{heading.replace("\"", "\"\"")}\""
    for quotas in ["Rep,Q1 2026,{cell}\nBo,9,8", "Rep,{cell},Date\nBo,8"] {
      read = outcome(quotas, "Deal,Rep,Quarter,Amount\nA,Bo,Q2,5")
      if is_allowed {
        expect read.last() == "Bo 2026 Q2 800 A=500"
      } else {
        expect read
          == ["1: “{heading}” isn't a quarter such as Q1 2026. Rename or remove that column."]
      }
    }
  }
}
