import decimal
import unicode
import ../rules/money
import ../rules/quarter { QuarterNumber }
import ../rules/team
import ./sheets { Sheets, outcome }

const quotas = "Rep,Q1,Q2\nBo,1000,1000"

test "a stray quote doesn't swallow the rows up to the next one" {
  deals =
    "Deal\tRep\tQuarter\tAmount\n\"Phoenix\tBo\tQ1\t5\nAcme\tBo\tQ1\t6\nMonitors 27\"\tBo\tQ2\t7"
  expect outcome(quotas, deals) == ["2: A quote here takes in the rows after it. Remove it."]
}

fn grid_of(sheet: Str) -> List<List<Text>> {
  sheet.lines().map(line => line.split(',').list().map(cell => Text(cell)))
}

// Opens a quote in one cell, and closes it in a cell of a later line.
fn with_stray_quotes(
  sheet: Str,
  open: (Int, Int),
  close: (Int, Int),
  separator: Str,
) -> List<Text> {
  var grid = grid_of(sheet)
  grid[open.0][open.1] = "\"" + grid[open.0][open.1]
  grid[close.0][close.1] += "\""
  grid.map(row => row.join(separator))
}

const deal_layout = "Deal,Rep,Quarter,Amount,Notes\nA,Bo,Q1,1,\nB,Bo,Q1,2,x\nC,Bo,Q1,4,"

const quota_layouts: List<Text> = [
  "Team,Rep,Quarter,Quota,Notes\nX,Al,Q1,1,\nX,Cy,Q1,2,x\nX,Di,Q1,4,\nX,Bo,Q1,8,",
  "Team,Rep,Q1,Q2,Notes\nX,Al,1,,\nX,Cy,,2,x\nX,Di,4,,\nX,Bo,8,,",
]

test "wherever two stray quotes fall, the sheets are refused" {
  (first, last) = each((0, 1), (0, 2), (1, 2), (1, 3), (2, 3))
  open = (first, each(0..5))
  close = (last, each(0..5))
  (separator, ending) = (each(",", "\t"), each("\n", "\r\n", "\r"))
  var pasted = Sheets { quotas: quota_layouts[each(0, 1)], deals: deal_layout }
  expect pasted.read() succeeds

  edit damaged = if each(false, true) { pasted.quotas } else { pasted.deals }
  damaged = with_stray_quotes(damaged, open, close, separator).join(ending)
  expect pasted.read() fails _
}

test "a swallowed row from a spreadsheet is noticed even if it has another problem" {
  deals = "Rep\tQuarter\tAmount\tNotes\nBo\tQ1\t5\t\"\nBo\tQ1\tTBD\t\""
  expect outcome(quotas, deals) == ["2: A quote here takes in the rows after it. Remove it."]
}

test "a row with a stray quote is reported just once" {
  expect outcome(quotas, "Deal,Rep,Quarter,Amount\nA,\"a,Q1,1\n,a\",Q1,1").size == 1
}

test "a quoted cell can still have several lines" {
  var grid = grid_of(deal_layout)
  grid[each(0..4)][each(0, 4)] = "\"Ship to\nBo, 1 Main St, Salem, 97301, USA\n\nby Friday\""
  separator = each(",", "\t")
  deals = grid.map(row => row.join(separator)).join("\n")
  expect team.total_sales(Sheets { quotas, deals }.read().reps) == 7_00
}

test "an amount isn't cut at its comma when the row has a column to spare" {
  expect outcome(quotas, "Deal,Rep,Quarter,Amount,Notes\nAcme,Bo,Q1,112,500\nBolt,Bo,Q1,900")
    == ["2: “112,500” could be one amount or two cells. Drop the comma, or put a space after it."]
}

test "an amount that's typed with commas is read whole or refused" (cents: money.Quota) {
  in_full = decimal.text(cents, 2).with_commas()
  typed = each("", " ", "$") + (in_full.strip_suffix(".00") else in_full)
  spare = each("", ",", ",Notes", ",Notes,Region,Source")
  is_quota = each(false, true)
  pasted = if is_quota {
    Sheets {
      quotas: each("Rep,Q1{spare}\nBo,{typed}", "Rep,Quarter,Quota{spare}\nBo,Q1,{typed}"),
      deals: "Rep,Quarter,Amount\nBo,Q1,0",
    }
  } else {
    Sheets { quotas: "Rep,Q1\nBo,1000000000", deals: "Rep,Quarter,Amount{spare}\nBo,Q1,{typed}" }
  }

  reps = (pasted.read().reps) catch _ {
    expect typed.has(',')
    return
  }

  period = reps[0].periods[0]
  expect cents == if is_quota { period.quota } else { period.sales() }
}

test "a small amount can still have a number in the next cell" {
  deals = each(
    "Rep,Quarter,Amount,Seats\nBo,Q1,112, 500\nBo,Q1,1, 100",
    "Rep,Quarter,Amount,Seats\nBo,Q1,112,500\nBo,Q1,1,20",
    "Rep\tQuarter\tAmount\tSeats\nBo\tQ1\t112\t500\nBo\tQ1\t1\t100",
  )
  expect outcome("Rep,Q1,Q2\nBo,100,200", deals)
    == ["Bo Q1 10000 Deal on line 2=11200 Deal on line 3=100", "Bo Q2 20000"]
}

test "a Year column keeps the quarters of different years apart" {
  expect outcome(
    "Rep,Year,Quarter,Quota\nBo,2025,Q4,9\nBo,2026,Q1,9",
    "Deal,Rep,Year,Quarter,Amount\nAcme,Bo,2025,Q4,3\nBolt,Bo,2026,Q1,8",
  ) == ["Bo 2025 Q4 900 Acme=300", "Bo 2026 Q1 900 Bolt=800"]
  expect outcome("Rep,Q1 2026\nBo,9", "Rep,Year,Quarter,Amount\nBo,2025,Q1,6\nBo,2026,Q1,6")
    == ["2: Bo has no quota for 2025 Q1."]
}

type Year = Int where 2024 <= it <= 2026

test "a year means the same in a column of its own as beside its quarter" (
  periods: [(Year, QuarterNumber); 3],
) {
  heading = each("Year", "Fiscal Year", "FY")
  is_short = each(false, true)
  var together = "Rep,Quarter,Amount", apart = "Rep,{heading},Quarter,Amount"
  var across = "Rep,{heading},Q1,Q2,Q3,Q4"
  for i, (year, number) in periods {
    written = if is_short { "FY{year % 100}" } else { "{year}" }
    together.add("\nBo,Q{number} {year},{i + 1}")
    apart.add("\nBo,{written},Q{number},{i + 1}")
    across.add("\nBo,{written}{",".repeat(number)}{i + 1}")
  }

  expect outcome(each(together, apart, across), each(together, apart))
    == outcome(together, together)
}

type YearPlace = nowhere | with_quarter | own_column

test "a quarter gets the year that it was meant to have, or the years are asked for" {
  periods = each([(2026, 1), (2026, 2), (2026, 3)], [(2025, 4), (2026, 1), (2026, 2)])
  var down = "Rep,Year,Quarter,Amount", whole = copy down, headings = "Rep,Year", across = ""
  var plain_count = 0
  for i, (year, number) in periods {
    place = YearPlace.all[each(0..3)]
    quarter = if place == :with_quarter { "Q{number} {year}" } else { "Q{number}" }
    year_cell = if place == :own_column { "{year}" } else { "" }
    down.add("\nBo,{year_cell},{quarter},{i + 1}")
    whole.add("\nBo,,Q{number} {year},{i + 1}")
    headings.add(",{quarter}")
    across.add("\nBo,{year_cell}{",".repeat(i + 1)}{i + 1}")
    plain_count += Int(place == :nowhere)
  }

  read = each(outcome(down, whole), outcome(headings + across, whole), outcome(whole, down))
  if plain_count == 0 or (plain_count == 3 and periods[0].0 == 2026) {
    expect read == outcome(whole, whole)
  } else if plain_count < 3 {
    expect read.all(problem => problem.contains("Give their years"))
  } else {
    expect read.all(problem => problem[0].is_digit())
  }
}

test "a date counts as having a year, and a lost deal or a blank quota doesn't count" {
  dated = "Deal,Rep,Date,Amount,Stage\nA,Bo,2026-01-05,5,Won\nB,Bo,Q1,6,"
  expect outcome("Rep,Q1 2026,Q2\nBo,9,", dated + "Lost") == ["Bo 2026 Q1 900 A=500"]
  expect outcome("Rep,Q1 2026\nBo,9", dated + "Won")
    == ["3: Q1 has no year, but other quarters in this sheet do. Give their years, as in Q4 2025."]
}

test "a year that can't be read is refused" {
  expect outcome(
    each("Rep,Year,Q1\nBo,last,9", "Rep,Year,Quarter,Quota\nBo,last,Q1,9"),
    "Rep,Year,Quarter,Amount\nBo,25/26,Q1,6",
  ) == ["2: “last” isn't a year such as 2026.", "2: “25/26” isn't a year such as 2026."]
}

test "a Year column is passed over if it has the year's total, or the row has a full date" {
  expect outcome(
    "Rep,Q1,Year\nBo,5000,5000",
    "Deal,Rep,Year,Date,Amount\nA,Bo,{each("2027", "1")},2026-03-01,6",
  ) == ["Bo 2026 Q1 500000 A=600"]
}

test "a rep is the same person however their name is spaced" {
  expect outcome(
    "Rep,Quarter,Quota\nAnn Lee,Q1,9\nAnn  Lee,Q2,9",
    "Deal,Rep,Quarter,Amount\nAcme,{each("Ann Lee", "Ann\u{a0}Lee")},Q1,3\nBolt,Ann  Lee,Q2,8",
  ) == ["Ann Lee Q1 900 Acme=300", "Ann Lee Q2 900 Bolt=800"]
}

test "a mark of direction doesn't make two deals' names differ" {
  expect outcome("Rep,Q1\nBo,9", "Deal,Rep,Quarter,Amount\nAcme,Bo,Q1,1\nAcme\u{200e},Bo,Q1,1")
    == ["Bo Q1 900 Acme (line 2)=100 Acme (line 3)=100"]
}

test "nothing that can't be seen in a name changes what's read" {
  sheet = "Deal,Rep,Quarter,Amount\nZoé Lee,Zoé Lee,Q1,1\n"
  expected = outcome(sheet + "Zoé Lee,Zoé Lee,Q2,2", sheet + "Zoé Lee,Zoé Lee,Q2,2")
  for code in 0..0x110000 {
    c = Char.of(code) else continue
    if not c.is_space() and not unicode.is_default_ignorable(c) { continue }
    for name in ["{c}Zoé Lee", "Zoé{c} Lee", "Zoé {c}Lee", "Zoé Lee{c}"] {
      disguised = sheet + "\"{name}\",\"{name}\",Q2,2"
      expect outcome(disguised, disguised) == expected
    }
  }
}

test "a name keeps the joiners that shape its letters or its emoji" {
  name = each("علی\u{200c}رضا", "👩\u{200d}🔬", "❤\u{fe0f}\u{200d}🔥")
  expect outcome("Rep,Q1\n{name},9", "Deal,Rep,Quarter,Amount\n{name},{name},Q1,1")
    == ["{name} Q1 900 {name}=100"]
}

test "a quoted cell can follow a comma and a space, as in the dialog's example" {
  expect outcome(
    "Rep, Q1\nBo, \"180,000\"",
    "Deal, Rep, Quarter, Amount\n\"Acme, Inc.\" , Bo, Q1, \"42,500\"",
  ) == ["Bo Q1 18000000 Acme, Inc.=4250000"]
}

test "a name from a spreadsheet can begin with a quoted word" {
  expect outcome("Rep,Q1\nBo,9", "Deal\tRep\tQuarter\tAmount\n\"Phoenix\" renewal\tBo\tQ1\t5")
    == ["Bo Q1 900 \"Phoenix\" renewal=500"]
}

test "an empty cell beside a quoted one keeps its place" {
  expect outcome("Rep\tQ1\tQ2\tQ3\tQ4\nBo\t\t\"1,000\"\t\t5", "Deal,Rep,Quarter,Amount\nA,Bo,Q2,1")
    == ["Bo Q2 100000 A=100", "Bo Q4 500"]
}

test "ditto marks side by side don't move a quota to another quarter" {
  expect outcome("Rep\tRegion\tTeam\tQ1\tQ2\nBo\t\"\t\"\t1000\t2000", "Rep,Quarter,Amount\nBo,Q1,5")
    == ["2: A quote here takes in the cells after it. Remove it."]
}

test "two stray quotes in one row of a spreadsheet are refused, wherever they fall" {
  first = each(0..5)
  close = (1, each(first + 1..6))
  sheet = "Rep,Region,Team,Q1,Q2,Notes\nBo,West,Red,1000,2000,30"
  lines = with_stray_quotes(sheet, (1, first), close, "\t")
  damaged = lines.join("\n").replace("\"\t", each("\"\t", "\" wide\t"))
  expect Sheets { quotas: damaged, deals: "Rep,Quarter,Amount\nBo,Q1,5" }.read() fails _
}

test "a quoted cell from a spreadsheet can still have a tab" {
  expect outcome("Rep,Q1\nBo,9", "Deal\tRep\tQuarter\tAmount\n\"A\tB\"\tBo\tQ1\t5")
    == ["Bo Q1 900 A B=500"]
}

test "tabs inside a quoted cell aren't taken for the separator" {
  expect outcome(
    "Rep,Q1\nBo,9",
    "Deal,Rep,Quarter,Amount\nB,Bo,Q1,1\nA,\"\t\n\t\n\t\n\t\n\ta\",Q1,1\nC,Bo,Q1,1",
  ) == ["3: a has no quota for Q1."]
}

test "a heading can have a quote and another separator in it" {
  deals = "Rep\tQuarter\tAmount\t{each("Size, 27\"", "Size,\"large\"")}\nBo\tQ1\t5\tx"
  expect outcome("Rep,Q1\nBo,9", deals) == ["Bo Q1 900 Deal on line 2=500"]
}

test "a table inside a quoted note doesn't change how the sheet is split" {
  (outer, inner) = (each(",", "\t", ";", "|"), each(",", "\t", ";", "|"))
  note = "seats{inner}20\n".repeat(each(1, 5, 30))
  deals = "Deal,Rep,Quarter,Amount,Notes\nA,Bo,Q1,5,".replace(",", outer) + "\"{note}\""
  expect outcome("Rep,Q1\nBo,9", deals) == ["Bo Q1 900 A=500"]
}

// As deals, these would repeat a name, add a year, have no quota or be unreadable.
const lost_rows: List<Text> = [
  "A,Bo,Q1,5",
  ",Bo,Q2,5",
  "A,Zed,Q3,5",
  "B,Bo,Q1 2031,5",
  ",,soon,lots",
  "B,Bo,Q1,112,500",
  "",
]

type LostRow = Int where 0 <= it < 7

test "a lost row changes no more than a blank line would" (picks: [LostRow?]) {
  heading = each("Stage", "deal stage", "Deal\u{a0} Stage", "\u{feff}Stage")
  var staged = "{heading},Deal,Rep,Quarter,Amount,Notes\nWon,A,Bo,Q1 2026,1"
  var plain = "Deal,Rep,Quarter,Amount,Notes\nA,Bo,Q1 2026,1"
  for i, pick in picks {
    if pick is some(at) {
      staged.add("\nLost,{lost_rows[at]}")
      plain.add("\n")
    } else {
      staged.add("\nWon,B,Bo,Q2 2026,{i}")
      plain.add("\nB,Bo,Q2 2026,{i}")
    }
  }

  expect Sheets { quotas, deals: staged }.read() succeeds
  expect outcome(quotas, staged) == outcome(quotas, plain)
}

fn outcome_of_stage(stage: Str) -> List<Text> {
  outcome("Rep,Q1\nBo,9", "Deal,Rep,Quarter,Amount,Stage\nA,Bo,Q1,1,Won\nB,Bo,Q1,2,\"{stage}\"")
}

test "a stage is read whatever its case, spacing and punctuation" {
  gap = each("", " ", "  ", " - ", "_", "/", " | ", ": ", ", ", "\u{a0}", " – ", "\u{200b}", "、")
  before = each("", gap, "Closed{gap}", "CLOSED{gap}")
  after = each("", gap)
  (won, lost) = each(("Won", "Lost"), ("won", "lost"), ("WON", "LOST"), ("(Won)", "“Lost”"))
  expect outcome_of_stage("{before}{won}{after}") == ["Bo Q1 900 A=100 B=200"]
  expect outcome_of_stage("{before}{lost}{after}") == ["Bo Q1 900 A=100"]
}

test "no other stage is guessed at" {
  known = each("Won", "Lost", "Closed Won", "Closed Lost")
  stage = each("Booked", "Closed", "-", "Not {known}", "не {known}", "6 {known}", "{known} ❌")
  expect outcome_of_stage(stage)
    == ["3: “{stage}” isn't a known stage. Write Won or Lost, or remove the row."]
}

test "two columns of stages have to agree" {
  (first, second) = (each("Won", "Lost", "Open", ""), each("Won", "Lost", "Open", ""))
  deals = "Rep,Quarter,Amount,Stage,{each("Stage", "Deal Stage")}\nBo,Q1,1,Won,Closed Won"
  pasted = Sheets { quotas, deals: "{deals}\nBo,Q1,2,{first},{second}" }
  if first == second and first is "Won" | "Lost" {
    expect pasted.read() succeeds
  } else {
    expect pasted.read() fails _
  }
}

test "a sheet with only lost rows is refused" {
  expect outcome(quotas, "Rep,Quarter,Amount,Stage" + "\nBo,Q1,5,Lost".repeat(each(1, 3)))
    == ["1: Every deal here was lost. Add the ones that were won."]
}

test "stray quotes can't hide a row in a lost one, or a lost row in another" {
  (first, second) = each(
    ("Bo,Q1,5,Won", "Zed,,,Lost"),
    ("Zed,,,Lost", "Bo,Q1,5,Won"),
    ("Zed,,,Lost", "Zed,,,Lost"),
    ("Zed,,,Lost", "Bo,Q1,5,Booked"),
  )
  expect outcome(quotas, "Rep,Quarter,Amount,Stage,Notes\n{first},\"\n{second},\"\nBo,Q1,1,Won")
    == ["2: A quote here takes in the rows after it. Remove it."]
}

test "a comma in a deal's name doesn't make it lost" {
  expect outcome(quotas, "Deal,Stage,Rep,Quarter,Amount\nA,Won,Bo,Q1,1\nParadise, Lost,Won,Bo,Q1,5")
    == ["3: It has more cells than there are headings. Put quotes round any with a comma."]
}

// Sheets whose only row with a currency is on line 2, in the deals or in either layout of quotas.
fn sheets_in(currency: Str) -> List<Sheets> {
  (headings, cells) = each(
    ("Currency", currency),
    ("CURRENCY\u{200b}", currency),
    ("Currency,Currency", "USD,{currency}"),
  )
  deals = "Rep,Quarter,Amount\nBo,Q1,5"
  [
    Sheets { quotas, deals: "Rep,Quarter,Amount,{headings}\nBo,Q1,5,{cells}" },
    Sheets { quotas: "Rep,Quarter,Quota,{headings}\nBo,Q1,9,{cells}", deals },
    Sheets { quotas: "{headings},Rep,Q1\n{cells},Bo,9", deals },
  ]
}

test "a row counts if its currency is USD or blank" {
  for pasted in sheets_in(each("USD", "usd", " Usd ", "", " ")) { expect pasted.read() succeeds }
}

test "any other currency is refused, in either sheet" {
  currency =
    each("JPY", "eur", "CAD", "$", "US$", "U.S.D.", "USDT", "USD 000", "Dollars", "円", "-")
  for pasted in sheets_in(currency) {
    expect outcome(pasted.quotas, pasted.deals)
      == ["2: “{currency}” isn't USD. Give this row in US dollars, marked USD."]
  }
}

test "a row with no quota in it needs no currency" {
  expect outcome("Rep,Q1,Currency\nBo,9,USD\nCy,,EUR", "Deal,Rep,Quarter,Amount\nA,Bo,Q1,5")
    == ["Bo Q1 900 A=500"]
}

const one_deal = "Deal,Rep,Quarter,Amount\nA,Bo,Q1,5"

test "a column whose heading names a quarter is never passed over" {
  word = "{each("Q", "q")}{each(1..=4)}"
  gap = each(" ", "-", "_", "/", ": ", "\u{a0}", "–")
  heading = each("{word}{gap}2026 (ramp)", "Revised{gap}{word}", "{word}{gap}Q4", "{word}{gap}202")
  sheet = each("Rep,Q1,{heading}\nBo,9,9", "Rep,{heading},Q1\nBo,,9", "Rep,{heading}\nBo,9")
  expect outcome(sheet, one_deal)
    == ["1: “{heading}” isn't a quarter such as Q1 2026. Rename or remove that column."]
}

test "other headings are passed over, and so are all beside a Quarter column" {
  heading = each("HQ1", "FAQ 1", "Q10", "Q5 plan", "Q1x", "Q&A 1", "Total", "")
  sheet = each("Rep,{heading},Q1\nBo,x,9", "Rep,Quarter,Quota,Q2 notes\nBo,Q1,9,x")
  expect outcome(sheet, one_deal) == ["Bo Q1 900 A=500"]
}

const needs_years =
  "1: The quarters don't rise from left to right. Give their years, as in Q4 2025."

test "columns with no year are read in the order they're written, or refused" {
  (first, second, third) = (each(1..=4), each(1..=4), each(1..=4))

  // None of these gives the three columns a year.
  (heading, cell) = each(("Notes", "2026"), ("Year", ""), ("Year", "6"), ("Q1 2030", ""))
  sheet = "Rep,Q{first},{heading},Q{second},Q{third}\nBo,1,{cell},2,3"
  read = outcome(sheet, "Deal,Rep,Quarter,Amount\nA,Bo,Q{first} 2026,0")
  if first < second < third {
    expect read == ["Bo 2026 Q{first} 100 A=0", "Bo 2026 Q{second} 200", "Bo 2026 Q{third} 300"]
  } else {
    expect read[0] == needs_years
  }
}

test "columns with a year can come in any order" {
  sheet = each("Rep,Q4 2026,Q1 2026\nBo,4,1", "Rep,Year,Q4,Q1\nBo,2026,4,1\nCy")
  expect outcome(sheet, one_deal) == ["Bo 2026 Q1 100 A=500", "Bo 2026 Q4 400"]
}

test "a Year column has to give every row's falling quarters a year" {
  expect outcome("Rep,Year,Q4,Q1\nBo,2026,4,1\nCy,,4,1", one_deal) == [needs_years]
}

test "a row of totals is refused, in either layout and whatever else it has" {
  name = each("Total", "TOTAL", "totals", "Grand Total", "gRAND total")
  typed = each(name, " {name}\u{200b}", name.replace(" ", "\u{a0} "))
  sheet = each(
    "Rep,Q1\nBo,9\n{typed},9",
    "Rep,Q1\nBo,9\n{typed}",
    "Q1,Sales Rep\n9,Bo\n9,{typed}",
    "Rep,Quarter,Quota\nBo,Q1,9\n{typed},Q1,9",
    "Rep,Quarter,Quota\nBo,Q1,9\n{typed},,9",
  )
  expect outcome(sheet, one_deal) == ["3: “{name}” isn't a rep. Remove this row."]
}

test "a rep's name can have Total in it, and a deal's can be just that" {
  name = each("Total Care Team", "Ann Total", "Totally", "Grand")
  expect outcome("Rep,Q1\n{name},9", "Deal,Rep,Quarter,Amount\nTotal,{name},Q1,5")
    == ["{name} Q1 900 Total=500"]
}

test "a garbled amount isn't taken for two cells, or as a sign that others are" {
  garbled = each("0,500", "012,500", "1,$500")
  deals = "Rep,Quarter,Amount,Notes\nBo,Q1,{garbled}\nBo,Q1,112,500"
  expect outcome(quotas, deals).map(problem => problem.cut_text(" could be one amount").0)
    == ["2: “{garbled}”", "3: “112,500”"]
}

test "each quota gets the target pay of its own row, in either layout" (
  first: money.TargetPay,
  second: money.TargetPay,
) {
  // An annual figure may have up to three cents that don't divide.
  (heading, times, extra) = each(("Target pay", 1, 0), ("Annual target pay", 4, each(0, 3)))
  (a, b) = (decimal.text(first * times + extra, 2), decimal.text(second * times + extra, 2))
  expect outcome("Rep,{heading},Q1,Q2\nBo,{a},9,8\nCy,{b},,7", one_deal)
    == ["Bo Q1 900 for {first} A=500", "Bo Q2 800 for {first}", "Cy Q2 700 for {second}"]
  expect outcome("Rep,Quarter,Quota,{heading}\nBo,Q2,8, {b}\nBo,Q1,9, {a}", one_deal)
    == ["Bo Q1 900 for {first} A=500", "Bo Q2 800 for {second}"]
}

test "target pay is found whatever its heading's case and spacing" {
  gap = each(" ", "", "  ", "\u{a0}", "\u{200b} ", "\n")
  (heading, cents) = each(("TARGET{gap}Pay", 20_00), (" annual{gap}Target{gap}PAY", 5_00))
  expect outcome("Rep,\"{heading}\",Q1\nBo,$20,9", one_deal) == ["Bo Q1 900 for {cents} A=500"]
}

test "a column that's headed just Target isn't target pay" {
  sheet = each(
    "Rep,Quarter,Target\nBo,Q1,9",
    "Rep,Quarter,Quota,Target\nBo,Q1,9,5",
    "Rep,Target,Q1\nBo,5,9",
  )
  expect outcome(sheet, one_deal) == ["Bo Q1 900 A=500"]
  expect outcome("Rep,Quarter,Target pay,Target\nBo,Q1,5,9", one_deal)
    == ["Bo Q1 900 for 500 A=500"]
  expect outcome("Rep,Quarter,Target pay\nBo,Q1,5", one_deal) == ["1: No column is headed Quota."]
}

const out_of_range = "Target pay has to come to between $0.01 and $250,000 a quarter."

test "a target pay that's blank, unreadable or out of range is refused" {
  (heading, cell, message) = each(
    ("Annual target pay", "", "The target pay is missing."),
    ("Annual target pay", "tbd", "“tbd” isn't an amount such as $12,500.00."),
    ("Annual target pay", each("0.03", "-5", "1000000.04"), out_of_range),
    ("Target pay", each("0", "(5)", "250000.01"), out_of_range),
    ("Target pay", "€5", "“€5” isn't an amount such as $12,500.00."),
  )
  sheet = each("Rep,{heading},Q1,Q2\nBo,{cell},9,9", "Rep,Quarter,Quota,{heading}\nBo,Q1,9,{cell}")
  expect outcome(sheet, one_deal) == ["2: {message}"]
}

test "a row with no quota in it needs no target pay" {
  expect outcome("Rep,Q1,Target pay\nBo,9,5\nCy{each("", ",,", ",,tbd", ",,0")}", one_deal)
    == ["Bo Q1 900 for 500 A=500"]
}

test "two columns of target pay are refused, even if they agree" {
  (heading, cell, fault) = each(
    ("target pay", "5", "is headed “Target pay”"),
    ("Annual target pay", "20", "gives target pay"),
  )
  expect outcome("Rep,Target pay,Q1,{heading}\nBo,5,9,{cell}", one_deal)
    == ["1: More than one column {fault}. Keep just one."]
}

test "a target pay isn't cut at its comma, or read in another currency" {
  expect outcome("Rep,Q1,Target pay,Notes\nBo,9000,22,500", one_deal)
    == ["2: “22,500” could be one amount or two cells. Drop the comma, or put a space after it."]
  expect outcome("Rep,Q1,Target pay,Currency\nBo,9,5,EUR", one_deal)
    == ["2: “EUR” isn't USD. Give this row in US dollars, marked USD."]
}

test "stray quotes can't hide a row that lacks its target pay" {
  expect outcome("Rep,Q1,Notes,Target pay\nCy,9,\"\nBo,9,\",5", one_deal)
    == ["2: A quote here takes in the rows after it. Remove it."]
}
