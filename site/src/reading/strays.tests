import decimal
import ../rules/money
import ../rules/team
import ./examples { one_deal, outcome, two_quotas }
import ./sheets { Sheets }

test "a stray quote doesn't swallow the rows up to the next one" {
  deals =
    "Deal\tRep\tQuarter\tAmount\n\"Phoenix\tBo\tQ1\t5\nAcme\tBo\tQ1\t6\nMonitors 27\"\tBo\tQ2\t7"
  expect outcome(two_quotas, deals) == ["2: A quote here takes in the rows after it. Remove it."]
}

fn grid_of(sheet: Str) -> List<List<Text>> {
  sheet.lines().map(line => line.split(',').list().map(cell => Text(cell)))
}

// Opens a quote in one cell, and closes it in a cell of a later line.
fn with_stray_quotes(
  sheet: Str,
  open: (Int, Int),
  close: (Int, Int),
  separator: Str,
) -> List<Text> {
  var grid = grid_of(sheet)
  grid[open.0][open.1] = "\"" + grid[open.0][open.1]
  grid[close.0][close.1] += "\""
  grid.map(row => row.join(separator))
}

const deal_layout = "Deal,Rep,Quarter,Amount,Notes\nA,Bo,Q1,1,\nB,Bo,Q1,2,x\nC,Bo,Q1,4,"

const quota_layouts: List<Text> = [
  "Team,Rep,Quarter,Quota,Notes\nX,Al,Q1,1,\nX,Cy,Q1,2,x\nX,Di,Q1,4,\nX,Bo,Q1,8,",
  "Team,Rep,Q1,Q2,Notes\nX,Al,1,,\nX,Cy,,2,x\nX,Di,4,,\nX,Bo,8,,",
]

test "wherever two stray quotes fall, the sheets are refused" {
  (first, last) = each((0, 1), (0, 2), (1, 2), (1, 3), (2, 3))
  open = (first, each(0..5))
  close = (last, each(0..5))
  (separator, ending) = (each(",", "\t"), each("\n", "\r\n", "\r"))
  var pasted = Sheets { quotas: quota_layouts[each(0, 1)], deals: deal_layout }
  expect pasted.read() succeeds

  edit damaged = if each(false, true) { pasted.quotas } else { pasted.deals }
  damaged = with_stray_quotes(damaged, open, close, separator).join(ending)
  expect pasted.read() fails _
}

test "a swallowed row from a spreadsheet is noticed even if it has another problem" {
  deals = "Rep\tQuarter\tAmount\tNotes\nBo\tQ1\t5\t\"\nBo\tQ1\tTBD\t\""
  expect outcome(two_quotas, deals) == ["2: A quote here takes in the rows after it. Remove it."]
}

test "a row with a stray quote is reported just once" {
  expect outcome(two_quotas, "Deal,Rep,Quarter,Amount\nA,\"a,Q1,1\n,a\",Q1,1").size == 1
}

test "a quoted cell can still have several lines" {
  var grid = grid_of(deal_layout)
  grid[each(0..4)][each(0, 4)] = "\"Ship to\nBo, 1 Main St, Salem, 97301, USA\n\nby Friday\""
  separator = each(",", "\t")
  deals = grid.map(row => row.join(separator)).join("\n")
  expect team.total_sales(Sheets { quotas: two_quotas, deals }.read().reps) == 7_00
}

test "ditto marks side by side don't move a quota to another quarter" {
  expect outcome("Rep\tRegion\tTeam\tQ1\tQ2\nBo\t\"\t\"\t1000\t2000", "Rep,Quarter,Amount\nBo,Q1,5")
    == ["2: A quote here takes in the cells after it. Remove it."]
}

test "two stray quotes in one row of a spreadsheet are refused, wherever they fall" {
  first = each(0..5)
  close = (1, each(first + 1..6))
  sheet = "Rep,Region,Team,Q1,Q2,Notes\nBo,West,Red,1000,2000,30"
  lines = with_stray_quotes(sheet, (1, first), close, "\t")
  damaged = lines.join("\n").replace("\"\t", each("\"\t", "\" wide\t"))
  expect Sheets { quotas: damaged, deals: "Rep,Quarter,Amount\nBo,Q1,5" }.read() fails _
}

test "a quoted cell from a spreadsheet can still have a tab" {
  expect outcome("Rep,Q1\nBo,9", "Deal\tRep\tQuarter\tAmount\n\"A\tB\"\tBo\tQ1\t5")
    == ["Bo Q1 900 A B=500"]
}

test "stray quotes can't hide a row in a lost one, or a lost row in another" {
  (first, second) = each(
    ("Bo,Q1,5,Won", "Zed,,,Lost"),
    ("Zed,,,Lost", "Bo,Q1,5,Won"),
    ("Zed,,,Lost", "Zed,,,Lost"),
    ("Zed,,,Lost", "Bo,Q1,5,Booked"),
  )
  expect outcome(two_quotas, "Rep,Quarter,Amount,Stage,Notes\n{first},\"\n{second},\"\nBo,Q1,1,Won")
    == ["2: A quote here takes in the rows after it. Remove it."]
}

test "stray quotes can't hide a row that lacks its target pay" {
  expect outcome("Rep,Q1,Notes,Target pay\nCy,9,\"\nBo,9,\",5", one_deal)
    == ["2: A quote here takes in the rows after it. Remove it."]
}

test "an amount isn't cut at its comma when the row has a column to spare" {
  expect outcome(two_quotas, "Deal,Rep,Quarter,Amount,Notes\nAcme,Bo,Q1,112,500\nBolt,Bo,Q1,900")
    == ["2: “112,500” could be one amount or two cells. Drop the comma, or put a space after it."]
}

test "an amount that's typed with commas is read whole or refused" (cents: money.Quota) {
  in_full = decimal.text(cents, 2).with_commas()
  typed = each("", " ", "$") + (in_full.strip_suffix(".00") else in_full)
  spare = each("", ",", ",Notes", ",Notes,Region,Source")
  is_quota = each(false, true)
  pasted = if is_quota {
    Sheets {
      quotas: each("Rep,Q1{spare}\nBo,{typed}", "Rep,Quarter,Quota{spare}\nBo,Q1,{typed}"),
      deals: "Rep,Quarter,Amount\nBo,Q1,0",
    }
  } else {
    Sheets { quotas: "Rep,Q1\nBo,1000000000", deals: "Rep,Quarter,Amount{spare}\nBo,Q1,{typed}" }
  }

  reps = (pasted.read().reps) catch _ {
    expect typed.has(',')
    return
  }

  period = reps[0].periods[0]
  expect cents == if is_quota { period.quota } else { period.sales() }
}

test "a small amount can still have a number in the next cell" {
  deals = each(
    "Rep,Quarter,Amount,Seats\nBo,Q1,112, 500\nBo,Q1,1, 100",
    "Rep,Quarter,Amount,Seats\nBo,Q1,112,500\nBo,Q1,1,20",
    "Rep\tQuarter\tAmount\tSeats\nBo\tQ1\t112\t500\nBo\tQ1\t1\t100",
  )
  expect outcome("Rep,Q1,Q2\nBo,100,200", deals)
    == ["Bo Q1 10000 Deal on line 2=11200 Deal on line 3=100", "Bo Q2 20000"]
}

test "a garbled amount isn't taken for two cells, or as a sign that others are" {
  garbled = each("0,500", "012,500", "1,$500")
  deals = "Rep,Quarter,Amount,Notes\nBo,Q1,{garbled}\nBo,Q1,112,500"
  expect outcome(two_quotas, deals).map(problem => problem.cut_text(" could be one amount").0)
    == ["2: “{garbled}”", "3: “112,500”"]
}
