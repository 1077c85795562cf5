import ../rules/quarter { QuarterNumber }
import ./examples { one_deal, outcome, two_quotas }
import ./sheets { Sheets }

test "a Year column keeps the quarters of different years apart" {
  expect outcome(
    "Rep,Year,Quarter,Quota\nBo,2025,Q4,9\nBo,2026,Q1,9",
    "Deal,Rep,Year,Quarter,Amount\nAcme,Bo,2025,Q4,3\nBolt,Bo,2026,Q1,8",
  ) == ["Bo 2025 Q4 900 Acme=300", "Bo 2026 Q1 900 Bolt=800"]
  expect outcome("Rep,Q1 2026\nBo,9", "Rep,Year,Quarter,Amount\nBo,2025,Q1,6\nBo,2026,Q1,6")
    == ["2: Bo has no quota for 2025 Q1."]
}

type Year = Int where 2024 <= it <= 2026

test "a year means the same in a column of its own as beside its quarter" (
  periods: [(Year, QuarterNumber); 3],
) {
  heading = each("Year", "Fiscal Year", "FY")
  is_short = each(false, true)
  var together = "Rep,Quarter,Amount", apart = "Rep,{heading},Quarter,Amount"
  var across = "Rep,{heading},Q1,Q2,Q3,Q4"
  for i, (year, number) in periods {
    written = if is_short { "FY{year % 100}" } else { "{year}" }
    together.add("\nBo,Q{number} {year},{i + 1}")
    apart.add("\nBo,{written},Q{number},{i + 1}")
    across.add("\nBo,{written}{",".repeat(number)}{i + 1}")
  }

  expect outcome(each(together, apart, across), each(together, apart))
    == outcome(together, together)
}

type YearPlace = nowhere | with_quarter | own_column

test "a quarter gets the year that it was meant to have, or the years are asked for" {
  periods = each([(2026, 1), (2026, 2), (2026, 3)], [(2025, 4), (2026, 1), (2026, 2)])
  var down = "Rep,Year,Quarter,Amount", whole = copy down, headings = "Rep,Year", across = ""
  var plain_count = 0
  for i, (year, number) in periods {
    place = YearPlace.all[each(0..3)]
    quarter = if place == :with_quarter { "Q{number} {year}" } else { "Q{number}" }
    year_cell = if place == :own_column { "{year}" } else { "" }
    down.add("\nBo,{year_cell},{quarter},{i + 1}")
    whole.add("\nBo,,Q{number} {year},{i + 1}")
    headings.add(",{quarter}")
    across.add("\nBo,{year_cell}{",".repeat(i + 1)}{i + 1}")
    plain_count += Int(place == :nowhere)
  }

  read = each(outcome(down, whole), outcome(headings + across, whole), outcome(whole, down))
  if plain_count == 0 or (plain_count == 3 and periods[0].0 == 2026) {
    expect read == outcome(whole, whole)
  } else if plain_count < 3 {
    expect read.all(problem => problem.contains("Give their years"))
  } else {
    expect read.all(problem => problem[0].is_digit())
  }
}

test "a date counts as having a year, and a lost deal or a blank quota doesn't count" {
  dated = "Deal,Rep,Date,Amount,Stage\nA,Bo,2026-01-05,5,Won\nB,Bo,Q1,6,"
  expect outcome("Rep,Q1 2026,Q2\nBo,9,", dated + "Lost") == ["Bo 2026 Q1 900 A=500"]
  expect outcome("Rep,Q1 2026\nBo,9", dated + "Won")
    == ["3: Q1 has no year, but other quarters in this sheet do. Give their years, as in Q4 2025."]
}

test "a year that can't be read is refused" {
  expect outcome(
    each("Rep,Year,Q1\nBo,last,9", "Rep,Year,Quarter,Quota\nBo,last,Q1,9"),
    "Rep,Year,Quarter,Amount\nBo,25/26,Q1,6",
  ) == ["2: “last” isn't a year such as 2026.", "2: “25/26” isn't a year such as 2026."]
}

test "a Year column is passed over if it has the year's total, or the row has a full date" {
  expect outcome(
    "Rep,Q1,Year\nBo,5000,5000",
    "Deal,Rep,Year,Date,Amount\nA,Bo,{each("2027", "1")},2026-03-01,6",
  ) == ["Bo 2026 Q1 500000 A=600"]
}

// Sheets whose only row with a currency is on line 2, in the deals or in either layout of quotas.
fn sheets_in(currency: Str) -> List<Sheets> {
  (headings, cells) = each(
    ("Currency", currency),
    ("CURRENCY\u{200b}", currency),
    ("Currency,Currency", "USD,{currency}"),
  )
  deals = "Rep,Quarter,Amount\nBo,Q1,5"
  [
    Sheets { quotas: two_quotas, deals: "Rep,Quarter,Amount,{headings}\nBo,Q1,5,{cells}" },
    Sheets { quotas: "Rep,Quarter,Quota,{headings}\nBo,Q1,9,{cells}", deals },
    Sheets { quotas: "{headings},Rep,Q1\n{cells},Bo,9", deals },
  ]
}

test "a row counts if its currency is USD or blank" {
  for pasted in sheets_in(each("USD", "usd", " Usd ", "", " ")) { expect pasted.read() succeeds }
}

test "any other currency is refused, in either sheet" {
  currency =
    each("JPY", "eur", "CAD", "$", "US$", "U.S.D.", "USDT", "USD 000", "Dollars", "円", "-")
  for pasted in sheets_in(currency) {
    expect outcome(pasted.quotas, pasted.deals)
      == ["2: “{currency}” isn't USD. Give this row in US dollars, marked USD."]
  }
}

test "a column whose heading names a quarter is never passed over" {
  word = "{each("Q", "q")}{each(1..=4)}"
  gap = each(" ", "-", "_", "/", ": ", "\u{a0}", "–")
  heading = each("{word}{gap}2026 (ramp)", "Revised{gap}{word}", "{word}{gap}Q4", "{word}{gap}202")
  sheet = each("Rep,Q1,{heading}\nBo,9,9", "Rep,{heading},Q1\nBo,,9", "Rep,{heading}\nBo,9")
  expect outcome(sheet, one_deal)
    == ["1: “{heading}” isn't a quarter such as Q1 2026. Rename or remove that column."]
}

test "other headings are passed over, and so are all beside a Quarter column" {
  heading = each("HQ1", "FAQ 1", "Q10", "Q5 plan", "Q1x", "Q&A 1", "Total", "")
  sheet = each("Rep,{heading},Q1\nBo,x,9", "Rep,Quarter,Quota,Q2 notes\nBo,Q1,9,x")
  expect outcome(sheet, one_deal) == ["Bo Q1 900 A=500"]
}

const needs_years =
  "1: The quarters don't rise from left to right. Give their years, as in Q4 2025."

test "columns with no year are read in the order they're written, or refused" {
  (first, second, third) = (each(1..=4), each(1..=4), each(1..=4))

  // None of these gives the three columns a year.
  (heading, cell) = each(("Notes", "2026"), ("Year", ""), ("Year", "6"), ("Q1 2030", ""))
  sheet = "Rep,Q{first},{heading},Q{second},Q{third}\nBo,1,{cell},2,3"
  read = outcome(sheet, "Deal,Rep,Quarter,Amount\nA,Bo,Q{first} 2026,0")
  if first < second < third {
    expect read == ["Bo 2026 Q{first} 100 A=0", "Bo 2026 Q{second} 200", "Bo 2026 Q{third} 300"]
  } else {
    expect read[0] == needs_years
  }
}

test "columns with a year can come in any order" {
  sheet = each("Rep,Q4 2026,Q1 2026\nBo,4,1", "Rep,Year,Q4,Q1\nBo,2026,4,1\nCy")
  expect outcome(sheet, one_deal) == ["Bo 2026 Q1 100 A=500", "Bo 2026 Q4 400"]
}

test "a Year column has to give every row's falling quarters a year" {
  expect outcome("Rep,Year,Q4,Q1\nBo,2026,4,1\nCy,,4,1", one_deal) == [needs_years]
}

test "target pay is found whatever its heading's case and spacing" {
  gap = each(" ", "", "  ", "\u{a0}", "\u{200b} ", "\n")
  (heading, cents) = each(("TARGET{gap}Pay", 20_00), (" annual{gap}Target{gap}PAY", 5_00))
  expect outcome("Rep,\"{heading}\",Q1\nBo,$20,9", one_deal) == ["Bo Q1 900 for {cents} A=500"]
}

test "a column that's headed just Target isn't target pay" {
  sheet = each(
    "Rep,Quarter,Target\nBo,Q1,9",
    "Rep,Quarter,Quota,Target\nBo,Q1,9,5",
    "Rep,Target,Q1\nBo,5,9",
  )
  expect outcome(sheet, one_deal) == ["Bo Q1 900 A=500"]
  expect outcome("Rep,Quarter,Target pay,Target\nBo,Q1,5,9", one_deal)
    == ["Bo Q1 900 for 500 A=500"]
  expect outcome("Rep,Quarter,Target pay\nBo,Q1,5", one_deal) == ["1: No column is headed Quota."]
}

test "two columns of target pay are refused, even if they agree" {
  (heading, cell, fault) = each(
    ("target pay", "5", "is headed “Target pay”"),
    ("Annual target pay", "20", "gives target pay"),
  )
  expect outcome("Rep,Target pay,Q1,{heading}\nBo,5,9,{cell}", one_deal)
    == ["1: More than one column {fault}. Keep just one."]
}
