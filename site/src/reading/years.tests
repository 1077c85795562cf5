import test_tabs
import ../pages { answer, dated_deals, usual_answer }
import ../rules/quarter { QuarterNumber }
import ./examples { one_deal, outcome }

test "a Year column keeps the quarters of different years apart" {
  expect outcome(
    "Rep,Year,Quarter,Quota\nBo,2025,Q4,9\nBo,2026,Q1,9",
    "Deal,Rep,Year,Quarter,Amount\nAcme,Bo,2025,Q4,3\nBolt,Bo,2026,Q1,8",
  ) == ["Bo 2025 Q4 900 Acme=300", "Bo 2026 Q1 900 Bolt=800"]
  expect outcome("Rep,Q1 2026\nBo,9", "Rep,Year,Quarter,Amount\nBo,2025,Q1,6\nBo,2026,Q1,6")
    == ["2: Bo has no quota for 2025 Q1."]
}

type Year = Int where 2024 <= it <= 2026

test "a year means the same in a column of its own as beside its quarter" (
  periods: [(Year, QuarterNumber); 3],
) {
  heading = each("Year", "Fiscal Year", "FY")
  is_short = each(false, true)
  var together = "Rep,Quarter,Amount", apart = "Rep,{heading},Quarter,Amount"
  var across = "Rep,{heading},Q1,Q2,Q3,Q4"
  for i, (year, number) in periods {
    written = if is_short { "FY{year % 100}" } else { "{year}" }
    together.add("\nBo,Q{number} {year},{i + 1}")
    apart.add("\nBo,{written},Q{number},{i + 1}")
    across.add("\nBo,{written}{",".repeat(number)}{i + 1}")
  }

  expect outcome(each(together, apart, across), each(together, apart))
    == outcome(together, together)
}

type YearPlace = nowhere | with_quarter | own_column

test "a quarter gets the year that it was meant to have, or the years are asked for" {
  periods = each([(2026, 1), (2026, 2), (2026, 3)], [(2025, 4), (2026, 1), (2026, 2)])
  var down = "Rep,Year,Quarter,Amount", whole = copy down, headings = "Rep,Year", across = ""
  var plain_count = 0
  for i, (year, number) in periods {
    place = YearPlace.all[each(0..3)]
    quarter = if place == :with_quarter { "Q{number} {year}" } else { "Q{number}" }
    year_cell = if place == :own_column { "{year}" } else { "" }
    down.add("\nBo,{year_cell},{quarter},{i + 1}")
    whole.add("\nBo,,Q{number} {year},{i + 1}")
    headings.add(",{quarter}")
    across.add("\nBo,{year_cell}{",".repeat(i + 1)}{i + 1}")
    plain_count += Int(place == :nowhere)
  }

  read = each(outcome(down, whole), outcome(headings + across, whole), outcome(whole, down))
  if plain_count == 0 or (plain_count == 3 and periods[0].0 == 2026) {
    expect read == outcome(whole, whole)
  } else if plain_count < 3 {
    expect read.all(problem => problem.contains("Give their years"))
  } else {
    expect read.all(problem => problem[0].is_digit())
  }
}

test "a date counts as having a year, and a lost deal or a blank quota doesn't count" {
  dated = "Deal,Rep,Date,Amount,Stage\nA,Bo,2026-01-05,5,Won\nB,Bo,Q1,6,"
  expect outcome("Rep,Q1 2026,Q2\nBo,9,", dated + "Lost") == ["Bo 2026 Q1 900 A=500"]
  expect outcome("Rep,Q1 2026\nBo,9", dated + "Won")
    == ["3: Q1 has no year, but other quarters in this sheet do. Give their years, as in Q4 2025."]
}

test "where one deal has a year, it's the others that are reported" {
  expect outcome("Rep,Q1\nBo,9", "Deal,Rep,Quarter,Amount\nB,Bo,Q1,1\nA,Bo,20Q1,1\nC,Bo,Q1,1") == [
    "2: Q1 has no year, but other quarters in this sheet do. Give their years, as in Q4 2025.",
    "4: Q1 has no year, but other quarters in this sheet do. Give their years, as in Q4 2025.",
  ]
}

test "a year that can't be read is refused" {
  expect outcome(
    each("Rep,Year,Q1\nBo,last,9", "Rep,Year,Quarter,Quota\nBo,last,Q1,9"),
    "Rep,Year,Quarter,Amount\nBo,25/26,Q1,6",
  ) == ["2: “last” isn't a year such as 2026.", "2: “25/26” isn't a year such as 2026."]
}

test "a Year column is passed over if it has the year's total, or the row has a full date" {
  expect outcome(
    "Rep,Q1,Year\nBo,5000,5000",
    "Deal,Rep,Year,Date,Amount\nA,Bo,{each("2027", "1")},2026-03-01,6",
  ) == ["Bo 2026 Q1 500000 A=600"]
}

const needs_years =
  "1: The quarters don't rise from left to right. Give their years, as in Q4 2025."

test "columns with no year are read in the order they're written, or refused" {
  (first, second, third) = (each(1..=4), each(1..=4), each(1..=4))

  // None of these gives the three columns a year.
  (heading, cell) = each(("Notes", "2026"), ("Year", ""), ("Year", "6"), ("Q1 2030", ""))
  sheet = "Rep,Q{first},{heading},Q{second},Q{third}\nBo,1,{cell},2,3"
  read = outcome(sheet, "Deal,Rep,Quarter,Amount\nA,Bo,Q{first} 2026,0")
  if first < second < third {
    expect read == ["Bo 2026 Q{first} 100 A=0", "Bo 2026 Q{second} 200", "Bo 2026 Q{third} 300"]
  } else {
    expect read[0] == needs_years
  }
}

test "columns with a year can come in any order" {
  sheet = each("Rep,Q4 2026,Q1 2026\nBo,4,1", "Rep,Year,Q4,Q1\nBo,2026,4,1\nCy")
  expect outcome(sheet, one_deal) == ["Bo 2026 Q1 100 A=500", "Bo 2026 Q4 400"]
}

test "a Year column has to give every row's falling quarters a year" {
  expect outcome("Rep,Year,Q4,Q1\nBo,2026,4,1\nCy,,4,1", one_deal) == [needs_years]
}

fn lacks_year(line: Int, quarter: Str) -> Text {
  "Line {line}: {quarter} has no year, but other quarters in this sheet do. Give their years, as in Q4 2025."
}

test "a year that's written only where it changes has to be filled in" with test_tabs {
  (quota_year, deal_year) = (each("", "2026"), each("", "2026"))
  shown = answer(
    "Rep,Year,Quarter,Quota\nAnn,2025,Q4,100000\nAnn,2026,Q1,100000\nAnn,{quota_year},Q2,100000",
    "Deal,Rep,Quarter,Amount\nA,Ann,Q1 2026,100000\nB,Ann,Q2 {deal_year},100000",
  )
  var expected = List<Text>()
  if quota_year.is_empty() { expected.push(lacks_year(4, "Q2")) }
  if deal_year.is_empty() { expected.push(lacks_year(3, "Q2")) }
  expect shown == if expected.is_empty() { usual_answer } else { expected }
}

test "the Q1 after Q4 2025 isn't taken for 2025's" with test_tabs {
  expect answer(
    "Rep,Q4 2025,Q1\nAnn,100000,100000\nBo,100000,100000",
    "Deal,Rep,Quarter,Amount\nA,Ann,Q4,30000\nB,Ann,Q1,90000",
  ) == [lacks_year(1, "Q1")]
}

test "quotas with no years take the year of the deals' dates" with test_tabs {
  expect answer("Rep,Q1,Q2\nAnn,100000,100000", dated_deals("Close date")) == usual_answer
}
