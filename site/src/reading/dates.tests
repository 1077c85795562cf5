fn label(cell: Str, order: DateOrder = :month_first) -> Text? {
  read_quarter_or_date(cell, order).map(quarter => quarter.label())
}

test "quarters are read with the year on either side, or with none" {
  expect label(each("Q3 2026", "2026-Q3", "2026q3", "FY26 Q3", "Q3 '26")) == "2026 Q3"
  expect label("q3") == "Q3"
  expect label(each("Q5", "Q0 2026", "3", "", "Q3 202", "soon")) is none
}

test "a date falls in its calendar quarter" {
  expect label(each("2026-03-31", "3/31/26", "31 Mar 2026", "March 31, 2026")) == "2026 Q1"
  expect label(each("2026-04-01T09:30:00Z", "4/1/2026 9:30 AM", "June 30 2026")) == "2026 Q2"
  expect label(each("1-Oct-26", "2026/12/31")) == "2026 Q4"
  expect label(each("2026-02-30", "31/3/2026", "1 Ju 2026")) is none
}

test "the order of day and month matters only when both are numbers" {
  expect label("3/4/2026", order: :month_first) == "2026 Q1"
  expect label("3/4/2026", order: :day_first) == "2026 Q2"
  expect label(each("2026-03-04", "Mar 4 2026"), order: :day_first) == "2026 Q1"
}

fn some_time() -> Text {
  ending = each(
    ":30",
    ":10:15",
    ":30:15.250",
    ":30:00+01:00",
    ":30 PM",
    " : 30",
    ".30",
    "h30",
    "am",
    " PM",
    " a.m.",
  )
  each("00", "09", "9", "10", "12", "23", "24") + ending
}

test "no part of a time is taken for a year" {
  day = each("Mar 4", "4 March", "3/4", "03-04", "3.4.", "4-Mar", "04MAR")
  time = some_time()
  cell = each(day + each(" ", ", ", " - ", " @ ", "\u{a0}") + time, "{time} {day}", time)
  expect label(cell, order: each(:month_first, :day_first)) is none
}

test "a date with a year is read whatever time follows it" {
  year = each("12", "26", "2026")
  date = each("Mar 4 ", "4 March, ", "3/4/", "03-04-", "3.4.", "4-Mar-", "04MAR") + year
  time = each("", each(" ", ", ", " - ", " at ", "T") + some_time())
  expect label(date + time) == "20{year[year.size - 2..]} Q1"
}

test "a colon can join a whole time to a year, but minutes alone make it an hour" {
  expect label(each("04MAR23:10:30:00", "04/Mar/2023:10:30", "2023:03:04 10:30")) == "2023 Q1"
  expect label(each("Mar-4-10:30", "3/4/10:30", "3/4/10:30:15")) is none
}

test "a dot between the first two numbers makes a time only if a day and a month follow" {
  expect label(each("10.3.26", "10.3 26"), order: :day_first) == "2026 Q1"
  expect label("10.3 12 Mar", order: :day_first) is none
}
