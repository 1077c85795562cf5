// Reads quarters, years and dates as a spreadsheet writes them. One that could be misread is
// refused.
import json { Json }
import time
import ../rules/quarter { Quarter, QuarterNumber, unnamed_year }

// How to read a date such as 3/4/2026.
pub type DateOrder = month_first | day_first
pub DateOrder is Json

const months: List<Text> = [
  "january", "february", "march", "april", "may", "june", "july", "august", "september", "october",
  "november", "december",
]

// Reads "Q3", "Q3 2026", "2026-Q3" or "FY26 Q3".
pub fn read_quarter(cell: Str) -> Quarter? {
  (year, number) = match words_of(cell).filter(word => word != "fy")[..] {
    ["q", n] => (unnamed_year, try n.to_int())
    ["q", n, y] | [y, "q", n] => (try read_year(y), try n.to_int())
    else => return none
  }

  Quarter { year, number: try QuarterNumber.of(number) }
}

// Reads "2026" or "FY26". With no quarter or date round it, a number such as 5000 isn't a year.
pub fn read_year_alone(cell: Str) -> Int? {
  words = words_of(cell).filter(word => word != "fy")
  [digits] = words[..] else return none
  year = try read_year(digits)
  if 1900 <= year <= 2099 { year } else { none }
}

// Reads a quarter, or else a date, which falls in a quarter of the calendar year.
pub fn read_quarter_or_date(cell: Str, order: DateOrder) -> Quarter? {
  if read_quarter(cell) is some(quarter) { return quarter }
  date = try read_date(cell, order)
  Quarter { year: date.year, number: (date.month + 2) / 3 }
}

// Reads "2026-03-04", "3/4/26", "4 Mar 2026" or "March 4, 2026", and ignores a time after it.
fn read_date(cell: Str, order: DateOrder) -> time.Date? {
  words = words_of(cell)
  [first, second, third, ..] = words[..] else return none
  if first.size == 4 and is_number(first) { return date_of(first, second, third) }
  if has_time_for_year(cell, words) { return none }
  is_day_first = not is_number(second) or (is_number(first) and order == :day_first)
  if is_day_first { date_of(third, second, first) } else { date_of(third, first, second) }
}

// Whether a date has no year before its time, as in "Mar 4 10:30", "3/4 10 am" or "10:30 12 Mar".
pub fn lacks_year_before_time(cell: Str) -> Bool { has_time_for_year(cell, words_of(cell)) }

fn has_time_for_year(cell: Str, words: [Text]) -> Bool {
  [first, _, third, ..] = words else return false
  if third.size > 2 or (first.size == 4 and is_number(first)) { return false }
  gaps = gaps_between(words, cell)
  is_time_first = gaps[0].has(':') or (gaps[0] == "." and gaps[1] == " " and words.size > 3)
  if is_hour(first) and is_time_first { return true }
  fourth = words.get(3) else return false
  if not is_hour(third) { return false }

  // In 3/4/10 or 04MAR10, the third number belongs to the date, and a whole time may follow it.
  has_minutes = is_number(fourth) and (gaps[2].trim() == ":" or gaps[2] == ".")
  if gaps[0] == gaps[1] and gaps[1] is "/" | "-" | "." | "" {
    return has_minutes and not (is_hour(fourth) and gaps.get(3) is some(":" | "."))
  }

  has_minutes or fourth is "am" | "pm" | "a" | "p" | "h"
}

fn is_hour(word: Str) -> Bool { word.to_int() is some(0..=24) }

// What a cell has between each of its words and the next.
fn gaps_between(words: [Text], cell: Str) -> List<Text> {
  lower = cell.lower_ascii()
  var rest: Str = lower, gaps = List<Text>()
  for at, word in words {
    (gap, after) = rest.cut_text(word)
    if at > 0 { gaps.push(gap) }
    rest = after else panic("the words are the cell's own")
  }

  gaps
}

fn date_of(year: Str, month: Str, day: Str) -> time.Date? {
  time.Date.of(try read_year(year), try read_month(month), try day.to_int())
}

fn read_month(word: Str) -> Int? {
  if is_number(word) { return word.to_int() }
  if word.size < 3 { return none }
  (try months.find_where(month => month.starts_with(word))) + 1
}

fn read_year(word: Str) -> Int? {
  year = try word.to_int()
  if word.size == 2 { 2000 + year } else if 1000 <= year <= 9999 { year } else { none }
}

fn is_number(word: Str) -> Bool { word.to_int() is not none }

// Splits a cell into its runs of letters and its runs of digits, in lower case.
fn words_of(cell: Str) -> List<Text> {
  var spaced = "", was_digit = false
  for byte in cell.lower_ascii().bytes {
    if byte.is_digit() != was_digit { spaced.push(' ') }
    spaced.push(if byte is 'a'..='z' | '0'..='9' { byte } else { ' ' })
    was_digit = byte.is_digit()
  }

  spaced.words().list().map(word => Text(word))
}
