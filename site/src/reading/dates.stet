// Reads quarters, years and dates as a spreadsheet writes them, and refuses any that are unclear.
import json { Json }
import time
import ../rules/quarter { Quarter, QuarterNumber, unnamed_year }

// How to read a date such as 3/4/2026.
pub type DateOrder = month_first | day_first
pub DateOrder is Json

const months: List<Text> = [
  "january", "february", "march", "april", "may", "june", "july", "august", "september", "october",
  "november", "december",
]

// Reads "Q3", "Q3 2026", "2026-Q3" or "FY26 Q3".
pub fn read_quarter(cell: Str) -> Quarter? {
  (year, number) = match words_of(cell).filter(word => word != "fy")[..] {
    ["q", n] => (unnamed_year, try n.to_int())
    ["q", n, y] | [y, "q", n] => (try read_year(y), try n.to_int())
    else => return none
  }

  Quarter { year, number: try QuarterNumber.of(number) }
}

// Reads "2026" or "FY26". With no quarter or date round it, a number such as 5000 isn't a year.
pub fn read_year_alone(cell: Str) -> Int? {
  words = words_of(cell).filter(word => word != "fy")
  [digits] = words[..] else return none
  year = try read_year(digits)
  if 1900 <= year <= 2099 { year } else { none }
}

// Reads a quarter, or else a date, which falls in a quarter of the calendar year.
pub fn read_quarter_or_date(cell: Str, order: DateOrder) -> Quarter? {
  if read_quarter(cell) is some(quarter) { return quarter }
  date = try read_date(cell, order)
  Quarter { year: date.year, number: (date.month + 2) / 3 }
}

// Reads "2026-03-04", "3/4/26", "4 Mar 2026" or "March 4, 2026", and ignores a time after it.
fn read_date(cell: Str, order: DateOrder) -> time.Date? {
  words = words_of(cell)
  [first, second, third, ..] = words[..] else return none
  if is_full_year(first) { return date_of(first, second, third) }
  if has_time_for_year(cell, words) { return none }
  is_day_first = not is_number(second) or (is_number(first) and order == :day_first)
  if is_day_first { date_of(third, second, first) } else { date_of(third, first, second) }
}

// Says why `read_quarter_or_date` couldn't read a cell.
pub fn fault_in(cell: Str) -> Text {
  if has_time_for_year(cell, words_of(cell)) {
    "“{cell}” needs a year before its time, as in Mar 4 2026 10:30."
  } else {
    "“{cell}” isn't a quarter, or a date in the chosen order."
  }
}

// A word of a cell, and what lies between it and the next word. The last word has no gap.
data Word { text: Str, gap: Text }

// The third word is taken for the year, so this tells whether a time has put something else there.
fn has_time_for_year(cell: Str, texts: [Text]) -> Bool {
  [first, _, third, ..] = texts else return false

  // No time can be in the way in "2026-03-04 10:30" or "Mar 4 2026 10:30".
  if is_full_year(first) or third.size > 2 { return false }
  words = with_gaps(texts, cell)
  has_time_first(words) or has_time_third(words)
}

fn has_time_first(words: [Word]) -> Bool {
  [first, second, _, ..] = words else return false

  // A colon makes a time, as in "10:30 12 Mar". So does a dot in "10.30 12 Mar", but not in the
  // dates "10.3.26" and "10.3 26".
  is_dotted = first.gap == "." and second.gap == " " and words.size > 3
  is_hour(first.text) and (first.gap.has(':') or is_dotted)
}

fn has_time_third(words: [Word]) -> Bool {
  [first, second, third, fourth, ..] = words else return false
  if not is_hour(third.text) { return false }

  // As in "Mar 4 10:30" or "Mar 4 10.30".
  has_minutes = is_number(fourth.text) and (third.gap.trim() == ":" or third.gap == ".")

  // In "3/4/10" or "04MAR10", the third number is joined on like a year. It's an hour only if just
  // minutes follow it, as in "3/4/10:30", and not a whole time, as in "04MAR10:09:30".
  if first.gap == second.gap and first.gap is "/" | "-" | "." | "" {
    is_whole_time_next = is_hour(fourth.text) and fourth.gap is ":" | "."
    return has_minutes and not is_whole_time_next
  }

  // As in "3/4 10 am", "3/4 10 p.m." or "4 Mar 10h30".
  has_minutes or fourth.text is "am" | "pm" | "a" | "p" | "h"
}

fn with_gaps(texts: [Text], cell: Str) -> List<Word> {
  lower = cell.lower_ascii()
  var rest: Str = lower, words = List<Word>()
  for at, text in texts {
    (gap, after) = rest.cut_text(text)
    if at > 0 { words[at - 1].gap = gap }
    words.push(Word { text, gap: "" })
    rest = after else panic("the words are the cell's own")
  }

  words
}

fn date_of(year: Str, month: Str, day: Str) -> time.Date? {
  time.Date.of(try read_year(year), try read_month(month), try day.to_int())
}

fn read_month(word: Str) -> Int? {
  if is_number(word) { return word.to_int() }
  if word.size < 3 { return none }
  (try months.find_where(month => month.starts_with(word))) + 1
}

fn read_year(word: Str) -> Int? {
  year = try word.to_int()
  if word.size == 2 { 2000 + year } else if 1000 <= year <= 9999 { year } else { none }
}

fn is_full_year(word: Str) -> Bool { word.size == 4 and is_number(word) }

fn is_hour(word: Str) -> Bool { word.to_int() is some(0..=24) }

fn is_number(word: Str) -> Bool { word.to_int() is not none }

// Splits a cell into its runs of letters and its runs of digits, in lower case.
fn words_of(cell: Str) -> List<Text> {
  var spaced = "", was_digit = false
  for byte in cell.lower_ascii().bytes {
    if byte.is_digit() != was_digit { spaced.push(' ') }
    spaced.push(if byte is 'a'..='z' | '0'..='9' { byte } else { ' ' })
    was_digit = byte.is_digit()
  }

  spaced.words().list().map(word => Text(word))
}
