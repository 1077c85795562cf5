// Reads names, stages, amounts, quarters and dates as a spreadsheet writes them. A cell that could
// be misread is refused.
import decimal
import json { Json }
import time
import unicode
import ../rules/money { Cents }
import ../rules/quarter { Quarter, QuarterNumber, unnamed_year }

// How to read a date such as 3/4/2026.
pub type DateOrder = month_first | day_first
pub DateOrder is Json

pub type Stage = won | lost

const months: List<Text> = [
  "january", "february", "march", "april", "may", "june", "july", "august", "september", "october",
  "november", "december",
]

// Reps and deals are known by their names, so two names mustn't differ only in what a page doesn't
// show: their spacing, an invisible character, or how an accent was typed.
pub fn read_name(cell: Str) -> Text {
  var visible = "", last: Char = ' '
  for c in cell.chars {
    if not unicode.is_default_ignorable(c) {
      last = c
    } else if not can_reshape(c, last) {
      continue
    }

    visible.push_char(c)
  }

  unicode.words(unicode.nfc(visible)).join(" ")
}

// Joiners and variation selectors are invisible, but change how Persian or an emoji is drawn.
fn can_reshape(mark: Char, last: Char) -> Bool {
  mark is '\u{200c}' | '\u{200d}' | '\u{fe00}'..='\u{fe0f}' | '\u{e0100}'..='\u{e01ef}'
    and not (last <= '~' or last.is_space() or unicode.script(last) == :latin)
}

// Reads "Won" or "Closed Lost", whatever its case, spacing and punctuation.
pub fn read_stage(cell: Str) -> Stage? {
  match unicode.split_where(cell, is_spacing_or_punctuation).join("").lower_ascii() {
    "won" | "closedwon" => :won
    "lost" | "closedlost" => :lost
    else => none
  }
}

// Outside ASCII, a symbol such as ❌ may change what a stage means.
fn is_spacing_or_punctuation(c: Char) -> Bool {
  if c <= '~' { return c is not 'a'..='z' | 'A'..='Z' | '0'..='9' }
  c.is_space() or unicode.is_default_ignorable(c) or unicode.category(c).label.starts_with("P")
}

// Reads "1234.5" or "$1,234.50". A minus sign or parentheses make it negative.
pub fn read_amount(cell: Str) -> Cents? {
  // $5$6 may be two amounts, and 0,500 may mean a half.
  number = unicode.trim_where(cell, c => not c.is_digit())
  if number.has('$') or (number.starts_with("0") and number.has(',')) { return none }
  read_signed(cell)
}

// This is true of $5$6 and 0,500 too, though they can't be read.
pub fn looks_like_amount(cell: Str) -> Bool { read_signed(cell) is not none }

fn read_signed(cell: Str) -> Cents? {
  bare = cell.replace("$", "")
  text = bare.trim()
  if text.strip_prefix("-") is some(rest) { return -(try read_unsigned(rest)) }
  if text.strip_prefix("(") is some(rest) {
    return -(try read_unsigned(try rest.strip_suffix(")")))
  }

  read_unsigned(text)
}

fn read_unsigned(text: Str) -> Cents? {
  (whole, fraction) = text.trim().cut('.')
  groups = whole.split(',').list()
  if not groups.all(group => group.bytes.all(byte => byte.is_digit())) { return none }

  // Any other comma may be a decimal mark, and dropping it would multiply the amount.
  is_in_thousands = 1 <= groups[0].size <= 3 and groups[1..].all(group => group.size == 3)
  if groups.size > 1 and not is_in_thousands { return none }

  // In the same way, 1.500 may mean fifteen hundred.
  cents = fraction else "0"
  if text.is_blank() or cents.size > 2 or cents.parse_digits(10) is none { return none }
  decimal.read("0{whole.replace(",", "")}.{cents}", 2)
}

// Reads "Q3", "Q3 2026", "2026-Q3" or "FY26 Q3".
pub fn read_quarter(cell: Str) -> Quarter? {
  (year, number) = match words_of(cell).filter(word => word != "fy")[..] {
    ["q", n] => (unnamed_year, try n.to_int())
    ["q", n, y] | [y, "q", n] => (try read_year(y), try n.to_int())
    else => return none
  }

  Quarter { year, number: try QuarterNumber.of(number) }
}

// Reads "2026" or "FY26". With no quarter or date round it, a number such as 5000 isn't a year.
pub fn read_year_alone(cell: Str) -> Int? {
  words = words_of(cell).filter(word => word != "fy")
  [digits] = words[..] else return none
  year = try read_year(digits)
  if 1900 <= year <= 2099 { year } else { none }
}

// Reads a quarter, or else a date, which falls in a quarter of the calendar year.
pub fn read_quarter_or_date(cell: Str, order: DateOrder) -> Quarter? {
  if read_quarter(cell) is some(quarter) { return quarter }
  date = try read_date(cell, order)
  Quarter { year: date.year, number: (date.month + 2) / 3 }
}

// Reads "2026-03-04", "3/4/26", "4 Mar 2026" or "March 4, 2026", and ignores a time after it.
fn read_date(cell: Str, order: DateOrder) -> time.Date? {
  words = words_of(cell)
  [first, second, third, ..] = words[..] else return none
  if first.size == 4 and is_number(first) { return date_of(first, second, third) }
  if has_time_for_year(cell, words) { return none }
  is_day_first = not is_number(second) or (is_number(first) and order == :day_first)
  if is_day_first { date_of(third, second, first) } else { date_of(third, first, second) }
}

// Whether a date has no year before its time, as in "Mar 4 10:30", "3/4 10 am" or "10:30 12 Mar".
pub fn lacks_year_before_time(cell: Str) -> Bool { has_time_for_year(cell, words_of(cell)) }

fn has_time_for_year(cell: Str, words: [Text]) -> Bool {
  [first, _, third, ..] = words else return false
  if third.size > 2 or (first.size == 4 and is_number(first)) { return false }
  gaps = gaps_between(words, cell)
  is_time_first = gaps[0].has(':') or (gaps[0] == "." and gaps[1] == " " and words.size > 3)
  if is_hour(first) and is_time_first { return true }
  fourth = words.get(3) else return false
  if not is_hour(third) { return false }

  // In 3/4/10 or 04MAR10, the third number belongs to the date, and a whole time may follow it.
  has_minutes = is_number(fourth) and (gaps[2].trim() == ":" or gaps[2] == ".")
  if gaps[0] == gaps[1] and gaps[1] is "/" | "-" | "." | "" {
    return has_minutes and not (is_hour(fourth) and gaps.get(3) is some(":" | "."))
  }

  has_minutes or fourth is "am" | "pm" | "a" | "p" | "h"
}

fn is_hour(word: Str) -> Bool { word.to_int() is some(0..=24) }

// What a cell has between each of its words and the next.
fn gaps_between(words: [Text], cell: Str) -> List<Text> {
  lower = cell.lower_ascii()
  var rest: Str = lower, gaps = List<Text>()
  for at, word in words {
    (gap, after) = rest.cut_text(word)
    if at > 0 { gaps.push(gap) }
    rest = after else panic("the words are the cell's own")
  }

  gaps
}

fn date_of(year: Str, month: Str, day: Str) -> time.Date? {
  time.Date.of(try read_year(year), try read_month(month), try day.to_int())
}

fn read_month(word: Str) -> Int? {
  if is_number(word) { return word.to_int() }
  if word.size < 3 { return none }
  (try months.find_where(month => month.starts_with(word))) + 1
}

fn read_year(word: Str) -> Int? {
  year = try word.to_int()
  if word.size == 2 { 2000 + year } else if 1000 <= year <= 9999 { year } else { none }
}

fn is_number(word: Str) -> Bool { word.to_int() is not none }

// Splits a cell into its runs of letters and its runs of digits, in lower case.
pub fn words_of(cell: Str) -> List<Text> {
  var spaced = "", was_digit = false
  for byte in cell.lower_ascii().bytes {
    if byte.is_digit() != was_digit { spaced.push(' ') }
    spaced.push(if byte is 'a'..='z' | '0'..='9' { byte } else { ' ' })
    was_digit = byte.is_digit()
  }

  spaced.words().list().map(word => Text(word))
}
