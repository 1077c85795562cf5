// Reads the rows of a pasted sheet of quotas or deals, finding its columns by their headings.
import unicode
import ../rules/money { Amount, Cents, Quota, TargetPay }
import ../rules/quarter { Quarter, unnamed_year }
import ./cells { DateOrder }
import ./headings { Column, Header }
import ./splitting { Sheet, has_row_count }
import ./strays { refuse_cut_amounts, refuse_stray_quotes }
import ./years { in_year, missing_years }

pub data Problem { line: Int, message: Text }

pub data QuotaRow {
  line: Int,
  rep: Text,
  quarter: Quarter,
  quota: Quota,
  target_pay: TargetPay? = none,
}

pub data Row { line: Int, cells: List<Text>, untrimmed: List<Text> }

// A sheet has either a row for each rep and quarter, or a column for each quarter.
pub fn read_quotas(text: Str, edit problems: List<Problem>) -> List<QuotaRow> {
  // Every quota has a year, or none has.
  claim if problems.is_empty() {
    result.all(it => it.quarter.year == unnamed_year)
      or result.all(it => it.quarter.year != unnamed_year)
  }

  var quotas = List<QuotaRow>()
  var sheet = splitting.split(text, edit problems) else return quotas
  header = sheet.header
  problems.extend(header.quota_problems())
  if not problems.is_empty() { return quotas }

  is_wide = header.has_quarters_across()
  pay_at = header.find(:target_pay)
  refuse_stray_quotes(edit sheet, edit problems, row => has_quota(header, row, is_wide))
  for at, quarter in header.quarters {
    has_quotas = if is_wide { quarter is not none } else { header.find(:quota) == at }
    if has_quotas or pay_at == at { refuse_cut_amounts(edit sheet, edit problems, at) }
  }

  currencies = header.find_all(:currency)
  for row in sheet.rows {
    {
      row.check_not_total(header)
      found = quotas_in(header, row, is_wide)
      if found.is_empty() { continue }
      row.check_dollars(currencies)
      target_pay = pay_at.map(at => row.target_pay(at, header.quarters_paid(at)))
      quotas.append(found.map(quota => QuotaRow { ..quota, target_pay }))
    } catch problem {
      problems.push(problem)
    }
  }

  // The years come first, since a second Q1 more often needs its year than removing.
  faults = year_faults(header, quotas, is_wide) + header.repeats(header.find_quarters())
  problems.extend(faults)
  if faults.is_empty() { quotas } else { [] }
}

fn year_faults(header: Header, quotas: [QuotaRow], is_wide: Bool) -> List<Problem> {
  // A Year column gives no year to a row where it's blank, or has a total.
  has_column = header.find(:year) is not none
  lacks_years = not has_column or quotas.any(it => it.quarter.year == unnamed_year)
  if lacks_years and not header.plain_quarters_rise() {
    return [
      header.row.problem(
        "The quarters don't rise from left to right. Give their years, as in Q4 2025."
      ),
    ]
  }

  is_in_headings = is_wide and not has_column
  missing_years(
    quotas.map(it => (if is_in_headings { header.row.line } else { it.line }, it.quarter))
  )
}

fn quotas_in(header: Header, row: Row, is_wide: Bool) -> List<QuotaRow> {
  row.check_width(header.width())
  if is_wide { quotas_across(header, row) } else { [quota_in(header, row)] }
}

fn has_quota(header: Header, row: Row, is_wide: Bool) -> Bool {
  (quotas_in(header, row, is_wide).size > 0) catch _ { false }
}

fn quota_in(header: Header, row: Row) -> QuotaRow {
  written = row.cell(header.find(:quarter_or_date))
  quarter = cells.read_quarter(written)
    else fail row.problem("“{written}” isn't a quarter such as Q1 2026.")
  QuotaRow {
    line: row.line,
    rep: row.rep(header.find_needed(:rep)),
    quarter: in_year(quarter, row.cell(header.find(:year)), row),
    quota: row.quota(header.find_needed(:quota)),
  }
}

// A blank cell means that the rep had no quota in that quarter.
fn quotas_across(header: Header, row: Row) -> List<QuotaRow> {
  // Beside the quarters, a column that's headed Year may have their total.
  year = row.cell(header.find(:year))
  is_total = cells.read_year_alone(year) is none and cells.read_amount(year) is not none

  var quotas = List<QuotaRow>()
  for at, written in row.cells {
    quarter = header.quarters[at] else continue
    if written.is_empty() { continue }
    quotas.push(QuotaRow {
      line: row.line,
      rep: row.rep(header.find_needed(:rep)),
      quarter: if is_total { quarter } else { in_year(quarter, year, row) },
      quota: row.quota(at),
    })
  }

  quotas
}

pub fn Row.new(line: Int, take untrimmed: List<Text>) -> Row {
  Row { line, cells: untrimmed.map(cell => Text(unicode.trim(cell))), untrimmed }
}

pub fn Row.check_dollars(self, currencies: [Size]) {
  for at in currencies {
    written = @cell(at)
    if written.lower_ascii() is not "usd" | "" {
      fail @problem("“{written}” isn't USD. Give this row in US dollars, marked USD.")
    }
  }
}

fn Row.check_not_total(self, header: Header) {
  name = cells.read_name(@cell(header.find(:rep)))
  if name.lower_ascii() is "total" | "totals" | "grand total" {
    fail @problem("“{name}” isn't a rep. Remove this row.")
  }
}

fn Row.target_pay(self, at: Size, quarter_count: Int) -> TargetPay {
  written = @cell(at)
  if written.is_empty() { fail @problem("The target pay is missing.") }
  TargetPay.of(@cents(at) / quarter_count)
    else fail @problem("Target pay has to come to between $0.01 and $250,000 a quarter.")
}

pub fn Row.problem(self, message: Str) -> Problem { Problem { line: @line, message } }

fn Row.quota(self, at: Size) -> Quota {
  Quota.of(@cents(at)) else fail @problem("A quota has to be above zero, and at most $1 billion.")
}

// It's blank if the sheet has no such column, or if the row leaves off its last cells.
pub fn Row.cell(self, column: Size?) -> Text {
  at = column else return ""
  @cells.get(at) else ""
}

pub fn Row.rep(self, at: Size) -> Text {
  name = cells.read_name(@cell(at))
  if name.is_empty() { fail @problem("The rep's name is missing.") }
  name
}

pub fn Row.cents(self, at: Size) -> Cents {
  written = @cell(at)
  cells.read_amount(written) else fail @problem("“{written}” isn't an amount such as $12,500.00.")
}

// Without this, an unquoted 12,500 between commas would be read as 12.
pub fn Row.check_width(self, width: Size) {
  if @cells.size > width {
    fail @problem("It has more cells than there are headings. Put quotes round any with a comma.")
  }
}
