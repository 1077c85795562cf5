// Reads the pasted sheet of quotas, in either of its layouts.
import ../rules/money { Quota, TargetPay }
import ../rules/quarter { Quarter, unnamed_year }
import ./amounts
import ./dates
import ./headings { Header, QuarterColumns }
import ./names
import ./rows { Problem, Row }
import ./splitting { Sheet }
import ./strays { refuse_cut_amounts, refuse_stray_quotes }
import ./years { in_year, missing_years }

pub data QuotaRow {
  line: Int,
  rep: Text,
  quarter: Quarter,
  quota: Quota,
  target_pay: TargetPay? = none,
}

// Where each part of a quota is in its row.
data Columns {
  width: Size,
  rep: Size,
  layout: Layout,
  year: Size?,
  target_pay: PayColumn?,
  currencies: List<Size>,
}

// A sheet has either a row for each rep and quarter, or a column for each quarter.
type Layout = down(quarter: Size, quota: Size) | across(QuarterColumns)

// A column of target pay, and how many quarters its figures cover.
data PayColumn { at: Size, quarter_count: Int }

fn Columns.new(header: Header) -> Columns {
  layout: Layout = if header.has_quarters_across() {
    :across(header.quarter_columns())
  } else {
    :down(quarter: header.find_needed(:quarter_or_date), quota: header.find_needed(:quota))
  }

  Columns {
    width: header.width(),
    rep: header.find_needed(:rep),
    layout,
    year: header.find(:year),
    target_pay: header.find(:target_pay).map(at => {
      PayColumn { at, quarter_count: if header.is_annual_pay(at) { 4 } else { 1 } }
    }),
    currencies: header.find_all(:currency),
  }
}

// The columns of quotas and of target pay, from left to right.
fn Columns.amounts(self) -> List<Size> {
  var places: List<Size> = match @layout {
    :down(_, quota) => [quota]
    :across(quarters) => quarters.found.map(((at, _)) => at)
  }

  if @target_pay is some(column) { places.push(column.at) }
  places.sorted()
}

pub fn read_quotas(text: Str, edit problems: List<Problem>) -> List<QuotaRow> {
  // Every quota has a year, or none has.
  claim if problems.is_empty() {
    result.all(it => it.quarter.year == unnamed_year)
      or result.all(it => it.quarter.year != unnamed_year)
  }

  sheet = splitting.split(text, edit problems) else return []
  problems.extend(sheet.header.quota_problems())
  if not problems.is_empty() { return [] }

  columns = Columns(sheet.header)
  quotas = quotas_in(sheet, columns, edit problems)
  faults = quarter_faults(quotas, columns)
  problems.extend(faults)
  if faults.is_empty() { quotas } else { [] }
}

fn quotas_in(take sheet: Sheet, columns: Columns, edit problems: List<Problem>) -> List<QuotaRow> {
  refuse_stray_quotes(edit sheet, edit problems, row => has_quota(row, columns))
  for at in columns.amounts() { refuse_cut_amounts(edit sheet, edit problems, at) }

  var quotas = List<QuotaRow>()
  for row in sheet.rows {
    {
      check_not_total(row, columns)
      found = quotas_in_row(row, columns)
      if found.is_empty() { continue }
      row.check_dollars(columns.currencies)
      target_pay = columns.target_pay.map(column => target_pay_in(row, column))
      quotas.append(found.map(quota => QuotaRow { ..quota, target_pay }))
    } catch problem {
      problems.push(problem)
    }
  }

  quotas
}

// Whether the quarters have their years can be told only once the rows have been read.
fn quarter_faults(quotas: [QuotaRow], columns: Columns) -> List<Problem> {
  match columns.layout {
    :down(_, _) => missing_years(quotas.map(it => (it.line, it.quarter)))

    // The years come first, since a second Q1 more often needs its year than removing.
    :across(quarters) => year_faults(quotas, quarters, columns.year is not none) + quarters.repeats
  }
}

fn year_faults(
  quotas: [QuotaRow],
  quarters: QuarterColumns,
  has_year_column: Bool,
) -> List<Problem> {
  // A Year column gives no year to a row where it's blank, or has a total.
  lacks_years = not has_year_column or quotas.any(it => it.quarter.year == unnamed_year)
  if lacks_years and quarters.out_of_order is some(problem) { return [problem] }
  missing_years(
    quotas.map(it => (if has_year_column { it.line } else { quarters.line }, it.quarter))
  )
}

fn check_not_total(row: Row, columns: Columns) {
  name = names.read_name(row.cell(columns.rep))
  if name.lower_ascii() is "total" | "totals" | "grand total" {
    fail row.problem("“{name}” isn't a rep. Remove this row.")
  }
}

fn has_quota(row: Row, columns: Columns) -> Bool {
  (quotas_in_row(row, columns).size > 0) catch _ { false }
}

fn quotas_in_row(row: Row, columns: Columns) -> List<QuotaRow> {
  row.check_width(columns.width)
  match columns.layout {
    :down(quarter_at, quota_at) => [quota_down(row, columns, quarter_at, quota_at)]
    :across(quarters) => quotas_across(row, columns, quarters)
  }
}

fn quota_down(row: Row, columns: Columns, quarter_at: Size, quota_at: Size) -> QuotaRow {
  written = row.cell(quarter_at)
  quarter = dates.read_quarter(written)
    else fail row.problem("“{written}” isn't a quarter such as Q1 2026.")
  QuotaRow {
    line: row.line,
    rep: row.rep(columns.rep),
    quarter: in_year(quarter, row.cell(columns.year), row),
    quota: quota_in(row, quota_at),
  }
}

// A blank cell means that the rep had no quota in that quarter.
fn quotas_across(row: Row, columns: Columns, quarters: QuarterColumns) -> List<QuotaRow> {
  // Beside the quarters, a column that's headed Year may have their total.
  year = row.cell(columns.year)
  is_total = dates.read_year_alone(year) is none and amounts.read_amount(year) is not none

  var quotas = List<QuotaRow>()
  for (at, quarter) in quarters.found {
    if row.cell(at).is_empty() { continue }
    quotas.push(QuotaRow {
      line: row.line,
      rep: row.rep(columns.rep),
      quarter: if is_total { quarter } else { in_year(quarter, year, row) },
      quota: quota_in(row, at),
    })
  }

  quotas
}

fn quota_in(row: Row, at: Size) -> Quota {
  Quota.of(row.cents(at))
    else fail row.problem("A quota has to be above zero, and at most $1 billion.")
}

fn target_pay_in(row: Row, column: PayColumn) -> TargetPay {
  if row.cell(column.at).is_empty() { fail row.problem("The target pay is missing.") }
  TargetPay.of(row.cents(column.at) / column.quarter_count)
    else fail row.problem("Target pay has to come to between $0.01 and $250,000 a quarter.")
}
