// Reads the pasted sheet of deals. Each row is a won deal, a lost one or a problem.
import ../rules/money { Amount }
import ../rules/quarter { Quarter, unnamed_year }
import ./dates { DateOrder }
import ./headings { Header }
import ./names
import ./rows { Problem, Row }
import ./splitting { Sheet, has_row_count }
import ./stages
import ./strays { refuse_cut_amounts, refuse_stray_quotes }
import ./years { in_year, missing_years }

pub data DealRow { line: Int, rep: Text, quarter: Quarter, name: Text, amount: Amount }
pub data Deals { won: List<DealRow> = [], lost_count: Int = 0 }

// Where each part of a deal is in its row.
data Columns {
  width: Size,
  rep: Size,
  quarter_or_date: Size,
  amount: Size,
  name: Size?,
  year: Size?,
  stages: List<Size>,
  currencies: List<Size>,

  // The headings of the quarters and of the close dates, if the sheet has both.
  quarter_and_date: (Text, Text)?,
}

fn Columns.new(header: Header) -> Columns {
  Columns {
    width: header.width(),
    rep: header.find_needed(:rep),
    quarter_or_date: header.find_needed(:quarter_or_date),
    amount: header.find_needed(:amount),
    name: header.find(:deal),
    year: header.find(:year),
    stages: header.find_all(:stage),
    currencies: header.find_all(:currency),
    quarter_and_date: quarter_and_date_in(header),
  }
}

fn quarter_and_date_in(header: Header) -> (Text, Text)? {
  (header.row.cell(try header.find(:quarter)), header.row.cell(try header.find(:date)))
}

pub fn read_deals(text: Str, order: DateOrder, edit problems: List<Problem>) -> Deals {
  claim if problems.is_empty() { has_row_count(text, result.won.size + result.lost_count) }

  // Every won deal has a year, or none has.
  claim if problems.is_empty() {
    result.won.all(it => it.quarter.year == unnamed_year)
      or result.won.all(it => it.quarter.year != unnamed_year)
  }

  sheet = splitting.split(text, edit problems) else return Deals {}
  problems.extend(sheet.header.deal_problems())
  if not problems.is_empty() { return Deals {} }

  columns = Columns(sheet.header)
  deals = deals_in(sheet, columns, order, edit problems)
  faults = missing_years(deals.won.map(it => (it.line, it.quarter)))
  problems.extend(faults)
  if faults.is_empty() { deals } else { Deals {} }
}

fn deals_in(
  take sheet: Sheet,
  columns: Columns,
  order: DateOrder,
  edit problems: List<Problem>,
) -> Deals {
  // No deal comes from a lost row, and just the lost rows are left out.
  claim if problems.is_empty() {
    every deal in result.won {
      any row in old sheet.rows { row.line == deal.line and not is_lost(row, columns) }
    }
  }

  claim if problems.is_empty() {
    result.lost_count == (old sheet.rows).count(row => is_lost(row, columns))
  }

  claim if problems.is_empty() { result.won.size + result.lost_count == old sheet.rows.size }

  refuse_stray_quotes(
    edit sheet,
    edit problems,
    row => is_lost(row, columns) or is_deal(row, columns, order),
  )
  var deals = Deals { lost_count: leave_out_lost(edit sheet.rows, columns) }
  refuse_cut_amounts(edit sheet, edit problems, columns.amount)

  for done, row in sheet.rows {
    invariant if problems.is_empty() {
      every i, kept in sheet.rows[..done] {
        deals.won[i].line == kept.line and kept.cells.size <= columns.width
      }
    }

    {
      row.check_width(columns.width)
      check_won(row, columns)
      row.check_dollars(columns.currencies)
      check_quarter(row, columns)
      deals.won.push(deal_in(row, columns, order))
    } catch problem {
      problems.push(problem)
    }
  }

  if deals.won.is_empty() and problems.is_empty() {
    problems.push(sheet.header.row.problem("Every deal here was lost. Add the ones that were won."))
  }

  deals
}

// Returns how many rows were lost. One that's too wide stays to be refused, since another of its
// cells may have been pushed under Stage.
fn leave_out_lost(edit rows: List<Row>, columns: Columns) -> Int {
  row_count = rows.size
  rows.retain(row => row.cells.size > columns.width or not is_lost(row, columns))
  row_count - rows.size
}

fn is_lost(row: Row, columns: Columns) -> Bool {
  not columns.stages.is_empty()
    and columns.stages.all(at => stages.read_stage(row.cell(at)) == :lost)
}

// With no column of stages, every deal was won.
fn check_won(row: Row, columns: Columns) {
  for at in columns.stages {
    written = row.cell(at)
    fault = match stages.read_stage(written) {
      some(:won) => continue
      some(:lost) => "Its stages don't agree"
      none if written.is_empty() => "The stage is missing"
      none => "“{written}” isn't a known stage"
    }

    fail row.problem("{fault}. Write Won or Lost, or remove the row.")
  }
}

// Beside the close dates, a Period that isn't a quarter is something else, such as a contract's
// term.
fn check_quarter(row: Row, columns: Columns) {
  (heading, date_heading) = columns.quarter_and_date else return
  if dates.read_quarter(row.cell(columns.quarter_or_date)) is not none { return }
  advice = "To go by “{date_heading}”, rename or remove “{heading}”."
  fail row.problem("“{heading}” needs a quarter such as Q1 2026. {advice}")
}

fn deal_in(row: Row, columns: Columns, order: DateOrder) -> DealRow {
  claim if succeeds { result.line == row.line }

  row.check_width(columns.width)
  written = row.cell(columns.quarter_or_date)
  quarter =
    dates.read_quarter_or_date(written, order) else fail row.problem(dates.fault_in(written))
  amount =
    Amount.of(row.cents(columns.amount)) else fail row.problem("A deal can't be over $1 billion.")
  DealRow {
    line: row.line,
    rep: row.rep(columns.rep),
    quarter: in_year(quarter, row.cell(columns.year), row),
    name: names.read_name(row.cell(columns.name)),
    amount,
  }
}

fn is_deal(row: Row, columns: Columns, order: DateOrder) -> Bool {
  _ = deal_in(row, columns, order) catch _ { return false }
  true
}
