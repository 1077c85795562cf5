// Reads the rows of a pasted sheet of quotas or deals, finding its columns by their headings.
import unicode
import ../rules/money { Amount, Cents, Quota, TargetPay }
import ../rules/quarter { Quarter, unnamed_year }
import ./cells { DateOrder }
import ./headings { Column, Header }
import ./splitting { Sheet, has_row_count }
import ./strays { refuse_cut_amounts, refuse_stray_quotes }

pub data Problem { line: Int, message: Text }

pub data QuotaRow {
  line: Int,
  rep: Text,
  quarter: Quarter,
  quota: Quota,
  target_pay: TargetPay? = none,
}

pub data DealRow { line: Int, rep: Text, quarter: Quarter, name: Text, amount: Amount }
pub data Deals { won: List<DealRow> = [], lost_count: Int = 0 }

pub data Row { line: Int, cells: List<Text>, untrimmed: List<Text> }

// A sheet has either a row for each rep and quarter, or a column for each quarter.
pub fn read_quotas(text: Str, edit problems: List<Problem>) -> List<QuotaRow> {
  // Every quota has a year, or none has.
  claim if problems.is_empty() {
    result.all(it => it.quarter.year == unnamed_year)
      or result.all(it => it.quarter.year != unnamed_year)
  }

  var quotas = List<QuotaRow>()
  var sheet = splitting.split(text, edit problems) else return quotas
  header = sheet.header
  problems.extend(header.quota_problems())
  if not problems.is_empty() { return quotas }

  is_wide = header.has_quarters_across()
  pay_at = header.find(:target_pay)
  refuse_stray_quotes(edit sheet, edit problems, row => has_quota(header, row, is_wide))
  for at, quarter in header.quarters {
    has_quotas = if is_wide { quarter is not none } else { header.find(:quota) == at }
    if has_quotas or pay_at == at { refuse_cut_amounts(edit sheet, edit problems, at) }
  }

  currencies = header.find_all(:currency)
  for row in sheet.rows {
    {
      row.check_not_total(header)
      found = quotas_in(header, row, is_wide)
      if found.is_empty() { continue }
      row.check_dollars(currencies)
      target_pay = pay_at.map(at => row.target_pay(at, header.quarters_paid(at)))
      quotas.append(found.map(quota => QuotaRow { ..quota, target_pay }))
    } catch problem {
      problems.push(problem)
    }
  }

  // The years come first, since a second Q1 more often needs its year than removing.
  faults = year_faults(header, quotas, is_wide) + header.repeats(header.find_quarters())
  problems.extend(faults)
  if faults.is_empty() { quotas } else { [] }
}

pub fn read_deals(text: Str, order: DateOrder, edit problems: List<Problem>) -> Deals {
  claim if problems.is_empty() { has_row_count(text, result.won.size + result.lost_count) }

  // Every won deal has a year, or none has.
  claim if problems.is_empty() {
    result.won.all(it => it.quarter.year == unnamed_year)
      or result.won.all(it => it.quarter.year != unnamed_year)
  }

  sheet = splitting.split(text, edit problems) else return Deals {}
  problems.extend(sheet.header.deal_problems())
  if not problems.is_empty() { return Deals {} }

  stages = sheet.header.find_all(:stage)
  deals = deals_in(sheet, stages, order, edit problems)
  faults = missing_years(deals.won.map(it => (it.line, it.quarter)))
  problems.extend(faults)
  if faults.is_empty() { deals } else { Deals {} }
}

fn deals_in(
  take sheet: Sheet,
  stages: [Size],
  order: DateOrder,
  edit problems: List<Problem>,
) -> Deals {
  // No deal comes from a lost row, and just the lost rows are left out.
  claim if problems.is_empty() {
    every deal in result.won {
      any row in old sheet.rows { row.line == deal.line and not row.is_lost(stages) }
    }
  }

  claim if problems.is_empty() {
    result.lost_count == (old sheet.rows).count(row => row.is_lost(stages))
  }

  claim if problems.is_empty() { result.won.size + result.lost_count == old sheet.rows.size }

  header = sheet.header
  refuse_stray_quotes(
    edit sheet,
    edit problems,
    row => row.is_lost(stages) or is_deal(header, row, order),
  )
  var deals = Deals { lost_count: leave_out_lost(edit sheet, stages) }
  if header.find(:amount) is some(at) { refuse_cut_amounts(edit sheet, edit problems, at) }

  spec was_sound = problems.is_empty()
  currencies = header.find_all(:currency)
  for done, row in sheet.rows {
    invariant if problems.is_empty() { was_sound and deals.won.size == done }
    invariant if problems.is_empty() {
      every i, kept in sheet.rows[..done] {
        deals.won[i].line == kept.line and kept.cells.size <= header.width()
      }
    }

    {
      row.check_width(header)
      row.check_won(stages)
      row.check_dollars(currencies)
      row.check_quarter(header)
      deals.won.push(deal_in(header, row, order))
    } catch problem {
      problems.push(problem)
    }
  }

  if deals.won.is_empty() and problems.is_empty() {
    problems.push(header.row.problem("Every deal here was lost. Add the ones that were won."))
  }

  deals
}

// Returns how many rows were lost. One that's too wide stays to be refused, since another of its
// cells may have been pushed under Stage.
fn leave_out_lost(edit sheet: Sheet, stages: [Size]) -> Int {
  (row_count, width) = (sheet.rows.size, sheet.header.width())
  sheet.rows.retain(row => row.cells.size > width or not row.is_lost(stages))
  row_count - sheet.rows.size
}

fn year_faults(header: Header, quotas: [QuotaRow], is_wide: Bool) -> List<Problem> {
  // A Year column gives no year to a row where it's blank, or has a total.
  has_column = header.find(:year) is not none
  lacks_years = not has_column or quotas.any(it => it.quarter.year == unnamed_year)
  if lacks_years and not header.plain_quarters_rise() {
    return [
      header.row.problem(
        "The quarters don't rise from left to right. Give their years, as in Q4 2025."
      ),
    ]
  }

  is_in_headings = is_wide and not has_column
  missing_years(
    quotas.map(it => (if is_in_headings { header.row.line } else { it.line }, it.quarter))
  )
}

// Takes each quarter of a sheet with its line. Beside Q4 2025, a plain Q1 could be in either year.
fn missing_years(written: [(Int, Quarter)]) -> List<Problem> {
  plain = written.filter(((_, quarter)) => quarter.year == unnamed_year)
  if plain.size == written.size { return [] }
  Set.of(plain).keys().map(((line, quarter)) => Problem {
    line,
    message: "{quarter.label()} has no year, but other quarters in this sheet do. Give their years, as in Q4 2025.",
  })
}

fn quotas_in(header: Header, row: Row, is_wide: Bool) -> List<QuotaRow> {
  row.check_width(header)
  if is_wide { quotas_across(header, row) } else { [quota_in(header, row)] }
}

fn has_quota(header: Header, row: Row, is_wide: Bool) -> Bool {
  (quotas_in(header, row, is_wide).size > 0) catch _ { false }
}

fn quota_in(header: Header, row: Row) -> QuotaRow {
  written = row.cell(:quarter_or_date, header)
  quarter = cells.read_quarter(written)
    else fail row.problem("“{written}” isn't a quarter such as Q1 2026.")
  QuotaRow {
    line: row.line,
    rep: row.rep(header),
    quarter: row.in_year(quarter, row.cell(:year, header)),
    quota: row.quota(row.cell(:quota, header)),
  }
}

// A blank cell means that the rep had no quota in that quarter.
fn quotas_across(header: Header, row: Row) -> List<QuotaRow> {
  // Beside the quarters, a column that's headed Year may have their total.
  year = row.cell(:year, header)
  is_total = cells.read_year_alone(year) is none and cells.read_amount(year) is not none

  var quotas = List<QuotaRow>()
  for at, written in row.cells {
    quarter = header.quarters[at] else continue
    if written.is_empty() { continue }
    quotas.push(QuotaRow {
      line: row.line,
      rep: row.rep(header),
      quarter: if is_total { quarter } else { row.in_year(quarter, year) },
      quota: row.quota(written),
    })
  }

  quotas
}

fn deal_in(header: Header, row: Row, order: DateOrder) -> DealRow {
  claim if succeeds { result.line == row.line }

  row.check_width(header)
  written = row.cell(:quarter_or_date, header)
  quarter = cells.read_quarter_or_date(written, order) else fail row.problem(date_fault(written))
  amount = Amount.of(row.cents(row.cell(:amount, header)))
    else fail row.problem("A deal can't be over $1 billion.")
  name = cells.read_name(row.cell(:deal, header))
  DealRow {
    line: row.line,
    rep: row.rep(header),
    quarter: row.in_year(quarter, row.cell(:year, header)),
    name,
    amount,
  }
}

fn date_fault(written: Str) -> Text {
  if cells.lacks_year_before_time(written) {
    "“{written}” needs a year before its time, as in Mar 4 2026 10:30."
  } else {
    "“{written}” isn't a quarter, or a date in the chosen order."
  }
}

fn is_deal(header: Header, row: Row, order: DateOrder) -> Bool {
  _ = deal_in(header, row, order) catch _ { return false }
  true
}

pub fn Row.new(line: Int, take untrimmed: List<Text>) -> Row {
  Row { line, cells: untrimmed.map(cell => Text(unicode.trim(cell))), untrimmed }
}

// Without this, an unquoted 12,500 between commas would be read as 12.
fn Row.check_width(self, header: Header) {
  if @cells.size > header.width() {
    fail @problem("It has more cells than there are headings. Put quotes round any with a comma.")
  }
}

fn Row.is_lost(self, stages: [Size]) -> Bool {
  not stages.is_empty() and stages.all(at => cells.read_stage(@cell_at(at)) == :lost)
}

// With no column of stages, every deal was won.
fn Row.check_won(self, stages: [Size]) {
  for at in stages {
    written = @cell_at(at)
    fault = match cells.read_stage(written) {
      some(:won) => continue
      some(:lost) => "Its stages don't agree"
      none if written.is_empty() => "The stage is missing"
      none => "“{written}” isn't a known stage"
    }

    fail @problem("{fault}. Write Won or Lost, or remove the row.")
  }
}

fn Row.check_dollars(self, currencies: [Size]) {
  for at in currencies {
    written = @cell_at(at)
    if written.lower_ascii() is not "usd" | "" {
      fail @problem("“{written}” isn't USD. Give this row in US dollars, marked USD.")
    }
  }
}

// Beside the close dates, a Period that isn't a quarter is something else, such as a contract's
// term.
fn Row.check_quarter(self, header: Header) {
  at = header.find(:quarter) else return
  date_at = header.find(:date) else return
  if cells.read_quarter(@cell_at(at)) is not none { return }
  heading = "“{header.row.cells[at]}”"
  advice = "To go by “{header.row.cells[date_at]}”, rename or remove {heading}."
  fail @problem("{heading} needs a quarter such as Q1 2026. {advice}")
}

fn Row.check_not_total(self, header: Header) {
  name = cells.read_name(@cell(:rep, header))
  if name.lower_ascii() is "total" | "totals" | "grand total" {
    fail @problem("“{name}” isn't a rep. Remove this row.")
  }
}

fn Row.cell(self, column: Column, header: Header) -> Text {
  at = header.find(column) else return ""
  @cell_at(at)
}

// A row may leave off its last cells.
fn Row.cell_at(self, at: Size) -> Text { @cells.get(at) else "" }

fn Row.rep(self, header: Header) -> Text {
  name = cells.read_name(@cell(:rep, header))
  if name.is_empty() { fail @problem("The rep's name is missing.") }
  name
}

// A plain "Q1" takes the year that's written elsewhere in its row.
fn Row.in_year(self, quarter: Quarter, written: Str) -> Quarter {
  if quarter.year != unnamed_year or written.is_empty() { return quarter }
  year = cells.read_year_alone(written) else fail @problem("“{written}” isn't a year such as 2026.")
  Quarter { ..quarter, year }
}

fn Row.quota(self, written: Str) -> Quota {
  Quota.of(@cents(written))
    else fail @problem("A quota has to be above zero, and at most $1 billion.")
}

fn Row.target_pay(self, at: Size, quarter_count: Int) -> TargetPay {
  written = @cell_at(at)
  if written.is_empty() { fail @problem("The target pay is missing.") }
  TargetPay.of(@cents(written) / quarter_count)
    else fail @problem("Target pay has to come to between $0.01 and $250,000 a quarter.")
}

fn Row.cents(self, written: Str) -> Cents {
  cells.read_amount(written) else fail @problem("“{written}” isn't an amount such as $12,500.00.")
}

pub fn Row.problem(self, message: Str) -> Problem { Problem { line: @line, message } }
