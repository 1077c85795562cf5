// Reads the rows of a pasted sheet of quotas or deals, finding its columns by their headings.
import csv
import unicode
import ../rules/money { Amount, Cents, Quota }
import ../rules/quarter { Quarter }
import ./cells { DateOrder }

pub data Problem { line: Int, message: Text }

pub data QuotaRow { line: Int, rep: Text, quarter: Quarter, quota: Quota }
pub data DealRow { line: Int, rep: Text, quarter: Quarter, name: Text, amount: Amount }

data Row { line: Int, cells: List<Text> }

// A column's headings are in order of preference, in case a sheet has several.
table Column | title: Str              | headings: Str {
  rep        | "Rep"                   | "rep,sales rep,salesperson,seller,owner,opportunity owner,deal owner,employee"
  closed     | "Close date or Quarter" | "quarter,fiscal quarter,fiscal period,period,close date,closed,date"
  amount     | "Amount"                | "amount,value,acv,arr,bookings,revenue"
  deal       | "Deal"                  | "deal,deal name,opportunity,opportunity name,account,account name,customer,id"
  quota      | "Quota"                 | "quota,target,amount"
}

// A sheet has either a row for each rep and quarter, or a column for each quarter.
pub fn read_quotas(text: Str, edit problems: List<Problem>) -> List<QuotaRow> {
  var quotas = List<QuotaRow>()
  (header, rows) = split(text, edit problems) else return quotas
  is_wide = header.cells.any(heading => cells.read_quarter(heading) is not none)
  needed: List<Column> = if is_wide { [:rep] } else { [:rep, :closed, :quota] }
  if not has_columns(header, needed, edit problems) { return quotas }

  for row in rows {
    {
      quotas.append(if is_wide { quotas_across(header, row) } else { [quota_in(header, row)] })
    } catch problem {
      problems.push(problem)
    }
  }

  quotas
}

pub fn read_deals(text: Str, order: DateOrder, edit problems: List<Problem>) -> List<DealRow> {
  var deals = List<DealRow>()
  (header, rows) = split(text, edit problems) else return deals
  if not has_columns(header, [:rep, :closed, :amount], edit problems) { return deals }

  for row in rows {
    deals.push(deal_in(header, row, order)) catch problem { problems.push(problem) }
  }

  deals
}

// Returns the header and the rows under it, without the blank ones.
fn split(text: Str, edit problems: List<Problem>) -> (Row, List<Row>)? {
  var rows = rows_of(text) catch error {
    problems.push(Problem { line: error.line, message: "{error.kind.message()}" })
    return none
  }

  if rows.size < 2 {
    problems.push(Problem { line: 1, message: "Paste a row of headings, and the rows under it." })
    return none
  }

  header = rows.remove(0)
  (header, rows)
}

fn rows_of(text: Str) -> List<Row> {
  separator = csv.guess_separator(text)
  repaired = csv.repair(text, separator, csv.Leniency { quotes: :allow_bare })
  var reader = csv.reader(repaired, separator), rows = List<Row>()
  while reader.next() {
    row = Row { line: reader.line, cells: reader.row.map(cell => Text(unicode.trim(cell))) }
    if row.cells.any(cell => not cell.is_empty()) { rows.push(row) }
  }

  rows
}

fn has_columns(header: Row, needed: [Column], edit problems: List<Problem>) -> Bool {
  missing = needed.filter(column => position_of(column, header) is none)
  for column in missing {
    problems.push(Problem { line: header.line, message: "No column is headed {column.title}." })
  }

  missing.is_empty()
}

fn position_of(column: Column, header: Row) -> Size? {
  for heading in column.headings.split(',') {
    if header.cells.find_where(cell => cell.bytes.equals_no_case_ascii(heading)) is some(at) {
      return at
    }
  }

  none
}

fn quota_in(header: Row, row: Row) -> QuotaRow {
  row.check_width(header)
  written = row.cell(:closed, header)
  quarter = cells.read_quarter(written)
    else fail row.problem("“{written}” isn't a quarter such as Q1 2026.")
  QuotaRow {
    line: row.line,
    rep: row.rep(header),
    quarter,
    quota: row.quota(row.cell(:quota, header)),
  }
}

// A blank cell means that the rep had no quota in that quarter.
fn quotas_across(header: Row, row: Row) -> List<QuotaRow> {
  row.check_width(header)
  var quotas = List<QuotaRow>()
  for at, written in row.cells {
    quarter = cells.read_quarter(header.cells[at]) else continue
    if written.is_empty() { continue }
    quotas.push(QuotaRow {
      line: row.line,
      rep: row.rep(header),
      quarter,
      quota: row.quota(written),
    })
  }

  quotas
}

fn deal_in(header: Row, row: Row, order: DateOrder) -> DealRow {
  row.check_width(header)
  written = row.cell(:closed, header)
  quarter = cells.read_quarter_or_date(written, order)
    else fail row.problem("“{written}” isn't a quarter, or a date in the chosen order.")
  amount = Amount.of(row.cents(row.cell(:amount, header)))
    else fail row.problem("A deal can't be over $1 billion.")
  name = as_shown(row.cell(:deal, header))
  DealRow { line: row.line, rep: row.rep(header), quarter, name, amount }
}

// A loophole is known by its deal's name, so two names mustn't differ only in what a page doesn't
// show: their spacing, or how an accent was typed.
fn as_shown(name: Str) -> Text {
  visible = unicode.split_where(name, is_invisible).join("")
  unicode.words(unicode.nfc(visible)).join(" ")
}

// A soft hyphen, and the three spaces that have no width.
fn is_invisible(c: Char) -> Bool { c is '\u{ad}' | '\u{200b}' | '\u{2060}' | '\u{feff}' }

// Without this, an unquoted 12,500 between commas would be read as 12.
fn Row.check_width(self, header: Row) {
  if @cells.size > header.cells.size {
    fail @problem("It has more cells than there are headings. Put quotes round any with a comma.")
  }
}

fn Row.cell(self, column: Column, header: Row) -> Text {
  at = position_of(column, header) else return ""
  @cells.get(at) else ""
}

fn Row.rep(self, header: Row) -> Text {
  name = @cell(:rep, header)
  if name.is_empty() { fail @problem("The rep's name is missing.") }
  name
}

fn Row.quota(self, written: Str) -> Quota {
  Quota.of(@cents(written))
    else fail @problem("A quota has to be above zero, and at most $1 billion.")
}

fn Row.cents(self, written: Str) -> Cents {
  cells.read_amount(written) else fail @problem("“{written}” isn't an amount such as $12,500.00.")
}

fn Row.problem(self, message: Str) -> Problem { Problem { line: @line, message } }
