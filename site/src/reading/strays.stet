// Catches the stray quotes and commas that change how a sheet is split, and so would hide a row or
// cut an amount short. A row that's refused is taken out of its sheet, so that it's reported once.
import unicode
import ./amounts
import ./rows { Problem, Row }
import ./splitting { Sheet }

// A quoted cell may have several lines, as an address does. But if they could be rows themselves,
// the quote is a stray one, such as a ditto mark, and would make those rows vanish.
pub fn refuse_stray_quotes(
  edit sheet: Sheet,
  edit problems: List<Problem>,
  is_sound: fn(Row) -> Bool,
) {
  claim if problems.is_empty() { old problems.is_empty() and sheet.rows == old sheet.rows }

  message = "A quote here takes in the rows after it. Remove it."
  if lines_of(sheet, sheet.header.unwrapped()).any(line => is_sound(line)) {
    problems.push(sheet.header.row.problem(message))
  }

  for row in replace(edit sheet.rows, []) {
    // Prose has commas but no tabs, so a full set of tabs marks a row, even a faulty one.
    row_count = lines_of(sheet, row).count(line => {
      is_sound(line) or (sheet.separator == '\t' and line.cells.size == sheet.header.width())
    })

    if row_count > 1 {
      problems.push(row.problem(message))
    } else if has_merged_cells(sheet, row) {
      problems.push(row.problem("A quote here takes in the cells after it. Remove it."))
    } else {
      sheet.rows.push(row)
    }
  }
}

// A spreadsheet copies rows of one width, so a short one with a tab inside a cell has lost a cell.
fn has_merged_cells(sheet: Sheet, row: Row) -> Bool {
  sheet.separator == '\t'
    and row.cells.size < sheet.header.width()
    and row.untrimmed.any(cell => cell.has('\t'))
}

// Splits a row that has several lines as if there were no quotes round its line breaks. For any
// other row, the result is empty.
fn lines_of(sheet: Sheet, row: Row) -> List<Row> {
  if not row.untrimmed.any(cell => has_line_break(cell)) { return [] }
  var lines = List<Row>(), pending = List<Text>()
  for cell in row.untrimmed {
    if not has_line_break(cell) {
      pending.push(cell)
      continue
    }

    for i, part in unicode.split_where(cell, c => c is '\n' | '\r') {
      if i > 0 { lines.push(Row(row.line, replace(edit pending, []))) }
      for piece in part.split(sheet.separator) { pending.push(piece) }
    }
  }

  lines.push(Row(row.line, pending))
  lines
}

fn has_line_break(cell: Str) -> Bool { cell.has('\n') or cell.has('\r') }

// An unquoted 12,500 gets past `check_width` if its row leaves off a later cell. So it's taken for
// two cells only if the next column is known to have numbers of its own.
pub fn refuse_cut_amounts(edit sheet: Sheet, edit problems: List<Problem>, at: Size) {
  claim if problems.is_empty() { old problems.is_empty() and sheet.rows == old sheet.rows }

  next_quarter = sheet.header.quarters.get(at + 1) else return
  if sheet.separator != ',' or next_quarter is not none { return }
  if sheet.rows.any(row => has_amount(row, at + 1) and rejoined_amount(row, at) is none) { return }

  for row in replace(edit sheet.rows, []) {
    if rejoined_amount(row, at) is some(written) {
      problems.push(
        row.problem(
          "“{written}” could be one amount or two cells. Drop the comma, or put a space after it."
        )
      )
    } else {
      sheet.rows.push(row)
    }
  }
}

fn has_amount(row: Row, at: Int) -> Bool {
  row.cells.get(at) is some(written) and amounts.looks_like_amount(written)
}

// A cell and the next, with their comma put back, if that looks like an amount.
fn rejoined_amount(row: Row, at: Size) -> Text? {
  written = "{try row.untrimmed.get(at)},{try row.untrimmed.get(at + 1)}"
  if not amounts.looks_like_amount(written) { return none }
  Text(written.trim())
}
