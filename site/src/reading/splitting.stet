// Splits pasted text into its headings and rows, whichever separator it has.
import csv
import ./headings { Header }
import ./rows { Problem, Row }

pub data Sheet { separator: csv.Separator, header: Header, rows: List<Row> }

// Leaves out the blank rows.
pub fn split(text: Str, edit problems: List<Problem>) -> Sheet? {
  claim if result is some(sheet) {
    has_row_count(text, sheet.rows.size)
  } else {
    not problems.is_empty()
  }

  separator = separator_of(text)
  var rows = rows_of(text, separator) catch error {
    problems.push(Problem { line: error.line, message: "{error.kind.message()}" })
    return none
  }

  if rows.size < 2 {
    problems.push(Problem { line: 1, message: "Paste a row of headings, and the rows under it." })
    return none
  }

  header = Header(rows.remove(0))
  Sheet { separator, header, rows }
}

// The guess allows for a title above the headings, and so can settle on a table in a quoted note.
fn separator_of(text: Str) -> csv.Separator {
  guess = csv.guess_separator(text)
  if count_headings(text, guess) != 1 { return guess }
  others: List<csv.Separator> = ['\t', ',', ';', '|']
  others.first_where(other => count_headings(text, other) is some(count) and count > 1) else guess
}

fn count_headings(text: Str, separator: csv.Separator) -> Int? {
  var reader = csv.reader(text, separator)
  _ = reader.next() catch _ { return none }
  reader.row.size
}

fn rows_of(text: Str, separator: csv.Separator) -> List<Row> {
  leniency = csv.Leniency { quotes: :allow_stray, trim_around_quotes: true }
  repaired = csv.repair(text, separator, leniency)
  var reader = csv.reader(repaired, separator), rows = List<Row>()
  while reader.next() {
    row = Row(reader.line, reader.row)
    if row.cells.any(cell => not cell.is_empty()) { rows.push(row) }
  }

  rows
}

// The text has this many rows under its headings, apart from blank ones.
pub spec fn has_row_count(text: Str, count: Int) -> Bool {
  if rows_of(text, separator_of(text)) returns rows { count == rows.size - 1 } else { false }
}
