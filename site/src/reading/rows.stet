// One row of a pasted sheet, with the cells that the quotas and the deals have in common. A method
// that finds a fault fails with a Problem.
import unicode
import ../rules/money { Cents }
import ./amounts
import ./names

pub data Problem { line: Int, message: Text }

pub data Row { line: Int, cells: List<Text>, untrimmed: List<Text> }

pub fn Row.new(line: Int, take untrimmed: List<Text>) -> Row {
  Row { line, cells: untrimmed.map(cell => Text(unicode.trim(cell))), untrimmed }
}

pub fn Row.problem(self, message: Str) -> Problem { Problem { line: @line, message } }

// It's blank if the sheet has no such column, or if the row leaves off its last cells.
pub fn Row.cell(self, column: Size?) -> Text {
  at = column else return ""
  @cells.get(at) else ""
}

pub fn Row.rep(self, at: Size) -> Text {
  name = names.read_name(@cell(at))
  if name.is_empty() { fail @problem("The rep's name is missing.") }
  name
}

pub fn Row.cents(self, at: Size) -> Cents {
  written = @cell(at)
  amounts.read_amount(written) else fail @problem("“{written}” isn't an amount such as $12,500.00.")
}

// Without this, an unquoted 12,500 between commas would be read as 12.
pub fn Row.check_width(self, width: Size) {
  if @cells.size > width {
    fail @problem("It has more cells than there are headings. Put quotes round any with a comma.")
  }
}

pub fn Row.check_dollars(self, currencies: [Size]) {
  for at in currencies {
    written = @cell(at)
    if written.lower_ascii() is not "usd" | "" {
      fail @problem("“{written}” isn't USD. Give this row in US dollars, marked USD.")
    }
  }
}
