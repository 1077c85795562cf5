// Reads dollars as a spreadsheet writes them. An amount that could be misread is refused.
import decimal
import unicode
import ../rules/money { Cents }

// Reads "1234.5" or "$1,234.50". A minus sign or parentheses make it negative.
pub fn read_amount(cell: Str) -> Cents? {
  // $5$6 may be two amounts, and 0,500 may mean a half.
  number = unicode.trim_where(cell, c => not c.is_digit())
  if number.has('$') or (number.starts_with("0") and number.has(',')) { return none }
  read_signed(cell)
}

// This is true of $5$6 and 0,500 too, though they can't be read.
pub fn looks_like_amount(cell: Str) -> Bool { read_signed(cell) is not none }

fn read_signed(cell: Str) -> Cents? {
  bare = cell.replace("$", "")
  text = bare.trim()
  if text.strip_prefix("-") is some(rest) { return -(try read_unsigned(rest)) }
  if text.strip_prefix("(") is some(rest) {
    return -(try read_unsigned(try rest.strip_suffix(")")))
  }

  read_unsigned(text)
}

fn read_unsigned(text: Str) -> Cents? {
  (whole, fraction) = text.trim().cut('.')
  groups = whole.split(',').list()
  if not groups.all(group => group.bytes.all(byte => byte.is_digit())) { return none }

  // Any other comma may be a decimal mark, and dropping it would multiply the amount.
  is_in_thousands = 1 <= groups[0].size <= 3 and groups[1..].all(group => group.size == 3)
  if groups.size > 1 and not is_in_thousands { return none }

  // In the same way, 1.500 may mean fifteen hundred.
  cents = fraction else "0"
  if text.is_blank() or cents.size > 2 or cents.parse_digits(10) is none { return none }
  decimal.read("0{whole.replace(",", "")}.{cents}", 2)
}
