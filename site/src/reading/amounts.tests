import ../rules/money

test "amounts are read to the cent" {
  expect read_amount(each("1234.5", "$1,234.50", " $ 1234.50 ")) == 1_234_50
  expect read_amount(each("-500", "-$500", "$-500", "($500.00)", "$ (500)")) == -500_00
  expect read_amount("1,000,000") == 1_000_000_00
  expect read_amount(".07") == 7
}

test "an amount that could be misread is refused" {
  expect read_amount(each("1.234,50", "12,50", "1.500", "1234,567", ",500", "1e3", "1.e3")) is none
  expect read_amount(each("", "$", "-", "()", "(5", "--5", "12k", "€5", "1 200", ".")) is none
  expect read_amount("99999999999999999999") is none
}

test "any amount reads back from how it's written" (cents: money.Amount) {
  expect read_amount(decimal.text(cents, 2).with_commas()) == cents
}

test "a dollar sign can be at either end of a number, and nowhere inside it" (cents: money.Quota) {
  number = each(decimal.text(cents, 2), decimal.text(cents, 2).with_commas())
  (before, after, sign) = each(("", "", 1), ("$", "", 1), ("-", "", -1), ("(", ")", -1))
  for at in 0..=number.size {
    read = read_amount("{before}{number[..at]}${number[at..]}{after}")
    expect read == if at == 0 or at == number.size { some(sign * cents) } else { none }
  }
}

test "a number can begin with a zero only if it has no thousands" (cents: money.Quota) {
  number = each("0", "00", "0,", "000,") + decimal.text(cents, 2).with_commas()
  (before, after, sign) = each(("", "", 1), ("$ ", "", 1), ("-", "", -1), ("($", ")", -1))
  expect read_amount("{before}{number}{after}")
    == if number.has(',') { none } else { some(sign * cents) }
}
