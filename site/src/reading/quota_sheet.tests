import decimal
import ../rules/money
import ./examples { one_deal, outcome }

test "a row of totals is refused, in either layout and whatever else it has" {
  name = each("Total", "TOTAL", "totals", "Grand Total", "gRAND total")
  typed = each(name, " {name}\u{200b}", name.replace(" ", "\u{a0} "))
  sheet = each(
    "Rep,Q1\nBo,9\n{typed},9",
    "Rep,Q1\nBo,9\n{typed}",
    "Q1,Sales Rep\n9,Bo\n9,{typed}",
    "Rep,Quarter,Quota\nBo,Q1,9\n{typed},Q1,9",
    "Rep,Quarter,Quota\nBo,Q1,9\n{typed},,9",
  )
  expect outcome(sheet, one_deal) == ["3: “{name}” isn't a rep. Remove this row."]
}

test "a rep's name can have Total in it, and a deal's can be just that" {
  name = each("Total Care Team", "Ann Total", "Totally", "Grand")
  expect outcome("Rep,Q1\n{name},9", "Deal,Rep,Quarter,Amount\nTotal,{name},Q1,5")
    == ["{name} Q1 900 Total=500"]
}

test "a row with no quota in it needs no currency" {
  expect outcome("Rep,Q1,Currency\nBo,9,USD\nCy,,EUR", "Deal,Rep,Quarter,Amount\nA,Bo,Q1,5")
    == ["Bo Q1 900 A=500"]
}

test "each quota gets the target pay of its own row, in either layout" (
  first: money.TargetPay,
  second: money.TargetPay,
) {
  // An annual figure may have up to three cents that don't divide.
  (heading, times, extra) = each(("Target pay", 1, 0), ("Annual target pay", 4, each(0, 3)))
  (a, b) = (decimal.text(first * times + extra, 2), decimal.text(second * times + extra, 2))
  expect outcome("Rep,{heading},Q1,Q2\nBo,{a},9,8\nCy,{b},,7", one_deal)
    == ["Bo Q1 900 for {first} A=500", "Bo Q2 800 for {first}", "Cy Q2 700 for {second}"]
  expect outcome("Rep,Quarter,Quota,{heading}\nBo,Q2,8, {b}\nBo,Q1,9, {a}", one_deal)
    == ["Bo Q1 900 for {first} A=500", "Bo Q2 800 for {second}"]
}

const out_of_range = "Target pay has to come to between $0.01 and $250,000 a quarter."

test "a target pay that's blank, unreadable or out of range is refused" {
  (heading, cell, message) = each(
    ("Annual target pay", "", "The target pay is missing."),
    ("Annual target pay", "tbd", "“tbd” isn't an amount such as $12,500.00."),
    ("Annual target pay", each("0.03", "-5", "1000000.04"), out_of_range),
    ("Target pay", each("0", "(5)", "250000.01"), out_of_range),
    ("Target pay", "€5", "“€5” isn't an amount such as $12,500.00."),
  )
  sheet = each("Rep,{heading},Q1,Q2\nBo,{cell},9,9", "Rep,Quarter,Quota,{heading}\nBo,Q1,9,{cell}")
  expect outcome(sheet, one_deal) == ["2: {message}"]
}

test "a row with no quota in it needs no target pay" {
  expect outcome("Rep,Q1,Target pay\nBo,9,5\nCy{each("", ",,", ",,tbd", ",,0")}", one_deal)
    == ["Bo Q1 900 for 500 A=500"]
}

test "a target pay isn't cut at its comma, or read in another currency" {
  expect outcome("Rep,Q1,Target pay,Notes\nBo,9000,22,500", one_deal)
    == ["2: “22,500” could be one amount or two cells. Drop the comma, or put a space after it."]
  expect outcome("Rep,Q1,Target pay,Currency\nBo,9,5,EUR", one_deal)
    == ["2: “EUR” isn't USD. Give this row in US dollars, marked USD."]
}
