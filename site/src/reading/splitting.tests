import ./examples { outcome }

test "a quoted cell can follow a comma and a space, as in the dialog's example" {
  expect outcome(
    "Rep, Q1\nBo, \"180,000\"",
    "Deal, Rep, Quarter, Amount\n\"Acme, Inc.\" , Bo, Q1, \"42,500\"",
  ) == ["Bo Q1 18000000 Acme, Inc.=4250000"]
}

test "a name from a spreadsheet can begin with a quoted word" {
  expect outcome("Rep,Q1\nBo,9", "Deal\tRep\tQuarter\tAmount\n\"Phoenix\" renewal\tBo\tQ1\t5")
    == ["Bo Q1 900 \"Phoenix\" renewal=500"]
}

test "an empty cell beside a quoted one keeps its place" {
  expect outcome("Rep\tQ1\tQ2\tQ3\tQ4\nBo\t\t\"1,000\"\t\t5", "Deal,Rep,Quarter,Amount\nA,Bo,Q2,1")
    == ["Bo Q2 100000 A=100", "Bo Q4 500"]
}

test "tabs inside a quoted cell aren't taken for the separator" {
  expect outcome(
    "Rep,Q1\nBo,9",
    "Deal,Rep,Quarter,Amount\nB,Bo,Q1,1\nA,\"\t\n\t\n\t\n\t\n\ta\",Q1,1\nC,Bo,Q1,1",
  ) == ["3: a has no quota for Q1."]
}

test "a heading can have a quote and another separator in it" {
  deals = "Rep\tQuarter\tAmount\t{each("Size, 27\"", "Size,\"large\"")}\nBo\tQ1\t5\tx"
  expect outcome("Rep,Q1\nBo,9", deals) == ["Bo Q1 900 Deal on line 2=500"]
}

test "a table inside a quoted note doesn't change how the sheet is split" {
  (outer, inner) = (each(",", "\t", ";", "|"), each(",", "\t", ";", "|"))
  note = "seats{inner}20\n".repeat(each(1, 5, 30))
  deals = "Deal,Rep,Quarter,Amount,Notes\nA,Bo,Q1,5,".replace(",", outer) + "\"{note}\""
  expect outcome("Rep,Q1\nBo,9", deals) == ["Bo Q1 900 A=500"]
}
