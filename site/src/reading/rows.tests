import ./sheets { outcome }

const quotas = "Rep,Q1,Q2\nBo,1000,1000"

test "a stray quote doesn't swallow the rows up to the next one" {
  deals =
    "Deal\tRep\tQuarter\tAmount\n\"Phoenix\tBo\tQ1\t5\nAcme\tBo\tQ1\t6\nMonitors 27\"\tBo\tQ2\t7"
  expect outcome(quotas, deals) == ["2: A quote here takes in the rows after it. Remove it."]
}
