import decimal
import ../rules/money
import ./examples { one_quota, outcome }

const quotas = "Rep,Quarter,Quota\nAnn Lee,2026 Q2,200\nAnn Lee,2026 Q1,100"

test "deals go to their rep and quarter, whatever the case of the name" {
  deals = "Deal,Rep,Date,Amount\nAcme, ann lee ,2026-04-01,70\n\n,,,\nBolt,ANN LEE,Q2 2026,(5.25)"
  expect outcome(quotas, deals)
    == ["Ann Lee 2026 Q1 10000", "Ann Lee 2026 Q2 20000 Acme=7000 Bolt=-525"]
}

test "cells copied from a spreadsheet are read by their headings" {
  deals = "Stage\tAmount\tAccount Name\tOpportunity Name\tClose Date\tOpportunity Owner\r\nWon\t$1,200.50\tAcme\t9\" nails\t3/31/2026\tAnn Lee\r\n"
  expect outcome(quotas, deals)[0] == "Ann Lee 2026 Q1 10000 9\" nails=120050"
}

test "quotas can have a column for each quarter, and take the deals' year" {
  expect outcome("Rep,Region,Q1,Q2\nBo,West,,9", "Rep,Date,Amount\nBo,2025-05-05,1")
    == ["Bo 2025 Q2 900 Deal on line 2=100"]
}

test "a quarter with no year isn't guessed when the deals span two" {
  expect outcome("Rep,Q1\nBo,9", "Rep,Date,Amount\nBo,2025-01-05,1\nBo,2026-01-05,1")
    == ["2: Bo has no quota for 2025 Q1.", "3: Bo has no quota for 2026 Q1."]
}

test "deals that share a name are told apart" {
  expect outcome("Rep,Q1\nBo,9", "Deal,Rep,Quarter,Amount\nAcme,Bo,Q1,1\nAcme,Bo,Q1,1")
    == ["Bo Q1 900 Acme (line 2)=100 Acme (line 3)=100"]
}

// Most of these are names that the page might make up for another of the deals.
const awkward_names: List<Text> = [
  "",
  "A",
  "A (line 2)",
  "A (line 3)",
  "A (line 2) (line 2)",
  "Deal on line 2",
  "Deal on line 3",
]

type AwkwardName = Int where 0 <= it < 7

test "no two deals get one name, and a name that's used once is kept" (picks: [AwkwardName; 5]) {
  written = picks.map(pick => awkward_names[pick])
  deals = "Deal,Rep,Quarter,Amount" + written.map(name => "\n{name},Bo,Q1,1").join("")
  names =
    Sheets { quotas: "Rep,Q1\nBo,9", deals }.read().reps[0].periods[0].deals.map(it => it.name)
  expect Set.of(names).size == 5
  for i, name in written {
    expect names[i].starts_with(name)
    is_used_once = name.starts_with("A") and written.count(other => other == name) == 1
    if is_used_once { expect names[i] == name }
    if names[i] != name { expect names[i].contains("line {i + 2}") }
  }
}

test "names that would look the same on the page are told apart too" {
  twin = each("Café  Uno", "Café\u{a0}Uno", "\"Café\nUno\"", "Cafe\u{301} Uno", "Café Uno\u{200b}")
  expect outcome("Rep,Q1\nBo,9", "Deal,Rep,Quarter,Amount\nCafé Uno,Bo,Q1,1\n{twin},Bo,Q1,1")
    == ["Bo Q1 900 Café Uno (line 2)=100 Café Uno (line 3)=100"]
}

test "a name with nothing to see counts as missing" {
  expect outcome("Rep,Q1\nBo,9", "Deal,Rep,Quarter,Amount\n\u{200b} \u{feff},Bo,Q1,1")
    == ["Bo Q1 900 Deal on line 2=100"]
}

test "each bad deal is reported by its line" {
  deals = """
    Rep,Date,Amount
    Ann Lee,2026-01-05,12,500
    Ann Lee,soon,1
    Ann Lee,2026-01-05,lots
    ,2026-01-05,1
    Ann Lee,2026-01-05,1000000000.01
    Ann Lee,2026-07-01,1
    Cy,2026-01-05,1
    """
  expect outcome(quotas, deals) == [
    "2: It has more cells than there are headings. Put quotes round any with a comma.",
    "3: “soon” isn't a quarter, or a date in the chosen order.",
    "4: “lots” isn't an amount such as $12,500.00.",
    "5: The rep's name is missing.",
    "6: A deal can't be over $1 billion.",
    "7: Ann Lee has no quota for 2026 Q3.",
    "8: Cy has no quota for 2026 Q1.",
  ]
}

test "each bad quota is reported by its line" {
  expect outcome(
    "Rep,Quarter,Quota\nBo,Q1,0\nBo,H1,5\nBo,Q2,5\nbo,Q2,6",
    "Rep,Quarter,Amount\nBo,Q1,1",
  )
    == [
      "2: A quota has to be above zero, and at most $1 billion.",
      "3: “H1” isn't a quarter such as Q1 2026.",
      "5: bo already has a quota for Q2.",
    ]
}

test "problems of different kinds are listed in the order of their lines" {
  expect outcome(quotas, "Rep,Date,Amount\nCy,Q1,1\nAnn Lee,Q1,lots")[0].starts_with("2: Cy")
}

test "a sheet needs its headings and a row" {
  expect outcome(each("", "Rep,Q1"), "Rep,Amount\nBo,1") == [
    "1: Paste a row of headings, and the rows under it.",
    "1: No column is headed Close date or Quarter.",
  ]
}

test "sales are limited by the quota of their own quarter and of the next" {
  expect outcome("Rep,Q1\nBo,1", "Rep,Quarter,Amount\nBo,Q1,1000\nBo,Q1,0.01")
    == ["3: This takes Bo past 1,000 times the quota for Q1."]
  expect outcome("Rep,Q1,Q2\nBo,5000,1", "Rep,Quarter,Amount\nBo,Q1,2000")
    == ["2: This takes Bo past 1,000 times the quota for Q2."]
}

test "no deal is lost or changed" (sales: [(Bool, quarter.QuarterNumber, money.Amount)]) {
  var deals = "Rep,Quarter,Amount\nAnn,Q1,0"
  for (is_ann, number, amount) in sales {
    deals.add("\n{if is_ann { "Ann" } else { "Bo" }},Q{number},{decimal.text(amount, 2)}")
  }

  largest = ",1000000000".repeat(4)
  for rep in (Sheets { quotas: "Rep,Q1,Q2,Q3,Q4\nAnn{largest}\nBo{largest}", deals }).read().reps {
    for period in rep.periods {
      own = sales.filter(sale => sale.0 == (rep.name == "Ann") and sale.1 == period.quarter.number)
      expect period.sales() == own.sum(sale => sale.2)
    }
  }
}

test "no quota is lost or changed, in either layout" (
  first: money.Quota,
  later: [money.Quota?; 3],
) {
  var across = "Bo", down = "", expected = List<Text>()
  for i in 0..4 {
    across.add(",")
    quota = if i == 0 { some(first) } else { later[i - 1] }
    cents = quota else continue
    across.add(decimal.text(cents, 2))
    down = "\nBo,Q{i + 1},{decimal.text(cents, 2)}{down}"
    expected.push("Bo Q{i + 1} {cents}{if i == 0 { " A=0" } else { "" }}")
  }

  deals = "Deal,Rep,Quarter,Amount\nA,Bo,Q1,0"
  expect outcome("Rep,Q1,Q2,Q3,Q4\n{across}", deals) == expected
  expect outcome("Rep,Quarter,Quota{down}", deals) == expected
}

// The quarters have years, since a text such as "20Q1" would make problems of rows that had none.
test "a row with any text in a cell is either counted or refused" (text: Text) {
  var cells: List<Text> = ["A", "Bo", "Q1 2026", "1"]
  cells[each(0..4)] = "\"{text.replace("\"", "\"\"")}\""
  deals = "Deal,Rep,Quarter,Amount\nB,Bo,Q1 2026,1\n{cells.join(",")}\nC,Bo,Q1 2026,1"
  contents = Sheets { quotas: one_quota, deals }.read() catch problems {
    expect problems.deals.map(problem => problem.line) == [3]
    return
  }

  expect team.count_deals(contents.reps) == 3
}

test "any text is read or refused without a panic" (a: Text, b: Text) {
  expect not outcome(a, b).is_empty()
  expect not outcome(quotas, "Rep\tDate\tAmount\nAnn Lee\t{a}\t1\nAnn Lee\tQ1\t{b}").is_empty()
}
