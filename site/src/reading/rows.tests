import ./examples { outcome, two_quotas }
import ./sheets { Sheets }

// Sheets whose only row with a currency is on line 2, in the deals or in either layout of quotas.
fn sheets_in(currency: Str) -> List<Sheets> {
  (headings, cells) = each(
    ("Currency", currency),
    ("CURRENCY\u{200b}", currency),
    ("Currency,Currency", "USD,{currency}"),
  )
  deals = "Rep,Quarter,Amount\nBo,Q1,5"
  [
    Sheets { quotas: two_quotas, deals: "Rep,Quarter,Amount,{headings}\nBo,Q1,5,{cells}" },
    Sheets { quotas: "Rep,Quarter,Quota,{headings}\nBo,Q1,9,{cells}", deals },
    Sheets { quotas: "{headings},Rep,Q1\n{cells},Bo,9", deals },
  ]
}

test "a row counts if its currency is USD or blank" {
  for pasted in sheets_in(each("USD", "usd", " Usd ", "", " ")) { expect pasted.read() succeeds }
}

test "any other currency is refused, in either sheet" {
  currency =
    each("JPY", "eur", "CAD", "$", "US$", "U.S.D.", "USDT", "USD 000", "Dollars", "円", "-")
  for pasted in sheets_in(currency) {
    expect outcome(pasted.quotas, pasted.deals)
      == ["2: “{currency}” isn't USD. Give this row in US dollars, marked USD."]
  }
}
