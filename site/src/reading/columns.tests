// Which of a sheet's columns are read, and when its headings have to be mended first.
import ./sheets { outcome }

const one_quota = "Rep,Q1 2026\nBo,9"
const one_deal = "Deal,Rep,Quarter,Amount\nA,Bo,Q1,5"

// The headings that README.md lists.
const rep_headings: List<Text> = [
  "Rep", "Sales rep", "Salesperson", "Seller", "Owner", "Opportunity owner", "Deal owner",
  "Employee",
]

const quarter_headings: List<Text> = ["Quarter", "Fiscal Quarter", "Fiscal Period", "Period"]
const date_headings: List<Text> = ["Close date", "Closed", "Date"]
const year_headings: List<Text> = ["Year", "Fiscal Year", "FY"]
const amount_headings: List<Text> = ["Amount", "Value", "ACV", "ARR", "Bookings", "Revenue"]
const quota_headings: List<Text> = ["Quota", "Target", "Amount"]

const deal_headings: List<Text> = [
  "Deal", "Deal name", "Opportunity", "Opportunity name", "Account", "Account name", "Customer",
  "ID",
]

fn any_of(headings: [Text]) -> Text { headings[each(0..headings.size)] }

// The same heading in another case, with a gap between its words or at any one place.
fn respelled(heading: Str) -> Text {
  gap = each("", "  ", "_", "\u{a0}", "\u{200b}", "\n", "\r\n")
  joined = heading.replace(" ", "")
  at = each(0..=joined.size)
  spaced = each(heading.replace(" ", gap), "{joined[..at]}{gap}{joined[at..]}")
  "\"{each(spaced.upper_ascii(), spaced.lower_ascii())}\""
}

test "each column of the deals is read, however its heading is spelled" {
  var headings: List<Text> = ["Deal", "Rep", "Quarter", "Year", "Amount", "Stage", "Currency"]
  (at, heading) = each(
    (0, any_of(deal_headings)),
    (1, any_of(rep_headings)),
    (2, any_of(quarter_headings + date_headings)),
    (3, any_of(year_headings)),
    (4, any_of(amount_headings)),
    (5, any_of(["Stage", "Deal Stage"])),
    (6, Text("Currency")),
  )
  headings[at] = respelled(heading)
  deals = "{headings.join(",")}\nA,Bo,Q1,2026,5,Won,USD\nB,Bo,Q1,2026,7,Lost,USD"
  expect outcome("Rep,Q1\nBo,9", deals) == ["Bo 2026 Q1 900 A=500"]
  expect outcome("Rep,Q1\nBo,9", deals.replace("USD", "JPY"))[0]
    .starts_with("{deals.lines().size - 1}: “JPY”")
}

test "each column of the quotas is read, however its heading is spelled" {
  var headings: List<Text> = ["Rep", "Quarter", "Year", "Quota", "Target pay", "Currency"]
  (at, heading) = each(
    (0, any_of(rep_headings)),
    (1, any_of(quarter_headings + date_headings)),
    (2, any_of(year_headings)),
    (3, any_of(quota_headings)),
    (4, any_of(["Target pay", "Annual target pay"])),
    (5, Text("Currency")),
  )
  headings[at] = respelled(heading)
  target_pay = if heading == "Annual target pay" { 80 } else { 20 }
  quotas = "{headings.join(",")}\nBo,Q1,2026,9,{target_pay},USD"
  expect outcome(quotas, one_deal) == ["Bo 2026 Q1 900 for 2000 A=500"]
  expect outcome(quotas.replace("USD", "JPY"), one_deal)[0]
    .starts_with("{quotas.lines().size}: “JPY”")
}

test "so is a quarter's column" {
  heading = respelled(any_of(["Q2 2026", "2026 Q2", "Q2 26", "Q2 FY26", "FY26 Q2"]))
  quotas = "Rep,{heading},Q1 2026\nBo,8,9".replace(",", each(",", "\t"))
  expect outcome(quotas, one_deal) == ["Bo 2026 Q1 900 A=500", "Bo 2026 Q2 800"]
}

// A sheet with another column at its end, whose cells all say the same.
fn with_column(sheet: Str, heading: Str, cell: Str) -> Text {
  lines = sheet.lines()
  "{lines[0]},{heading}" + lines[1..].map(line => "\n{line},{cell}").join("")
}

test "a column that may decide what's paid is passed over only beside one that's read for that" {
  (word, proper, cell) = each(
    ("stage", "Deal Stage", "Won"),
    ("status", "Stage", "Won"),
    ("currency", "Currency", "USD"),
    ("target pay", "Annual target pay", "20"),
  )
  (before, after) = each(("Old ", ""), ("", "Name"), ("", " ($)"), ("x", "2"))
  spelled = each(word.upper_ascii(), word.replace(" ", "_"), "{word[..3]}\n{word[3..]}")
  heading = "{before}{spelled}{after}"
  (is_in_deals, has_proper) = (each(false, true), each(false, true))

  var sheets: List<Text> = [each(one_quota, "Rep,Quarter,Quota\nBo,Q1,9"), one_deal]
  at = Int(is_in_deals)
  if has_proper { sheets[at] = with_column(sheets[at], proper, cell) }
  without = outcome(sheets[0], sheets[1])
  sheets[at] = with_column(sheets[at], "\"{heading}\"", "x")

  read = outcome(sheets[0], sheets[1])
  matters = word == "currency" or is_in_deals == (word != "target pay")
  if matters and not has_proper {
    expect read.size == 1 and read[0].starts_with("1: “{heading}”")
  } else {
    expect read == without and read[0].starts_with("Bo ")
  }
}
