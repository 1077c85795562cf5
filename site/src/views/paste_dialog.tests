import test_tabs { BrowserTab, css, open_tab }
import ../pages { ann_quotas, cost, deals, loopholes, open_small_team, quotas }

with test_tabs

fn open_dialog() -> BrowserTab {
  tab = open_tab("/")
  tab.click("Paste your data")
  tab
}

fn enter(quota_text: Str, deal_text: Str) -> BrowserTab {
  tab = open_dialog()
  tab.type("Quotas", quota_text)
  tab.type("Deals", deal_text)
  tab
}

fn found(tab: BrowserTab) -> Text { tab.texts(css("#found")).join("") }

fn problems(tab: BrowserTab) -> List<Text> { tab.texts(css(".problems li")) }

test "pasted sheets take the sample's place, and outlast a reload" {
  tab = open_dialog()
  tab.type("Quotas", quotas)
  expect tab.is_disabled("Use these") and tab.count(css(".problems")) == 0
  tab.paste("Deals", deals)
  expect tab.texts(css("#found")) == ["Found 3 reps and 7 deals, worth $465,500.00."]
  tab.click("Use these")
  tab.reload()
  expect tab.is_visible("Your team: 3 reps and 7 deals")

  // The first preset pays $34,000, $10,000, nothing, $4,000 and $3,100.
  expect cost(tab) == "$51,100.00"
  tab.click("Edit your data")
  expect tab.value("Deals") == deals
}

test "bad rows are shown by line, and have to be mended first" {
  tab = open_dialog()
  tab.type("Quotas", quotas)
  tab.type("Deals", deals + "\nHazel,Di,2026-01-01,5".repeat(6))
  problems = tab.texts(css(".problems li"))
  expect problems.first() == "Line 9: Di has no quota for 2026 Q1."
  expect problems.last() == "And 2 more." and tab.is_disabled("Use these")
}

test "dates can be read with the day first" {
  tab = open_dialog()
  tab.type("Quotas", quotas)
  tab.type("Deals", "Rep,Date,Amount\nAnn,31/3/2026,5")
  expect tab.is_disabled("Use these")
  tab.type("Order of dates", "3/4/2026 is 3 April")
  expect tab.is_enabled("Use these")
}

test "closing the dialog changes nothing, and keeps what was half entered" {
  tab = open_small_team()
  tab.click("Edit your data")
  tab.type("Deals", "Rep,Date,Amount\nAnn,Q1,5")
  tab.press("escape")
  expect cost(tab) == "$21,550.00"
  tab.click("Edit your data")
  expect tab.value("Deals") == "Rep,Date,Amount\nAnn,Q1,5"
}

test "Cancel goes back to the sheets that are in use" {
  tab = open_small_team()
  tab.click("Edit your data")
  tab.click("Fill in the sample")
  tab.click("Cancel")
  tab.click("Edit your data")
  expect tab.value("Deals") == deals
}

test "the sample can be brought back, and the picked loophole is forgotten" {
  tab = open_small_team()
  tab.click("Elm")
  tab.click("Edit your data")
  tab.click("Fill in the sample")
  tab.click("Use these")
  expect tab.is_visible("Sample team: 12 reps and 218 deals") and tab.count(css(".dropped")) == 0
}

test "a CSV file can be dropped in, and a workbook is turned down" {
  tab = open_dialog()
  tab.add_file("deals.csv", "text/csv", deals.bytes)
  tab.add_file("deals.xlsx", "application/zip", [0x50, 0x4b, 0xff, 0xfe])
  tab.drop_files("Deals", ["deals.csv"])
  tab.drop_files("Deals", ["deals.xlsx"])
  expect tab.value("Deals") == deals
  expect tab.is_visible("That file isn't plain text. Save it as CSV UTF-8, or paste it.")
}

test "sheets that are too large to save can still be used" {
  tab = open_dialog()
  tab.set_storage_full(true)
  tab.type("Quotas", quotas)
  tab.type("Deals", deals)
  tab.click("Use these")
  expect cost(tab) == "$51,100.00"
}

test "a dialog that was left open doesn't bring back sheets that another tab replaced" {
  (first, second) = (open_small_team(), open_tab("/"))
  first.click("Edit your data")
  second.click("Edit your data")
  second.type("Deals", "Rep,Date,Amount\nAnn,Q1,5")
  second.click("Use these")
  first.press("escape")
  first.click("Edit your data")
  expect first.value("Deals") == "Rep,Date,Amount\nAnn,Q1,5"
}

test "whatever another tab saves, the dialog has this tab's unused edit, or else the newest sheets" {
  (mine, theirs) = ("Rep,Date,Amount\nAnn,Q1,5", "Rep,Date,Amount\nBo,Q1,7")
  is_edited = each(false, true)
  ending = each("leave it open", "escape", "Cancel", "Use these")
  (first, second) = (open_small_team(), open_tab("/"))
  first.click("Edit your data")
  if is_edited { first.type("Deals", mine) }
  if ending == "escape" { first.press(ending) }
  is_finished = ending is "Cancel" | "Use these"
  if is_finished { first.click(ending) }

  second.click("Edit your data")
  second.type("Deals", theirs)
  second.click("Use these")

  if ending != "leave it open" { first.click("Edit your data") }
  expect first.value("Deals") == if is_edited and not is_finished { mine } else { theirs }
}

const staged_deals = """
  Deal,Rep,Quarter,Amount,Stage
  A,Ann,Q1,30000,Closed Won
  B,Ann,Q1,80000,Closed Lost
  C,Ann,Q2,90000,closed - won
  """

test "a lost deal isn't paid on, tried or listed" {
  (extra, left_out) = each(("", "1 lost deal"), ("\nA,Zed,Q3,,LOST", "2 lost deals"))
  tab = enter(ann_quotas, staged_deals + extra)
  expect found(tab) == "Found 1 rep and 2 deals, worth $120,000.00. Left out {left_out}."
  tab.click("Use these")
  expect cost(tab) == "$10,000.00"
  expect tab.texts(css("#count dd")) == ["1", "of 2 tried a quarter later"]
  expect loopholes(tab) == ["A | $10,000.00 | $21,000.00"]
}

test "a stage that's neither won nor lost has to be mended" {
  (stage, fault) =
    each(("Negotiation", "“Negotiation” isn't a known stage"), ("", "The stage is missing"))
  tab = enter(ann_quotas, staged_deals + "\nD,Ann,Q1,5000,{stage}")
  expect problems(tab) == ["Line 5: {fault}. Write Won or Lost, or remove the row."]
  expect tab.is_disabled("Use these")
}

test "the deals that are found and left out add up to the rows" {
  are_lost = [each(false, true), each(false, true), each(false, true), each(false, true)]
  rows = are_lost.map(is_lost => if is_lost { "\n,,,Lost\n" } else { "\nAnn,Q1,1,Won" })
  tab = enter(ann_quotas, "Rep,Quarter,Amount,Stage{rows.join("")}\nAnn,Q1,1,Won")
  lost = are_lost.count(is_lost => is_lost)
  left_out = if lost == 0 { "" } else { " Left out {lost.with_noun("lost deal", "lost deals")}." }
  expect found(tab)
    == "Found 1 rep and {(5 - lost).with_noun("deal", "deals")}, worth ${5 - lost}.00.{left_out}"
}

test "yen are refused, unless the deal was lost" {
  sheet = "Deal,Rep,Quarter,Amount,Currency,Deal Stage\nA,Ann,Q1,50000,usd,Won\nB,Ann,Q1,900000,JPY"
  tab = enter(ann_quotas, "{sheet},Won")
  expect problems(tab) == ["Line 3: “JPY” isn't USD. Give this row in US dollars, marked USD."]
  tab.type("Deals", "{sheet},Lost")
  tab.click("Use these")
  expect cost(tab) == "$2,000.00"
}

test "a quarter's column isn't dropped for a note in its heading" {
  tab = enter(
    "Rep,Q1 2026,Q2 2026 (ramp)\nAnn,100000,20000",
    "Deal,Rep,Quarter,Amount\nA,Ann,Q1,30000",
  )
  expect problems(tab)
    == ["Line 1: “Q2 2026 (ramp)” isn't a quarter such as Q1 2026. Rename or remove that column."]
  tab.type("Quotas", "Rep,HQ1,Q1 2026,Q2 2026,Total,Notes\nAnn,x,100000,20000,120000,new")
  tab.click("Use these")
  expect loopholes(tab) == ["A | $0.00 | $33,750.00"]
}

test "quotas that are headed Q4 and then Q1 need their years" {
  tab = enter(
    "Rep,Q4,Q1\nAnn,100000,100000",
    "Deal,Rep,Quarter,Amount\nA,Ann,Q4,30000\nB,Ann,Q1,90000",
  )
  expect problems(tab)
    == ["Line 1: The quarters don't rise from left to right. Give their years, as in Q4 2025."]
  tab.type("Quotas", "Rep,{each("Q4 2025,Q1 2026", "Q1 2026,Q4 2025")}\nAnn,100000,100000")
  tab.type("Deals", "Deal,Rep,Quarter,Amount\nA,Ann,Q4 2025,30000\nB,Ann,Q1 2026,90000")
  tab.click("Use these")
  expect loopholes(tab) == ["A | $10,000.00 | $21,000.00"]
}

test "the quotas' Total row isn't a rep" {
  tab = enter("{ann_quotas}\nGRAND TOTAL,100000,100000", "Deal,Rep,Quarter,Amount\nA,Ann,Q1,30000")
  expect problems(tab) == ["Line 3: “GRAND TOTAL” isn't a rep. Remove this row."]
  tab.type("Quotas", "{ann_quotas}\nTotal Care Team,100000,100000")
  expect found(tab) == "Found 2 reps and 1 deal, worth $30,000.00."
}

test "a garbled amount has to be mended, and the usual ways to write one needn't" {
  tab = enter(ann_quotas, "Deal,Rep,Quarter,Amount\nA,Ann,Q1,$5$6\nA,Ann,Q1,\"0,500\"")
  expect problems(tab) == [
    "Line 2: “$5$6” isn't an amount such as $12,500.00.",
    "Line 3: “0,500” isn't an amount such as $12,500.00.",
  ]

  rows = ["-$5", "$-5", "($5)", "$ (5)", "5$", "0.50"].map(amount => "\nA,Ann,Q1,{amount}")
  tab.type("Deals", "Deal,Rep,Quarter,Amount{rows.join("")}")
  expect found(tab) == "Found 1 rep and 6 deals, worth −$14.50."
}

test "a date with a time needs its year" {
  headings = "Deal,Rep,Close date,Amount"
  tab = enter("Rep,Q1,Q2\nAnn,100000,100000", "{headings}\nA,Ann,Mar 4 10:30,50000")
  expect problems(tab)
    == ["Line 2: “Mar 4 10:30” needs a year before its time, as in Mar 4 2026 10:30."]
  tab.type("Deals", "{headings}\nA,Ann,3/4/26 10:30,50000")
  tab.click("Use these")
  expect cost(tab) == "$2,000.00"
}

test "an annual target pay is divided by four, and one that's out of range has to be mended" {
  headings = "Rep,ANNUAL target pay,Q1 2026"
  tab = enter("{headings}\nAnn,1000000.04,100000", "Deal,Rep,Quarter,Amount\nA,Ann,Q1,100000")
  expect tab.has_text(css("dialog"), "Either may have Target pay or Annual target pay.")
  expect problems(tab)
    == ["Line 2: Target pay has to come to between $0.01 and $250,000 a quarter."]

  (sheet, total) = each(
    ("{headings}\nAnn,\"$80,000.03\",100000", "$20,000.00"),
    ("{headings}\nAnn,1000000,100000", "$250,000.00"),
    ("Rep,Quarter,Target\nAnn,Q1 2026,100000", "$15,000.00"),
  )
  tab.type("Quotas", sheet)
  tab.click("Use these")
  expect cost(tab) == total
}

test "a row gets one problem, for its first fault" {
  headings = "Deal,Rep,Quarter,Amount,Stage,Currency"
  rows = "A,,soon,lots,Open,JPY\nB,,soon,lots,Won,JPY\nC,,soon,lots,Won,USD\nD,,Q1,lots,Won,USD"
  tab = enter(ann_quotas, "{headings}\n{rows}")
  expect problems(tab) == [
    "Line 2: “Open” isn't a known stage. Write Won or Lost, or remove the row.",
    "Line 3: “JPY” isn't USD. Give this row in US dollars, marked USD.",
    "Line 4: “soon” isn't a quarter, or a date in the chosen order.",
    "Line 5: “lots” isn't an amount such as $12,500.00.",
  ]
  tab.type("Deals", "{headings}\nE,,Q1,5,Won,USD")
  expect problems(tab) == ["Line 2: The rep's name is missing."]
}
