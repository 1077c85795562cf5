import csv
import test_tabs { BrowserTab, css, open_tab }
import ../pages {
  open_small_team, open_team, set_field, table_columns, table_rows, target_pay_headings,
  yearless_quotas,
}
import ../rules/plan { Tier }
import ../rules/presets { Preset }

with test_tabs

test "each loophole names its deal and shows both totals" {
  tab = open_small_team()
  expect table_rows(tab) == [
    "Birch | Ann | $20,000 | 2026 Q1 → 2026 Q2 | Past the cap | $20,000.00 | $24,000.00 | +$4,000.00",
    "Dune | Bo | $20,000 | 2026 Q1 → 2026 Q2 | Unpaid quarter | $1,000.00 | $2,000.00 | +$1,000.00",
    "Elm | Bo | $10,000 | 2026 Q1 → 2026 Q2 | Unpaid quarter | $1,000.00 | $1,500.00 | +$500.00",
  ]
  expect tab.texts(css("#count dd")) == ["3", "of 7 tried a quarter later"]
  expect tab.texts(css("#who dd")) == ["2", "of 3 on the team"]
  expect tab.texts(css("#exposure dd"))[0] == "$5,000.00"
}

// These figures were worked out apart from the page, with exact fractions.
test "the sample team's loopholes are all found" {
  tab = open_tab("/")
  expect tab.texts(css(".figures dt + dd")) == ["$723,316.46", "51", "11", "$58,873.66"]
}

test "a loophole that rests on an assumed quarter is marked" {
  tab = open_small_team()
  set_field(tab, "Assume that a quarter with no record reaches", "5")
  expect table_rows(tab).has(
    "Gorse | Cy | $55,500 | 2026 Q2 → 2026 Q3 assumed | Steeper stretch | $550.00 | $1,050.00 | +$500.00"
  )
}

test "small gains are counted when they aren't listed" {
  tab = open_small_team()
  set_field(tab, "List gains of at least", "1000")
  expect tab.texts(css("td .gain")) == ["+$4,000.00", "+$1,000.00"]
  expect tab.is_visible("(1 smaller one is hidden)")
}

test "a setting that's entered past its limit stops there" {
  (field, entered, shown) = each(
    ("Assume that a quarter with no record reaches", "900", "500"),
    ("List gains of at least", "0", "0.01"),
  )
  tab = open_tab("/")
  set_field(tab, field, entered)
  expect tab.value(field) == shown
  expect tab.texts(css("#count dd"))[0] == "51"
    and tab.texts(css("#exposure dd"))[0] == "$58,873.66"
}

test "a name like a formula is listed as it is, and downloads as text" {
  tab = open_team(Preset.accelerator.plan(), "Rep,Q4\nAnn,100000", ["=1+1,Ann,Q4,30000"])
  set_field(tab, "Assume that a quarter with no record reaches", "90")
  expect table_rows(tab) == [
    "=1+1 | Ann | $30,000 | Q4 → Next Q1 assumed | Unpaid quarter | $10,000.00 | $21,000.00 | +$11,000.00",
  ]
  tab.click("Download all")
  expect csv.rows(tab.downloads()[0].text(), ',')[1].join(",")
    == "'=1+1,Ann,Q4,Next Q1 (assumed),30000.00,10000.00,21000.00,11000.00"
}

fn verdicts(tab: BrowserTab) -> List<Text> {
  table_columns(tab, ["Deal", "Cause", "Pay on time", "Pay if held"])
}

test "on a straight line, a quota that falls is to blame" {
  line = Preset.straight.plan()
  deals = ["A,Ann,Q1,100000", "B,Ann,Q2,50000"]
  tab = open_team(line, yearless_quotas(200_000, 100_000), deals)
  expect verdicts(tab) == ["A | Lower quota | $15,000.00 | $22,500.00"]
}

test "pay that's rounded doesn't make one stretch of a straight line steeper" {
  line = Preset.straight.plan()
  deals = ["A,Ann,Q1,40000", "B,Ann,Q2,50000"]
  tab = open_team(line, yearless_quotas(210_000, 170_000), deals)
  expect verdicts(tab) == ["A | Lower quota | $7,268.90 | $7,941.17"]
}

test "a lower quota is to blame within one tier, but a step comes first" {
  deals = ["A,Ann,Q1,16000", "B,Ann,Q1,144000", "C,Ann,Q2,96000"]
  tab = open_team(Preset.accelerator.plan(), yearless_quotas(200_000, 160_000), deals)
  expect verdicts(tab)
    == ["B | Reaches a step | $12,000.00 | $33,750.00", "A | Lower quota | $12,000.00 | $12,400.00"]
}

test "a steeper stretch comes before a lower quota" {
  deals = ["A,Ann,Q1,18000", "B,Ann,Q1,142000", "C,Ann,Q2,189000"]
  tab = open_team(Preset.accelerator.plan(), yearless_quotas(200_000, 180_000), deals)
  expect verdicts(tab) == [
    "B | Steeper stretch | $24,500.00 | $34,000.00",
    "A | Steeper stretch | $24,500.00 | $25,700.00",
  ]
}

test "for a refund, it's the earlier quota that has to be lower" {
  deals = ["A,Ann,Q1,80000", "R,Ann,Q1,-10000", "B,Ann,Q2,100000"]
  tab = open_team(Preset.straight.plan(), yearless_quotas(100_000, 200_000), deals)
  expect verdicts(tab) == ["R | Lower quota | $18,000.00 | $18,750.00"]
}

test "the largest rate, quota and deal get their cause" {
  steepest = Plan { tiers: [Tier { from: 0, rate: 100_000_00 }] }
  deals = ["A,Ann,Q1,1000000000"]
  tab = open_team(steepest, yearless_quotas(1_000_000_000, 800_000_000), deals)
  expect verdicts(tab) == ["A | Lower quota | $10,000,000.00 | $12,500,000.00"]
}

test "the loopholes can be filtered by cause" {
  deals = ["A,Ann,Q1,16000", "B,Ann,Q1,144000", "C,Ann,Q2,96000"]
  tab = open_team(Preset.accelerator.plan(), yearless_quotas(200_000, 160_000), deals)
  tab.click("Filter by Cause")
  tab.click("Lower quota")
  expect verdicts(tab) == ["A | Lower quota | $12,000.00 | $12,400.00"]
}

const first_quarter = "Rep,Quarter,Quota,Target pay\nAnn,Q1 2026,100000,15000"

test "on a straight line, a deal is worth holding for more target pay per dollar of quota" {
  (second, expected) = each(
    ("120000,24000", "A | Higher target pay | $9,000.00 | $12,000.00"),
    ("80000,24000", "A | Lower quota | $9,000.00 | $18,000.00"),
    ("50000,7500", ""),
  )
  deals = ["A,Ann,Q1,60000"]
  tab = open_team(Preset.straight.plan(), "{first_quarter}\nAnn,Q2 2026,{second}", deals)
  expect verdicts(tab).join("\n") == expected
  expect tab.is_visible("No loopholes") == expected.is_empty()
}

test "a lower quota isn't to blame if the target pay falls with it" {
  deals = ["A,Ann,Q1,0.10", "B,Ann,Q2,1000.10"]
  tab = open_team(Preset.straight.plan(), "{first_quarter}\nAnn,Q2 2026,50000,7500", deals)
  set_field(tab, "List gains of at least", "0.01")
  expect verdicts(tab) == ["A | Rounding | $150.02 | $150.03"]
}

test "a junior rep is past the cap at their own, lower, pay" {
  deals = ["A,Bo,Q1,160000", "B,Bo,Q1,50000"]
  tab = open_team(Preset.accelerator.plan(), "{target_pay_headings}\nBo,7500,100000,100000", deals)
  expect verdicts(tab)
    == ["A | Past the cap | $17,000.00 | $18,000.00", "B | Past the cap | $17,000.00 | $18,000.00"]
}
