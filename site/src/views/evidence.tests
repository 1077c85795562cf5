import json
import test_tabs { BrowserTab, css, open_tab }
import ../pages { open_small_team, open_team, set_field, target_pay_headings, yearless_quotas }
import ../rules/examples { capped_plan }
import ../rules/presets { Preset }

with test_tabs

fn story(tab: BrowserTab) -> Text { tab.texts(css(".story")).join("") }

test "the largest loophole is shown with the totals that prove it" {
  tab = open_small_team()
  expect story(tab) == "Ann gains $4,000.00 by holding Birch ($20,000) until 2026 Q2."
  expect tab.texts(css(".receipt dt")) == [
    "Closed on time", "2026 Q1 at 170.0%", "2026 Q2 at 90.0%", "Held a quarter",
    "2026 Q1 at 150.0%", "2026 Q2 at 110.0%",
  ]
  expect tab.texts(css(".receipt dd"))
    == ["$20,000.00", "$16,000.00", "$4,000.00", "$24,000.00", "$16,000.00", "$8,000.00"]
}

test "the loopholes are counted by cause" {
  tab = open_small_team()
  expect tab.texts(css(".tally p")) == [
    "Past the cap 1", "Unpaid quarter 2", "Reaches a step 0", "Steeper stretch 0", "Lower quota 0",
  ]
}

fn causes_found(tab: BrowserTab) -> List<Text> {
  tab.texts(css(".tally p")).filter(line => not line.ends_with(" 0"))
}

test "the sample team's loopholes come from the curve, and on a straight line from rounding" {
  tab = open_tab("/")
  expect causes_found(tab) == ["Past the cap 11", "Reaches a step 17", "Steeper stretch 23"]
  tab.click("Start from")
  tab.click("Straight line")
  set_field(tab, "List gains of at least", "0.01")
  expect causes_found(tab) == ["Rounding 6"]
  expect tab.texts(css(".note"))[0] == "Rounding. The gain comes only from rounding pay to a cent."
}

test "each part of the curve has its own explanation" {
  (others, second, note) = each(
    (160_000, 70_000, "Past the cap. One quarter is at the cap"),
    (20_000, 60_000, "Unpaid quarter. One quarter pays nothing anyway"),
    (70_000, 90_000, "Reaches a step. The move lifts one quarter onto a step"),
    (70_000, 100_000, "Steeper stretch. The same sales earn a higher rate"),
  )
  tab = open_team(capped_plan, yearless_quotas(100_000, 100_000), [
    "A,Ann,Q1,10000",
    "B,Ann,Q1,{others}",
    "C,Ann,Q2,{second}",
  ])
  tab.click("A")
  expect tab.texts(css(".note"))[0].starts_with(note)
}

test "a lower quota is explained and counted" {
  deals = ["A,Ann,Q1,100000", "B,Ann,Q2,50000"]
  tab = open_team(Preset.straight.plan(), yearless_quotas(200_000, 100_000), deals)
  expect tab.texts(css(".note"))
    == ["Lower quota. The same sales count for more against a smaller quota."]
  expect causes_found(tab) == ["Lower quota 1"]
}

// Holding A takes Q1 from 70% to −30%, which costs just 70 points, and lifts Q2 by 100.
test "a refund that's left in an empty quarter isn't blamed on a straight line, or on rounding" {
  deals = ["A,Ann,Q1,100000", "R,Ann,Q1,-30000", "B,Ann,Q2,50000"]
  tab = open_team(Preset.straight.plan(), yearless_quotas(100_000, 100_000), deals)
  expect story(tab) == "Ann gains $4,500.00 by holding A ($100,000) until Q2."
  expect tab.texts(css(".note"))
    == ["Below zero. The move leaves one quarter's sales below zero, where refunds cost nothing."]
  expect causes_found(tab) == ["Below zero 1"]
}

test "a loophole's two quarters are traced on the curve" {
  tab = open_small_team()
  expect tab.texts(css(".arrow text")) == ["2026 Q1 $0.00", "2026 Q2 +$4,000.00"]
  start = ["cx", "cy"].filter_map(name => tab.attribute(css(".rising circle"), name))
  end = ["x2", "y2"].filter_map(name => tab.attribute(css(".rising .tip"), name))
  expect start == ["45%", "80%"] and end == ["55%", "60%"]
}

test "the buttons go through the loopholes, and stop at the ends" {
  tab = open_small_team()
  expect tab.is_disabled("Previous loophole")
  tab.click("Next loophole")
  tab.click("Next loophole")
  expect tab.is_visible("Loophole 3 of 3") and tab.is_disabled("Next loophole")
  tab.click("Previous loophole")
  expect story(tab) == "Bo gains $1,000.00 by holding Dune ($20,000) until 2026 Q2."
}

test "a loophole can be picked from the list, or by its quarter's dot" {
  tab = open_small_team()
  tab.click("Elm")
  expect story(tab) == "Bo gains $500.00 by holding Elm ($10,000) until 2026 Q2."
  expect tab.count(css(".crowd .leak")) == 2
  tab.click(css(".crowd .leak:first-child"))
  expect story(tab).contains("Dune")
}

test "a picked loophole stays as the plan changes, until it's closed" {
  tab = open_small_team()
  tab.click("Birch")
  tab.store(:local, "plan", `{"tiers":[{"from":50,"rate":10000}],"cap":1190000}`)
  expect tab.is_visible("Loophole 3 of 3") and story(tab).contains("$100.00 by holding Birch")
  tab.store(:local, "plan", `{"tiers":[{"from":50,"rate":10000}]}`)
  expect tab.is_visible("Birch is no longer on the list.")

  // With no cap, Ann does better to sell 20% and then 240%, which pays $19,000 and not $16,000.
  expect story(tab).contains("$3,000.00 by holding Acme")
  tab.store(:local, "plan", `{"tiers":[]}`)
  expect tab.is_visible("No loopholes") and tab.count(css(".arrow")) == 0
}

const caveat = "Holding several deals at once isn't tried."

// Holding both A and B would lift Q2 to 90%, which pays $12,500.
test "the all-clear says that deals are only held one at a time" {
  deals = ["A,Ann,Q1,20000", "B,Ann,Q1,20000", "C,Ann,Q2,50000"]
  tab = open_team(Preset.cliff.plan(), yearless_quotas(100_000, 100_000), deals)
  expect tab.is_visible("No loopholes") and tab.is_visible(caveat)
}

test "whenever no loophole is listed, the page says what wasn't tried" {
  tab = open_small_team()
  if each(false, true) { tab.store(:local, "plan", `{"tiers":[]}`) }
  set_field(tab, "List gains of at least", each("4000", "4000.01"))
  expect tab.is_visible(caveat) == (tab.count(css("td .gain")) == 0)
}

test "an assumed quarter is spelled out" {
  tab = open_small_team()
  tab.store(:local, "search", `{"outlook":5}`)
  tab.click("Gorse")
  expect tab.texts(css(".note")).last()
    == "2026 Q3 has no record, so it's assumed to have the same quota and $5,000 of other sales."
}

test "the page under the panel stays put when the loophole changes" {
  tab = open_small_team()
  tab.resize(each(390, 1280), 800)
  tab.click("Dune")
  height = tab.bounding_box(css(".workbench")).height
  set_field(tab, "Tier 1 rate", "0")
  expect tab.is_visible("Dune is no longer on the list.")
  expect tab.bounding_box(css(".workbench")).height == height
}

test "the tally fits in the panel, with a row for rounding" {
  tab = open_tab("/")
  tab.resize(each(390, 1280), 700)
  tab.store(:local, "plan", json.encode(Preset.straight.plan()))
  tab.store(:local, "search", `{"least_gain":1}`)
  (tally, panel) = (tab.bounding_box(css(".tally")), tab.bounding_box(css("#evidence")))
  expect tab.count(css(".tally p")) == 6 and tally.y + tally.height < panel.y + panel.height
}

test "a raise is explained and counted, with both quarters' target pay" {
  quotas = "Rep,Quarter,Quota,Target pay\nAnn,Q1 2026,100000,15000\nAnn,Q2 2026,120000,24000"
  tab = open_team(Preset.straight.plan(), quotas, ["A,Ann,Q1,60000"])
  expect tab.texts(css(".note")) == [
    "Higher target pay. The same sales earn more in the quarter with the higher target pay.",
    "Target pay is $15,000 in 2026 Q1, and $24,000 in 2026 Q2.",
  ]
  expect causes_found(tab) == ["Higher target pay 1"]
}

test "the arrows stay on the drawn curve, and are labeled with the rep's own dollars" {
  deals = ["A,Ann,Q1,30000"]
  tab = open_team(Preset.accelerator.plan(), "{target_pay_headings}\nAnn,30000,100000,", deals)
  set_field(tab, "Assume that a quarter with no record reaches", "90")
  expect tab.texts(css(".receipt .total dd")) == ["$20,000.00", "$42,000.00"]
  expect tab.texts(css(".note")) == [
    "Unpaid quarter. One quarter pays nothing anyway, so its sales are free to go to the other.",
    "Target pay is $30,000 in 2026 Q1, and $30,000 in 2026 Q2.",
    "2026 Q2 has no record, so it's assumed to have the same quota and target pay, and $90,000 of other sales.",
  ]
  expect tab.texts(css(".arrow text")) == ["2026 Q1 $0.00", "2026 Q2 +$22,000.00"]

  // On an axis that goes up to $40,000, these are $10,000 and $21,000.
  expect tab.texts(css(".pay-tick")).last() == "$40k"
  expect tab.attribute(css(".rising circle"), "cy") == "75%"
  expect tab.attribute(css(".rising .tip"), "y2") == "47.5%"
}

test "the tally fits in the panel under the notes on target pay and an assumed quarter" {
  quotas = "Rep,Quarter,Quota,Target pay\nAnn,Q1 2026,100000,15000\nAnn,Q2 2026,120000,24000"
  deals = ["A,Ann,Q1,20000", "B,Ann,Q1,70000", "C,Ann,Q2,60000"]
  tab = open_team(Preset.accelerator.plan(), quotas, deals)
  tab.resize(each(390, 1280), 700)
  tab.store(:local, "search", `{"outlook":90}`)
  (tally, panel) = (tab.bounding_box(css(".tally")), tab.bounding_box(css("#evidence")))
  expect tab.count(css(".note")) == 3 and tab.count(css(".tally p")) == 6
  expect tally.y + tally.height < panel.y + panel.height
}
