import test_tabs { css, open_tab }
import ../pages { open_mixed_team, open_small_team, retroactive_switch, set_field, standard_field }

with test_tabs

test "the loopholes download with both totals" {
  tab = open_small_team()
  tab.store(:local, "search", `{"outlook":5}`)
  tab.click("Download all")
  lines = tab.downloads()[0].text().lines().map(line => Text(line))
  expect lines[..2] == [
    "Deal,Rep,Closed in,Held until,Amount,Pay on time,Pay if held,Gain",
    "Birch,Ann,2026 Q1,2026 Q2,20000.00,20000.00,24000.00,4000.00",
  ]
  expect lines.last() == "Gorse,Cy,2026 Q2,2026 Q3 (assumed),55500.00,550.00,1050.00,500.00"
}

test "the pay downloads with a row for each payout" {
  tab = open_small_team()
  tab.click("Everyone's pay")
  tab.click("Download all")
  expect tab.downloads()[0].body.starts_with("\u{feff}")
  expect tab.downloads()[0].text().lines() == [
    "Rep,Quarter,Quota,Sales,Pay",
    "Ann,2026 Q1,100000.00,170000.00,16000.00",
    "Ann,2026 Q2,100000.00,90000.00,4000.00",
    "Bo,2026 Q1,100000.00,30000.00,0.00",
    "Bo,2026 Q2,200000.00,120000.00,1000.00",
    "Cy,2026 Q2,100000.00,55500.00,550.00",
  ]
}

test "the plan is put in words, which can be copied" {
  tab = open_small_team()
  tab.click("In words")
  lines = tab.texts(css(".wording li"))
  expect lines[1..5] == [
    "Below 50%, you earn no commission.",
    "From 50% to 100%, you earn $100 for each 1%.",
    "At 100%, you earn a bonus of $1,000. From there on, you earn $200 for each 1%.",
    "These amounts add up, to at most $16,000 a quarter.",
  ]
  tab.click("Copy the wording")
  expect tab.copied() == lines.join("\n")
}

test "the pay downloads with each quarter's target pay last" {
  tab = open_mixed_team()
  tab.click("Everyone's pay")
  tab.click("Download all")
  expect tab.downloads()[0].text().lines() == [
    "Rep,Quarter,Quota,Sales,Pay,Target pay",
    "Ann,2026 Q1,100000.00,100000.00,30000.00,30000.00",
    "Ann,2026 Q2,100000.00,200000.00,68000.00,30000.00",
    "Bo,2026 Q1,100000.00,100000.00,7500.00,7500.00",
    "Bo,2026 Q2,100000.00,200000.00,17000.00,7500.00",
  ]
}

test "the wording gives the standard, just before its sentence on rounding" {
  tab = open_mixed_team()
  standard = each("15,000", "20,000.50")
  set_field(tab, standard_field, standard)
  tab.click("In words")
  expect tab.texts(css(".wording li"))[5..] == [
    "These amounts add up, to at most $34,000 a quarter.",
    "These amounts are for a target pay of ${standard} a quarter. Yours, with any cap, are in proportion to your own target pay.",
    "Part of 1% is paid in proportion, and the total is rounded down to a whole cent.",
  ]
}

test "the wording says that rates go back, after its tiers, and is otherwise the same" {
  tab = open_small_team()
  tab.click("In words")
  var lines = tab.texts(css(".wording li"))
  tab.click(retroactive_switch)
  lines.insert(
    4,
    "Once you reach a tier, you're topped up to its rate on all of that quarter's sales, back to the first dollar.",
  )
  expect tab.texts(css(".wording li")) == lines
}

test "the wording covers steps with no rate, no cap, and no tiers" {
  tab = open_tab("/")
  tab.click("In words")
  tab.click("Start from")
  tab.click("Staircase of bonuses")
  lines = tab.texts(css(".wording li"))
  expect lines.size == 9
  expect lines[2] == "At 50%, you earn a bonus of $4,000. From there to 75%, you earn nothing more."
  expect lines[6] == "At 150%, you earn a bonus of $8,000. From there on, you earn nothing more."
  expect lines[7] == "These amounts add up, with no cap."

  tab.click("Start from")
  tab.click("Straight line")
  tab.click("Remove tier 1")
  expect tab.texts(css(".wording li")) == ["This plan pays no commission."]
}
