import test_tabs { css, open_tab }
import ./pages {
  cost, open_mixed_team, open_small_team, open_team, set_field, table_rows, target_pay_headings,
}
import ./rules/presets { Preset }

with test_tabs

test "the page opens on the sample team" {
  tab = open_tab("/")
  expect tab.texts(css("#source")) == ["Sample team: 12 reps and 218 deals"]
  expect cost(tab) == "$723,316.46"
}

test "everyone's pay is listed by quarter, and adds up to the cost" {
  tab = open_small_team()
  expect tab.texts(css("#cost dd")) == ["$21,550.00", "4.6% of $465,500 in sales"]
  tab.click("Everyone's pay")
  expect table_rows(tab) == [
    "Ann | $260,000 | 130.0% | $16,000.00 at 170.0% | $4,000.00 at 90.0% | $20,000.00",
    "Bo | $150,000 | 50.0% | $0.00 at 30.0% | $1,000.00 at 60.0% | $1,000.00",
    "Cy | $55,500 | 55.5% | No quota | $550.00 at 55.5% | $550.00",
  ]
  expect tab.is_visible("Everyone's pay adds up to $21,550.00")
}

test "the reps can be sorted by their share of quota" {
  tab = open_small_team()
  tab.click("Everyone's pay")
  tab.click("Of quota")
  expect tab.texts(css("tbody tr > :first-child")) == ["Bo", "Cy", "Ann"]
}

test "a mixed team's cost and pay are given as shares of their target pay" {
  tab = open_mixed_team()
  expect tab.texts(css("#cost dd"))
    == ["$122,500.00", "20.4% of $600,000 in sales", "163.3% of $75,000 in target pay"]
  expect tab.is_visible("No loopholes")
  tab.click("Everyone's pay")
  expect table_rows(tab) == [
    "Ann | $300,000 | 150.0% | $30,000.00 at 100.0% | $68,000.00 at 200.0% | $98,000.00 | $60,000 | 163.3%",
    "Bo | $300,000 | 150.0% | $7,500.00 at 100.0% | $17,000.00 at 200.0% | $24,500.00 | $15,000 | 163.3%",
  ]
}

test "pay is rounded once, and a quarter with no quota has no target pay" {
  deals = ["A,Ann,Q1,130000"]
  tab = open_team(Preset.accelerator.plan(), "{target_pay_headings}\nAnn,45000,300000,", deals)
  expect cost(tab) == "$2,000.00" and tab.is_visible("4.4% of $45,000 in target pay")
}

// Each has a quarter with no sales, whose target pay counts.
test "the reps can be sorted by their target pay, and by their share of it" {
  quotas = "{target_pay_headings}\nAnn,20000,1000,1000\nBo,4500,1000,1000\nCy,10000,1000,1000"
  tab = open_team(Preset.straight.plan(), quotas, ["A,Ann,Q1,900", "B,Bo,Q1,1200", "C,Cy,Q1,150"])
  tab.click("Everyone's pay")
  tab.click("Target pay")
  expect tab.texts(css("tbody td:nth-last-child(2)")) == ["$9,000", "$20,000", "$40,000"]
  tab.click("Of target")
  expect tab.texts(css("tbody td:last-child")) == ["7.5%", "45.0%", "60.0%"]
}

test "nothing speaks of target pay when the sheets give none" {
  has_column = each(false, true)
  tab = if has_column { open_mixed_team() } else { open_small_team() }
  for report in ["Loopholes", "Everyone's pay", "In words"] {
    tab.click(report)
    expect tab.screen().lower_ascii().contains("target") == has_column
  }
}

test "changes are undone and redone in order, by button or by key" {
  tab = open_small_team()
  expect tab.is_disabled("Undo") and tab.is_disabled("Redo")
  set_field(tab, "Tier 2 threshold", "90")
  tab.click("Cap the pay")
  expect cost(tab) == "$27,550.00"
  tab.press("ctrl+z")
  expect cost(tab) == "$22,550.00"
  tab.click("Undo")
  expect tab.value("Tier 2 threshold") == "100" and tab.is_disabled("Undo")
  tab.click("Redo")
  tab.press("ctrl+shift+z")
  tab.reload()
  expect cost(tab) == "$27,550.00"
}

test "two tabs share the plan, and neither can undo the other's work" {
  (first, second) = (open_small_team(), open_tab("/"))
  set_field(first, "Tier 2 threshold", "90")
  second.click("Cap the pay")
  expect cost(first) == "$27,550.00" and first.is_disabled("Undo")
}

test "the page fits a phone" {
  tab = open_tab("/")
  tab.resize(360, 740)
  tab.click(each("Loopholes", "Everyone's pay", "Paste your data"))
  expect not tab.overflows_horizontally(css("html"))
}

test "it fits with target pay too" {
  tab = open_mixed_team()
  tab.resize(360, 740)
  tab.click("Everyone's pay")
  expect not tab.overflows_horizontally(css("html"))
}

test "the steepest plan and the most lopsided sales are paid exactly" {
  tab = open_tab("/")
  tab.click("Paste your data")
  tab.type("Quotas", "Rep,Q1,Q2\nAnn,1000000,1000000\nBo,0.01,0.01")
  tab.type("Deals", "Rep,Quarter,Amount\nAnn,Q1,1000000000\nAnn,Q2,-1000000000\nBo,Q1,10")
  tab.click("Use these")
  tab.store(:local, "plan", `{"tiers":[{"from":500,"step":1000000000,"rate":10000000}]}`)

  // Each of them has one quarter at 100,000%, which earns the step and 99,500 points.
  expect cost(tab) == "$19,920,000,000.00"
}

test "no run of clicks and keys breaks the page" {
  set_time_limit(15m)
  simulate(only: [], () => open_small_team().run_random_steps(40))
}
