import test_tabs { css, open_tab }
import ./pages { cost, open_mixed_team, open_small_team, open_team, set_field, target_pay_headings }
import ./rules/presets { Preset }

with test_tabs

test "the page opens on the sample team" {
  tab = open_tab("/")
  expect tab.texts(css("#source")) == ["Sample team: 12 reps and 218 deals"]
  expect cost(tab) == "$723,316.46"
}

test "pay is rounded once, and a quarter with no quota has no target pay" {
  deals = ["A,Ann,Q1,130000"]
  tab = open_team(Preset.accelerator.plan(), "{target_pay_headings}\nAnn,45000,300000,", deals)
  expect cost(tab) == "$2,000.00" and tab.is_visible("4.4% of $45,000 in target pay")
}

test "nothing speaks of target pay when the sheets give none" {
  has_column = each(false, true)
  tab = if has_column { open_mixed_team() } else { open_small_team() }
  for report in ["Loopholes", "Everyone's pay", "In words"] {
    tab.click(report)
    expect tab.screen().lower_ascii().contains("target") == has_column
  }
}

test "changes are undone and redone in order, by button or by key" {
  tab = open_small_team()
  expect tab.is_disabled("Undo") and tab.is_disabled("Redo")
  set_field(tab, "Tier 2 threshold", "90")
  tab.click("Cap the pay")
  expect cost(tab) == "$27,550.00"
  tab.press("ctrl+z")
  expect cost(tab) == "$22,550.00"
  tab.click("Undo")
  expect tab.value("Tier 2 threshold") == "100" and tab.is_disabled("Undo")
  tab.click("Redo")
  tab.press("ctrl+shift+z")
  tab.reload()
  expect cost(tab) == "$27,550.00"
}

test "two tabs share the plan, and neither can undo the other's work" {
  (first, second) = (open_small_team(), open_tab("/"))
  set_field(first, "Tier 2 threshold", "90")
  second.click("Cap the pay")
  expect cost(first) == "$27,550.00" and first.is_disabled("Undo")
}

test "the page fits a phone" {
  tab = open_tab("/")
  tab.resize(360, 740)
  tab.click(each("Loopholes", "Everyone's pay", "Paste your data"))
  expect not tab.overflows_horizontally(css("html"))
}

test "it fits with target pay too" {
  tab = open_mixed_team()
  tab.resize(360, 740)
  tab.click("Everyone's pay")
  expect not tab.overflows_horizontally(css("html"))
}

test "the steepest plan and the most lopsided sales are paid exactly" {
  tab = open_tab("/")
  tab.click("Paste your data")
  tab.type("Quotas", "Rep,Q1,Q2\nAnn,1000000,1000000\nBo,0.01,0.01")
  tab.type("Deals", "Rep,Quarter,Amount\nAnn,Q1,1000000000\nAnn,Q2,-1000000000\nBo,Q1,10")
  tab.click("Use these")
  tab.store(:local, "plan", `{"tiers":[{"from":500,"step":1000000000,"rate":10000000}]}`)

  // Each of them has one quarter at 100,000%, which earns the step and 99,500 points.
  expect cost(tab) == "$19,920,000,000.00"
}

test "no run of clicks and keys breaks the page" {
  set_time_limit(15m)
  simulate(only: [], () => open_small_team().run_random_steps(40))
}
