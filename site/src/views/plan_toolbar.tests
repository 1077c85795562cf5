import test_tabs { css, open_tab }
import ../pages { cost, open_small_team, set_field }

with test_tabs

test "the curve is fitted to a budget, in one step to undo" {
  tab = open_small_team()
  tab.click("Fit a budget")
  set_field(tab, "Budget", "$43,100")
  expect cost(tab) == "$43,100.00" and tab.value("Tier 2 step") == "2000.00"
  expect not tab.is_visible("Budget")
  tab.click("Undo")
  expect cost(tab) == "$21,550.00"
}

test "a budget that can't be read or spent changes nothing" {
  tab = open_small_team()
  tab.click("Fit a budget")
  set_field(tab, "Budget", each("", "plenty", "-5", "0", "$5$6", "0,500"))
  expect tab.texts(css("form .danger")) == ["Enter an amount such as $650,000."]
  set_field(tab, "Budget", "900,000,000")
  expect tab.texts(css("form .danger")) == ["No curve of this shape can cost that much."]
  expect cost(tab) == "$21,550.00"
}

test "rounding leaves a little of the sample team's budget unspent" {
  tab = open_tab("/")
  tab.click("Fit a budget")
  set_field(tab, "Budget", "$650,000")
  expect cost(tab) == "$649,986.64" and tab.value("Tier 1 rate") == "179.72"
}
