import test_tabs { css, open_tab }
import ../pages { cost, open_small_team, set_field }

with test_tabs

test "each field changes its own term" {
  tab = open_small_team()
  set_field(tab, "Tier 2 threshold", "90")
  expect cost(tab) == "$22,550.00"
  set_field(tab, "Tier 2 step", "1000.25")
  expect cost(tab) == "$22,550.25"

  // The quarters under the cap have 40, 10 and 5.5 points in this tier.
  set_field(tab, "Tier 1 rate", "110")
  expect cost(tab) == "$23,105.25"
  set_field(tab, css("input[aria-label=Cap]"), "15000")
  expect cost(tab) == "$22,105.25"
}

test "a number that's out of range is turned down, with the reason" {
  tab = open_small_team()
  set_field(tab, "Tier 1 threshold", "100")
  expect tab.is_visible("Tier 1 threshold has to be from 0% to 99%.")
  set_field(tab, "Tier 1 rate", "-5")
  expect tab.is_visible("Tier 1 rate has to be from $0 to $100,000.")
  expect tab.value("Tier 1 threshold") == "50" and tab.value("Tier 1 rate") == "100.00"
  expect cost(tab) == "$21,550.00"
}

test "text that isn't a number changes nothing" {
  tab = open_small_team()
  set_field(tab, "Tier 1 rate", each("", "lots"))
  expect cost(tab) == "$21,550.00"
}

test "a tier is added in its place, and only once" {
  tab = open_small_team()
  set_field(tab, "New tier's threshold", "75")
  expect tab.value("New tier's threshold") == "" and cost(tab) == "$21,550.00"
  set_field(tab, "New tier's threshold", "75")
  expect tab.is_visible("A tier already begins at 75%.")
  expect tab.texts(css(".handle.threshold")) == ["50%", "75%", "100%"]
}

test "a double click on the chart adds a tier there, but one on a handle doesn't" {
  tab = open_small_team()
  tab.click("Remove tier 2")
  tab.double_click("Tier 1 rate handle")
  expect tab.texts(css(".handle.threshold")) == ["50%"]
  tab.double_click(css("#plot"))
  expect tab.texts(css(".handle.threshold")) == ["50%", "100%"]
}

test "tiers are removed one at a time, even by a double click" {
  tab = open_small_team()
  tab.double_click("Remove tier 1")
  expect tab.value("Tier 1 threshold") == "100" and cost(tab) == "$15,000.00"
  tab.click("Remove tier 1")
  expect cost(tab) == "$0.00"
}

test "the cap can be taken off and put back" {
  tab = open_small_team()
  tab.click("Cap the pay")
  expect cost(tab) == "$25,550.00" and tab.count(css(".handle.cap")) == 0
  tab.click("Cap the pay")
  expect cost(tab) == "$21,550.00" and tab.count(css(".handle.cap")) == 1
}

test "a straight line leaves nothing to gain but a cent of rounding, if quotas never fall" {
  tab = open_tab("/")
  tab.click("Start from")
  tab.click("Straight line")
  set_field(tab, "List gains of at least", "0.02")
  expect tab.is_visible("None of these deals would gain $0.02 or more a quarter later.")
}
