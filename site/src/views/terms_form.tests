import json
import test_tabs { css, open_tab }
import ../pages { cost, open_mixed_team, open_small_team, set_field, standard_field }

with test_tabs

test "each field changes its own term" {
  tab = open_small_team()
  set_field(tab, "Tier 2 threshold", "90")
  expect cost(tab) == "$22,550.00"
  set_field(tab, "Tier 2 step", "1000.25")
  expect cost(tab) == "$22,550.25"

  // The quarters under the cap have 40, 10 and 5.5 points in this tier.
  set_field(tab, "Tier 1 rate", "110")
  expect cost(tab) == "$23,105.25"
  set_field(tab, css("input[aria-label=Cap]"), "15000")
  expect cost(tab) == "$22,105.25"
}

test "a number that's out of range is turned down, with the reason" {
  tab = open_small_team()
  set_field(tab, "Tier 1 threshold", "100")
  expect tab.is_visible("Tier 1 threshold has to be from 0% to 99%.")
  set_field(tab, "Tier 1 rate", "-5")
  expect tab.is_visible("Tier 1 rate has to be from $0 to $100,000.")
  expect tab.value("Tier 1 threshold") == "50" and tab.value("Tier 1 rate") == "100.00"
  expect cost(tab) == "$21,550.00"
}

test "text that isn't a number changes nothing" {
  tab = open_small_team()
  set_field(tab, "Tier 1 rate", each("", "lots"))
  expect cost(tab) == "$21,550.00"
}

test "a tier is added in its place, and only once" {
  tab = open_small_team()
  set_field(tab, "New tier's threshold", "75")
  expect tab.value("New tier's threshold") == "" and cost(tab) == "$21,550.00"
  set_field(tab, "New tier's threshold", "75")
  expect tab.is_visible("A tier already begins at 75%.")
  expect tab.texts(css(".handle.threshold")) == ["50%", "75%", "100%"]
}

test "a double click on the chart adds a tier there, but one on a handle doesn't" {
  tab = open_small_team()
  tab.click("Remove tier 2")
  tab.double_click("Tier 1 rate handle")
  expect tab.texts(css(".handle.threshold")) == ["50%"]
  tab.double_click(css("#plot"))
  expect tab.texts(css(".handle.threshold")) == ["50%", "100%"]
}

test "tiers are removed one at a time, even by a double click" {
  tab = open_small_team()
  tab.double_click("Remove tier 1")
  expect tab.value("Tier 1 threshold") == "100" and cost(tab) == "$15,000.00"
  tab.click("Remove tier 1")
  expect cost(tab) == "$0.00"
}

test "the cap can be taken off and put back" {
  tab = open_small_team()
  tab.click("Cap the pay")
  expect cost(tab) == "$25,550.00" and tab.count(css(".handle.cap")) == 0
  tab.click("Cap the pay")
  expect cost(tab) == "$21,550.00" and tab.count(css(".handle.cap")) == 1
}

test "a cap that's turned off is forgotten, and comes back at the pay for 150%" {
  tab = open_tab("/")
  tab.click("Cap the pay")
  tab.click("Cap the pay")
  expect tab.value(css("input[aria-label=Cap]")) == "33750.00" and cost(tab) == "$722,316.46"
}

test "a straight line leaves nothing to gain but a cent of rounding, if quotas never fall" {
  tab = open_tab("/")
  tab.click("Start from")
  tab.click("Straight line")
  set_field(tab, "List gains of at least", "0.02")
  expect tab.is_visible("None of these deals would gain $0.02 or more a quarter later.")
}

test "the standard is pinned, saved and undone with the plan, and a fit leaves it alone" {
  tab = open_mixed_team()
  expect cost(tab) == "$122,500.00"
    and tab.is_visible("At quota, the curve pays 100.0% of target pay.")
  tab.click("Pin to compare")
  set_field(tab, standard_field, "20000.00")
  for shown in [tab, open_tab("/")] {
    expect cost(shown) == "$91,875.00" and shown.value(standard_field) == "20000.00"
    expect shown.texts(css("#cost .comparison")) == ["$30,625.00 below pinned"]
    expect shown.is_visible("At quota, the curve pays 75.0% of target pay.")
  }

  set_field(tab, standard_field, "999.99")
  tab.click("Undo")
  expect cost(tab) == "$122,500.00"
  tab.click("Fit a budget")
  set_field(tab, "Budget", "$98,000")
  expect cost(tab) == "$98,000.00" and tab.value(standard_field) == "15000.00"
  expect tab.is_visible("At quota, the curve pays 80.0% of target pay.")
}

test "a standard is taken from $1,000 to $250,000, and anything else is turned down" {
  tab = open_mixed_team()
  set_field(tab, standard_field, each("999.99", "250000.01", "-20000"))
  expect tab.is_visible("The standard target pay has to be from $1,000 to $250,000.")
  expect tab.value(standard_field) == "15000.00"
  set_field(tab, standard_field, "lots")
  expect cost(tab) == "$122,500.00" and tab.is_disabled("Undo")
  set_field(tab, standard_field, "1000")
  expect cost(tab) == "$1,837,500.00"
  set_field(tab, standard_field, "250,000")
  expect cost(tab) == "$7,350.00"
}

test "a change to the curve keeps the standard, and a preset brings back $15,000" {
  tab = open_mixed_team()
  set_field(tab, standard_field, "20000.00")
  tab.press_in("Tier 1 rate handle", "up")
  expect tab.value("Tier 1 rate") == "205.00" and tab.value(standard_field) == "20000.00"
  tab.click("Start from")
  tab.click("Straight line")
  expect tab.value(standard_field) == "15000.00"
}

test "the cap's card says that it scales, just when there's target pay" {
  expect open_small_team().is_visible("No rep is paid more than this for a quarter.")
  tab = open_mixed_team()
  expect not tab.is_visible("No rep is paid more than this for a quarter.")
  expect tab.is_visible(
    "This is for a target pay of $15,000. Each rep's cap scales with their own target pay."
  )
}

test "the sample team is paid as drawn with no target pay, or with the standard one" {
  tab = open_tab("/")
  figures = css(".figures dt + dd")
  as_drawn: List<Text> = ["$723,316.46", "51", "11", "$58,873.66"]
  expect tab.texts(figures) == as_drawn and not tab.is_visible(standard_field)

  tab.store(:local, "sheets", json.encode(pages.sample_with_target_pay()))
  expect tab.texts(figures) == ["$964,421.94", "51", "11", "$78,498.21"]
  set_field(tab, standard_field, "20000")
  expect tab.texts(figures) == as_drawn

  // The plan keeps its new standard, and everyone is on it.
  tab.store(:local, "sheets", json.encode(records.sample))
  expect tab.texts(figures) == as_drawn and not tab.is_visible(standard_field)
}
