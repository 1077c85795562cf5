import test_tabs { BrowserTab, css }
import ../pages { open_small_team }

with test_tabs

test "the curve is drawn through the plan's corners, against labeled axes" {
  tab = open_small_team()
  expect tab.texts(css(".percent-tick")) == ["0%", "50%", "100%", "150%", "200%"]
  expect tab.texts(css(".pay-tick")) == ["$0", "$5k", "$10k", "$15k", "$20k"]
  expect tab.attribute(css(".curve"), "points")
    == "0.00,100.00 25.00,100.00 50.00,75.00 50.00,70.00 75.00,20.00 100.00,20.00"
}

test "each quarter has a dot at the share that it reached" {
  tab = open_small_team()
  expect tab.count(css(".crowd span")) == 5
  last = css(".crowd span:last-child")
  expect tab.attribute(last, "data-tip") == "Ann, 2026 Q1: 170.0% pays $16,000.00"
  expect tab.attribute(last, "style") == "left: 85%; top: 0%;"
}
