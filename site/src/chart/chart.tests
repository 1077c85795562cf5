import test_tabs { BrowserTab, css }
import ../pages { open_small_retroactive_team, open_small_team }

with test_tabs

// An element's styles are sorted, since the page may set them in any order.
fn place(tab: BrowserTab, target: Str) -> Text {
  style = tab.attribute(target, "style") else ""
  parts = style.split(';').list().map(part => Text(part.trim()))
  parts.filter(part => not part.is_empty()).sorted().join(", ")
}

test "the curve is drawn through the plan's corners, against labeled axes" {
  tab = open_small_team()
  expect tab.texts(css(".percent-tick")) == ["0%", "50%", "100%", "150%", "200%"]
  expect tab.texts(css(".pay-tick")) == ["$0", "$5k", "$10k", "$15k", "$20k"]
  expect tab.attribute(css(".curve"), "points")
    == "0.00,100.00 25.00,100.00 50.00,75.00 50.00,70.00 75.00,20.00 100.00,20.00"
}

test "a top-up is drawn as a jump, with the step's handle at the top" {
  tab = open_small_retroactive_team()
  expect tab.texts(css(".pay-tick")).last() == "$30k"
  expect tab.attribute(css(".curve"), "points")
    == "0.00,100.00 25.00,100.00 25.00,83.33 50.00,66.67 50.00,46.67 100.00,46.67"
  expect tab.attribute(css(".uncapped"), "points")
    == "0.00,100.00 25.00,100.00 25.00,83.33 50.00,66.67 50.00,30.00 100.00,-36.67"
  expect place(tab, "Tier 2 step handle") == "left: 50%, margin-top: 0px, top: 30%"
}

test "each quarter has a dot at the share that it reached" {
  tab = open_small_team()
  expect tab.count(css(".crowd span")) == 5
  last = css(".crowd span:last-child")
  expect tab.attribute(last, "data-tip") == "Ann, 2026 Q1: 170.0% pays $16,000.00"
  expect place(tab, last) == "left: 85%, top: 0%"
}

test "the labels and the handles are placed on the same scale as the curve" {
  tab = open_small_team()
  expect tab.attribute(css(".pay-tick", text: "$15k"), "y") == "25%"
  expect tab.attribute(css(".percent-tick", text: "150%"), "x") == "75%"
  expect place(tab, "Tier 1 threshold handle") == "left: 25%, margin-top: 0px, top: 0%"
  expect place(tab, "Tier 1 rate handle") == "left: 37.5%, margin-top: 0px, top: 87.5%"
  expect place(tab, "Tier 2 step handle") == "left: 50%, margin-top: 0px, top: 70%"
  expect place(tab, "Cap handle") == "left: 0%, margin-top: 0px, top: 20%"
}

test "a threshold's line reaches up to its label" {
  tab = open_small_team()
  expect place(tab, "Tier 2 threshold handle") == "left: 50%, margin-top: -29px, top: 0%"
  expect tab.attribute(css(`.guide[x1="50%"]`), "y1") == "-39"
}
