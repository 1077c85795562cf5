import test_tabs { css }
import ../pages { open_small_team, set_field, table_rows }

with test_tabs

test "changes are compared with the pinned plan, until it's unpinned" {
  tab = open_small_team()
  pinned_curve = tab.attribute(css(".curve"), "points")
  tab.click("Pin to compare")
  expect tab.texts(css(".comparison")) == List.filled(4, Text("Same as pinned"))

  // Ann's Q1 loses $1,000, and it's still at the cap without Birch.
  set_field(tab, css("input[aria-label=Cap]"), "15000")

  // Bo's Q2 and Cy's Q2 now pay nothing, even with a deal held. Ann's Q2 loses $2,000, and her Q1
  // would lose $1,000 without Birch, which now gains $3,000.
  set_field(tab, "Tier 1 threshold", "70")
  tab.reload()
  expect tab.texts(css(".comparison"))
    == ["$4,550.00 below pinned", "2 below pinned", "1 below pinned", "$2,000.00 below pinned"]
  expect tab.attribute(css(".pinned"), "points") == pinned_curve

  tab.click("Everyone's pay")
  expect tab.texts(css("tbody td:last-child")) == ["−$3,000.00", "−$1,000.00", "−$550.00"]

  tab.click("Unpin")
  expect tab.count(css(".comparison, .pinned")) == 0
  expect table_rows(tab)[0].ends_with("| $17,000.00")
}

test "a dearer plan is above the pinned one" {
  tab = open_small_team()
  tab.click("Pin to compare")
  tab.click("Cap the pay")
  expect tab.texts(css("#cost .comparison")) == ["$4,000.00 above pinned"]
}
