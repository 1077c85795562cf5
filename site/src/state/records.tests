import test_tabs { css }
import ../pages { deals, open_with, quotas }
import ../reading/sheets { Sheets }
import ../rules/examples { capped_plan }

with test_tabs

test "saved sheets that can't be read don't get the all-clear" {
  tab = open_with(capped_plan, Sheets { quotas, deals: deals + "\nHazel,Di,2026-01-01,5" })
  tab.reload()
  expect not tab.is_visible("No loopholes")
  expect tab.has_text(css("#unusable"), "can't be used")

  tab.click("Edit your data")
  expect tab.texts(css(".problems li")) == ["Line 9: Di has no quota for 2026 Q1."]
  tab.type("Deals", deals)
  tab.click("Use these")
  expect pages.cost(tab) == "$21,550.00" and tab.count(css("#unusable")) == 0
}
