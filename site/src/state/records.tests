import test_tabs { css }
import ../pages { deals, open_with, quotas }
import ../reading/sheets { Sheets }
import ../rules/examples { capped_plan }

with test_tabs

test "saved sheets that can't be read don't get the all-clear" {
  tab = open_with(capped_plan, Sheets { quotas, deals: deals + "\nHazel,Di,2026-01-01,5" })
  tab.reload()
  expect not tab.is_visible("No loopholes")
  expect tab.has_text(css("#unusable"), "can't be used")

  tab.click("Edit your data")
  expect tab.texts(css(".problems li")) == ["Line 9: Di has no quota for 2026 Q1."]
  tab.type("Deals", deals)
  tab.click("Use these")
  expect pages.cost(tab) == "$21,550.00" and tab.count(css("#unusable")) == 0
}

test "the page reports on saved sheets just when the dialog would take them" {
  kept = each(0..=6)
  sheets = each(
    Sheets { quotas: quotas.first_bytes(quotas.size * kept / 6), deals },
    Sheets { quotas, deals: deals.first_bytes(deals.size * kept / 6) },
  )
  tab = open_with(capped_plan, sheets)
  has_report = tab.count(css(".figures, #evidence, table")) > 0
  expect tab.count(css("#unusable")) == Int(not has_report)
  tab.click("Edit your data")
  expect has_report == tab.is_enabled("Use these")
}

test "saved sheets that would be misread keep their text, and have to be mended" {
  (quota_text, deal_text) = each(
    (quotas, "Rep,Quarter,Amount,Stage\nAnn,Q1,5,Booked"),
    (quotas, "Rep,Quarter,Amount,Currency\nAnn,Q1,5,JPY"),
    (quotas, "Rep,Quarter,Amount\nAnn,Q1,$5$6"),
    ("Rep,Q1,Q2 (ramp)\nAnn,9,9", "Rep,Quarter,Amount\nAnn,Q1,5"),
    ("Rep,Q4,Q1\nAnn,9,9", "Rep,Quarter,Amount\nAnn,Q1,5"),
    ("Rep,Q1\nAnn,9\nTotal,9", "Rep,Quarter,Amount\nAnn,Q1,5"),
    ("Rep,Q1\nAnn,9", "Rep,Date,Amount\nAnn,Mar 4 10:30,5"),
  )
  tab = open_with(capped_plan, Sheets { quotas: quota_text, deals: deal_text })
  tab.reload()
  expect tab.count(css("#unusable")) == 1 and tab.count(css(".figures")) == 0
  tab.click("Edit your data")
  expect tab.value("Quotas") == quota_text and tab.value("Deals") == deal_text
  expect tab.count(css(".problems li")) == 1
}

test "a lost deal in saved sheets isn't paid on" {
  staged = "Rep,Quarter,Amount,Stage\nAnn,Q1,60000,Won\nAnn,Q1,30000,Lost"
  tab = open_with(capped_plan, Sheets { quotas, deals: staged })
  tab.reload()
  expect pages.cost(tab) == "$1,000.00" and tab.is_visible("Your team: 3 reps and 1 deal")
}
