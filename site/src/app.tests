import test_tabs { css, open_tab }
import ./pages { cost, open_small_team, table_rows }

with test_tabs

test "the page opens on the sample team" {
  tab = open_tab("/")
  expect tab.texts(css("#source")) == ["Sample team: 12 reps, 218 deals"]
  expect cost(tab) == "$723,316.46"
}

test "everyone's pay is listed by quarter, and adds up to the cost" {
  tab = open_small_team()
  expect tab.texts(css("#cost dd")) == ["$21,550.00", "4.6% of $465,500 in sales"]
  tab.click("Everyone's pay")
  expect table_rows(tab) == [
    "Ann | $260,000 | 130.0% | $16,000.00 at 170.0% | $4,000.00 at 90.0% | $20,000.00",
    "Bo | $150,000 | 50.0% | $0.00 at 30.0% | $1,000.00 at 60.0% | $1,000.00",
    "Cy | $55,500 | 55.5% | No quota | $550.00 at 55.5% | $550.00",
  ]
  expect tab.is_visible("Everyone's pay adds up to $21,550.00")
}
