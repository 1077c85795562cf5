import test_tabs { css }
import ../pages {
  cost, open_mixed_team, open_small_team, open_team, table_rows, target_pay_headings,
}
import ../rules/presets { Preset }

with test_tabs

test "everyone's pay is listed by quarter, and adds up to the cost" {
  tab = open_small_team()
  expect tab.texts(css("#cost dd")) == ["$21,550.00", "4.6% of $465,500 in sales"]
  tab.click("Everyone's pay")
  expect table_rows(tab) == [
    "Ann | $260,000 | 130.0% | $16,000.00 at 170.0% | $4,000.00 at 90.0% | $20,000.00",
    "Bo | $150,000 | 50.0% | $0.00 at 30.0% | $1,000.00 at 60.0% | $1,000.00",
    "Cy | $55,500 | 55.5% | No quota | $550.00 at 55.5% | $550.00",
  ]
  expect tab.is_visible("Everyone's pay adds up to $21,550.00")
}

test "the reps can be sorted by their share of quota" {
  tab = open_small_team()
  tab.click("Everyone's pay")
  tab.click("Of quota")
  expect tab.texts(css("tbody tr > :first-child")) == ["Bo", "Cy", "Ann"]
}

test "a mixed team's cost and pay are given as shares of their target pay" {
  tab = open_mixed_team()
  expect tab.texts(css("#cost dd"))
    == ["$122,500.00", "20.4% of $600,000 in sales", "163.3% of $75,000 in target pay"]
  expect tab.is_visible("No loopholes")
  tab.click("Everyone's pay")
  expect table_rows(tab) == [
    "Ann | $300,000 | 150.0% | $30,000.00 at 100.0% | $68,000.00 at 200.0% | $98,000.00 | $60,000 | 163.3%",
    "Bo | $300,000 | 150.0% | $7,500.00 at 100.0% | $17,000.00 at 200.0% | $24,500.00 | $15,000 | 163.3%",
  ]
}

// Each has a quarter with no sales, whose target pay counts.
test "the reps can be sorted by their target pay, and by their share of it" {
  quotas = "{target_pay_headings}\nAnn,20000,1000,1000\nBo,4500,1000,1000\nCy,10000,1000,1000"
  tab = open_team(Preset.straight.plan(), quotas, ["A,Ann,Q1,900", "B,Bo,Q1,1200", "C,Cy,Q1,150"])
  tab.click("Everyone's pay")
  tab.click("Target pay")
  expect tab.texts(css("tbody td:nth-last-child(2)")) == ["$9,000", "$20,000", "$40,000"]
  tab.click("Of target")
  expect tab.texts(css("tbody td:last-child")) == ["7.5%", "45.0%", "60.0%"]
}
