import test_tabs { css, open_tab }
import ../pages { open_small_team, set_field, table_rows }

with test_tabs

test "each loophole names its deal and shows both totals" {
  tab = open_small_team()
  expect table_rows(tab) == [
    "Birch | Ann | $20,000 | 2026 Q1 → 2026 Q2 | Past the cap | $20,000.00 | $24,000.00 | +$4,000.00",
    "Dune | Bo | $20,000 | 2026 Q1 → 2026 Q2 | Unpaid quarter | $1,000.00 | $2,000.00 | +$1,000.00",
    "Elm | Bo | $10,000 | 2026 Q1 → 2026 Q2 | Unpaid quarter | $1,000.00 | $1,500.00 | +$500.00",
  ]
  expect tab.texts(css("#count dd")) == ["3", "of 7 tried a quarter later"]
  expect tab.texts(css("#who dd")) == ["2", "of 3 on the team"]
  expect tab.texts(css("#exposure dd"))[0] == "$5,000.00"
}

// These figures were worked out apart from the page, with exact fractions.
test "the sample team's loopholes are all found" {
  tab = open_tab("/")
  expect tab.texts(css(".figures dt + dd")) == ["$723,316.46", "51", "11", "$58,873.66"]
}

test "a loophole that rests on an assumed quarter is marked" {
  tab = open_small_team()
  set_field(tab, "Assume that a quarter with no record reaches", "5")
  expect table_rows(tab).has(
    "Gorse | Cy | $55,500 | 2026 Q2 → 2026 Q3 assumed | Steeper stretch | $550.00 | $1,050.00 | +$500.00"
  )
}

test "small gains are counted when they aren't listed" {
  tab = open_small_team()
  set_field(tab, "List gains of at least", "1000")
  expect tab.texts(css("td .gain")) == ["+$4,000.00", "+$1,000.00"]
  expect tab.is_visible("(1 smaller one is hidden)")
}
