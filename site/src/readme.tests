// The example in README.md, run on the sheets that it shows.
import test_tabs { css, open_tab }
import ./pages { cost, set_field, table_columns }

const readme: Str = embed "../../README.md"

fn sheets_shown() -> List<Text> {
  readme.split_text("```csv\n").list()[1..].map(rest => Text(rest.cut_text("```").0))
}

test "the example runs as shown" with test_tabs {
  tab = open_tab("/")
  tab.click("Paste your data")
  tab.paste("Quotas", sheets_shown()[0])
  tab.paste("Deals", sheets_shown()[1])
  tab.click("Use these")
  expect cost(tab) == "$62,000.00"
  expect table_columns(tab, ["Deal", "Rep", "Cause", "Pay on time", "Pay if held", "Gain"])
    == ["Birch | Ann | Past the cap | $52,000.00 | $58,750.00 | +$6,750.00"]

  tab.click("Everyone's pay")
  expect table_columns(tab, ["Rep", "2026 Q1", "2026 Q2"]) == [
    "Ann | $34,000.00 at 180.0% | $18,000.00 at 110.0%",
    "Bo | $0.00 at 0.0% | $10,000.00 at 90.0%",
  ]

  set_field(tab, css("input[aria-label=Cap]"), "50000")
  expect cost(tab) == "$75,250.00" and tab.is_visible("No loopholes")
}
