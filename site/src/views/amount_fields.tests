import test_tabs { BrowserTab, css, open_tab }
import ../pages { cost, set_field }

with test_tabs

const rate = "Tier 1 rate"

// A field keeps the spelling that was entered, so this leaves off any cents that are zero.
fn number_in(tab: BrowserTab, field: Str) -> Text {
  text = tab.value(field)
  text.strip_suffix(".00") else text
}

test "in a card's field, the keys undo and redo the plan, or else take back the typing" {
  tab = open_tab("/")
  set_field(tab, rate, "250")
  set_field(tab, rate, "300")
  expect cost(tab) == "$911,441.39"
  tab.press("ctrl+z")
  expect number_in(tab, rate) == "250" and cost(tab) == "$819,868.11"
  tab.press("ctrl+z")
  expect number_in(tab, rate) == "200" and cost(tab) == "$723,316.46" and tab.is_disabled("Undo")
  tab.press("ctrl+shift+z")
  expect number_in(tab, rate) == "250" and cost(tab) == "$819,868.11"

  tab.type(rate, "275")
  tab.press("ctrl+z")
  expect number_in(tab, rate) == "250" and cost(tab) == "$819,868.11" and tab.is_focused(rate)
  tab.reload()
  expect number_in(tab, rate) == "250" and cost(tab) == "$819,868.11"
}

test "the least gain to list isn't part of the plan, so it isn't undone" {
  tab = open_tab("/")
  set_field(tab, "List gains of at least", "2000")
  tab.press("ctrl+z")
  expect number_in(tab, "List gains of at least") == "2000"
  expect tab.texts(css("#count dd"))[0] == "32"
}
