import test_tabs { BrowserTab, css, open_tab }
import ../pages { cost, set_field }

with test_tabs

const rate = "Tier 1 rate"

// A field keeps the spelling that was entered, so this leaves off any cents that are zero.
fn number_in(tab: BrowserTab, field: Str) -> Text {
  text = tab.value(field)
  text.strip_suffix(".00") else text
}

test "in a card's field, the keys undo and redo the plan, or else take back the typing" {
  tab = open_tab("/")
  set_field(tab, rate, "250")
  set_field(tab, rate, "300")
  expect cost(tab) == "$911,441.39"
  tab.press("ctrl+z")
  expect number_in(tab, rate) == "250" and cost(tab) == "$819,868.11"
  tab.press("ctrl+z")
  expect number_in(tab, rate) == "200" and cost(tab) == "$723,316.46" and tab.is_disabled("Undo")
  tab.press("ctrl+shift+z")
  expect number_in(tab, rate) == "250" and cost(tab) == "$819,868.11"

  tab.type(rate, "275")
  tab.press("ctrl+z")
  expect number_in(tab, rate) == "250" and cost(tab) == "$819,868.11" and tab.is_focused(rate)
  tab.reload()
  expect number_in(tab, rate) == "250" and cost(tab) == "$819,868.11"
}

test "the least gain to list isn't part of the plan, so it isn't undone" {
  tab = open_tab("/")
  set_field(tab, "List gains of at least", "2000")
  tab.press("ctrl+z")
  expect number_in(tab, "List gains of at least") == "2000"
  expect tab.texts(css("#count dd"))[0] == "32"
}

// Each kind of field, with a number that it takes.
const fields: List<(Text, Text)> = [
  ("Tier 1 threshold", "30"),
  ("Tier 2 step", "500"),
  (rate, "250"),
  ("Cap", "30000"),
  (pages.standard_field, "20000"),
  ("New tier's threshold", "75"),
  ("List gains of at least", "2000"),
  ("Assume that a quarter with no record reaches", "80"),
]

fn some_field() -> (Text, Text) {
  (label, number) = fields[each(0..fields.size)]
  (input(label), number)
}

fn input(label: Str) -> Text { css("input[aria-label=\"{label}\"]") }

// The cost, what each field says, and whether there's anything to undo or redo.
fn shown(tab: BrowserTab) -> List<Text> {
  numbers = fields.map(((label, _)) => number_in(tab, input(label)))
  [cost(tab), "{tab.is_enabled("Undo")} {tab.is_enabled("Redo")}"] + numbers
}

// Every field is on this page, and it has one change to undo.
fn open_changed_team() -> BrowserTab {
  tab = pages.open_mixed_team()
  set_field(tab, "Tier 2 rate", "400")
  tab
}

test "in any field, the keys do just what the buttons do" {
  (field, number) = some_field()
  tab = open_changed_team()
  set_field(tab, field, number)
  var by_button: List<List<Text>> = [shown(tab)]
  while tab.is_enabled("Undo") {
    tab.click("Undo")
    by_button.push(shown(tab))
  }

  for _ in 1..by_button.size { tab.click("Redo") }
  tab.focus(field)
  for step in 1..=by_button.size {
    tab.press("ctrl+z")
    expect shown(tab) == by_button[min(step, by_button.size - 1)]
  }

  for step in reverse -1..by_button.size - 1 {
    tab.press("ctrl+shift+z")
    expect shown(tab) == by_button[max(step, 0)]
  }
}

test "in any field, undo takes back just what hasn't been entered, and then goes on to the plan" {
  (field, number) = some_field()
  (text, is_enter_pressed) = each((number, false), (Text("lots"), true))
  tab = open_changed_team()
  set_field(tab, "Tier 2 rate", "450")
  tab.click("Undo")
  before = shown(tab)

  tab.type(field, text)
  if is_enter_pressed { tab.press("enter") }
  tab.press("ctrl+shift+z")
  expect tab.value(field) == text and cost(tab) == before[0]
  tab.press("ctrl+z")
  expect shown(tab) == before and tab.is_focused(field)
  tab.press("ctrl+z")
  expect cost(tab) == "$122,500.00" and tab.is_disabled("Undo")
}

test "a number that's entered is done with, even if it changes nothing" {
  tab = open_changed_team()
  tab.type(rate, each("200.00", "200", "-5"))
  tab.press(each("enter", "tab"))
  tab.focus(rate)
  tab.press("ctrl+z")
  expect number_in(tab, rate) == "200" and tab.is_disabled("Undo")
}

// A browser has one history for all of a page's text boxes.
test "in another text box, the keys undo its own text, and never reach a field or the plan" {
  (field, number) = some_field()
  tab = open_changed_team()
  set_field(tab, field, number)
  before = shown(tab)
  search = css("input[type=search]")
  tab.type(search, "a")
  for key in ["ctrl+z", "ctrl+z", "ctrl+z", "ctrl+shift+z"] {
    tab.press(key)
    expect shown(tab) == before and tab.is_focused(search)
    expect tab.value(search) == if key == "ctrl+z" { "" } else { "a" }
  }
}

test "a threshold that New tier turned down, or that was left there, is still just typing" {
  tab = open_changed_team()
  before = shown(tab)
  tab.type("New tier's threshold", "100")
  tab.press(each("enter", "tab"))
  tab.focus("New tier's threshold")
  tab.press("ctrl+z")
  expect shown(tab) == before
}
