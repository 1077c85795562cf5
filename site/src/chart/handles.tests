import json
import random
import test_tabs { BrowserTab, css, open_tab }
import ../pages { cost, open_small_retroactive_team, open_small_team, set_field }
import ../rules/plan { Tier }
import ../rules/presets { Preset }

with test_tabs

// Presses a handle and moves it by a share of the plot, which is 200% wide and $20,000 high.
fn pull(tab: BrowserTab, term: Str, right: F64 = 0.0, up: F64 = 0.0) {
  tab.hover("{term} handle")
  (handle, plot) = (tab.bounding_box("{term} handle"), tab.bounding_box(css("#plot")))
  x = handle.x + handle.width / 2.0 - plot.x
  y = handle.y + handle.height / 2.0 - plot.y
  tab.point_at(css("#plot"), x, y)
  tab.pointer_down()
  tab.point_at(css("#plot"), x + right * plot.width, y - up * plot.height)
}

fn reading(tab: BrowserTab, term: Str) -> Text? { tab.attribute("{term} handle", "aria-valuetext") }

test "the cost follows a threshold as it's dragged, and the plan is kept when it's let go" {
  tab = open_small_team()
  pull(tab, "Tier 2 threshold", right: -0.05)
  expect reading(tab, "Tier 2 threshold") == "90%"

  // Ann's Q2 now reaches the step.
  expect cost(tab) == "$22,550.00"
  tab.pointer_up()
  tab.hover("Cap handle")
  tab.reload()
  expect cost(tab) == "$22,550.00"
}

test "a step, a rate and the cap each follow the pointer" {
  tab = open_small_team()
  pull(tab, "Tier 1 step", up: 0.05)
  tab.pointer_up()
  expect reading(tab, "Tier 1 step") == "$1,000 step" and cost(tab) == "$24,550.00"

  // This handle is 25 points into its tier, so $1,000 higher is $40 more a point.
  pull(tab, "Tier 1 rate", up: 0.05)
  tab.pointer_up()
  expect reading(tab, "Tier 1 rate") == "$140 per 1%" and cost(tab) == "$26,770.00"

  pull(tab, "Cap", up: -0.3)
  expect reading(tab, "Cap") == "Cap $10,000" and cost(tab) == "$20,770.00"
}

// With rates that go back, the plot is $30,000 high.
test "a top-up follows its threshold, and a step is dragged on top of it" {
  tab = open_small_retroactive_team()
  expect cost(tab) == "$36,550.00"
  pull(tab, "Tier 1 threshold", right: -0.1)
  tab.pointer_up()
  expect reading(tab, "Tier 1 threshold") == "30%" and cost(tab) == "$39,550.00"

  pull(tab, "Tier 1 step", up: 0.1)
  expect reading(tab, "Tier 1 step") == "$3,000 step" and cost(tab) == "$51,550.00"
  tab.press("escape")
  tab.pointer_up()

  pull(tab, "Cap", up: -0.2)
  expect reading(tab, "Cap") == "Cap $10,000" and cost(tab) == "$33,550.00"
}

// The handle is at 125%, where the curve pays the step and $25,000. Under $100 there's no top-up,
// and the handle moves along just the 25 points that it's into its tier.
test "a rate that goes back keeps its handle under the pointer, with a top-up or without" {
  set_time_limit(2m)
  tab = open_small_retroactive_team()
  (dollars, rate) = each((2_500.0, 220), (-5_000.0, 160), (-12_500.0, 100), (-13_500.0, 60))
  pull(tab, "Tier 2 rate", up: dollars / 30_000.0)
  expect reading(tab, "Tier 2 rate") == "${rate} per 1%"

  (handle, plot) = (tab.bounding_box("Tier 2 rate handle"), tab.bounding_box(css("#plot")))
  pointer_y = plot.y + plot.height * (4_000.0 - dollars) / 30_000.0
  expect (handle.y + handle.height / 2.0 - pointer_y).abs() < 1.0
}

test "the axes hold still until a drag is over" {
  tab = open_small_team()
  pull(tab, "Cap", up: -0.3)
  expect tab.texts(css(".pay-tick")).last() == "$20k"
  tab.pointer_up()
  expect tab.texts(css(".pay-tick")).last() == "$14k"
}

test "a threshold can't pass its neighbor, and a slope can't turn down" {
  tab = open_small_team()
  pull(tab, "Tier 1 rate", up: -0.2)
  tab.pointer_up()
  pull(tab, "Tier 1 threshold", right: 0.5)
  expect reading(tab, "Tier 1 rate") == "$0 per 1%" and reading(tab, "Tier 1 threshold") == "99%"
}

test "a click doesn't round a figure" {
  tab = open_small_team()
  tab.store(:local, "plan", `{"tiers":[{"from":0,"rate":12345}]}`)
  tab.click("Tier 1 rate handle")
  expect reading(tab, "Tier 1 rate") == "$123.45 per 1%"
}

test "Escape abandons a drag" {
  tab = open_small_team()
  pull(tab, "Cap", up: -0.3)
  tab.press("escape")
  tab.point_at(css("#plot"), 300.0, 200.0)
  tab.pointer_up()
  expect cost(tab) == "$21,550.00"
}

test "a touch that the browser takes over is abandoned" {
  tab = open_small_team()
  tab.finger_down("Cap handle", 10.0, 10.0)
  tab.finger_move(css("#plot"), 300.0, 200.0)
  expect cost(tab) != "$21,550.00"
  tab.cancel_touch()
  expect cost(tab) == "$21,550.00"
}

test "a drag doesn't overwrite what another tab saves meanwhile" {
  tab = open_small_team()
  pull(tab, "Tier 2 rate", up: 0.1)
  tab.store(:local, "plan", json.encode(Preset.straight.plan()))
  tab.pointer_up()
  expect tab.count(css(".handle")) == 3 and reading(tab, "Tier 1 rate") == "$150 per 1%"
}

test "the arrow keys move a handle, and go further with Shift" {
  tab = open_small_team()
  tab.press_in("Tier 2 threshold handle", "shift+left")
  tab.press_in("Cap handle", "up")
  expect reading(tab, "Tier 2 threshold") == "90%" and cost(tab) == "$22,650.00"
}

test "a whole drag is one step to undo, and a click is none" {
  tab = open_small_team()
  pull(tab, "Cap", up: -0.3)
  tab.point_at(css("#plot"), 50.0, 150.0)
  tab.pointer_up()
  tab.click("Cap handle")
  tab.click("Undo")
  expect cost(tab) == "$21,550.00" and tab.is_disabled("Undo")
}

test "undoing in the middle of a drag takes back only the drag" {
  tab = open_small_team()
  tab.press_in("Cap handle", "up")
  pull(tab, "Cap", up: -0.3)
  tab.press("ctrl+z")
  tab.pointer_up()
  expect reading(tab, "Cap") == "Cap $16,100"
}

fn are_labels_apart(tab: BrowserTab) -> Bool {
  labels = tab.bounding_boxes(css(".threshold"))
  labels.all(label => labels.count(other => other.overlaps(label)) == 1)
}

test "a threshold's label stays clear as it's dragged up to the next, and the plot holds still" {
  tab = open_tab("/")
  tab.resize(each(1280, 390), 900)
  plot = tab.bounding_box(css("#plot"))
  pull(tab, "Tier 2 threshold", right: 0.11)
  expect reading(tab, "Tier 2 threshold") == "122%"
  expect are_labels_apart(tab) and tab.bounding_box(css("#plot")) == plot
  tab.pointer_up()
  expect are_labels_apart(tab) and tab.bounding_box(css("#plot")) == plot
}

test "three thresholds that are a point apart can each be read and dragged" {
  tab = open_tab("/")
  tab.resize(each(1280, 390), 900)
  set_field(tab, "Tier 2 threshold", "124")
  set_field(tab, "Tier 1 threshold", "123")
  expect tab.texts(css(".threshold")) == ["123%", "124%", "125%"] and are_labels_apart(tab)

  var expected = Preset.accelerator.plan().tiers
  expected[1].from = 124
  for i, from in [103, 104, 105] {
    pull(tab, "Tier {i + 1} threshold", right: -0.1)
    tab.pointer_up()
    expected[i].from = from
    expect tab.stored(:local, "plan") == json.encode(Plan { tiers: expected, cap: 34_000_00 })
    expect are_labels_apart(tab)
  }
}

// Three groups of up to three thresholds, with each group well away from the next.
fn grouped_tiers(seed: Int) -> List<Tier> {
  var rng = random.new(seed), tiers = List<Tier>()
  for start in [0, 200, 400] {
    var from = start
    for _ in 0..=rng.below(3) {
      tiers.push(Tier { from })
      from += [1, 1, 4, 12, 30][rng.below(5)]
    }
  }

  tiers
}

// At 640 pixels the labels grow, and at 960 the plot narrows to make room for the second panel.
test "every label in a group of thresholds can be seen and grabbed, on any screen" {
  set_time_limit(5m)
  (tab, width) = (open_small_team(), each(320, 390, 640, 960, 1500))
  tab.resize(width, 900)
  for round in 0..8 {
    tiers = grouped_tiers(width + round)
    tab.store(:local, "plan", json.encode(Plan { tiers }))
    expect are_labels_apart(tab)

    toolbar = tab.bounding_box(css(".workbench .toolbar"))
    expect not tab.bounding_boxes(css(".threshold")).any(label => label.overlaps(toolbar))
    for i in 0..tiers.size {
      tab.click("Tier {i + 1} threshold handle")
      expect tab.is_focused("Tier {i + 1} threshold handle")
    }
  }
}

test "a finger drags just the one of three close thresholds that it's on" {
  tab = open_tab("/")
  tab.resize(390, 800)
  set_field(tab, "Tier 2 threshold", "124")
  set_field(tab, "Tier 1 threshold", "123")
  ten_points = tab.bounding_box(css("#plot")).width / 20.0
  tab.finger_down("Tier 1 threshold handle", 18.0, 14.0)
  tab.finger_move("Tier 1 threshold handle", 18.0 - ten_points, 14.0)
  tab.finger_up()
  expect tab.texts(css(".threshold")) == ["113%", "124%", "125%"]
}

test "the plot holds still on a phone when a drag departs from the pinned plan" {
  tab = open_tab("/")
  tab.click("Pin to compare")
  tab.resize(390, 1200)
  plot = tab.bounding_box(css("#plot"))
  pull(tab, "Tier 1 threshold", right: -0.2)
  expect reading(tab, "Tier 1 threshold") == "0%"
  expect tab.bounding_box(css("#plot")) == plot
}

test "no change in the figures above the plot moves it, at any width" {
  set_time_limit(5m)
  tab = open_tab("/")
  (is_pinned, has_target_pay) = each((false, false), (true, false), (true, true))
  if is_pinned { tab.click("Pin to compare") }
  if has_target_pay {
    tab.store(:local, "sheets", json.encode(pages.sample_with_target_pay()))
  }

  widths = List.filled_by(14, i => 320 + i * 12) + List.filled_by(18, i => 768 + i * 24)
  tops = plot_tops(tab, widths)
  for rate in [0, 400_00, 4_000_00] {
    tab.store(:local, "plan", json.encode(Plan { tiers: [Tier { from: 40, rate }] }))
    expect plot_tops(tab, widths) == tops
  }
}

fn plot_tops(tab: BrowserTab, widths: [Int]) -> List<F64> {
  widths.map(width => {
    tab.resize(width, 1200)
    tab.bounding_box(css("#plot")).y
  })
}
