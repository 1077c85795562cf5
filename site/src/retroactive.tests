// The switch by which rates go back to the first dollar, as it's used on the page.
import json
import test_tabs { BrowserTab, css, open_tab }
import ./pages { cost, open_team, open_with, retroactive_switch, set_field, table_rows }
import ./reading/sheets { Sheets }
import ./rules/plan { Plan, Tier }
import ./rules/presets { Preset }

with test_tabs

// The opening plan with the switch on, and one deal for Ann.
fn open_one_deal(amount: Str, quotas: Str = "Rep,Q1 2026\nAnn,100000") -> BrowserTab {
  tab = open_team(Preset.accelerator.plan(), quotas, ["A,Ann,Q1,{amount}"])
  tab.click(retroactive_switch)
  tab
}

test "reaching a tier earns its rate on the whole quarter, up to the cap" {
  (amount, expected) = each(
    ("39999.99", "$0.00"),
    ("40000", "$8,000.00"),
    ("99999.99", "$19,999.99"),
    ("100000", "$33,000.00"),
    ("102000", "$33,600.00"),
    ("110000", "$34,000.00"),
  )
  expect cost(open_one_deal(amount)) == expected
}

test "with no cap, the last tier's rate is paid on all of it" {
  tab = open_one_deal("130000")
  tab.click("Cap the pay")
  expect cost(tab) == "$61,500.00"
}

test "the chart jumps from $0 to $8,000 at 40%, and from $20,000 to $33,000 at 100%" {
  tab = open_one_deal("100000")
  expect tab.texts(css(".percent-tick")).last() == "200%"
  expect tab.texts(css(".pay-tick")).last() == "$80k"
  expect tab.attribute(css(".curve"), "points")
    == "0.00,100.00 20.00,100.00 20.00,90.00 50.00,75.00 50.00,58.75 51.67,57.50 100.00,57.50"
}

test "a jump makes a steeper stretch into a step" {
  tiers: List<Tier> = [Tier { from: 0, rate: 100_00 }, Tier { from: 100, rate: 150_00 }]
  tab = open_with(
    Plan { tiers },
    Sheets {
      quotas: pages.ann_quotas,
      deals: "Deal,Rep,Quarter,Amount\nA,Ann,Q1,50000\nB,Ann,Q1,20000\nC,Ann,Q2,90000",
    },
  )

  expect table_rows(tab) == [
    "A | Ann | $50,000 | 2026 Q1 → 2026 Q2 | Steeper stretch | $16,000.00 | $18,000.00 | +$2,000.00",
    "B | Ann | $20,000 | 2026 Q1 → 2026 Q2 | Steeper stretch | $16,000.00 | $16,500.00 | +$500.00",
  ]
  tab.click(retroactive_switch)
  expect table_rows(tab) == [
    "A | Ann | $50,000 | 2026 Q1 → 2026 Q2 | Reaches a step | $16,000.00 | $23,000.00 | +$7,000.00",
    "B | Ann | $20,000 | 2026 Q1 → 2026 Q2 | Reaches a step | $16,000.00 | $21,500.00 | +$5,500.00",
  ]
}

test "a top-up is in proportion to target pay" {
  tab = open_one_deal("100000", quotas: "Rep,Target pay,Q1 2026\nAnn,7500,100000")
  expect cost(tab) == "$16,500.00"
  expect tab.is_visible("At quota, the curve pays 220.0% of target pay.")
}

test "fitting a budget goes by the top-ups, and leaves the switch on" {
  tab = open_one_deal("100000")
  tab.click("Fit a budget")
  set_field(tab, "Budget", "$16,500")
  expect cost(tab) == "$16,500.00" and tab.is_checked(retroactive_switch)
  expect tab.value("Tier 2 step") == "1500.00" and tab.value("Tier 2 rate") == "150.00"
}

fn has_sentence(tab: BrowserTab) -> Bool {
  tab.click("In words")
  tab.texts(css(".wording li")).any(line => line.starts_with("Once you reach a tier"))
}

test "on the sample team, the switch is compared with a pinned plan, saved and undone" {
  tab = open_tab("/")
  tab.click("Pin to compare")
  tab.click(retroactive_switch)
  for shown in [tab, open_tab("/")] {
    expect cost(shown) == "$1,115,047.54" and shown.is_checked(retroactive_switch)
    expect shown.texts(css("#cost .comparison")) == ["$391,731.08 above pinned"]
    expect shown.texts(css("#count dd"))[0] == "33"
    expect shown.texts(css("#exposure dd"))[0] == "$67,934.24"
    expect shown.texts(css(".tally p")) == [
      "Past the cap 19", "Unpaid quarter 0", "Reaches a step 14", "Steeper stretch 0",
      "Lower quota 0",
    ]
    expect has_sentence(shown)
  }

  tab.click("Undo")
  expect cost(tab) == "$723,316.46" and not tab.is_checked(retroactive_switch)
  expect not has_sentence(tab)
}

test "no handle covers the label of the sample team's largest gain" {
  tab = open_tab("/")
  tab.click(retroactive_switch)
  label = tab.bounding_box(css(".arrow.rising text"))
  expect not tab.bounding_boxes(css(".handle")).any(handle => handle.overlaps(label))
}

test "a plan is pinned with its switch, and flipping that changes no other term" {
  tab = open_tab("/")
  tab.click(retroactive_switch)
  tab.click("Pin to compare")
  tab.click(retroactive_switch)
  tab.reload()
  expect tab.texts(css("#cost .comparison")) == ["$391,731.08 below pinned"]
  expect tab.attribute(css(".pinned"), "points")
    == "0.00,100.00 20.00,100.00 20.00,90.00 50.00,75.00 50.00,58.75 51.67,57.50 100.00,57.50"
  expect tab.stored(:local, "plan") == json.encode(Preset.accelerator.plan())
}

test "a preset turns the switch off, and it makes no difference to a straight line" {
  tab = open_tab("/")
  tab.click(retroactive_switch)
  tab.click("Start from")
  tab.click("Straight line")
  for is_on in [false, true] {
    expect tab.is_checked(retroactive_switch) == is_on
    expect cost(tab) == "$724,449.52" and tab.texts(css("#count dd"))[0] == "0"
    tab.click(retroactive_switch)
  }
}

test "a plan and a pinned plan that were saved before there was a switch have it off" {
  tab = pages.open_small_team()
  saved = `{"tiers":[{"from":50,"step":0,"rate":10000}],"cap":null,"standard":1500000}`
  tab.store(:local, "plan", saved)
  tab.store(:local, "pinned", saved)
  tab.reload()
  expect cost(tab) == "$17,550.00" and not tab.is_checked(retroactive_switch)
  expect tab.texts(css("#cost .comparison")) == ["Same as pinned"]
}
