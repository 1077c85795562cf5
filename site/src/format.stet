// How the page writes its figures.
import decimal
import ./rules/money { Cents }
import ./rules/team { Rep }

// As in "$1,234.50".
pub fn exact(cents: Cents) -> Text {
  "{if cents < 0 { "−" } else { "" }}${decimal.text(cents.abs(), 2).with_commas()}"
}

// Leaves out the cents if there are none.
pub fn short(cents: Cents) -> Text {
  text = exact(cents)
  text.strip_suffix(".00") else text
}

// For the round numbers on an axis.
pub fn compact(cents: Cents) -> Text {
  dollars = F64(cents) / 100.0
  if dollars >= 1e6 {
    "${dollars / 1e6}M"
  } else if dollars >= 1e3 {
    "${dollars / 1e3}k"
  } else {
    short(cents)
  }
}

pub fn change(cents: Cents) -> Text {
  if cents > 0 { "+{exact(cents)}" } else { exact(cents) }
}

// It's rounded down, so that a quarter that just misses a threshold doesn't seem to reach it.
pub fn share(part: Cents, whole: Cents) -> Text {
  tenths = part.mul_div(1000, whole, :floor) else return "–"
  "{decimal.text(tenths, 1)}%"
}

pub fn team_size(reps: [Rep]) -> Text {
  "{reps.size.with_noun("rep", "reps")} and {team.count_deals(reps).with_noun("deal", "deals")}"
}

expect exact(1_234_50) == "$1,234.50" and exact(-5) == "−$0.05"
expect short(1_000_00) == "$1,000" and short(1_000_10) == "$1,000.10"
expect change(7_00) == "+$7.00" and change(0) == "$0.00"
expect share(99_999, 100_000) == "99.9%" and share(1, 0) == "–"
expect [500_00, 1_500_00, 20_000_00, 2_000_000_00].map(compact) == ["$500", "$1.5k", "$20k", "$2M"]
