import ./examples { outcome, two_quotas }
import ./sheets { Sheets }

// As deals, these would repeat a name, add a year, have no quota or be unreadable.
const lost_rows: List<Text> = [
  "A,Bo,Q1,5",
  ",Bo,Q2,5",
  "A,Zed,Q3,5",
  "B,Bo,Q1 2031,5",
  ",,soon,lots",
  "B,Bo,Q1,112,500",
  "",
]

type LostRow = Int where 0 <= it < 7

test "a lost row changes no more than a blank line would" (picks: [LostRow?]) {
  heading = each("Stage", "deal stage", "Deal\u{a0} Stage", "\u{feff}Stage")
  var staged = "{heading},Deal,Rep,Quarter,Amount,Notes\nWon,A,Bo,Q1 2026,1"
  var plain = "Deal,Rep,Quarter,Amount,Notes\nA,Bo,Q1 2026,1"
  for i, pick in picks {
    if pick is some(at) {
      staged.add("\nLost,{lost_rows[at]}")
      plain.add("\n")
    } else {
      staged.add("\nWon,B,Bo,Q2 2026,{i}")
      plain.add("\nB,Bo,Q2 2026,{i}")
    }
  }

  expect Sheets { quotas: two_quotas, deals: staged }.read() succeeds
  expect outcome(two_quotas, staged) == outcome(two_quotas, plain)
}

fn outcome_of_stage(stage: Str) -> List<Text> {
  outcome("Rep,Q1\nBo,9", "Deal,Rep,Quarter,Amount,Stage\nA,Bo,Q1,1,Won\nB,Bo,Q1,2,\"{stage}\"")
}

test "a stage is read whatever its case, spacing and punctuation" {
  gap = each("", " ", "  ", " - ", "_", "/", " | ", ": ", ", ", "\u{a0}", " – ", "\u{200b}", "、")
  before = each("", gap, "Closed{gap}", "CLOSED{gap}")
  after = each("", gap)
  (won, lost) = each(("Won", "Lost"), ("won", "lost"), ("WON", "LOST"), ("(Won)", "“Lost”"))
  expect outcome_of_stage("{before}{won}{after}") == ["Bo Q1 900 A=100 B=200"]
  expect outcome_of_stage("{before}{lost}{after}") == ["Bo Q1 900 A=100"]
}

test "no other stage is guessed at" {
  known = each("Won", "Lost", "Closed Won", "Closed Lost")
  stage = each("Booked", "Closed", "-", "Not {known}", "не {known}", "6 {known}", "{known} ❌")
  expect outcome_of_stage(stage)
    == ["3: “{stage}” isn't a known stage. Write Won or Lost, or remove the row."]
}

test "two columns of stages have to agree" {
  (first, second) = (each("Won", "Lost", "Open", ""), each("Won", "Lost", "Open", ""))
  deals = "Rep,Quarter,Amount,Stage,{each("Stage", "Deal Stage")}\nBo,Q1,1,Won,Closed Won"
  pasted = Sheets { quotas: two_quotas, deals: "{deals}\nBo,Q1,2,{first},{second}" }
  if first == second and first is "Won" | "Lost" {
    expect pasted.read() succeeds
  } else {
    expect pasted.read() fails _
  }
}

test "a sheet with only lost rows is refused" {
  expect outcome(two_quotas, "Rep,Quarter,Amount,Stage" + "\nBo,Q1,5,Lost".repeat(each(1, 3)))
    == ["1: Every deal here was lost. Add the ones that were won."]
}

test "a comma in a deal's name doesn't make it lost" {
  expect outcome(
    two_quotas,
    "Deal,Stage,Rep,Quarter,Amount\nA,Won,Bo,Q1,1\nParadise, Lost,Won,Bo,Q1,5",
  ) == ["3: It has more cells than there are headings. Put quotes round any with a comma."]
}
