// The year of a quarter that was written as just "Q1".
pub const unnamed_year = 0

pub type QuarterNumber = Int where 1 <= it <= 4

pub data Quarter { year: Int, number: QuarterNumber }
pub Quarter is Ordered

pub fn Quarter.next(self) -> Quarter {
  claim result.year * 4 + result.number == @year * 4 + @number + 1

  if @number == 4 { return Quarter { year: @year + 1, number: 1 } }
  Quarter { year: @year, number: @number + 1 }
}

pub fn Quarter.label(self) -> Text {
  match @year - unnamed_year {
    0 => "Q{@number}"
    1 => "Next Q{@number}"
    else => "{@year} Q{@number}"
  }
}

expect Quarter { year: 2026, number: 2 }.next().label() == "2026 Q3"
expect Quarter { year: 2026, number: 4 }.next().label() == "2027 Q1"
expect Quarter { year: unnamed_year, number: 3 }.next().label() == "Q4"
expect Quarter { year: unnamed_year, number: 4 }.next().label() == "Next Q1"
