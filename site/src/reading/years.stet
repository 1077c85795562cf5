// Gives a plain "Q1" its year, or asks for it.
import ../rules/quarter { Quarter, unnamed_year }
import ./dates
import ./rows { Problem, Row }

// A plain "Q1" takes the year that's written elsewhere in its row.
pub fn in_year(quarter: Quarter, written: Str, row: Row) -> Quarter {
  if quarter.year != unnamed_year or written.is_empty() { return quarter }
  year =
    dates.read_year_alone(written) else fail row.problem("“{written}” isn't a year such as 2026.")
  Quarter { ..quarter, year }
}

// Takes each quarter of a sheet with its line. Beside Q4 2025, a plain Q1 could be in either year.
pub fn missing_years(written: [(Int, Quarter)]) -> List<Problem> {
  plain = written.filter(((_, quarter)) => quarter.year == unnamed_year)
  if plain.size == written.size { return [] }
  Set.of(plain).keys().map(((line, quarter)) => Problem {
    line,
    message: "{quarter.label()} has no year, but other quarters in this sheet do. Give their years, as in Q4 2025.",
  })
}
