// Finds a sheet's columns by their headings, and says which headings have to be mended first.
import unicode
import ../rules/quarter { Quarter, unnamed_year }
import ./dates
import ./names
import ./rows { Problem, Row }

const quarter_names = "quarter,fiscalquarter,fiscalperiod,period"
const date_names = "closedate,closed,date"

// A column's names are as `name_of` gives them, and in order of preference, in case a sheet has
// several.
pub table Column  | title: Str                        | names: Str {
  rep             | "Rep"                             | "rep,salesrep,salesperson,seller,owner,opportunityowner,dealowner,employee"
  quarter         | "Quarter"                         | quarter_names
  date            | "Close date"                      | date_names
  quarter_or_date | "Close date or Quarter"           | "{quarter_names},{date_names}"
  year            | "Year"                            | "year,fiscalyear,fy"
  amount          | "Amount"                          | "amount,value,acv,arr,bookings,revenue"
  deal            | "Deal"                            | "deal,dealname,opportunity,opportunityname,account,accountname,customer,id"
  stage           | "Stage"                           | "stage,dealstage"
  currency        | "Currency"                        | "currency"
  quota           | "Quota"                           | "quota,target,amount"
  target_pay      | "Target pay or Annual target pay" | "targetpay,annualtargetpay"
}

fn Column.has_name(self, name: Str) -> Bool { @names.split(',').list().has(name) }

// The row of headings, with each one's name, and the quarter that it stands for.
pub data Header { row: Row, names: List<Text>, quarters: List<Quarter?> }

pub fn Header.new(take row: Row) -> Header {
  names = row.cells.map(heading => name_of(heading))
  quarters = row.cells.map(heading => quarter_of(heading))
  Header { row, names, quarters }
}

pub fn Header.width(self) -> Size { @row.cells.size }

// Every place where the sheet has this column, from left to right.
pub fn Header.find_all(self, column: Column) -> List<Size> {
  @places_where(at => column.has_name(@names[at]))
}

// The one of those whose heading is preferred.
pub fn Header.find(self, column: Column) -> Size? {
  column.names.split(',').list().filter_map(name => @names.find(name)).first()
}

pub fn Header.find_needed(self, column: Column) -> Size {
  @find(column) else panic("a sheet that lacks a column it needs is refused before it's read")
}

fn Header.places_where(self, is_wanted: fn(Size) -> Bool) -> List<Size> {
  List.filled_by(@width(), at => Size(at)).filter(at => is_wanted(at))
}

pub fn Header.is_annual_pay(self, at: Size) -> Bool { @names[at] == "annualtargetpay" }

// The headings as a row, with each known one on a single line, since its quotes aren't stray.
pub fn Header.unwrapped(self) -> Row {
  var headings = copy @row.untrimmed
  for at, name in @names {
    is_known = @quarters[at] is not none or Column.all.any(it => it.has_name(name))
    if is_known { headings[at] = name }
  }

  Row(@row.line, headings)
}

// Quotas have either a column for each quarter, or a row for each rep and quarter.
pub fn Header.has_quarters_across(self) -> Bool {
  @quarters.any(quarter => quarter is not none)
    or (@find(:quarter_or_date) is none and @row.cells.any(it => mentions_quarter(it)))
}

// What has to be mended before any deal can be read.
pub fn Header.deal_problems(self) -> List<Problem> {
  needed: List<Column> = [:rep, :quarter_or_date, :amount]
  first_round_of([
    @missing(needed),
    @near_misses(:stage, ["stage", "status"])
      + @near_misses(:currency, ["currency"])
      + @rivals(needed + [:deal]),
  ])
}

// What has to be mended before any quota can be read.
pub fn Header.quota_problems(self) -> List<Problem> {
  is_across = @has_quarters_across()
  needed: List<Column> = if is_across { [:rep] } else { [:rep, :quarter_or_date, :quota] }
  first_round_of([
    @missing(needed),
    if is_across { @unreadable_quarters() } else { [] },
    @near_misses(:target_pay, ["targetpay"])
      + @near_misses(:currency, ["currency"])
      + @rivals(needed + [:target_pay]),
    @more_than_one(:target_pay, "target pay"),
  ])
}

// Headings are judged in rounds, and only the first round that finds a problem is reported. So two
// columns headed Target pay are called a repeat, and aren't refused again in the last round.
fn first_round_of(rounds: [List<Problem>]) -> List<Problem> {
  rounds.first_where(problems => not problems.is_empty()) else []
}

fn Header.missing(self, needed: [Column]) -> List<Problem> {
  needed
    .filter(column => @find(column) is none)
    .map(column => @row.problem("No column is headed {column.title}."))
}

// Passing over a heading such as "Q2 (ramp)" would lose that quarter's quotas, and reading "Q2 (¥)"
// would take yen for dollars.
fn Header.unreadable_quarters(self) -> List<Problem> {
  unreadable = @row.cells.filter(it => {
    if quarter_of(it) is none { mentions_quarter(it) } else { has_odd_sign(it) }
  })

  advice = "Rename or remove that column."
  unreadable.map(it => @row.problem("“{it}” isn't a quarter such as Q1 2026. {advice}"))
}

// Passing over a heading such as "Status" would pay on lost deals, with nothing to show for it.
fn Header.near_misses(self, column: Column, hints: [Str]) -> List<Problem> {
  if @find(column) is not none { return [] }
  advice = "Head it {column.title} if that's what it gives, or else remove it."
  @places_where(at => hints.any(hint => @names[at].contains(hint)))
    .map(at => @row.problem("“{@row.cells[at]}” isn't read. {advice}"))
}

// Of two columns that compete, one would win in silence. In any sheet, that goes for the quarter
// and the year, as well as for the columns that are read.
fn Header.rivals(self, read: [Column]) -> List<Problem> {
  single: List<Column> = [:quarter, :year]
  places = (single + read).filter_map(column => @find(column))
  @repeats(Set.of(places).keys().sorted()) + single.flat_map(column => @synonyms(column))
}

// A problem for each of these columns that's the first of several with its name.
fn Header.repeats(self, places: [Size]) -> List<Problem> {
  places
    .filter(at => @names.find(@names[at]) == at and @names[at + 1..].has(@names[at]))
    .map(at => @row.problem("More than one column is headed “{@row.cells[at]}”. Keep just one."))
}

// A problem for each column that gives the same thing under another name.
fn Header.synonyms(self, column: Column) -> List<Problem> {
  chosen = @find(column) else return []
  @find_all(column).filter(at => @names[at] != @names[chosen]).map(at => {
    both = "“{@row.cells[chosen]}” and “{@row.cells[at]}”"
    @row.problem("{both} could each give the {column.name}. Keep just one.")
  })
}

fn Header.more_than_one(self, column: Column, purpose: Str) -> List<Problem> {
  if @find_all(column).size <= 1 { return [] }
  [@row.problem("More than one column gives {purpose}. Keep just one.")]
}

// The columns that are headed by quarters, from left to right. Their faults don't stop the rows
// being read, so they're kept to be reported along with the rows' own.
pub data QuarterColumns {
  line: Int,
  found: List<(Size, Quarter)>,
  out_of_order: Problem?,
  repeats: List<Problem>,
}

pub fn Header.quarter_columns(self) -> QuarterColumns {
  var found = List<(Size, Quarter)>()
  for at, quarter in @quarters {
    if quarter is some(headed) { found.push((at, headed)) }
  }

  repeats = @repeats(found.map(((at, _)) => at))
  QuarterColumns { line: @row.line, found, out_of_order: @out_of_order(), repeats }
}

// Headings with no year are taken as one year's, which would be wrong for Q4 and then Q1.
fn Header.out_of_order(self) -> Problem? {
  plain = @quarters.filter_map(quarter => quarter).filter(quarter => quarter.year == unnamed_year)
  for at in 1..plain.size {
    if plain[at] > plain[at - 1] { continue }
    return @row.problem(
      "The quarters don't rise from left to right. Give their years, as in Q4 2025."
    )
  }

  none
}

// A column's name is its heading in lower case, with no spacing, line breaks or underscores.
fn name_of(heading: Str) -> Text {
  names.read_name(heading).lower_ascii().replace(" ", "").replace("_", "")
}

// Spacing makes no difference to a heading, so there "Q32026" is a quarter too.
fn quarter_of(heading: Str) -> Quarter? {
  if dates.read_quarter(heading) is some(quarter) { return quarter }
  var name = name_of(heading)
  for number in 1..=4 { name = name.replace("q{number}", "q{number} ") }
  dates.read_quarter(name)
}

// A quarter is read from its ASCII letters and digits, but a sign such as ¥ or % may change what
// its heading means.
fn has_odd_sign(heading: Str) -> Bool {
  for c in heading.chars {
    is_blank = c.is_space() or unicode.is_default_ignorable(c)
    is_dash = c == '−' or unicode.category(c) == :dash_punctuation
    is_apostrophe = c is '\'' | '’' | '‘' | 'ʼ' | '＇'
    is_plain = c is 'a'..='z' | 'A'..='Z' | '0'..='9' | '$' | '/' | '.' | ',' | '_' | '(' | ')'
    if not (is_blank or is_dash or is_apostrophe or is_plain) { return true }
  }

  false
}

// Whether one of Q1 to Q4 is a word of its own, as in "Q2 (ramp)" but not "HQ1".
fn mentions_quarter(heading: Str) -> Bool {
  words = unicode.split_where(heading, c => not unicode.is_letter(c) and not c.is_digit())
  words.any(word => word.lower_ascii() is "q1" | "q2" | "q3" | "q4")
}
