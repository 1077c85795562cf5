// Joins the pasted deals to their quotas. No row is ever skipped, since that would understate the
// plan's cost, so a sheet with any problem is refused.
import json { Json }
import unicode
import ../rules/quarter { Quarter, unnamed_year }
import ../rules/team { Deal, Period, Rep }
import ./cells { DateOrder }
import ./rows { DealRow, Problem, QuotaRow }

// Past this multiple, a quota was probably given in thousands, and a payout could overflow.
const max_times_quota = 1000

pub data Sheets { quotas: Text, deals: Text, date_order: DateOrder = :month_first }
pub Sheets is Json

pub data Problems { quotas: List<Problem> = [], deals: List<Problem> = [] }

// Reps are kept by `unicode.name_key`, so that "ann lee" is the same person as "Ann Lee".
type Roster = Map<Text, Rep>

// Returns the reps in the order of the quota sheet, or fails with Problems.
pub fn Sheets.read(self) -> List<Rep> {
  claim if succeeds { team.has_distinct_deals(result) }

  var problems = Problems {}
  var quotas = rows.read_quotas(@quotas, edit problems.quotas)
  var deals = rows.read_deals(@deals, @date_order, edit problems.deals)
  fill_in_year(edit quotas, edit deals)
  make_names_distinct(edit deals)
  join(quotas, deals, problems)
}

fn join(quotas: [QuotaRow], deals: [DealRow], take problems: Problems) -> List<Rep> {
  claim if succeeds {
    every name: Text {
      team.count_named(result, name) == deals.count(row => row.name == name)
    }
  }

  var roster = Roster()
  for row in quotas {
    add_quota(edit roster, row) catch problem { problems.quotas.push(problem) }
  }

  // One bad quota would otherwise be reported again for each of its deals.
  if not problems.quotas.is_empty() { fail problems.by_line() }

  for row in deals {
    add_deal(edit roster, row) catch problem { problems.deals.push(problem) }
  }

  if not problems.deals.is_empty() { fail problems.by_line() }
  roster.values()
}

fn Problems.by_line(self) -> Problems {
  Problems { quotas: @quotas.sorted_by(it => it.line), deals: @deals.sorted_by(it => it.line) }
}

// A plain "Q1" takes the year that the other rows name, if they name just one.
fn fill_in_year(edit quotas: List<QuotaRow>, edit deals: List<DealRow>) {
  years = quotas.map(row => row.quarter.year) + deals.map(row => row.quarter.year)
  year = years.max() else return
  if years.any(other => other != year and other != unnamed_year) { return }
  for edit row in quotas { row.quarter.year = year }
  for edit row in deals { row.quarter.year = year }
}

// A loophole has to name one deal, so a name that's missing or repeated gets its line number.
fn make_names_distinct(edit deals: List<DealRow>) {
  claim deals.all_distinct(row => row.name)

  var uses = Map<Text, Int>()
  for edit row in deals {
    if row.name.is_empty() { row.name = "Deal on line {row.line}" }
    uses.get_or_insert(row.name, 0) += 1
  }

  var given = Set<Text>()
  for at, edit row in deals {
    invariant deals[..at].all_distinct(done => done.name)
    invariant every done in deals[..at] { given.has(done.name) }

    is_repeated = uses.get(row.name) != 1
    var name = row.name
    while given.has(name) or (is_repeated and uses.has(name)) { name.add(" (line {row.line})") }
    given.add(name)
    row.name = name
  }
}

fn add_quota(edit roster: Roster, row: QuotaRow) {
  claim every name: Text { count_named(roster, name) == count_named(old roster, name) }

  edit rep = roster.get_or_insert(unicode.name_key(row.rep), Rep { name: row.rep })
  if rep.periods.any(period => period.quarter == row.quarter) {
    fail Problem {
      line: row.line,
      message: "{row.rep} already has a quota for {row.quarter.label()}.",
    }
  }

  rep.periods.push(Period { quarter: row.quarter, quota: row.quota })
  rep.periods.sort_by(period => period.quarter)
}

fn add_deal(edit roster: Roster, row: DealRow) {
  claim every name: Text {
    count_named(roster, name) == count_named(old roster, name) + Int(succeeds and name == row.name)
  }

  edit rep = roster.get(unicode.name_key(row.rep)) else fail no_quota(row)
  at = rep.periods.find_where(period => period.quarter == row.quarter) else fail no_quota(row)

  // The next quarter's quota counts too, since the deal will be tried there.
  volume = rep.periods[at].deals.sum(deal => deal.amount.abs()) + row.amount.abs()
  for period in rep.periods {
    if period.quarter != row.quarter and period.quarter != row.quarter.next() { continue }
    if volume > period.quota * max_times_quota { fail too_far_past_quota(row, period.quarter) }
  }

  rep.periods[at].deals.push(Deal { name: row.name, amount: row.amount })
}

fn no_quota(row: DealRow) -> Problem {
  Problem { line: row.line, message: "{row.rep} has no quota for {row.quarter.label()}." }
}

fn too_far_past_quota(row: DealRow, quarter: Quarter) -> Problem {
  times = max_times_quota.with_commas()
  Problem {
    line: row.line,
    message: "This takes {row.rep} past {times} times the quota for {quarter.label()}.",
  }
}

spec fn count_named(roster: Roster, name: Text) -> Int { team.count_named(roster.values(), name) }
