// Joins the pasted deals to their quotas. No won deal is ever skipped, since that would understate
// the plan's cost, so a sheet with any problem is refused.
import json { Json }
import unicode
import ../rules/quarter { Quarter, unnamed_year }
import ../rules/team { Deal, Period, Rep }
import ./dates { DateOrder }
import ./deal_sheet { DealRow }
import ./quota_sheet { QuotaRow }
import ./rows { Problem }
import ./splitting

// Past this multiple, a quota was probably given in thousands, and a payout could overflow.
const max_times_quota = 1000

pub data Sheets { quotas: Text, deals: Text, date_order: DateOrder = :month_first }
pub Sheets is Json

// The reps are in the order of the quota sheet. Lost deals are only counted.
pub data Contents { reps: List<Rep>, lost_count: Int }

pub data Problems { quotas: List<Problem> = [], deals: List<Problem> = [] }

// Reps are kept by `unicode.name_key`, so that "ann lee" is the same person as "Ann Lee".
type Roster = Map<Text, Rep>

// Fails with Problems.
pub fn Sheets.read(self) -> Contents {
  claim if succeeds {
    team.has_distinct_deals(result.reps) and team.has_distinct_periods(result.reps)
  }

  claim if succeeds {
    splitting.has_row_count(@deals, team.count_deals(result.reps) + result.lost_count)
  }

  var problems = Problems {}
  var quotas = quota_sheet.read_quotas(@quotas, edit problems.quotas)
  var deals = deal_sheet.read_deals(@deals, @date_order, edit problems.deals)
  fill_in_year(edit quotas, edit deals.won)
  make_names_distinct(edit deals.won)
  Contents { reps: join(quotas, deals.won, problems).values(), lost_count: deals.lost_count }
}

// Fails if there were problems already, or if it finds more.
fn join(quotas: [QuotaRow], deals: [DealRow], take problems: Problems) -> Roster {
  claim if succeeds {
    old problems.quotas.is_empty() and old problems.deals.is_empty()
  }

  claim if succeeds { is_tidy(result) }

  // Every row is filed under its own rep and quarter, and none is added or repeated.
  claim if succeeds {
    every row in quotas { holds_quota(result, row) }
  }

  claim if succeeds {
    every row in deals { holds_deal(result, row) }
  }

  claim if succeeds {
    every name: Text {
      count_named(result, name) == deals.count(row => row.name == name)
    }
  }

  claim if succeeds { count_quotas(result) == quotas.size }
  claim if succeeds { count_deals(result) == deals.size }

  var roster = Roster()
  for at, row in quotas {
    invariant problems.quotas.size > 0 or count_quotas(roster) == at
    invariant problems.quotas.size > 0 or every done in quotas[..at] { holds_quota(roster, done) }

    add_quota(edit roster, row) catch problem { problems.quotas.push(problem) }
  }

  // One bad quota would otherwise be reported again for each of its deals.
  if not problems.quotas.is_empty() { fail problems.by_line() }

  for at, row in deals {
    invariant problems.deals.size > 0 or count_deals(roster) == at
    invariant problems.deals.size > 0 or every done in deals[..at] { holds_deal(roster, done) }
    invariant problems.deals.size > 0 or every name: Text {
      count_named(roster, name) == deals[..at].count(done => done.name == name)
    }

    add_deal(edit roster, row) catch problem { problems.deals.push(problem) }
  }

  if not problems.deals.is_empty() { fail problems.by_line() }
  roster
}

fn Problems.by_line(self) -> Problems {
  Problems { quotas: @quotas.sorted_by(it => it.line), deals: @deals.sorted_by(it => it.line) }
}

// A sheet with no years takes the other sheet's, if that names just one.
fn fill_in_year(edit quotas: List<QuotaRow>, edit deals: List<DealRow>) {
  years = quotas.map(row => row.quarter.year) + deals.map(row => row.quarter.year)
  year = years.max() else return
  if years.any(other => other != year and other != unnamed_year) { return }
  for edit row in quotas { row.quarter.year = year }
  for edit row in deals { row.quarter.year = year }
}

// A loophole has to name one deal, so a name that's missing or repeated gets its line number.
fn make_names_distinct(edit deals: List<DealRow>) {
  claim every name: Text { deals.count(row => row.name == name) <= 1 }
  claim deals.size == old deals.size
  claim every i, row in deals { row == DealRow { ..(old deals)[i], name: row.name } }

  var uses = Map<Text, Int>()
  for edit row in deals {
    if row.name.is_empty() { row.name = "Deal on line {row.line}" }
    uses.get_or_insert(row.name, 0) += 1
  }

  var given = Set<Text>()
  for at, edit row in deals {
    invariant deals[..at].all_distinct(done => done.name)
    invariant every done in deals[..at] { given.has(done.name) }

    is_repeated = uses.get(row.name) != 1
    var name = row.name
    while given.has(name) or (is_repeated and uses.has(name)) { name.add(" (line {row.line})") }
    given.add(name)
    row.name = name
  }

  proof distinct_names_are_used_once(deals)
}

fn add_quota(edit roster: Roster, row: QuotaRow) {
  claim if is_tidy(old roster) { is_tidy(roster) }
  claim if succeeds { holds_quota(roster, row) }
  claim if succeeds { count_quotas(roster) == count_quotas(old roster) + 1 }
  claim count_deals(roster) == count_deals(old roster)
  claim every other: QuotaRow {
    if holds_quota(old roster, other) { holds_quota(roster, other) }
  }

  claim every name: Text { count_named(roster, name) == count_named(old roster, name) }

  edit rep = roster.get_or_insert(unicode.name_key(row.rep), Rep { name: row.rep })
  if rep.periods.any(period => period.quarter == row.quarter) {
    fail Problem {
      line: row.line,
      message: "{row.rep} already has a quota for {row.quarter.label()}.",
    }
  }

  spec before = rep
  rep.periods.push(Period { quarter: row.quarter, quota: row.quota, target_pay: row.target_pay })
  rep.periods.sort_by(period => period.quarter)

  // The new quarter has no deals.
  prove every name: Text { rep.count_named(name) == before.count_named(name) }
}

fn add_deal(edit roster: Roster, row: DealRow) {
  claim if is_tidy(old roster) { is_tidy(roster) }
  claim if succeeds { holds_deal(roster, row) }
  claim count_quotas(roster) == count_quotas(old roster)
  claim count_deals(roster) == count_deals(old roster) + Int(succeeds)
  claim every other: QuotaRow {
    if holds_quota(old roster, other) { holds_quota(roster, other) }
  }

  claim every other: DealRow {
    if holds_deal(old roster, other) { holds_deal(roster, other) }
  }

  claim every name: Text {
    count_named(roster, name) == count_named(old roster, name) + Int(succeeds and name == row.name)
  }

  edit rep = roster.get(unicode.name_key(row.rep)) else fail no_quota(row)
  at = rep.periods.find_where(period => period.quarter == row.quarter) else fail no_quota(row)

  // The next quarter's quota counts too, since the deal will be tried there.
  volume = rep.periods[at].deals.sum(deal => deal.amount.abs()) + row.amount.abs()
  for period in rep.periods {
    if period.quarter != row.quarter and period.quarter != row.quarter.next() { continue }
    if volume > period.quota * max_times_quota { fail too_far_past_quota(row, period.quarter) }
  }

  spec before = rep
  rep.periods[at].deals.push(Deal { name: row.name, amount: row.amount })

  // Only this rep's count changes.
  prove every name: Text {
    rep.count_named(name) == before.count_named(name) + Int(name == row.name)
  }
}

fn no_quota(row: DealRow) -> Problem {
  Problem { line: row.line, message: "{row.rep} has no quota for {row.quarter.label()}." }
}

fn too_far_past_quota(row: DealRow, quarter: Quarter) -> Problem {
  times = max_times_quota.with_commas()
  Problem {
    line: row.line,
    message: "This takes {row.rep} past {times} times the quota for {quarter.label()}.",
  }
}

spec fn count_quotas(roster: Roster) -> Int { roster.values().sum(rep => rep.periods.size) }

spec fn count_deals(roster: Roster) -> Int {
  roster.values().sum(rep => rep.periods.sum(period => period.deals.size))
}

spec fn count_named(roster: Roster, name: Text) -> Int { team.count_named(roster.values(), name) }

// Each rep is kept under the key of their own name, and has each quarter once.
spec fn is_tidy(roster: Roster) -> Bool {
  every key, rep in roster {
    key == unicode.name_key(rep.name) and rep.periods.all_distinct(period => period.quarter)
  }
}

spec fn holds_quota(roster: Roster, row: QuotaRow) -> Bool {
  key = known_key(row.rep) else return false
  rep = roster.get(key) else return false
  any period in rep.periods {
    period.quarter == row.quarter
      and period.quota == row.quota
      and period.target_pay == row.target_pay
  }
}

spec fn holds_deal(roster: Roster, row: DealRow) -> Bool {
  key = known_key(row.rep) else return false
  rep = roster.get(key) else return false
  any period in rep.periods {
    period.quarter == row.quarter and period.deals.has(Deal { name: row.name, amount: row.amount })
  }
}

// A proof can't tell that `name_key` returns, and to a proof this is none if it doesn't.
fn known_key(name: Str) -> Text? { unicode.name_key(name) }

proof fn distinct_names_are_used_once(deals: [DealRow]) {
  require deals.all_distinct(row => row.name)
  claim every name: Text { deals.count(row => row.name == name) <= 1 }

  if deals.size > 0 { distinct_names_are_used_once(deals[..deals.size - 1]) }
}
