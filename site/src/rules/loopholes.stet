// The delays that a plan would reward, each with the figures that prove it.
import ./delays { Delay, Standing }
import ./money { Cents }
import ./plan { Plan, Threshold }
import ./team { Deal, Period, Rep }

// What the two quarters of a delay pay.
pub type Earnings {
  pub readonly first: Cents,
  pub readonly second: Cents,
  pub readonly total: Cents,
}
  claim @total == @first + @second

pub type Loophole {
  pub readonly delay: Delay,
  pub readonly on_time: Earnings,
  pub readonly held: Earnings,
  pub readonly gain: Cents,
}
  claim @gain > 0 and @gain == @held.total - @on_time.total

// Returns the loopholes with the largest gain first.
pub fn find(plan: Plan, delays: [Delay]) -> List<Loophole> {
  claim every loophole in result {
    delays.has(loophole.delay) and has_true_figures(loophole, plan)
  }

  claim every delay in delays {
    if is_rewarded(delay, plan) {
      any loophole in result { loophole.delay == delay }
    }
  }

  // None is listed twice.
  claim every name: Text {
    result.count(loophole => loophole.delay.deal.name == name)
      == delays.count(delay => delay.deal.name == name and is_rewarded(delay, plan))
  }

  claim is_ranked(result)

  delays.filter_map(delay => try_delay(plan, delay)).sorted_by(loophole => -loophole.gain)
}

pub fn try_delay(plan: Plan, delay: Delay) -> Loophole? {
  claim (result is not none) == is_rewarded(delay, plan)
  claim if result is some(loophole) { loophole.delay == delay and has_true_figures(loophole, plan) }

  on_time = earnings(plan, delay, 0)
  held = earnings(plan, delay, delay.deal.amount)
  if held.total <= on_time.total { return none }
  Loophole { delay, on_time, held, gain: held.total - on_time.total }
}

fn earnings(plan: Plan, delay: Delay, moved: Cents) -> Earnings {
  first = plan.own_pay(delay.from.sales - moved, delay.from.quota, delay.from.target_pay)
  second = plan.own_pay(delay.to.sales + moved, delay.to.quota, delay.to.target_pay)
  Earnings { first, second, total: first + second }
}

// Two delays by one rep can spoil each other, so their gains can't be added. This takes only each
// rep's best, which all of them could collect together.
pub fn best_gains(loopholes: [Loophole]) -> Map<Text, Cents> {
  claim every loophole in loopholes {
    result.get(loophole.delay.rep) is some(gain) and gain >= loophole.gain
  }

  claim every rep, gain in result {
    any loophole in loopholes { loophole.delay.rep == rep and loophole.gain == gain }
  }

  var best = Map<Text, Cents>()
  for loophole in loopholes {
    edit gain = best.get_or_insert(loophole.delay.rep, 0)
    gain = max(gain, loophole.gain)
  }

  best
}

pub spec fn is_ranked(loopholes: [Loophole]) -> Bool {
  every later in 0..loopholes.size {
    every earlier in 0..later { loopholes[earlier].gain >= loopholes[later].gain }
  }
}

pub spec fn is_rewarded(delay: Delay, plan: Plan) -> Bool {
  amount = delay.deal.amount
  owed(plan, delay.from, -amount) + owed(plan, delay.to, amount)
    > owed(plan, delay.from, 0) + owed(plan, delay.to, 0)
}

pub spec fn has_true_figures(loophole: Loophole, plan: Plan) -> Bool {
  delay = loophole.delay
  loophole.on_time.first == owed(plan, delay.from, 0)
    and loophole.on_time.second == owed(plan, delay.to, 0)
    and loophole.held.first == owed(plan, delay.from, -delay.deal.amount)
    and loophole.held.second == owed(plan, delay.to, delay.deal.amount)
}

pub spec fn owed(plan: Plan, standing: Standing, extra_sales: Int) -> Int {
  plan.own_owed(standing.sales + extra_sales, standing.quota, standing.target_pay)
}

// On a team such as `Sheets.read` returns, a loophole's name fits one deal and no other loophole.
pub proof fn each_loophole_names_one_deal(plan: Plan, reps: [Rep], outlook: Threshold) {
  require team.has_distinct_deals(reps)

  spec found = find(plan, delays.all(reps, outlook))
  claim every loophole in found {
    name = loophole.delay.deal.name
    team.count_named(reps, name) == 1 and found.count(other => other.delay.deal.name == name) == 1
  }
}

// A rep who really moved the deal from one quarter's list to the other's would be paid the second
// total in place of the first, and so would never be worse off for trusting the report.
pub proof fn the_gain_is_real(plan: Plan, loophole: Loophole, from: Period, to: Period, at: Size) {
  require has_true_figures(loophole, plan) and from.deals.get(at) == loophole.delay.deal
  require delays.describes(loophole.delay.from, from) and delays.describes(loophole.delay.to, to)

  spec on_time = owed_for(plan, from.deals, from) + owed_for(plan, to.deals, to)
  spec held = owed_for(plan, from.deals.without(at), from)
    + owed_for(plan, to.deals + [loophole.delay.deal], to)
  claim loophole.on_time.total == on_time and loophole.held.total == held and held > on_time
}

pub spec fn owed_for(plan: Plan, deals: [Deal], period: Period) -> Int {
  plan.own_owed(deals.sum(deal => deal.amount), period.quota, period.target_pay)
}
