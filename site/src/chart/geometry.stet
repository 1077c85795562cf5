// Where things go on the chart. Positions are percentages of the plot's width and height, so the
// chart fits any screen without being measured.
import ../rules/money { Cents, dollar }
import ../rules/plan { Plan }

// One extraordinary quarter shouldn't squeeze the curve into a corner.
const widest_for_sales = 300

// The thresholds' labels are in rows above the plot. These heights are in pixels, and a row is
// just taller than a handle.
const label_rows = 3
const label_row_height = 29
pub const max_label_lift = (label_rows - 1) * label_row_height

pub data Scale { max_percent: Int, max_pay: Cents, pay_tick: Cents }

// A share of quota in percent, and a pay in cents.
pub data Point { percent: F64, pay: Cents }

// Leaves room past each handle, so that it can be dragged further.
pub fn Scale.fitting(plans: [Plan], best_percent: Int) -> Scale {
  last_threshold = plans.filter_map(plan => plan.tiers.last()?.from).max() else 0
  needed = max(150, max(last_threshold + 40, min(best_percent, widest_for_sales)))
  max_percent = needed.ceil_div(50) * 50

  highest = plans.map(plan => highest_pay(plan, max_percent)).max() else 0
  top = if highest == 0 { 10_000 * dollar } else { highest + highest / 10 }
  pay_tick = round_number_from(max(top.ceil_div(8), dollar))
  Scale { max_percent, max_pay: top.ceil_div(pay_tick) * pay_tick, pay_tick }
}

// A handle may be above the cap, on the curve as it would be without one.
fn highest_pay(plan: Plan, max_percent: Int) -> Cents {
  last_handle = if plan.tiers.is_empty() { 0 } else { rate_point(plan, plan.tiers.size - 1).pay }
  max(last_handle, plan.cap else uncapped_at(plan, max_percent).pay)
}

// What's off the chart is put at its edge.
pub fn Scale.x(self, percent: F64) -> F64 {
  (percent * 100.0 / F64(@max_percent)).clamp(0.0, 100.0)
}

pub fn Scale.y(self, pay: Cents) -> F64 { @unlimited_y(pay).clamp(0.0, 100.0) }

pub fn Scale.unlimited_y(self, pay: Cents) -> F64 { 100.0 - F64(pay) * 100.0 / F64(@max_pay) }

pub fn Scale.percent_ticks(self) -> List<Int> {
  ticks(@max_percent, if @max_percent > 300 { 100 } else { 50 })
}

pub fn Scale.pay_ticks(self) -> List<Cents> { ticks(@max_pay, @pay_tick) }

fn ticks(last: Int, gap: Int) -> List<Int> { List.filled_by(last / gap + 1, i => i * gap) }

// Returns the first of 1, 2, 5, 10, 20, 50 and so on that's at least `least`.
pub fn round_number_from(least: Int) -> Int {
  var power = 1
  while power * 5 < least { power *= 10 }
  if power >= least { power } else if power * 2 >= least { power * 2 } else { power * 5 }
}

pub fn percent_of(sales: Cents, quota: Cents) -> F64 { F64(sales) * 100.0 / F64(quota) }

pub fn uncapped_at(plan: Plan, percent: Int) -> Point {
  Point { percent: F64(percent), pay: plan.pay_before_cap_at(percent) }
}

// The point by which a tier's slope is dragged. It doesn't move sideways as the rate changes.
pub fn rate_point(plan: Plan, index: Size) -> Point {
  tier = plan.tiers[index]
  width = tier_width(plan, index)
  start = uncapped_at(plan, tier.from)
  Point { percent: start.percent + F64(width) / 2.0, pay: start.pay + tier.rate * width / 2 }
}

// The rate that would raise that point by `lift` cents, in a plan whose rates go back. The point is
// on the higher of two lines, the one from 0% and the one from what's been paid before the tier, so
// it gets there at the lower of their two rates.
pub fn retroactive_rate_for(plan: Plan, index: Size, lift: F64) -> F64 {
  (tier, paid) = (plan.tiers[index], plan.pay_by_rates(index))
  run = F64(tier_width(plan, index)) / 2.0
  height = F64(paid + plan.top_up(tier, paid)) + F64(tier.rate) * run + lift
  min(height / (F64(tier.from) + run), (height - F64(paid)) / run)
}

// The last tier has no end, so it's given one that's always on the chart.
pub fn tier_width(plan: Plan, index: Size) -> Int {
  from = plan.tiers[index].from
  (plan.tiers.get(index + 1)?.from else max(from + 30, 150)) - from
}

// How far a tier's label is above the lowest row. The tiers take the rows in turn, so neighbors
// can't cover each other on any screen, and a label stays in its row while it's dragged.
pub fn label_lift(index: Size) -> Int { index % label_rows * label_row_height }

// The corners of the curve as it would be with no cap.
pub fn uncapped_outline(plan: Plan, max_percent: Int) -> List<Point> {
  var points: List<Point> = [Point { percent: 0.0, pay: 0 }]
  for i, tier in plan.tiers {
    (top, jump) = (uncapped_at(plan, tier.from), plan.jump_pay(i))
    if jump > 0 { points.push(Point { ..top, pay: top.pay - jump }) }
    points.push(top)
  }

  points.push(uncapped_at(plan, max_percent))
  points
}

pub fn outline(plan: Plan, max_percent: Int) -> List<Point> {
  var points = uncapped_outline(plan, max_percent)
  cap = plan.cap else return points
  at = points.find_where(point => point.pay > cap) else return points

  (under, over) = (points[at - 1], points[at])
  fraction = F64(cap - under.pay) / F64(over.pay - under.pay)
  points.truncate(at)
  points.push(Point {
    percent: under.percent + fraction * (over.percent - under.percent),
    pay: cap,
  })

  points.push(Point { percent: F64(max_percent), pay: cap })
  points
}

// Given the positions of dots from left to right, returns a row for each, so that they overlap as
// little as they can.
pub fn rows_for(positions: [F64], row_count: Size, gap: F64) -> List<Int> {
  var last_in_row = List.filled(row_count, -gap), rows = List<Int>()
  for i, x in positions {
    row = last_in_row.find_where(last => x - last >= gap) else i % row_count
    last_in_row[row] = x
    rows.push(row)
  }

  rows
}
