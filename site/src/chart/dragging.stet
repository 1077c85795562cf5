// Turns the movement of a pointer, or the press of an arrow key, into a change to the plan.
import ../rules/money { dollar }
import ../rules/plan { Plan }
import ../rules/terms { Term }
import ./geometry { Scale }

// A press that wobbles by less than this is a click, and mustn't round a figure that was typed.
const slack_pixels = 3.0

// A drag is measured from where it began, on the scale that the chart had then.
pub data Drag {
  term: Term,
  original: Plan,
  scale: Scale,
  pointer: Int,
  plot_size: (F64, F64),
  start: (F64, F64),
  now: (F64, F64),
}

pub fn Drag.plan(self) -> Plan {
  is_sideways = @term is :threshold(_)
  pixels = if is_sideways { @now.0 - @start.0 } else { @start.1 - @now.1 }
  if pixels.abs() < slack_pixels { return @original }

  // The handle stops at the edge of the plot, where it can still be seen.
  (x, y) = position(@original, @term, @scale)
  (length, room) = if is_sideways { (@plot_size.0, 100.0 - x) } else { (@plot_size.1, y) }
  share = min(pixels / length, room / 100.0)

  value = terms.get(@original, @term) else return @original
  wanted = if @term is :rate(i) and @original.is_retroactive {
    geometry.retroactive_rate_for(@original, i, share * F64(@scale.max_pay))
  } else {
    F64(value) + share * F64(range_of(@original, @term, @scale))
  }

  notch = notch_of(@original, @term, @scale)
  notches = (wanted / F64(notch)).round().to_int() else return @original
  terms.with_value(@original, @term, notches * notch)
}

// A key's notch doesn't depend on the scale, so the opposite key always takes it back.
pub fn nudged(plan: Plan, term: Term, notches: Int) -> Plan {
  value = terms.get(plan, term) else return plan
  notch = match term {
    :threshold(_) => 1
    :rate(_) => 5 * dollar
    :step(_) | :cap => 100 * dollar
  }

  terms.with_value(plan, term, value + notches * notch)
}

// Where a term's handle is. The thresholds are along the top, and the cap is at the left.
pub fn position(plan: Plan, term: Term, scale: Scale) -> (F64, F64) {
  point = match term {
    :threshold(i) => return (scale.x(F64(plan.tiers[i].from)), 0.0)
    :cap => return (0.0, scale.y(plan.cap else scale.max_pay))
    :step(i) => geometry.uncapped_at(plan, plan.tiers[i].from)
    :rate(i) => geometry.rate_point(plan, i)
  }

  (scale.x(point.percent), scale.y(point.pay))
}

// How much a term would change if its handle went from one side of the plot to the other.
fn range_of(plan: Plan, term: Term, scale: Scale) -> Int {
  match term {
    :threshold(_) => scale.max_percent
    :step(_) | :cap => scale.max_pay
    :rate(i) => {
      reach_back = if plan.is_retroactive { plan.tiers[i].from } else { 0 }
      scale.max_pay * 2 / (reach_back * 2 + geometry.tier_width(plan, i))
    }
  }
}

// A drag lands on round numbers, which are a few pixels apart.
fn notch_of(plan: Plan, term: Term, scale: Scale) -> Int {
  if term is :threshold(_) { return 1 }
  geometry.round_number_from(range_of(plan, term, scale) / 200)
}
