// The changes that can be made to a plan. Each leaves its thresholds in order and no amount
// negative.
import ./plan { Plan, Standard, Threshold, Tier, max_pay, max_rate, max_threshold }

// One of a plan's numbers. A tier is known by its position.
pub type Term = threshold(Size) | step(Size) | rate(Size) | cap

pub fn Term.label(self) -> Text {
  match self {
    :threshold(i) => "Tier {i + 1} threshold"
    :step(i) => "Tier {i + 1} step"
    :rate(i) => "Tier {i + 1} rate"
    :cap => "Cap"
  }
}

// Returns none if the plan has no such term.
pub fn get(plan: Plan, term: Term) -> Int? {
  match term {
    :threshold(i) => (try plan.tiers.get(i)).from
    :step(i) => (try plan.tiers.get(i)).step
    :rate(i) => (try plan.tiers.get(i)).rate
    :cap => try plan.cap
  }
}

// The least and the most that a term can be. A threshold stays between its neighbors.
pub fn limits(plan: Plan, term: Term) -> (Int, Int) {
  match term {
    :threshold(i) => {
      below = plan.tiers.get(i - 1)?.from else -1
      above = plan.tiers.get(i + 1)?.from else (max_threshold + 1)
      (below + 1, above - 1)
    }
    :rate(_) => (0, max_rate)
    :step(_) | :cap => (0, max_pay)
  }
}

// Moves a term as near to `wanted` as it can go.
pub fn with_value(plan: Plan, term: Term, wanted: Int) -> Plan {
  claim every other: Term { other == term or get(result, other) == get(plan, other) }
  claim result.standard == plan.standard and result.is_retroactive == plan.is_retroactive
  claim if get(plan, term) is not none and limits(plan, term).0 <= wanted <= limits(plan, term).1 {
    get(result, term) == wanted
  }

  if get(plan, term) is none { return plan }
  (least, most) = limits(plan, term)
  value = wanted.clamp(least, most)
  var tiers = plan.tiers, cap = plan.cap
  match term {
    :threshold(i) => tiers[i].from = value
    :step(i) => tiers[i].step = value
    :rate(i) => tiers[i].rate = value
    :cap => cap = value
  }

  Plan { ..plan, tiers, cap }
}

// The new tier carries on at the rate before it, so nobody's pay changes until it's adjusted.
// Returns none if a tier already begins there.
pub fn with_tier(plan: Plan, from: Threshold) -> Plan? {
  claim if result is some(longer) {
    longer.cap == plan.cap and every tier in plan.tiers { longer.tiers.has(tier) }
  }

  claim if result is some(longer) { longer.standard == plan.standard }
  claim if result is some(longer) { longer.is_retroactive == plan.is_retroactive }
  claim (result is none) == any tier in plan.tiers { tier.from == from }
  claim if result is some(longer) {
    longer.tiers.size == plan.tiers.size + 1
      and any tier in longer.tiers { tier.from == from and tier.step == 0 }
  }

  if plan.tiers.any(tier => tier.from == from) { return none }
  at = plan.tiers.count(tier => tier.from < from)
  var tiers = plan.tiers
  tiers.insert(at, Tier { from, rate: plan.tiers.get(at - 1)?.rate else 0 })
  Plan { ..plan, tiers }
}

pub fn without_tier(plan: Plan, from: Threshold) -> Plan {
  claim result.cap == plan.cap and result.standard == plan.standard
  claim result.is_retroactive == plan.is_retroactive
  claim every tier: Tier {
    result.tiers.has(tier) == (plan.tiers.has(tier) and tier.from != from)
  }

  Plan { ..plan, tiers: plan.tiers.filter(tier => tier.from != from) }
}

// A new cap starts at the pay for 150% of quota, or past the last threshold if that's higher.
pub fn with_cap(plan: Plan) -> Plan {
  claim result.tiers == plan.tiers and result.standard == plan.standard and result.cap is not none
  claim result.is_retroactive == plan.is_retroactive

  percent = max(150, (plan.tiers.last()?.from else 0) + 25)
  Plan { ..plan, cap: min(plan.pay_before_cap_at(percent), max_pay) }
}

pub fn without_cap(plan: Plan) -> Plan {
  claim result.tiers == plan.tiers and result.standard == plan.standard and result.cap is none
  claim result.is_retroactive == plan.is_retroactive

  Plan { ..plan, cap: none }
}

// The curve stays as it's drawn, so a higher standard pays each rep less.
pub fn with_standard(plan: Plan, standard: Standard) -> Plan {
  claim result.tiers == plan.tiers and result.cap == plan.cap and result.standard == standard
  claim result.is_retroactive == plan.is_retroactive

  Plan { ..plan, standard }
}

pub fn with_retroactive(plan: Plan, is_retroactive: Bool) -> Plan {
  claim result.tiers == plan.tiers and result.cap == plan.cap and result.standard == plan.standard
  claim result.is_retroactive == is_retroactive

  Plan { ..plan, is_retroactive }
}
