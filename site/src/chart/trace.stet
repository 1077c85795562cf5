// Traces a loophole on the curve: one quarter slides down it, and the other climbs. The arrows
// follow the curve as it's drawn, and their labels give the rep's own dollars.
import ../format
import ../rules/causes { Shift }
import ../rules/loopholes { Loophole }
import ../rules/plan { Plan }
import ./geometry { Scale }

pub view Trace(loophole: Loophole, plan: Plan, scale: Scale) {
  (left, joined) = causes.shifts(loophole)

  <Arrowhead id="falling-head"/>
  <Arrowhead id="rising-head"/>
  <Arrow shift={left} plan={plan} scale={scale}/>
  <Arrow shift={joined} plan={plan} scale={scale}/>
}

// An arrow turns a corner to keep clear of the curve. A gain passes above it, and a loss below.
view Arrow(shift: Shift, plan: Plan, scale: Scale) {
  from_x = scale.x(geometry.percent_of(shift.sales, shift.quota))
  to_x = scale.x(geometry.percent_of(shift.sales_if_held, shift.quota))
  from_y = scale.y(plan.pay(shift.sales, shift.quota))
  to_y = scale.y(plan.pay(shift.sales_if_held, shift.quota))
  change = shift.pay_if_held - shift.pay

  // There's no room under an arrow that runs along the axis, so its label goes inside its corner.
  is_on_axis = change <= 0 and to_y > 85.0
  is_label_above = change > 0 or is_on_axis

  // Top-ups lift handles to just above the cap, so a gain that ends there is labeled at its corner.
  is_under_handles =
    plan.is_retroactive and change > 0 and plan.pay(shift.sales_if_held, shift.quota) == plan.cap
  beside_x = if is_under_handles { from_x } else { (from_x + to_x) / 2.0 }
  label_x = (if is_on_axis { from_x - 7.0 } else { beside_x }).clamp(12.0, 90.0)

  <g class="arrow" class.rising={change > 0}>
    <line x1="{from_x}%" y1="{from_y}%" x2="{from_x}%" y2="{to_y}%"/>
    <line
      class="tip"
      x1="{from_x}%"
      y1="{to_y}%"
      x2="{to_x}%"
      y2="{to_y}%"
      marker-end={if change > 0 { "url(#rising-head)" } else { "url(#falling-head)" }}
    />
    <circle cx="{from_x}%" cy="{from_y}%" r="4.5"/>
    <text x="{label_x}%" y="{to_y}%" dy={if is_label_above { -24 } else { 19 }}>
      "{shift.quarter.label()} "
      <tspan x="{label_x}%" dy="15">{format.change(change)}</tspan>
    </text>
  </g>
}

view Arrowhead(id: Literal) {
  <marker
    id={id}
    viewBox="0 0 10 10"
    refX="9"
    refY="5"
    markerWidth="5"
    markerHeight="5"
    orient="auto"
  >
    <path d="M0 0 L10 5 L0 10 z"/>
  </marker>
}
