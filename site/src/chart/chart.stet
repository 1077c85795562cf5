import ../format
import ../rules/plan { Plan, max_threshold }
import ../state/baseline
import ../state/draft
import ../state/results
import ../state/spotlight
import ./crowd { Crowd }
import ./geometry { Point, Scale }
import ./handles { Handles }
import ./trace { Trace }

pub view Chart() {
  live scale = draft.drag?.scale
    else Scale.fitting([draft.plan, baseline.plan else draft.plan], results.pay.best_percent())

  fn add_tier_at(event: PointerEvent) {
    percent = event.x / event.width * F64(@scale.max_percent)
    draft.add_tier(percent.round().to_int_clamped(0, max_threshold))
  }

  <div class="chart">
    <div id="plot" style.margin-top="{geometry.max_label_lift}px">
      <svg
        role="img"
        aria-label="A quarter's pay against the share of quota reached"
        on.dblclick={add_tier_at(event)}
      >
        <Axes scale={@scale}/>
        <Guides plan={draft.plan} scale={@scale}/>
        <Curve plan={draft.plan} scale={@scale}/>
        if spotlight.loophole is some(loophole) {
          <Trace loophole={loophole} plan={draft.plan} scale={@scale}/>
        }
      </svg>
      <Handles plan={draft.plan} scale={@scale}/>
    </div>
    <Crowd scale={@scale}/>
  </div>
  <Legend/>
}

view Legend() {
  <ul class="legend">
    <li class="step-key">"Drag a step"</li>
    <li class="rate-key">"Drag a rate"</li>
    <li class="quarter-key">"One rep's quarter"</li>
    <li class="leak-key">"One with a deal worth holding"</li>
    if baseline.plan is not none { <li class="pinned-key">"Pinned plan"</li> }
  </ul>
}

view Axes(scale: Scale) {
  for pay in scale.pay_ticks() {
    <line class="grid" x1="0" x2="100%" y1="{scale.y(pay)}%" y2="{scale.y(pay)}%"/>
    <text class="pay-tick" x="-10" y="{scale.y(pay)}%">{format.compact(pay)}</text>
  }
  for percent in scale.percent_ticks() {
    <text class="percent-tick" x="{scale.x(F64(percent))}%" y="100%" dy="22">"{percent}%"</text>
  }
}

view Guides(plan: Plan, scale: Scale) {
  for i, tier in plan.tiers key i {
    x = scale.x(F64(tier.from))
    <line class="guide" x1="{x}%" x2="{x}%" y1={-10 - geometry.label_lift(i)} y2="100%"/>
  }
  if plan.cap is some(cap) {
    <line class="guide" x1="0" x2="100%" y1="{scale.y(cap)}%" y2="{scale.y(cap)}%"/>
  }
}

// This is drawn in a square of 100 by 100, which is stretched over the plot.
view Curve(plan: Plan, scale: Scale) {
  points = polyline(geometry.outline(plan, scale.max_percent), scale)

  <svg viewBox="0 0 100 100" preserveAspectRatio="none">
    <polygon class="area" points="{points} 100,100"/>
    if baseline.plan is some(pinned) {
      <polyline
        class="pinned"
        points={polyline(geometry.outline(pinned, scale.max_percent), scale)}
      />
    }
    <polyline
      class="uncapped"
      points={polyline(geometry.uncapped_outline(plan, scale.max_percent), scale)}
    />
  </svg>
  <svg class="unclipped" viewBox="0 0 100 100" preserveAspectRatio="none">
    <polyline class="curve" points={points}/>
  </svg>
}

// Heights aren't held to the plot, since that would bend a line which leaves by the top.
fn polyline(points: [Point], scale: Scale) -> Text {
  points
    .map(it => "{scale.x(it.percent).to_fixed(2)},{scale.unlimited_y(it.pay).to_fixed(2)}")
    .join(" ")
}
