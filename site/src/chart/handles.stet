// The handles by which the curve is dragged. Each is also a slider for the keyboard.
import page { Window }
import ../format
import ../rules/plan { Plan }
import ../rules/terms { Term }
import ../state/draft
import ./dragging { Drag }
import ./geometry { Scale }

pub view Handles(plan: Plan, scale: Scale) {
  for i in 0..plan.tiers.size {
    <Handle plan={plan} term={:threshold(i)} scale={scale}/>
    <Handle plan={plan} term={:step(i)} scale={scale}/>
    <Handle plan={plan} term={:rate(i)} scale={scale}/>
  }
  <Handle plan={plan} term={:cap} scale={scale}/>
}

view Handle(plan: Plan, term: Term, scale: Scale) {
  fn grab(event: PointerEvent) {
    if event.button != 0 { return }
    plot = page.rect("#plot") else return
    start = (event.client_x, event.client_y)
    draft.begin_drag(Drag {
      term,
      original: draft.plan,
      scale,
      pointer: event.id,
      plot_size: (plot.width, plot.height),
      start,
      now: start,
    })
  }

  fn nudge(event: KeyEvent) {
    direction = match event.key {
      "ArrowUp" | "ArrowRight" => 1
      "ArrowDown" | "ArrowLeft" => -1
      else => return
    }

    event.prevent_default()
    draft.replace(
      dragging.nudged(draft.plan, term, if event.shift { direction * 10 } else { direction })
    )
  }

  amount = terms.get(plan, term) else return
  (least, most) = terms.limits(plan, term)
  (x, y) = dragging.position(plan, term, scale)
  lift = if term is :threshold(i) { geometry.label_lift(i) } else { 0 }

  <div
    class="handle {class_of(term)}"
    class.held={draft.drag?.term == term}
    style.left="{x}%"
    style.top="{y}%"
    style.margin-top="{-lift}px"
    role="slider"
    tabindex="0"
    aria-label="{term.label()} handle"
    aria-orientation={if term is :threshold(_) { "horizontal" } else { "vertical" }}
    aria-valuemin={least}
    aria-valuemax={most}
    aria-valuenow={amount}
    aria-valuetext={caption(term, amount)}
    on.pointerdown={grab(event)}
    on.pointermove={draft.move_drag(event.id, (event.client_x, event.client_y))}
    on.pointerup={draft.finish_drag(event.id)}
    on.pointercancel={draft.cancel_drag()}
    on.keydown={nudge(event)}
  >
    <span>{caption(term, amount)}</span>
  </div>
}

table class_of(term: Term) -> Literal {
  :threshold(_) => "threshold"
  :step(_)      => "step"
  :rate(_)      => "rate"
  :cap          => "cap"
}

fn caption(term: Term, amount: Int) -> Text {
  match term {
    :threshold(_) => "{amount}%"
    :step(_) => "{format.short(amount)} step"
    :rate(_) => "{format.short(amount)} per 1%"
    :cap => "Cap {format.short(amount)}"
  }
}
