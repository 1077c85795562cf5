// The plan that's being designed. A drag shows its plan at once, but saves it only when it's let
// go.
import storage
import widgets/toasts
import ../chart/dragging { Drag }
import ../rules/plan { Plan, Threshold }
import ../rules/presets { Preset }
import ../rules/terms

pub var drag: Drag? = none

live saved = storage.slot("plan", Preset.accelerator.plan(), on.outside_change: cancel_drag())

pub live plan = @drag?.plan() else @saved.value

pub fn replace(next: Plan) {
  cancel_drag()
  @saved.set(next)
}

pub fn add_tier(from: Threshold) -> ignorable Bool {
  longer = terms.with_tier(@plan, from) else {
    toasts.show("A tier already begins at {from}%.", kind: :warning)
    return false
  }

  replace(longer)
  true
}

// A second finger doesn't take over from the first.
pub fn begin_drag(started: Drag) {
  if @drag is some(held) and held.pointer != started.pointer { return }
  @drag = started
}

pub fn move_drag(pointer: Int, to: (F64, F64)) {
  if edit @drag is some(held) and held.pointer == pointer { held.now = to }
}

pub fn finish_drag(pointer: Int) {
  if @drag?.pointer == pointer { replace(@plan) }
}

pub fn cancel_drag() { @drag = none }
