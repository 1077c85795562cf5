// The plan that's being designed. A drag shows its plan at once, but saves it only when it's let
// go.
import storage
import extra/undo { History }
import widgets/toasts
import ../chart/dragging { Drag }
import ../rules/plan { Plan, Threshold }
import ../rules/presets { Preset }
import ../rules/terms

pub var drag: Drag? = none
pub var history = History<Plan>.new()

live saved = storage.slot("plan", Preset.accelerator.plan(), on.outside_change: start_afresh())

pub live plan = @drag?.plan() else @saved.value

pub fn replace(next: Plan) {
  cancel_drag()
  if next == @saved.value { return }
  @history.record(@saved.value)
  @saved.set(next)
}

// In the middle of a drag, it's the drag that's taken back.
pub fn go_back() {
  if @drag is not none { return cancel_drag() }
  var restored = copy @saved.value
  if @history.undo(edit restored) { @saved.set(restored) }
}

pub fn go_forward() {
  if @drag is not none { return }
  var restored = copy @saved.value
  if @history.redo(edit restored) { @saved.set(restored) }
}

// Once another tab has changed the plan, a drag or an undo from here would erase its work.
fn start_afresh() {
  cancel_drag()
  @history.clear()
}

pub fn add_tier(from: Threshold) -> ignorable Bool {
  longer = terms.with_tier(@plan, from) else {
    toasts.show("A tier already begins at {from}%.", kind: :warning)
    return false
  }

  replace(longer)
  true
}

// A second finger doesn't take over from the first.
pub fn begin_drag(started: Drag) {
  if @drag is some(held) and held.pointer != started.pointer { return }
  @drag = started
}

pub fn move_drag(pointer: Int, to: (F64, F64)) {
  if edit @drag is some(held) and held.pointer == pointer { held.now = to }
}

pub fn finish_drag(pointer: Int) {
  if @drag?.pointer == pointer { replace(@plan) }
}

pub fn cancel_drag() { @drag = none }
