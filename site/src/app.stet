// A page for designing a sales commission plan, which shows its cost and the delays it would
// reward.
import widgets/shortcuts { Command }
import widgets/toasts
import widgets/tooltips
import ./chart/chart { Chart }
import ./state/draft
import ./state/records
import ./views/evidence { Evidence }
import ./views/masthead { Masthead }
import ./views/plan_toolbar { PlanToolbar }
import ./views/reports { Reports }
import ./views/summary { Summary }
import ./views/terms_form { TermsForm }
import ./views/undoable_input { redo_keys, undo_keys }

type Shortcut = undo | redo | cancel_drag

const commands = [
  Command { id: Shortcut.undo, label: "Undo", keys: undo_keys },
  Command { id: Shortcut.redo, label: "Redo", keys: redo_keys },
  Command { id: Shortcut.cancel_drag, label: "Abandon a drag", keys: "escape" },
]

fn run(shortcut: Shortcut) {
  match shortcut {
    :undo => draft.go_back()
    :redo => draft.go_forward()
    :cancel_drag => draft.cancel_drag()
  }
}

view Page() {
  var keys = shortcuts.Listener()

  <div class="app" on.keydown={if @keys.press(event, commands) is some(shortcut) { run(shortcut) }}>
    <Masthead/>
    <main>
      if records.is_usable {
        <Designer/>
      } else {
        <p id="unusable" class="alert warning" role="alert">
          "Your saved quotas and deals can't be used as they are. Choose “Edit your data” to see which lines need mending."
        </p>
      }
    </main>
    <toasts.ToastList/>
    <tooltips.Tooltips/>
  </div>
}

view Designer() {
  <Summary/>
  <div class="workbench">
    <section class="panel">
      <PlanToolbar/>
      <Chart/>
    </section>
    <Evidence/>
  </div>
  <TermsForm/>
  <Reports/>
}
