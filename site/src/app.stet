// A page for designing a sales commission plan, which shows its cost and the delays it would
// reward.
import widgets/shortcuts
import widgets/toasts
import widgets/tooltips
import ./chart/chart { Chart }
import ./state/keys
import ./state/records
import ./views/evidence { Evidence }
import ./views/masthead { Masthead }
import ./views/plan_toolbar { PlanToolbar }
import ./views/reports { Reports }
import ./views/summary { Summary }
import ./views/terms_form { TermsForm }

view Page() {
  var listener = shortcuts.Listener()

  fn press(event: KeyEvent) {
    if @listener.press(event, keys.commands) is some(shortcut) { keys.run(shortcut) }
  }

  <div class="app" on.keydown={press(event)}>
    <Masthead/>
    <main>
      if records.is_usable {
        <Designer/>
      } else {
        <p id="unusable" class="alert warning" role="alert">
          "Your saved quotas and deals can't be used as they are. Choose “Edit your data” to see which lines need mending."
        </p>
      }
    </main>
    <toasts.ToastList/>
    <tooltips.Tooltips/>
  </div>
}

view Designer() {
  <Summary/>
  <div class="workbench">
    <section class="panel">
      <PlanToolbar/>
      <Chart/>
    </section>
    <Evidence/>
  </div>
  <TermsForm/>
  <Reports/>
}
