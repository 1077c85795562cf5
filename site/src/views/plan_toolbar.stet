import icons { Icon }
import widgets/menus
import ../reading/amounts
import ../rules/budget
import ../rules/presets { Preset }
import ../state/baseline
import ../state/draft
import ../state/records

pub view PlanToolbar() {
  <header class="toolbar">
    <h2>"A quarter's pay, by share of quota reached"</h2>
    <menus.Menu class="ghost">
      view label() { "Start from" <Icon name={icons.chevron_down}/> }
      for preset in Preset.all {
        <menus.MenuItem on.click={draft.replace(preset.plan())}>{preset.title}</menus.MenuItem>
      }
    </menus.Menu>
    <menus.Popover class="ghost" popup_label="Fit the curve to a budget">
      view label() { "Fit a budget" }
      <BudgetForm/>
    </menus.Popover>
    <button class="ghost" on.click={baseline.toggle()}>
      <Icon name={icons.pin}/>
      if baseline.plan is none {
        <span>"Pin" <span class="wide-only">" to compare"</span></span>
      } else {
        "Unpin"
      }
    </button>
    <button
      class="ghost icon"
      aria-label="Undo"
      data-tip="Undo"
      disabled={not draft.history.can_undo()}
      on.click={draft.go_back()}
    >
      <Icon name={icons.undo_2}/>
    </button>
    <button
      class="ghost icon"
      aria-label="Redo"
      data-tip="Redo"
      disabled={not draft.history.can_redo()}
      on.click={draft.go_forward()}
    >
      <Icon name={icons.redo_2}/>
    </button>
  </header>
}

view BudgetForm() {
  var typed = ""
  var problem: Text? = none

  fn fit() {
    cents = amounts.read_amount(@typed) else 0
    if cents <= 0 {
      @problem = "Enter an amount such as $650,000."
    } else if budget.fit(draft.plan, records.reps, cents) is some(fitted) {
      draft.replace(fitted)
      menus.close_popover()
    } else {
      @problem = "No curve of this shape can cost that much."
    }
  }

  <form on.submit={fit()}>
    <label>
      "Budget" <input inputmode="decimal" placeholder="$650,000" autofocus value={edit @typed}/>
    </label>
    <p class="muted">"The steps, the rates and the cap all change in proportion."</p>
    if @problem is some(message) { <p class="danger" role="alert">{message}</p> }
    <button class="primary">"Fit the curve"</button>
  </form>
}
