import icons { Icon }
import widgets/menus
import ../rules/presets { Preset }
import ../state/baseline
import ../state/draft

pub view PlanToolbar() {
  <header>
    <h2>"A quarter's pay, by share of quota reached"</h2>
    <menus.Menu class="ghost">
      view label() { "Start from" <Icon name={icons.chevron_down}/> }
      for preset in Preset.all {
        <menus.MenuItem on.click={draft.replace(preset.plan())}>{preset.title}</menus.MenuItem>
      }
    </menus.Menu>
    <button class="ghost" on.click={baseline.toggle()}>
      <Icon name={icons.pin}/>
      if baseline.plan is none { "Pin to compare" } else { "Unpin" }
    </button>
    <button
      class="ghost icon"
      aria-label="Undo"
      data-tip="Undo"
      disabled={not draft.history.can_undo()}
      on.click={draft.go_back()}
    >
      <Icon name={icons.undo_2}/>
    </button>
    <button
      class="ghost icon"
      aria-label="Redo"
      data-tip="Redo"
      disabled={not draft.history.can_redo()}
      on.click={draft.go_forward()}
    >
      <Icon name={icons.redo_2}/>
    </button>
  </header>
}
