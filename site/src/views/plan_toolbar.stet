import icons { Icon }
import widgets/menus
import ../rules/presets { Preset }
import ../state/draft

pub view PlanToolbar() {
  <header>
    <h2>"A quarter's pay, by share of quota reached"</h2>
    <menus.Menu class="ghost">
      view label() { "Start from" <Icon name={icons.chevron_down}/> }
      for preset in Preset.all {
        <menus.MenuItem on.click={draft.replace(preset.plan())}>{preset.title}</menus.MenuItem>
      }
    </menus.Menu>
  </header>
}
