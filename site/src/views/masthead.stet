import icons { Icon }
import ../format
import ../state/records
import ./paste_dialog { PasteDialog }

pub view Masthead() {
  var is_pasting = false

  // This outlasts the dialog, so that a stray click outside it doesn't lose what was pasted.
  var entry = records.own_sheets
  var unedited = records.own_sheets

  // Another tab may save new sheets. They replace the entry, unless that would lose an edit.
  task follow_saved_sheets {
    restart on records.own_sheets

    if @entry == @unedited { @entry = records.own_sheets }
    @unedited = records.own_sheets
  }

  source = if records.is_sample { "Sample team" } else { "Your team" }

  <header class="masthead">
    <Icon name={icons.chart_spline}/>
    <hgroup>
      <h1>"Commission Curve Designer"</h1>
      <p>"Drag the curve. See what it costs, and who'd profit by sitting on a deal."</p>
    </hgroup>
    if records.is_usable {
      <p id="source">"{source}: {format.team_size(records.reps)}"</p>
    }
    <button class="primary" on.click={@is_pasting = true}>
      <Icon name={icons.clipboard_paste}/>
      if records.is_sample { "Paste your data" } else { "Edit your data" }
    </button>
  </header>
  if @is_pasting {
    <PasteDialog entry={edit @entry} on.close={@is_pasting = false}/>
  }
}
