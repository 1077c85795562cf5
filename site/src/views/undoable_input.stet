// An input that takes the page's undo. The browser's own would put back its text, and leave the
// plan as it was.
import widgets/shortcuts { Keys }
import ../state/draft

pub const undo_keys: Keys = "mod+z"
pub const redo_keys: Keys = "mod+shift+z"

// `typed_over` is the text from before the typing began. The owner clears it when the typing is
// over, unless the input then goes back to that very text.
pub view UndoableInput(edit typed_over: Text?, on.take_back, ...input) {
  var redraw_count = 0

  // An input that's removed gets no blur, so this hands its focus on to the new one.
  var has_focus = false

  fn is_typing(text: Str) -> Bool { @typed_over is some(before) and text != before }

  // A new input has the owner's value, and none of the browser's history.
  fn redraw() {
    @typed_over = none
    @redraw_count += 1
    on.take_back()
  }

  fn press(event: KeyEvent, text: Str) {
    keys = shortcuts.keys_of(event)
    if keys != undo_keys and keys != redo_keys { return }
    event.prevent_default()
    if is_typing(text) {
      if keys == undo_keys { redraw() }
    } else {
      @typed_over = none
      if keys == undo_keys { draft.go_back() } else { draft.go_forward() }
    }
  }

  // The browser's undo still comes from its menus, and from any other text box on the page.
  fn begin_edit(event: TextEvent, text: Str) {
    if event.input_type is "historyUndo" | "historyRedo" {
      event.prevent_default()
      redraw()
    } else if @typed_over is none {
      @typed_over = text
    }
  }

  <input
    ...
    key={@redraw_count}
    autofocus={@has_focus}
    on.focus={@has_focus = true}
    on.blur={@has_focus = false}
    on.keydown={press(event, value)}
    on.beforeinput={begin_edit(event, value)}
  />
}
