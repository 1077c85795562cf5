// Fields for the page's numbers. They take the page's undo, since the browser's own would put back
// their text and leave the plan as it was. Undo first takes back any typing that hasn't been
// entered, and then goes on to the plan.
import ../rules/plan { Threshold }
import ../state/keys

pub type Unit = cents | percent

type Dollars = Decimal(2)

// It reports an amount when that's entered, and then shows whatever its owner made of it.
pub view AmountField(label: Str, amount: Int, unit: Unit, on.enter: Int) {
  var typed_over: Text? = none

  // The typing is over once a number is entered, or the field is left. Text that isn't a number
  // never gets here, so after Enter it still counts as typing.
  fn enter(entered: Int) {
    @typed_over = none
    on.enter(entered)
  }

  <span class="input" on.focusout={@typed_over = none}>
    if unit == :cents {
      <span>"$"</span>
      <UndoableInput
        typed_over={edit @typed_over}
        aria-label={label}
        inputmode="decimal"
        value={Dollars.units(amount)}
        on.change={enter(value.units)}
      />
    } else {
      <UndoableInput
        typed_over={edit @typed_over}
        aria-label={label}
        inputmode="numeric"
        value={amount}
        on.change={enter(value)}
      />
      <span>"%"</span>
    }
  </span>
}

// A bare input for a form, which draws its own frame round it. It starts blank, and is blanked
// again when the form takes its number. So whatever it holds counts as typing, even after it's left
// or its number is turned down.
pub view NewThresholdInput(label: Str, edit percent: Threshold?) {
  var typed_over: Text? = none

  <UndoableInput
    typed_over={edit @typed_over}
    on.take_back={@percent = none}
    aria-label={label}
    placeholder="From"
    inputmode="numeric"
    required
    value={edit @percent}
  />
}

// `typed_over` is the text from before the typing began, or none if there's no typing to take
// back.
view UndoableInput(edit typed_over: Text?, on.take_back, ...input) {
  var redraw_count = 0

  // An input that's removed gets no blur, so this hands its focus on to the new one.
  var has_focus = false

  fn is_typing(text: Str) -> Bool { @typed_over is some(before) and text != before }

  // A new input has the owner's value, and none of the browser's history.
  fn redraw() {
    @typed_over = none
    @redraw_count += 1
    on.take_back()
  }

  fn press(event: KeyEvent, text: Str) {
    shortcut = keys.shortcut_of(event) else return
    if shortcut is not :undo | :redo { return }
    event.prevent_default()
    if not is_typing(text) {
      @typed_over = none
      keys.run(shortcut)
    } else if shortcut == :undo {
      redraw()
    }
  }

  // The browser's undo still comes from its menus, and from any other text box on the page.
  fn begin_edit(event: TextEvent, text: Str) {
    if event.input_type is "historyUndo" | "historyRedo" {
      event.prevent_default()
      redraw()
    } else if @typed_over is none {
      @typed_over = text
    }
  }

  <input
    ...
    key={@redraw_count}
    autofocus={@has_focus}
    on.focus={@has_focus = true}
    on.blur={@has_focus = false}
    on.keydown={press(event, value)}
    on.beforeinput={begin_edit(event, value)}
  />
}
