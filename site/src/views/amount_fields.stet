// Fields for the page's two kinds of number. Each reports a value when it's entered, and then shows
// whatever its owner made of that.
import ../rules/money { Cents }
import ./undoable_input { UndoableInput }

type Dollars = Decimal(2)

pub view MoneyField(label: Str, cents: Cents, on.enter: Cents) {
  var typed_over: Text? = none

  <span class="input">
    <span>"$"</span>
    <UndoableInput
      typed_over={edit @typed_over}
      aria-label={label}
      inputmode="decimal"
      value={Dollars.units(cents)}
      on.change={
        @typed_over = none
        on.enter(value.units)
      }
      on.blur={@typed_over = none}
    />
  </span>
}

pub view PercentField(label: Str, percent: Int, on.enter: Int) {
  var typed_over: Text? = none

  <span class="input">
    <UndoableInput
      typed_over={edit @typed_over}
      aria-label={label}
      inputmode="numeric"
      value={percent}
      on.change={
        @typed_over = none
        on.enter(value)
      }
      on.blur={@typed_over = none}
    />
    <span>"%"</span>
  </span>
}
