// Fields for the page's two kinds of number. Each reports a value when it's entered, and then shows
// whatever its owner made of that.
import ../rules/money { Cents }

type Dollars = Decimal(2)

pub view MoneyField(label: Str, cents: Cents, on.enter: Cents) {
  <span class="input">
    <span>"$"</span>
    <input
      aria-label={label}
      inputmode="decimal"
      value={Dollars.units(cents)}
      on.change={on.enter(value.units)}
    />
  </span>
}

pub view PercentField(label: Str, percent: Int, on.enter: Int) {
  <span class="input">
    <input aria-label={label} inputmode="numeric" value={percent} on.change={on.enter(value)}/>
    <span>"%"</span>
  </span>
}
