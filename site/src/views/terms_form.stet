// The plan's numbers as fields, for when a drag isn't exact enough.
import icons { Icon }
import widgets/toasts
import ../format
import ../rules/money { Cents, max_target_pay }
import ../rules/plan { Standard, Threshold, Tier, min_standard }
import ../rules/terms { Term }
import ../state/draft
import ../state/records
import ./amount_fields { AmountField, NewThresholdInput, Unit }

pub view TermsForm() {
  <RetroactiveSwitch/>
  <section class="terms" aria-label="Terms of the plan" tabindex="-1">
    for i, tier in draft.plan.tiers key i { <TierCard index={i} tier={tier}/> }
    <CapCard/>
    if records.has_target_pay { <StandardCard/> }
    <NewTierCard/>
  </section>
}

view RetroactiveSwitch() {
  <div class="retroactive">
    <label>
      <input
        type="checkbox"
        role="switch"
        checked={draft.plan.is_retroactive}
        on.change={draft.replace(terms.with_retroactive(draft.plan, checked))}
      />
      "Rates go back to the first dollar"
    </label>
    if draft.plan.is_retroactive {
      <p>
        "Reaching a tier tops a rep up to its rate on the whole quarter. A lower rate takes nothing back."
      </p>
    } else {
      <p>"Each rate is paid only on the sales within its tier."</p>
    }
  </div>
}

view TierCard(index: Size, tier: Tier) {
  <div class="panel">
    <header>
      <h3>"Tier {index + 1}"</h3>
      <button
        class="ghost icon small"
        aria-label="Remove tier {index + 1}"
        on.click={remove_tier(tier, event)}
      >
        <Icon name={icons.x}/>
      </button>
    </header>
    <TermField name="From" term={:threshold(index)} amount={tier.from}/>
    <TermField name="Step" term={:step(index)} amount={tier.step}/>
    <TermField name="Per 1%" term={:rate(index)} amount={tier.rate}/>
  </div>
}

// The next card slides under the pointer, so a double click would remove that one too.
fn remove_tier(tier: Tier, event: PointerEvent) {
  if event.click_count <= 1 { draft.replace(terms.without_tier(draft.plan, tier.from)) }
}

view CapCard() {
  <div class="panel">
    <header>
      <h3>"Cap"</h3>
      <input
        type="checkbox"
        role="switch"
        aria-label="Cap the pay"
        checked={draft.plan.cap is not none}
        on.change={draft.replace(
          if checked { terms.with_cap(draft.plan) } else { terms.without_cap(draft.plan) }
        )}
      />
    </header>
    if draft.plan.cap is some(cap) {
      <TermField name="At most" term={:cap} amount={cap}/>
      if records.has_target_pay {
        <p>
          "This is for a target pay of {format.short(draft.plan.standard)}. Each rep's cap scales with their own target pay."
        </p>
      } else {
        <p>"No rep is paid more than this for a quarter."</p>
      }
    } else {
      <p>"There's no limit on a quarter's pay."</p>
    }
  </div>
}

view StandardCard() {
  label = "Drawn for a target pay of"
  share = format.share(draft.plan.pay_at(100), draft.plan.standard)

  <div class="panel">
    <header><h3>"Standard"</h3></header>
    <label class="term long">
      {label}
      <AmountField
        label={label}
        amount={draft.plan.standard}
        unit={:cents}
        on.enter={enter_standard(value)}
      />
    </label>
    <p>"At quota, the curve pays {share} of target pay."</p>
  </div>
}

fn enter_standard(cents: Cents) {
  if Standard.of(cents) is some(standard) {
    return draft.replace(terms.with_standard(draft.plan, standard))
  }

  turn_down("The standard target pay", min_standard, max_target_pay, :cents)
}

view NewTierCard() {
  var from: Threshold? = none

  <form
    class="panel new"
    on.submit={if @from is some(percent) and draft.add_tier(percent) { @from = none }}
  >
    <header><h3>"New tier"</h3></header>
    <div class="term">
      <span class="input">
        <NewThresholdInput label="New tier's threshold" percent={edit @from}/>
        <span>"%"</span>
      </span>
      <button>"Add"</button>
    </div>
    <p>"Or double-click the chart where it should begin."</p>
  </form>
}

view TermField(name: Str, term: Term, amount: Int) {
  <label class="term">
    {name}
    <AmountField
      label={term.label()}
      amount={amount}
      unit={unit_of(term)}
      on.enter={enter(term, value)}
    />
  </label>
}

fn unit_of(term: Term) -> Unit {
  if term is :threshold(_) { :percent } else { :cents }
}

fn enter(term: Term, amount: Int) {
  (least, most) = terms.limits(draft.plan, term)
  if least <= amount <= most {
    return draft.replace(terms.with_value(draft.plan, term, amount))
  }

  turn_down(term.label(), least, most, unit_of(term))
}

// A drag stops at a limit, but a number that's typed past one is a slip, so it's turned down.
fn turn_down(name: Str, least: Int, most: Int, unit: Unit) {
  range = match unit {
    :percent => "{least}% to {most}%"
    :cents => "{format.short(least)} to {format.short(most)}"
  }

  toasts.show("{name} has to be from {range}.", kind: :warning)
}
