import ../format
import ../rules/money { Cents }
import ../rules/team
import ../state/baseline
import ../state/records
import ../state/results

type Unit = cents | count

pub view Summary() {
  live sales = team.total_sales(records.reps)
  live target_pay = results.pay.statements.sum(statement => statement.target_pay())
  has_leaks = not results.listed.is_empty()

  <dl class="figures" class.leaking={has_leaks}>
    <Figure
      id="cost"
      name="Cost of the plan"
      unit={:cents}
      now={results.pay.cost}
      pinned={baseline.pay?.cost}
    >
      <CostShare whole={@sales} name="sales"/>
      if records.has_target_pay { <CostShare whole={@target_pay} name="target pay"/> }
    </Figure>
    <Figure
      id="count"
      name="Deals worth holding"
      now={results.listed.size}
      pinned={baseline.listed?.size}
    >
      <dd>"of {results.tried.size.with_commas()} tried a quarter later"</dd>
    </Figure>
    <Figure
      id="who"
      name="Reps who would profit"
      now={results.best_gains.size}
      pinned={baseline.best_gains?.size}
    >
      <dd>"of {records.reps.size.with_commas()} on the team"</dd>
    </Figure>
    <Figure
      id="exposure"
      name="Extra pay at stake"
      unit={:cents}
      now={results.best_gains.values().sum()}
      pinned={baseline.best_gains?.values().sum()}
    >
      <dd>"if each holds their one best deal"</dd>
    </Figure>
  </dl>
}

view CostShare(whole: Cents, name: Str) {
  <dd>
    <span class="share">"{format.share(results.pay.cost, whole)} of "</span>
    "{format.short(whole)} in {name}"
  </dd>
}

view Figure(name: Str, now: Int, pinned: Int?, children: view(), unit: Unit = :count, ...div) {
  <div ...>
    <dt>{name}</dt>
    <dd>{unit.write(now)}</dd>
    children()
    if pinned is some(before) {
      <dd class="comparison" class.more={now > before} class.less={now < before}>
        {unit.compare(now, before)}
      </dd>
    }
  </div>
}

fn Unit.write(self, number: Int) -> Text {
  match self {
    :cents => format.exact(number)
    :count => number.with_commas()
  }
}

fn Unit.compare(self, now: Int, before: Int) -> Text {
  if now == before { return "Same as pinned" }
  "{@write((now - before).abs())} {if now > before { "above" } else { "below" }} pinned"
}
