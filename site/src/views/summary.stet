import ../format
import ../rules/team
import ../state/baseline
import ../state/records
import ../state/results

type Unit = cents | count

pub view Summary() {
  live sales = team.total_sales(records.reps)
  has_leaks = not results.listed.is_empty()

  <dl class="figures" class.leaking={has_leaks}>
    <Figure
      id="cost"
      name="Cost of the plan"
      unit={:cents}
      now={results.pay.cost}
      pinned={baseline.pay?.cost}
    >
      <span class="share">"{format.share(results.pay.cost, @sales)} of "</span>
      "{format.short(@sales)} in sales"
    </Figure>
    <Figure
      id="count"
      name="Deals worth holding"
      now={results.listed.size}
      pinned={baseline.listed?.size}
    >
      "of {results.tried.size.with_commas()} tried a quarter later"
    </Figure>
    <Figure
      id="who"
      name="Reps who would profit"
      now={results.best_gains.size}
      pinned={baseline.best_gains?.size}
    >
      "of {records.reps.size.with_commas()} on the team"
    </Figure>
    <Figure
      id="exposure"
      name="Extra pay at stake"
      unit={:cents}
      now={results.best_gains.values().sum()}
      pinned={baseline.best_gains?.values().sum()}
    >
      "if each holds their one best deal"
    </Figure>
  </dl>
}

view Figure(name: Str, now: Int, pinned: Int?, children: view(), unit: Unit = :count, ...div) {
  <div ...>
    <dt>{name}</dt>
    <dd>{unit.write(now)}</dd>
    <dd>children()</dd>
    if pinned is some(before) {
      <dd class="comparison" class.more={now > before} class.less={now < before}>
        {unit.compare(now, before)}
      </dd>
    }
  </div>
}

fn Unit.write(self, number: Int) -> Text {
  match self {
    :cents => format.exact(number)
    :count => number.with_commas()
  }
}

fn Unit.compare(self, now: Int, before: Int) -> Text {
  if now == before { return "Same as pinned" }
  "{@write((now - before).abs())} {if now > before { "above" } else { "below" }} pinned"
}
