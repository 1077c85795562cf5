import ../format
import ../rules/team
import ../state/records
import ../state/results

pub view Summary() {
  sales = team.total_sales(records.reps)
  has_leaks = not results.listed.is_empty()

  <dl class="figures">
    <Figure id="cost" name="Cost of the plan" figure={format.exact(results.pay.cost)}>
      "{format.share(results.pay.cost, sales)} of {format.short(sales)} in sales"
    </Figure>
    <Figure
      id="count"
      class.leak={has_leaks}
      name="Deals worth holding"
      figure={results.listed.size.with_commas()}
    >
      "of {results.tried.size.with_commas()} tried a quarter later"
    </Figure>
    <Figure
      id="who"
      class.leak={has_leaks}
      name="Reps who would profit"
      figure={results.best_gains.size.with_commas()}
    >
      "of {records.reps.size.with_commas()} on the team"
    </Figure>
    <Figure
      id="exposure"
      class.leak={has_leaks}
      name="Extra pay at stake"
      figure={format.exact(results.best_gains.values().sum())}
    >
      "if each holds their one best deal"
    </Figure>
  </dl>
}

view Figure(name: Str, figure: Str, children: view(), ...div) {
  <div ...><dt>{name}</dt><dd>{figure}</dd><dd>children()</dd></div>
}
