import ../format
import ../state/results

pub view Summary() {
  <dl class="figures">
    <div id="cost">
      <dt>"Cost of the plan"</dt>
      <dd>{format.exact(results.pay.cost)}</dd>
      <dd>
        "{format.share(results.pay.cost, results.pay.sales())} of {format.short(results.pay.sales())} in sales"
      </dd>
    </div>
  </dl>
}
