// A dot under the chart for each quarter of each rep, which shows whom a change to the curve
// affects.
import ../format
import ../rules/loopholes { Loophole }
import ../rules/payroll { Payout, Payroll }
import ../rules/quarter { Quarter }
import ../state/results
import ../state/spotlight
import ./geometry { Scale }

const row_count = 4

data Dot { rep: Text, payout: Payout, percent: F64 }

pub view Crowd(scale: Scale) {
  live dots = dots_of(results.pay)
  live rows = geometry.rows_for(@dots.map(dot => scale.x(dot.percent)), row_count, 1.4)
  live best_deals = best_deals_of(results.listed)

  <div
    class="crowd"
    role="img"
    aria-label="The share of quota that each rep reached in each quarter"
  >
    for i, dot in @dots key i {
      // A click here is a shortcut. The keyboard reaches the same deals in the table.
      best_deal = @best_deals.get((dot.rep, dot.payout.quarter))
      <span
        role="presentation"
        class.leak={best_deal is not none}
        style.left="{scale.x(dot.percent)}%"
        style.top="{@rows[i] * 100 / row_count}%"
        data-tip={describe(dot)}
        on.click={if best_deal is some(deal) { spotlight.pick(deal) }}
      ></span>
    }
  </div>
}

fn dots_of(payroll: Payroll) -> List<Dot> {
  var dots = List<Dot>()
  for statement in payroll.statements {
    for payout in statement.payouts {
      percent = geometry.percent_of(payout.sales, payout.quota)
      dots.push(Dot { rep: statement.rep, payout, percent })
    }
  }

  dots.sort_with((a, b) => a.percent < b.percent)
  dots
}

// The first deal that's listed for each rep and quarter.
fn best_deals_of(loopholes: [Loophole]) -> Map<(Text, Quarter), Text> {
  var deals = Map<(Text, Quarter), Text>()
  for loophole in reverse loopholes {
    delay = loophole.delay
    deals[(delay.rep, delay.from.quarter)] = delay.deal.name
  }

  deals
}

fn describe(dot: Dot) -> Text {
  share = format.share(dot.payout.sales, dot.payout.quota)
  "{dot.rep}, {dot.payout.quarter.label()}: {share} pays {format.exact(dot.payout.pay)}"
}
