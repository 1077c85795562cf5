// One loophole, with the two totals that prove its gain.
import icons { Icon }
import ../format
import ../rules/causes
import ../rules/delays { Delay, Standing }
import ../rules/loopholes { Earnings, Loophole }
import ../rules/money { Cents }
import ../state/draft
import ../state/records
import ../state/results
import ../state/spotlight

pub view Evidence() {
  <section
    id="evidence"
    class="panel"
    class.tall={records.has_target_pay}
    aria-label="Loophole"
    tabindex="-1"
  >
    if spotlight.loophole is some(loophole) {
      <Pager/>
      if spotlight.dropped is some(deal) {
        <p class="dropped">"{deal} is no longer on the list."</p>
      }
      <Story loophole={loophole}/>
      <CauseTally/>
    } else {
      <AllClear/>
    }
  </section>
}

view Pager() {
  (number, count) = (spotlight.rank + 1, results.listed.size)

  <header>
    <h2>"Loophole {number.with_commas()} of {count.with_commas()}"</h2>
    <button
      class="ghost icon"
      aria-label="Previous loophole"
      disabled={number == 1}
      on.click={spotlight.move_by(-1)}
    >
      <Icon name={icons.chevron_left}/>
    </button>
    <button
      class="ghost icon"
      aria-label="Next loophole"
      disabled={number == count}
      on.click={spotlight.move_by(1)}
    >
      <Icon name={icons.chevron_right}/>
    </button>
  </header>
}

view Story(loophole: Loophole) {
  delay = loophole.delay
  cause = causes.cause_of(loophole, draft.plan)

  <p class="story">
    "{delay.rep} gains " <strong class="gain">{format.exact(loophole.gain)}</strong>
    " by holding " <strong>{delay.deal.name}</strong>
    " ({format.short(delay.deal.amount)}) until {delay.to.quarter.label()}."
  </p>
  <Receipt title="Closed on time" delay={delay} moved={0} earnings={loophole.on_time}/>
  <Receipt
    class="held"
    title="Held a quarter"
    delay={delay}
    moved={delay.deal.amount}
    earnings={loophole.held}
  />
  <p class="note"><strong>"{cause.title}. "</strong>{cause.explanation}</p>
  if delay.from.target_pay is some(first) and delay.to.target_pay is some(second) {
    <p class="note">
      "Target pay is {format.short(first)} in {delay.from.quarter.label()}, and {format.short(second)} in {delay.to.quarter.label()}."
    </p>
  }
  if delay.to.is_assumed {
    kept = if delay.to.target_pay is none { "quota" } else { "quota and target pay," }
    <p class="note">
      "{delay.to.quarter.label()} has no record, so it's assumed to have the same {kept} and {format.short(delay.to.sales)} of other sales."
    </p>
  }
}

view Receipt(title: Str, delay: Delay, moved: Cents, earnings: Earnings, ...dl) {
  <dl class="receipt" ...>
    <div class="total"><dt>{title}</dt><dd>{format.exact(earnings.total)}</dd></div>
    <ReceiptLine standing={delay.from} extra_sales={-moved} pay={earnings.first}/>
    <ReceiptLine standing={delay.to} extra_sales={moved} pay={earnings.second}/>
  </dl>
}

view ReceiptLine(standing: Standing, extra_sales: Cents, pay: Cents) {
  share = format.share(standing.sales + extra_sales, standing.quota)

  <div><dt>"{standing.quarter.label()} at {share}"</dt><dd>{format.exact(pay)}</dd></div>
}

view CauseTally() {
  live found = results.listed.map(loophole => causes.cause_of(loophole, draft.plan))

  <div class="tally">
    <h3>"All loopholes, by cause"</h3>
    for cause in causes.Cause.all {
      count = @found.count(other => other == cause)
      if count == 0 and cause is :target_pay | :below_zero | :rounding { continue }
      <p>
        <span>"{cause.title} "</span>
        <span class="bar" style.width="{F64(count) * 100.0 / F64(max(@found.size, 1))}%"></span>
        <span class="number">{count.with_commas()}</span>
      </p>
    }
  </div>
}

view AllClear() {
  <div class="all-clear">
    <Icon name={icons.shield_check}/>
    if results.hidden_count == 0 {
      <h2>"No loopholes"</h2>
      <p>"None of these deals would earn more a quarter later."</p>
    } else {
      <h2>"No loopholes to list"</h2>
      <p>
        "None of these deals would gain {format.exact(results.search.least_gain)} or more a quarter later."
      </p>
    }
    <p>"Holding several deals at once isn't tried."</p>
  </div>
}
