import fields
import page { Window }
import extra/data_table { Column, DataTable, column }
import ../format
import ../rules/causes
import ../rules/loopholes { Loophole }
import ../rules/money { Cents }
import ../rules/plan { Plan, max_pay, max_threshold }
import ../rules/searches { Search }
import ../state/draft
import ../state/results
import ../state/spotlight
import ./amount_fields { AmountField }

data LoopholeRow {
  deal: Text,
  rep: Text,
  amount: Cents,
  quarters: Text,
  is_assumed: Bool,
  cause: Text,
  on_time: Cents,
  held: Cents,
  gain: Cents,
}

LoopholeRow is fields.Fields

const columns: List<Column> = [
  column("deal", "Deal"),
  column("rep", "Rep", filter: true),
  column("amount", "Amount", searchable: false),
  column("quarters", "Delay"),
  column("cause", "Cause", filter: true),
  column("on_time", "Pay on time", searchable: false),
  column("held", "Pay if held", searchable: false),
  column("gain", "Gain", searchable: false),
]

// The children go at the end of the table's toolbar.
pub view LoopholeTable(children: view()) {
  live rows = results.listed.map(loophole => row_for(loophole, draft.plan))
  live table = data_table.table(@rows, row => row.deal, columns, default_sort: "-gain")

  <DataTable table={@table} label="Loopholes" empty="There are no loopholes to list.">
    view buttons() { children() }
    view cell(row, field) {
      match field {
        "deal" => <button class="link" on.click={show(row.deal)}>{row.deal}</button>
        "amount" => "{format.short(row.amount)}"
        "quarters" => <span>
          "{row.quarters}" if row.is_assumed { " " <span class="badge">"assumed"</span> }
        </span>
        "on_time" => "{format.exact(row.on_time)}"
        "held" => "{format.exact(row.held)}"
        "gain" => <strong class="gain">{format.change(row.gain)}</strong>
        else => "{@table.cell_text(row, field)}"
      }
    }
  </DataTable>
  <SearchSettings/>
}

fn show(deal: Str) {
  spotlight.pick(deal)
  Window.focus("evidence")
  Window.scroll_into_view("evidence")
}

view SearchSettings() {
  <div class="settings">
    <label>
      "List gains of at least"
      <AmountField
        label="List gains of at least"
        amount={results.search.least_gain}
        unit={:cents}
        on.enter={results.set_search(Search {
          ..results.search,
          least_gain: value.clamp(1, max_pay),
        })}
      />
      if results.hidden_count > 0 {
        <span>
          "({results.hidden_count.with_noun("smaller one is", "smaller ones are")} hidden)"
        </span>
      }
    </label>
    <label>
      "Assume that a quarter with no record reaches"
      <AmountField
        label="Assume that a quarter with no record reaches"
        amount={results.search.outlook}
        unit={:percent}
        on.enter={results.set_search(Search {
          ..results.search,
          outlook: value.clamp(0, max_threshold),
        })}
      />
      "of the quota before it"
    </label>
  </div>
}

fn row_for(loophole: Loophole, plan: Plan) -> LoopholeRow {
  delay = loophole.delay
  LoopholeRow {
    deal: delay.deal.name,
    rep: delay.rep,
    amount: delay.deal.amount,
    quarters: "{delay.from.quarter.label()} → {delay.to.quarter.label()}",
    is_assumed: delay.to.is_assumed,
    cause: causes.cause_of(loophole, plan).title,
    on_time: loophole.on_time.total,
    held: loophole.held.total,
    gain: loophole.gain,
  }
}
