import fields
import extra/data_table { Column, DataTable, column }
import ../format
import ../rules/money { Cents }
import ../rules/payroll { Payroll, Statement }
import ../rules/quarter { Quarter }
import ../state/baseline
import ../state/records
import ../state/results

// The table sorts by these fields. `index` is the position of the rep's statement.
data PayRow {
  index: Int,
  rep: Text,
  sales: Cents,
  share: F64,
  total: Cents,
  target_pay: Cents,
  target_share: F64,
  change: Cents,
}

PayRow is fields.Fields

// The children go at the end of the table's toolbar.
pub view PayTable(children: view()) {
  live quarters = results.pay.quarters()
  live rows = List.filled_by(
    records.reps.size,
    index => row_for(index, results.pay.statements[index], baseline.pay),
  )
  live columns = columns_for(@quarters, records.has_target_pay, baseline.plan is not none)
  live table = data_table.table(@rows, row => row.rep, @columns, default_sort: "-total")

  <DataTable table={@table} label="Pay" empty="There's nobody to pay.">
    view buttons() { children() }
    view cell(row, field) {
      statement = results.pay.statements.get(row.index) else return
      match field {
        "rep" => "{row.rep}"
        "sales" => "{format.short(row.sales)}"
        "share" => "{format.share(row.sales, statement.quota())}"
        "total" => <strong>{format.exact(row.total)}</strong>
        "target_pay" => "{format.short(row.target_pay)}"
        "target_share" => "{format.share(row.total, row.target_pay)}"
        "change" => "{format.change(row.change)}"
        else => <QuarterPay statement={statement} label={field}/>
      }
    }
  </DataTable>
  <p class="grand-total">
    "Everyone's pay adds up to " <strong>{format.exact(results.pay.cost)}</strong>
  </p>
}

view QuarterPay(statement: Statement, label: Str) {
  if statement.payouts.first_where(it => it.quarter.label() == label) is some(payout) {
    <span class="two-lines">
      "{format.exact(payout.pay)} "
      <small>"at {format.share(payout.sales, payout.quota)}"</small>
    </span>
  } else {
    <span class="muted">"No quota"</span>
  }
}

fn row_for(index: Int, statement: Statement, pinned: Payroll?) -> PayRow {
  sales = statement.sales()
  share = F64(sales) / F64(statement.quota())
  (total, target_pay) = (statement.total, statement.target_pay())
  target_share = if target_pay == 0 { 0.0 } else { F64(total) / F64(target_pay) }
  change = if pinned is some(before) { total - before.statements[index].total } else { 0 }
  PayRow { index, rep: statement.rep, sales, share, total, target_pay, target_share, change }
}

fn columns_for(quarters: [Quarter], has_target_pay: Bool, is_comparing: Bool) -> List<Column> {
  var columns: List<Column> = [
    column("rep", "Rep"),
    column("sales", "Sales", searchable: false),
    column("share", "Of quota", searchable: false),
  ]
  for quarter in quarters {
    columns.push(column(quarter.label(), quarter.label(), numeric: true, has_data: false))
  }

  columns.push(column("total", "Total pay", searchable: false))
  if has_target_pay {
    columns.push(column("target_pay", "Target pay", searchable: false))
    columns.push(column("target_share", "Of target", searchable: false))
  }

  if is_comparing {
    columns.push(column("change", "Against pinned", searchable: false))
  }

  columns
}
