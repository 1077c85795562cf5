import widgets/tabs
import ./loophole_table { LoopholeTable }
import ./pay_table { PayTable }

table Report | title: Str {
  loopholes  | "Loopholes"
  pay        | "Everyone's pay"
}

pub view Reports() {
  var shown = Report.loopholes

  <section class="panel">
    <tabs.Tabs
      id="reports"
      aria-label="Reports"
      items={Report.all}
      selected={@shown}
      on.select={@shown = value}
    >
      view label(report) { {report.title} }
    </tabs.Tabs>
    <tabs.Panel id="reports" class="stack">
      match @shown {
        :loopholes => <LoopholeTable/>
        :pay => <PayTable/>
      }
    </tabs.Panel>
  </section>
}
