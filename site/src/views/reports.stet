import browser
import icons { Icon }
import page { Clipboard, Files }
import widgets/tabs
import widgets/toasts
import ../documents
import ../state/draft
import ../state/records
import ../state/results
import ./loophole_table { LoopholeTable }
import ./pay_table { PayTable }

table Report | title: Str {
  loopholes  | "Loopholes"
  pay        | "Everyone's pay"
  wording    | "In words"
}

pub view Reports() {
  var shown = Report.loopholes

  <section class="panel">
    <tabs.Tabs
      id="reports"
      aria-label="Reports"
      items={Report.all}
      selected={@shown}
      on.select={@shown = value}
    >
      view label(report) { {report.title} }
    </tabs.Tabs>
    <tabs.Panel id="reports" class="stack">
      match @shown {
        :loopholes => <LoopholeTable>
          <Download on.click={save("loopholes.csv", documents.loophole_sheet(results.listed))}/>
        </LoopholeTable>
        :pay => <PayTable>
          <Download
            on.click={save("pay.csv", documents.pay_sheet(results.pay, records.has_target_pay))}
          />
        </PayTable>
        :wording => <Wording/>
      }
    </tabs.Panel>
  </section>
}

view Download(...button) {<button ...><Icon name={icons.download}/>"Download all"</button>}

// Without a byte-order mark, Excel would garble the accents in names.
fn save(name: Str, sheet: Str) { Files.download(File(["\u{feff}{sheet}"], name)) }

view Wording() {
  live lines = documents.wording(draft.plan, records.has_target_pay)

  action copy_lines() {
    skip if running

    is_copied = await Clipboard.write(@lines.join("\n"))
    toasts.show(if is_copied { "Copied." } else { "This browser wouldn't copy it." })
  }

  <ul class="wording">
    for i, line in @lines key i { <li>{line}</li> }
  </ul>
  <div>
    <button on.click={copy_lines()}><Icon name={icons.clipboard_copy}/>"Copy the wording"</button>
  </div>
}
