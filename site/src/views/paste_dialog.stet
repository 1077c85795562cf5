// Where the quotas and deals are pasted. They're checked as they change.
import page { Files }
import uploads
import widgets/dialog
import widgets/toasts
import ../format
import ../reading/rows { Problem }
import ../reading/sheets { Contents, Problems, Sheets }
import ../rules/team
import ../state/records

const most_problems_shown = 4

const quota_example = "Rep, Q1 2026, Q2 2026\nAnn Lee, 180000, 200000"
const deal_example = "Deal, Rep, Close date, Amount\nAcme renewal, Ann Lee, 2026-03-30, 42500"

type Reading = sound(Contents) | faulty(Problems)

pub view PasteDialog(edit entry: Sheets, on.close) {
  live reading = Reading.sound(@entry.read()) catch found { :faulty(found) }
  live problems = if @reading is :faulty(found) { found } else { Problems {} }

  fn accept() {
    if @reading is not :sound(_) { return }
    records.replace(@entry)
    finish()
  }

  fn finish() {
    @entry = records.own_sheets
    on.close()
  }

  <dialog.Dialog class="paste" aria-label="Your quotas and deals" on.close={on.close()}>
    <form on.submit={accept()}>
      <hgroup>
        <h2>"Your quotas and deals"</h2>
        <p>"Copy them from a spreadsheet, with their headings. They stay in this browser."</p>
      </hgroup>
      <div class="sheets">
        <SheetField
          name="Quotas"
          text={edit @entry.quotas}
          example={quota_example}
          problems={@problems.quotas}
        >
          "Rep, and a column for each quarter. Or Rep, Quarter and Quota. Either may have Target pay or Annual target pay."
        </SheetField>
        <SheetField
          name="Deals"
          text={edit @entry.deals}
          example={deal_example}
          problems={@problems.deals}
        >
          "Deal, Rep, Amount, and Close date or Quarter, in any order."
        </SheetField>
      </div>
      <div class="row">
        <select aria-label="Order of dates" value={edit @entry.date_order}>
          <option value="month_first">"3/4/2026 is March 4"</option>
          <option value="day_first">"3/4/2026 is 3 April"</option>
        </select>
        <p id="found" class="success end" role="status">
          if @reading is :sound(Contents { reps, lost_count }) {
            "Found {format.team_size(reps)}, worth {format.exact(team.total_sales(reps))}."
            if lost_count > 0 {
              " Left out {lost_count.with_noun("lost deal", "lost deals")}."
            }
          }
        </p>
      </div>
      <footer>
        <button type="button" class="ghost" on.click={@entry = records.sample}>
          "Fill in the sample"
        </button>
        <button type="button" on.click={finish()}>"Cancel"</button>
        <button class="primary" disabled={@reading is not :sound(_)}>"Use these"</button>
      </footer>
    </form>
  </dialog.Dialog>
}

view SheetField(name: Str, edit text: Text, example: Str, problems: [Problem], children: view()) {
  action open(file: File) {
    restart if running

    if await Files.read_text(file) is some(contents) {
      @text = contents
    } else {
      toasts.show("That file isn't plain text. Save it as CSV UTF-8, or paste it.", kind: :error)
    }
  }

  <uploads.DropZone class="pasted" on.files={for file in value { open(file) }}>
    <header>
      <h3>{name}</h3>
      <uploads.FileButton
        class="ghost small"
        aria-label="Open a CSV of {name}"
        accept=".csv,.tsv,.txt"
        multiple={false}
        on.files={for file in value { open(file) }}
      >
        "Open a CSV"
      </uploads.FileButton>
    </header>
    // A spreadsheet copies a picture of its cells too, which the drop zone mustn't take for a file.
    <textarea
      aria-label={name}
      placeholder={example}
      wrap="off"
      spellcheck="false"
      value={edit @text}
      on.paste={event.stop_propagation()}
    ></textarea>
    <small>children()</small>
    if not @text.is_blank() and not problems.is_empty() { <ProblemList problems={problems}/> }
  </uploads.DropZone>
}

view ProblemList(problems: [Problem]) {
  shown = min(problems.size, most_problems_shown)

  <ul class="problems">
    for i, problem in problems[..shown] key i { <li>"Line {problem.line}: {problem.message}"</li> }
    if problems.size > shown { <li>"And {problems.size - shown} more."</li> }
  </ul>
}
