// The deals and quotas that the plan is tried on. They're kept as they were pasted, so that they
// can be corrected later.
import storage
import ../reading/sheets { Sheets }
import ../rules/team { Rep }

const sample_quotas: Str = embed "../sample/quotas.csv"
const sample_deals: Str = embed "../sample/deals.csv"
pub const sample = Sheets { quotas: sample_quotas, deals: sample_deals }

live saved = storage.slot("sheets", sample)

pub live pasted = @saved.value
pub live is_sample = @pasted == sample
pub live own_sheets = if @is_sample { Sheets { quotas: "", deals: "" } } else { @pasted }

// An earlier version of the page may have saved sheets that this one refuses.
live reading: List<Rep>? = some(@pasted.read().reps) catch _ { none }
pub live is_usable = @reading is not none
pub live reps: List<Rep> = @reading else []
pub live has_target_pay = team.has_target_pay(@reps)

pub fn replace(next: Sheets) { @saved.set(next) }
