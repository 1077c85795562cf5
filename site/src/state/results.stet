// What the plan costs, and where it leaks.
import storage
import ../rules/delays
import ../rules/loopholes
import ../rules/payroll
import ../rules/searches { Search }
import ./draft
import ./records

live saved_search = storage.slot("search", Search {})
pub live search = @saved_search.value

pub live pay = payroll.run(draft.plan, records.reps)

pub live tried = delays.all(records.reps, @search.outlook)
live found = loopholes.find(draft.plan, @tried)
pub live listed = @search.keep(@found)
pub live hidden_count = @found.size - @listed.size
pub live best_gains = loopholes.best_gains(@listed)

pub fn set_search(next: Search) { @saved_search.set(next) }
