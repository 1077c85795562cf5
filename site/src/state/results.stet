// What the plan costs, and where it leaks.
import json { Json }
import storage
import ../rules/delays
import ../rules/loopholes { Loophole }
import ../rules/money { dollar }
import ../rules/payroll
import ../rules/plan { Pay, Threshold }
import ./draft
import ./records

// Rounding alone can make a delay gain a cent, so gains under a dollar are hidden at first.
pub data Search { outlook: Threshold = 0, least_gain: Pay = dollar }
pub Search is Json

pub fn Search.keep(self, all: [Loophole]) -> List<Loophole> {
  all.filter(loophole => loophole.gain >= @least_gain)
}

live saved_search = storage.slot("search", Search {})
pub live search = @saved_search.value

pub live pay = payroll.run(draft.plan, records.reps)

pub live tried = delays.all(records.reps, @search.outlook)
live found = loopholes.find(draft.plan, @tried)
pub live listed = @search.keep(@found)
pub live hidden_count = @found.size - @listed.size
pub live best_gains = loopholes.best_gains(@listed)

pub fn set_search(next: Search) { @saved_search.set(next) }
