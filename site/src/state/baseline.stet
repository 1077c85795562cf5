// A plan that's been pinned, to compare later changes with.
import storage
import ../rules/loopholes
import ../rules/payroll
import ../rules/plan { Plan }
import ./draft
import ./records
import ./results

live saved = storage.slot<Plan?>("pinned", none)

pub live plan = @saved.value
pub live pay = @plan.map(pinned => payroll.run(pinned, records.reps))
pub live listed = @plan.map(pinned => results.search.keep(loopholes.find(pinned, results.tried)))
pub live best_gains = @listed.map(found => loopholes.best_gains(found))

pub fn toggle() {
  @saved.set(if @plan is none { draft.plan } else { none })
}
