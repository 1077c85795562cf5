// What the plan costs, and where it leaks.
import ../rules/payroll { run }
import ./draft
import ./records

pub live pay = run(draft.plan, records.reps)
