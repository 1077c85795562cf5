// What the reader's tests share: the smallest sheets, and a short way to say what was read.
import ./sheets { Sheets }

pub const one_quota = "Rep,Q1 2026\nBo,9"
pub const two_quotas = "Rep,Q1,Q2\nBo,1000,1000"
pub const one_deal = "Deal,Rep,Quarter,Amount\nA,Bo,Q1,5"

// A line for each quarter of each rep, or else for each problem.
pub fn outcome(quota_text: Str, deal_text: Str) -> List<Text> {
  contents = Sheets { quotas: quota_text, deals: deal_text }.read() catch problems {
    return (problems.quotas + problems.deals).map(problem => "{problem.line}: {problem.message}")
  }

  contents.reps.flat_map(rep => rep.periods.map(period => {
    deals = period.deals.map(deal => " {deal.name}={deal.amount}").join("")
    target_pay = period.target_pay.map(cents => " for {cents}") else ""
    "{rep.name} {period.quarter.label()} {period.quota}{target_pay}{deals}"
  }))
}
