// What can be taken away from the page: two spreadsheets, and the plan in words.
import csv
import decimal
import ./format
import ./rules/loopholes { Loophole }
import ./rules/money { Cents }
import ./rules/payroll { Payroll }
import ./rules/plan { Plan, Tier }

pub fn pay_sheet(payroll: Payroll, has_target_pay: Bool) -> Text {
  var sheet = csv.Writer.for_people(',')
  var headings: List<Text> = ["Rep", "Quarter", "Quota", "Sales", "Pay"]
  if has_target_pay { headings.push("Target pay") }
  sheet.write_row(headings)
  for statement in payroll.statements {
    for payout in statement.payouts {
      sheet.write_cell(statement.rep)
      sheet.write_cell(payout.quarter.label())
      var amounts: List<Cents> = [payout.quota, payout.sales, payout.pay]
      if payout.target_pay is some(cents) { amounts.push(cents) }
      finish_row(edit sheet, amounts)
    }
  }

  sheet.take_text()
}

pub fn loophole_sheet(loopholes: [Loophole]) -> Text {
  var sheet = csv.Writer.for_people(',')
  sheet.write_row([
    "Deal", "Rep", "Closed in", "Held until", "Amount", "Pay on time", "Pay if held", "Gain",
  ])
  for loophole in loopholes {
    delay = loophole.delay
    sheet.write_cell(delay.deal.name)
    sheet.write_cell(delay.rep)
    sheet.write_cell(delay.from.quarter.label())
    sheet.write_cell(delay.to.quarter.label() + if delay.to.is_assumed { " (assumed)" } else { "" })
    finish_row(edit sheet, [
      delay.deal.amount,
      loophole.on_time.total,
      loophole.held.total,
      loophole.gain,
    ])
  }

  sheet.take_text()
}

fn finish_row(edit sheet: csv.Writer, amounts: [Cents]) {
  for cents in amounts { sheet.write_cell(decimal.text(cents, 2)) }
  sheet.end_row()
}

// The plan as sentences, to put in an announcement.
pub fn wording(plan: Plan, has_target_pay: Bool) -> List<Text> {
  first = plan.tiers.first() else return ["This plan pays no commission."]
  var lines: List<Text> = [
    "Commission is worked out each quarter, from the share of your quota that you reach.",
  ]
  if first.from > 0 { lines.push("Below {first.from}%, you earn no commission.") }
  for i, tier in plan.tiers { lines.push(tier_wording(tier, plan.tiers.get(i + 1)?.from)) }
  if plan.is_retroactive {
    lines.push(
      "Once you reach a tier, you're topped up to its rate on all of that quarter's sales, back to the first dollar."
    )
  }

  lines.push(match plan.cap {
    some(cap) => "These amounts add up, to at most {format.short(cap)} a quarter."
    none => "These amounts add up, with no cap."
  })

  if has_target_pay {
    lines.push(
      "These amounts are for a target pay of {format.short(plan.standard)} a quarter. Yours, with any cap, are in proportion to your own target pay."
    )
  }

  lines.push("Part of 1% is paid in proportion, and the total is rounded down to a whole cent.")
  lines
}

fn tier_wording(tier: Tier, until: Int?) -> Text {
  rate = if tier.rate == 0 { "nothing more" } else { "{format.short(tier.rate)} for each 1%" }
  end = if until is some(percent) { "to {percent}%" } else { "on" }
  if tier.step == 0 { return "From {tier.from}% {end}, you earn {rate}." }
  "At {tier.from}%, you earn a bonus of {format.short(tier.step)}. From there {end}, you earn {rate}."
}
