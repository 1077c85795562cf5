# Reviews

## 2027-01-08, at 8657055

I found three bugs, all in choosing a pasted sheet's columns. Each gives a wrong cost and a false "No loopholes", with no warning. I found none in the arithmetic.

**What I tried,** on the built page in Chromium:

- 220 made-up plans and teams against a model of my own, with the switch on and off, target pay, refunds, sales at a threshold, and amounts at the limits. Every cost matched, and so did the totals and causes of all 867 loopholes. None of 106 budgets was overspent.
- About 60 odd sheets, files in three encodings, and the pay download pasted back as quotas.
- Dragging each kind of handle with the switch on, Escape, undo, pinning, odd numbers in the fields, two tabs, replacing the sheets, and a phone's width.
- Up to 1,000 reps and 130,000 deals, which are read in about 4 seconds, and take under half a second for an edit. That many can't be saved, and the page says so.

### Bugs

These use the opening plan and, unless others are given, these quotas:

    Rep,Q1 2026,Q2 2026
    Ann,100000,100000

In each, Ann closes $100,000 in each quarter. So **the right answer is a cost of $30,000.00,** with one loophole: holding A gains $4,000.00. Refusing the sheet would be fine too.

**1. A column headed Period overrules the Close date.**

    Deal,Rep,Close date,Period,Amount
    A,Ann,3/20/2026,4/1/2026 - 3/31/2027,100000
    B,Ann,4/10/2026,5/1/2026 - 4/30/2027,100000

Here Period is the contract's term. README.md and the dialog say that a deal goes by its Close date or Quarter, and a year-long range is neither. The page accepts the sheet, puts both deals in Q2, and shows **$34,000.00 and "No loopholes"**. With that column headed Term, it's right.

**2. A heading that's wrapped or oddly spaced is passed over, and another column's dates are used.**

    Deal,Rep,Date,Close  date,Amount
    A,Ann,1/10/2026,3/20/2026,100000
    B,Ann,2/10/2026,4/10/2026,100000

Here Date is when the deal was opened, and "Close date" has two spaces. A no-break space does the same, and so does a line break in the cell, as in a spreadsheet's wrapped heading. The page puts both deals in Q1, and shows **$34,000.00 and "No loopholes"**. With one plain space, it's right. To a user these are the same heading, and the page takes them as such for Stage and Target pay. In the same way, a wrapped "Fiscal Quarter" beside a Close date is passed over, so deals go to calendar quarters against fiscal quotas.

**3. With two tables side by side, deals vanish, or quotas go to the wrong rep.**

    Deal,Rep,Quarter,Amount,,Deal,Rep,Quarter,Amount
    A,Ann,Q1,100000,,B,Ann,Q2,100000

README.md says "No won deal is skipped". The page finds "1 rep and 1 deal", and shows **$15,000.00 and "No loopholes"**. With the two deals in one table, and these quotas:

    Rep,Q1 2026,,Rep,Q2 2026
    Ann,100000,,Bo,50000
    Bo,50000,,Ann,100000

it gives Ann Bo's quota for Q2, and shows **$49,000.00 and "No loopholes"**.

### For the owner to decide

These follow README.md, or it leaves them open, but each could mislead a user. I saw each one, on the opening plan.

- **Near misses of a heading are passed over in silence.** A lost deal is paid on if its column is headed Status or Opportunity Stage. Yen count as dollars under Amount Currency. A target pay of $7,500 under "Quarterly target pay" or "Target pay ($)" is ignored, which doubles the cost. "2026Q2 (ramp)" loses that quarter's quotas. Should the dialog say which columns it used, and which it didn't?
- **Rows that are pasted twice are paid twice,** unless their headings come too. One $60,000 deal, repeated exactly, costs $21,000 in place of $4,000.
- **A typed comma can still cut an amount.** `$62,000.00` is $62 if the next column has numbers in other rows and this row leaves it off. A quota of `182,500` is $182 and $500. `Ann,22,500,100000` under `Rep,Target pay,Q1,Q2` is a target pay of $22.
- **Stray quotes can swallow a row** that has another fault. `"A,Ann,2026-03-01,60k` above `B",Ann,2026-03-01,60000` is one deal.
- **A plain quarter can land in the wrong year.** Under `Q4 2025,Q1`, or in rows of Q4 and then Q1, the Q1 comes first. In my case a loophole of $14,000 went missing, and two others were listed. Deals marked Q1 that closed in February 2025 and February 2026 are paid as one quarter.
- **Fiscal quotas meet calendar dates.** With quotas headed `Q1 FY26`, a deal that has only a close date goes by the calendar.
- **"No loopholes" can be too kind.** A rep at 175% in Q4, who is past the cap, gets it with a deal of 35% to spare, since the next quarter is assumed to be empty. The all-clear doesn't mention that assumption. It does say that holding several deals isn't tried.
- **A fit can leave dollars over, and bend the shape.** It left $13.36 of $650,000 on the sample team, and $712.32 of $50 million on 1,000 reps. Fitting again changes the plan again. After a slip of $650 for $650,000, fitting the right budget gives a first rate of $176.11 in place of $179.72. Undo mends that.
- **Work is easy to lose for good.** A plan that a preset replaced is gone after a reload, and a pinned plan can't be made the current one again. "Fill in the sample" and "Use these" discard the saved sheets, and Unpin the pinned plan, without asking.
