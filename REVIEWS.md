# Reviews

## 2027-01-08, at 8657055

I found three bugs, all in choosing a pasted sheet's columns. Each gives a wrong cost and a false "No loopholes", with no warning. I found none in the arithmetic.

**What I tried,** on the built page in Chromium:

- 220 made-up plans and teams against a model of my own, with the switch on and off, target pay, refunds, sales at a threshold, and amounts at the limits. Every cost matched, and so did the totals and causes of all 867 loopholes. None of 106 budgets was overspent.
- About 60 odd sheets, files in three encodings, and the pay download pasted back as quotas.
- Dragging each kind of handle with the switch on, Escape, undo, pinning, odd numbers in the fields, two tabs, replacing the sheets, and a phone's width.
- Up to 1,000 reps and 130,000 deals, which are read in about 4 seconds, and take under half a second for an edit. That many can't be saved, and the page says so.

### Bugs

These use the opening plan and, unless others are given, these quotas:

    Rep,Q1 2026,Q2 2026
    Ann,100000,100000

In each, Ann closes $100,000 in each quarter. So **the right answer is a cost of $30,000.00,** with one loophole: holding A gains $4,000.00. Refusing the sheet would be fine too.

**1. A column headed Period overrules the Close date.**

    Deal,Rep,Close date,Period,Amount
    A,Ann,3/20/2026,4/1/2026 - 3/31/2027,100000
    B,Ann,4/10/2026,5/1/2026 - 4/30/2027,100000

Here Period is the contract's term. README.md and the dialog say that a deal goes by its Close date or Quarter, and a year-long range is neither. The page accepts the sheet, puts both deals in Q2, and shows **$34,000.00 and "No loopholes"**. With that column headed Term, it's right.

**2. A heading that's wrapped or oddly spaced is passed over, and another column's dates are used.**

    Deal,Rep,Date,Close  date,Amount
    A,Ann,1/10/2026,3/20/2026,100000
    B,Ann,2/10/2026,4/10/2026,100000

Here Date is when the deal was opened, and "Close date" has two spaces. A no-break space does the same, and so does a line break in the cell, as in a spreadsheet's wrapped heading. The page puts both deals in Q1, and shows **$34,000.00 and "No loopholes"**. With one plain space, it's right. To a user these are the same heading, and the page takes them as such for Stage and Target pay. In the same way, a wrapped "Fiscal Quarter" beside a Close date is passed over, so deals go to calendar quarters against fiscal quotas.

**3. With two tables side by side, deals vanish, or quotas go to the wrong rep.**

    Deal,Rep,Quarter,Amount,,Deal,Rep,Quarter,Amount
    A,Ann,Q1,100000,,B,Ann,Q2,100000

README.md says "No won deal is skipped". The page finds "1 rep and 1 deal", and shows **$15,000.00 and "No loopholes"**. With the two deals in one table, and these quotas:

    Rep,Q1 2026,,Rep,Q2 2026
    Ann,100000,,Bo,50000
    Bo,50000,,Ann,100000

it gives Ann Bo's quota for Q2, and shows **$49,000.00 and "No loopholes"**.

### For the owner to decide

These follow README.md, or it leaves them open, but each could mislead a user. I saw each one, on the opening plan.

- **Near misses of a heading are passed over in silence.** A lost deal is paid on if its column is headed Status or Opportunity Stage. Yen count as dollars under Amount Currency. A target pay of $7,500 under "Quarterly target pay" or "Target pay ($)" is ignored, which doubles the cost. "2026Q2 (ramp)" loses that quarter's quotas. Should the dialog say which columns it used, and which it didn't?
- **Rows that are pasted twice are paid twice,** unless their headings come too. One $60,000 deal, repeated exactly, costs $21,000 in place of $4,000.
- **A typed comma can still cut an amount.** `$62,000.00` is $62 if the next column has numbers in other rows and this row leaves it off. A quota of `182,500` is $182 and $500. `Ann,22,500,100000` under `Rep,Target pay,Q1,Q2` is a target pay of $22.
- **Stray quotes can swallow a row** that has another fault. `"A,Ann,2026-03-01,60k` above `B",Ann,2026-03-01,60000` is one deal.
- **A plain quarter can land in the wrong year.** Under `Q4 2025,Q1`, or in rows of Q4 and then Q1, the Q1 comes first. In my case a loophole of $14,000 went missing, and two others were listed. Deals marked Q1 that closed in February 2025 and February 2026 are paid as one quarter.
- **Fiscal quotas meet calendar dates.** With quotas headed `Q1 FY26`, a deal that has only a close date goes by the calendar.
- **"No loopholes" can be too kind.** A rep at 175% in Q4, who is past the cap, gets it with a deal of 35% to spare, since the next quarter is assumed to be empty. The all-clear doesn't mention that assumption. It does say that holding several deals isn't tried.
- **A fit can leave dollars over, and bend the shape.** It left $13.36 of $650,000 on the sample team, and $712.32 of $50 million on 1,000 reps. Fitting again changes the plan again. After a slip of $650 for $650,000, fitting the right budget gives a first rate of $176.11 in place of $179.72. Undo mends that.
- **Work is easy to lose for good.** A plan that a preset replaced is gone after a reload, and a pinned plan can't be made the current one again. "Fill in the sample" and "Use these" discard the saved sheets, and Unpin the pinned plan, without asking.

## 2027-01-08, second review, at bcf1f93

The code is as it was for the review above, so I looked where that one didn't. I found four more bugs. Three misread a sheet's quarters and give a false "No loopholes", and one is in undo.

**What I tried,** on the built page in Chromium:

- 1,120 random drags, key presses, typed numbers, fits, presets, pins, undos and reloads in one run. After each, I worked out the pay from the plan in words alone. The cost and the drawn curve always matched that, and the cards matched the saved plan.
- Sorting by every column of both tables, filtering and searching, and replacing the team under a filter, a later page and a pinned plan. Names with commas, quotes, markup and formulas came through the tables and both downloads, where formulas are marked as text.
- Dragging by touch, whether each preset's handles can be reached at three widths, typed numbers in four other locales, saved data that's cut short or too large, and going Back after another tab has saved.
- About 60 more sheets, many with several years, and a file opened again after it changed. One rep with 80,000 deals in a quarter takes 14 seconds to load, and with 20,000 takes one.

### Bugs

These use the opening plan. In the first two, Ann closes $100,000 against a quota of $100,000 in both Q1 and Q2 of 2026. So **the right answer is a cost of $30,000.00,** with one loophole: holding A gains $4,000.00. Refusing the sheets would be fine too.

**1. A Fiscal Quarter takes the calendar Year, though a Fiscal Year is beside it.**

    Rep,Q1 FY25,Q1 FY26,Q2 FY26
    Ann,50000,100000,100000

    Deal,Rep,Year,Fiscal Year,Fiscal Quarter,Amount
    A,Ann,2025,2026,Q1,100000
    B,Ann,2026,2026,Q2,100000

This fiscal year starts in October, so A closed in 2025, and its row says that it's in Q1 of fiscal 2026. The page pays it in Q1 FY25, against the year before's quota, and shows **$49,000.00 and "No loopholes"**. With Year headed "Calendar year", it's right.

**2. Where the sheets name two years, a quarter with no year is cut off from its neighbors.**

    Rep,Year,Quarter,Quota
    Ann,2025,Q4,100000
    Ann,2026,Q1,100000
    Ann,,Q2,100000

    Deal,Rep,Year,Quarter,Amount
    A,Ann,2026,Q1,100000
    B,Ann,,Q2,100000

Here a year is written only where it changes, as with merged cells. The page accepts the sheets and has the right cost, but shows **"No loopholes"**. It puts Q2 in neither year, and lists it before 2025 Q4 in everyone's pay. Quotas headed `Rep,Q4 2025,Q1 2026,Q2` do the same, with deals in `Q1 2026` and `Q2`. With the blanks filled in, or without the row for 2025, it's right. This isn't the limit in README.md, which is about sheets that name just one year.

**3. A note in a quarter's heading is ignored if it's a symbol, so yen count as dollars.**

    Rep,Q1 2026 (¥),Q2 2026 (¥)
    Ann,15000000,15000000

    Deal,Rep,Quarter,Amount
    A,Ann,Q1,100000
    B,Ann,Q2,100000

**The quotas should be refused.** README.md says that such a heading "has to be a quarter", and the page does refuse `Q1 2026 (JPY)`. But it takes these as quotas of $15 million, and shows **$0.00 and "No loopholes"**. A heading with (€) is accepted too, where the error would be harder to see. `Q1 %` is taken for a column of quotas, and `Q1,Q2 (50%)` puts both quarters in the year 2050.

**4. After a number is entered, Ctrl+Z puts back the field but not the plan.**

On the sample team, type 250 as Tier 1's rate, press Enter, and then press Ctrl+Z. README.md says that this undoes a change, so **the rate should be $200 and the cost $723,316.46.** The card shows **$200.00, but the cost stays at $819,868.11,** which is the cost at $250. Pressing it again does nothing, and a reload has $250. Leaving the field mends it. But clicking Undo, which is the natural next step, puts the card back to $250, and it takes a second click to undo the change.

### For the owner to decide

I saw each of these, on the opening plan.

- **Subtotals among the deals are paid on.** Under `Rep,Quarter,Deal,Amount`, the row `Ann,Q1,Total,100000` is a deal, which took a cost of $30,000 to $49,000. Among the quotas, "Subtotal" and "Total:" become reps.
- **Quarter overrules Fiscal Quarter** where the deals have both, even if the quotas are headed `Q1 FY26`. That gave $34,000 and "No loopholes" in place of $30,000 and one.
- **Dates that could be in either order are read month first,** unless she changes the choice in the dialog. A sheet with only `01.03.2026` and `01.04.2026` had both deals put in January.
- **An unquoted comma in an earlier cell shifts the amount,** if the row leaves off its last cell. Under `Rep,Quarter,Deal,Amount,Notes`, the row `Ann,Q1,Acme renewal, 2026,100000` is a deal of $2,026.
- **Turning the cap off and on forgets it.** $34,000 comes back as $33,750, and the sample team costs $1,000 less. Should the switch remember the cap?
- **A saved plan that can't be read is replaced by the opening one,** and saved sheets by the sample team, with no message. I had to damage them by hand to see this.
