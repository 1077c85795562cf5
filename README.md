# Commission Curve Designer

This web page lets you try out a sales commission plan before it's announced. You paste last year's quotas and deals, and drag a curve of pay against the share of quota reached. The page shows what the plan would have cost, and lists its loopholes, which are the deals that a rep would have profited by holding until the next quarter. It has no server, and what you paste stays in your browser.

To start it, run this in the project's folder, and open http://127.0.0.1:8080. You need Stet, and Node 22.15 or later.

    stet run --watch

Stet's pages are experimental, and this one has been tried only in Chromium.

## An example

The page opens on a made-up team, and on a plan that pays $15,000 for a quarter at quota, with a cap of $34,000. If you've changed the plan, choose "Start from" and then "Accelerator with a cap" to get it back.

Choose "Paste your data", and paste this under Quotas:

```csv
Rep,Q1 2026,Q2 2026
Ann,100000,100000
Bo,80000,80000
```

Paste this under Deals, and choose "Use these":

```csv
Deal,Rep,Close date,Amount
Acme,Ann,2026-02-10,160000
Birch,Ann,2026-03-30,20000
Cedar,Ann,2026-05-12,110000
Dune,Bo,2026-04-20,72000
```

**The plan costs $62,000.00.** Ann is paid $34,000 for Q1 and $18,000 for Q2, and Bo is paid $10,000 for Q2.

**It has one loophole: Ann gains $6,750.00 by holding Birch until Q2.** Her Q1 is past the cap even without Birch, so the deal earns her nothing there. Her two quarters pay $52,000.00 if it closes on time, and $58,750.00 if she holds it.

Now raise the cap. Enter 50000 in the Cap card under the chart. Birch now earns more in Q1 than it would in Q2, so **the page says "No loopholes", and the cost rises to $75,250.00.**

## What is proved, and what is only tested

Stet's compiler proves these rules for every plan, and for any quotas and deals as the page has read them. It also proves [some narrower ones](#what-else-is-proved), about target pay, causes, budgets and more.

- **Payouts are whole cents, and add up exactly to the plan's cost.** Each rep is paid once for each quarter, on all of its deals.
- **Selling more in a quarter never pays less,** under any plan, quota and target pay, whether or not rates go back to the first dollar.
- **Every loophole names one real deal, and is listed once.**
- **A loophole's two totals prove the gain.** They're what the plan pays for the two quarters with the deal where it was, and with it moved, and the second is larger.
- **No single delay is missed.** Every deal is tried a quarter later, by itself, and each that would gain even a cent is found.

Reading your sheets is [only tested](#where-the-proofs-stop), and so is showing the answers on the screen. A sheet that's misread gives wrong figures, though every rule above still holds. [Some sheets still are,](#how-a-sheet-can-still-be-misread) so check the count and the total that the dialog shows against your own.

The rest of this file gives the detailed rules for [using the page](#using-the-page), [reading a sheet](#how-a-sheet-is-read), [pay](#how-pay-is-worked-out) and [loopholes](#how-loopholes-are-found). After them come [the limits](#limits), [the proofs in detail](#the-proofs-in-detail) and [a guide to the code](#the-code).

## Using the page

- **Shape the curve by dragging.** A threshold moves sideways, and a step, a rate or the cap moves up and down. The arrow keys work too, and Escape abandons a drag. The cards under the chart take exact numbers, and add or remove tiers.
- **Pick a loophole to see it traced on the curve.**
- **Pin a plan** to measure later changes against it.
- **Fit the curve to a budget** to scale its steps, rates and cap together. A budget has to be above zero.
- **Take the results away** by downloading the pay and the loopholes, or by copying the plan in words.
- When another tab saves sheets, they replace what's in this tab's dialog, unless you've edited that.

### Undo

Ctrl+Z or ⌘Z undoes a change to the plan, and with Shift redoes it.

- **In the cards' fields, and the two under the loopholes, the keys do just what the Undo and Redo buttons do.** So unless you're partway through typing, the cards show the plan that the cost is for. The two numbers under the loopholes aren't part of the plan, and aren't undone.
- **If you've typed something there and not entered it, undo takes back only that typing,** and redo does nothing. Text that isn't a number, or that the New tier card turned down, hasn't been entered.
- **Other text boxes have the browser's own undo,** which never changes the plan.

## How a sheet is read

The quotas need a Rep column and a column for each quarter, or else Rep, Quarter and Quota. The deals need Rep, Amount, and Close date or Quarter. The other columns below are optional.

No won deal is skipped. Whatever can't be read is a problem, which names its line and says what to mend. The sheets can't be used until every problem is mended, even if they're already saved.

### Headings

Case, spacing, line breaks and underscores make no difference to a heading, so "Close_Date" and "closedate" are both Close date.

| For | In | The headings | Where a sheet has several |
|-|-|-|-|
| The rep | Both | Rep, Sales rep, Salesperson, Seller, Owner, Opportunity owner, Deal owner, Employee | The first in this list is read. |
| The quarter | Both | Quarter, Fiscal Quarter, Fiscal Period, Period | It's a problem. |
| The close date | Both | Close date, Closed, Date | The first in this list is read, but only if there's no column for the quarter. In the quotas it has to hold quarters. |
| The year of a plain "Q1" | Both | Year, Fiscal Year, FY | It's a problem. |
| The currency | Both | Currency | All are read. |
| The amount | Deals | Amount, Value, ACV, ARR, Bookings, Revenue | The first in this list is read. |
| The deal's name | Deals | Deal, Deal name, Opportunity, Opportunity name, Account, Account name, Customer, ID | The first in this list is read. |
| The stage | Deals | Stage, Deal Stage | All are read, and have to agree. |
| One quarter's quotas | Quotas | A quarter, such as Q1, Q1 2026, 2026-Q1 or Q1 FY26 | All are read, and then no column is read for the quarter, the close date or the quota. |
| The quota | Quotas | Quota, Target, Amount | The first in this list is read. |
| The target pay | Quotas | Target pay, Annual target pay | It's a problem. |

- **A heading that's nearly right is a problem,** unless its sheet has a column that's read for that purpose. That's one that contains "stage" or "status" in the deals, "target pay" in the quotas, or "currency" in either. Spacing doesn't count here either, so "Last agent" contains "stage". Any other unknown heading is passed over.
- **A column that's read can't have the same name as another,** as when two tables stand side by side. Only columns of stages or currencies may be repeated. If sheets are accepted with their columns in two orders, the figures are the same.
- **A quarter's heading has just the quarter and its year,** with any spacing, dashes, apostrophes and `$ / . , _ ( )`. Any other sign is a problem, as in "Q1 2026 (¥)" or "Q1 %".
- **Where quotas have a column for each quarter, a heading with Q1, Q2, Q3 or Q4 as a word of its own has to be a quarter.** So "Q2 2026 (ramp)" is a problem, and "HQ1" is passed over.

### Quarters, years and dates

- **Within one sheet, either every quota or won deal has a year, or none has.** The year may come from its heading, its cell or a Year column, and a mix is a problem. A sheet with no years takes the other sheet's, if that names just one.
- Quarter columns that get no year from their heading or from a Year column have to rise from left to right. They're compared only with each other.
- Beside a column of close dates, the column for the quarter has to give each won deal a quarter. So a contract's Period is a problem. With no close dates beside it, it may hold dates.
- A date falls in its calendar quarter, so for a fiscal year, give the deals a Quarter column.
- A date needs its year before any time, so `Mar 4 10:30` is a problem. Four digits there are always a year, even in `Mar 4 2030`.

### Won and lost deals

- With no column of stages, every deal counts as won. With one, "Won" and "Closed Won" count, and "Lost" and "Closed Lost" are left out, whatever their case, spacing and punctuation. Any other stage is a problem, and so is a blank one.
- A lost row needs only its stage, but can't have more cells than there are headings, or a stray quote. The dialog says how many were left out, and a sheet with nothing else is refused.

### Amounts

- A negative amount is a refund. A blank cell under a quarter means no quota.
- Nothing is converted. Where either sheet has a Currency column, a row with a won deal or a quota must have USD there, or a blank.
- An amount, in a sheet or as a budget, can't have a dollar sign among its digits, as in `$5$6`, or thousands that begin with a zero, as in `0,500`.
- "Target pay" is a quarter's, and "Annual target pay" is divided by four and rounded down to a cent. In either layout, the figure applies to each quota in its row, and isn't read in a row with no quotas. It's a problem if it's blank, unreadable or [out of range](#the-range-of-each-number).

### Names

- Names of deals or of reps count as the same if they differ only in their spacing, an invisible character, or how an accent was typed. Joiners are kept where they could change how a name is drawn, as in Persian or an emoji.
- A deal whose name is missing or repeated is known by its line number too.
- A row of quotas whose rep is just "Total", "Totals" or "Grand Total" is a problem.

### Quotes and commas

- A quoted cell may have several lines, unless they could be rows themselves, as between two ditto marks.
- Between commas, an unquoted 12,500 is refused, unless the next column is a quarter or has numbers of its own. Then it's two cells.

## How pay is worked out

One curve, in dollars, applies to everyone. Reaching a tier's threshold earns its step, and each further 1% of quota earns its rate. Unless rates go back to the first dollar, a rate is paid only on the sales within its tier.

A quarter's pay is what the curve pays, with its cap but before rounding, times that quarter's target pay, divided by the plan's standard target pay. So the cap scales too. The result is rounded down to a cent once.

### Target pay

If the quotas give no target pay, everyone is paid by the curve as it's drawn, whatever the plan's standard, and the page shows nothing about target pay.

- **The curve is drawn for one standard target pay,** which is set in a card by the tiers. It's saved, undone and pinned with the plan. It's $15,000 in every preset, and in plans that were saved without one.
- **A held deal is paid at the target pay of the quarter that it joins.** A loophole's panel gives both quarters' target pay. Its arrows stay on the drawn curve, and are labeled with the rep's own dollars.
- **The cost and each rep's pay are also shown as shares of target pay,** counting every quarter with a quota, and rounded down. The pay download gives each quarter's target pay, and the plan in words gives the standard.

### Rates that go back to the first dollar

The switch "Rates go back to the first dollar" is just above the cards. With it on, a rep who reaches a tier is topped up to its rate on all of that quarter's sales, back to 0% of quota. Steps are paid on top, and then the cap, target pay and rounding apply.

- **A top-up never takes pay away,** since selling more must never pay less. It's the tier's rate times its threshold, less all that the rates and the earlier top-ups have paid by then, or nothing if they've paid that much already. So after $200 from 0%, a tier of $100 from 100% has no jump: the rep keeps their $20,000, and earns $100 for each further 1%.
- **A top-up is a jump in the curve,** which the chart draws together with the tier's step. A step's handle is at the top of the jump, and changes only the step.
- **The switch is saved, undone and pinned with the plan.** It's off in every preset, and in plans that were saved without it.
- **The plan in words has a sentence for it,** after the tiers. A plan with no tiers still says only that it pays no commission.

## How loopholes are found

- **Gains under $1 are counted, but not listed** until you lower that limit, since rounding alone can make a delay gain a cent.
- **A deal that's held into a quarter with no quota on record lands in an assumed one.** That has the same quota and target pay as the quarter before it. It has no other sales, until you set a share of quota for it under the list. Any loophole that rests on it is marked "assumed".
- **"Reps who would profit" counts each rep with a listed loophole,** and "Extra pay at stake" adds up each one's largest gain.

### How a cause is chosen

A delay raises one quarter's sales and lowers the other's. Holding a refund raises the earlier one. The cause is the first of these that applies. The cap, the steps and the stretches are judged on the curve as it's drawn.

1. **Past the cap:** the quarter that falls is at the cap before the move.
2. **Unpaid quarter:** the rep's own pay for it is nothing before the move.
3. **Reaches a step:** the quarter that rises reaches a jump that isn't wholly above the cap. A jump is a tier's step together with any top-up.
4. **Steeper stretch:** the curve pays more for each 1% of quota in the quarter that rises. That's on average over the stretch that each quarter moves along, with any jump on it and the cap, but before rounding. One straight line from 0%, with no step or cap, never gets this cause.
5. **Lower quota** or **Higher target pay:** the quarter that rises has more target pay for each dollar of quota. It's "Lower quota" if its quota is the smaller, and otherwise "Higher target pay".
6. **Below zero:** the plan is such a line, and the quarter that falls averages less only because its refunds take it below 0%, where it loses nothing more. On any other plan, that counts as a steeper stretch.
7. **Rounding:** the gain comes only from rounding pay to a cent.

The tally leaves out "Higher target pay", "Below zero" and "Rounding" while there's none.

## Limits

### Loopholes that can be missed

- **Deals are held one at a time.** Holding several could gain more, as the page says whenever it lists no loopholes.
- **An assumed quarter with no sales hides most delays at the year's end.** "No loopholes" doesn't mention this, and is shown even for a rep who ends Q4 past the cap with a deal to spare.

### Work that can be lost

- **Unpin and "Use these" don't ask first, and can't be undone.** Unpin discards the pinned plan, and a pinned plan can't be made the current one again. "Use these" replaces the saved sheets, even after "Fill in the sample".
- **A reload forgets what there was to undo,** such as the plan that a preset replaced.
- **Turning the cap off forgets it.** Turning it on again starts a new cap, so the opening plan's $34,000 comes back as $33,750. Undo brings back the old one.
- **Saved data that's damaged is replaced with no message.** The opening plan takes the place of a plan that can't be loaded, and the sample team takes the place of such sheets.

### Budgets and the chart

- **A fit can leave some of the budget unspent,** since it rounds each amount down. It leaves $13.36 of $650,000 on the sample team, and more on a large one.
- **That rounding can also bend the plan's shape,** and fitting the same budget again can change the plan again. After a slip of $650 for $650,000, fitting the right budget gives the sample team a first rate of $176.11 in place of $179.72, so undo the slip first.
- A pinned curve is drawn in its own dollars, for its own standard. So if only the standard has changed, the two curves coincide, though the figures differ.
- The thresholds' labels take three rows in turn, so they can overlap only where more than three crowd together.

### The range of each number

- A deal or a quota is at most $1 billion, and a quarter's deals come to at most 1,000 times its quota or the next one.
- A rep's target pay has to come to between $0.01 and $250,000 a quarter. The standard is from $1,000 to $250,000.
- A threshold is a whole percentage up to 500%, a rate is at most $100,000, and a step or a cap is at most $10 million.
- There's no limit on the number of deals, but very large sheets are slow. With 1,000 reps and 130,000 deals, loading takes about 6 seconds, and an edit about half a second. One rep with 80,000 deals in a quarter takes about 30 seconds to load. If sheets are too large to save, the page says so, and uses them until it's reloaded.

### How a sheet can still be misread

Each of these can give wrong figures with no warning, and the dialog doesn't say which columns it read.

- **A heading in other words is passed over.** A lost deal under "Outcome" is paid on, yen under "CCY" count as dollars, and "OTE" or "Target-pay" isn't target pay. Deals go by a Date even if a "Close-date" is beside it. "2026Q2 (ramp)" loses that quarter's quotas.
- **The column that comes first in [the table of headings](#headings) may be the wrong one,** as with an Amount beside the ACV that you pay on, or a second table whose headings all differ from the first's. Beside a Stage, a Status that says "Canceled" is passed over, and so is an "Amount Currency" beside a Currency.
- **A column with no rival is taken at its word.** A Date or a Period with a contract's dates is read as the close date, and a calendar Year gives a Fiscal Quarter its year.
- **A sheet with no years is taken as one year's,** even if its rows go from Q4 to Q1. A close date doesn't give the Quarter beside it a year, since that may be a fiscal one. So deals marked Q1 that closed in 2025 and in 2026 are paid as one quarter.
- **A number beside a quarter is its year,** so "Q2 (50)" is in 2050. Signs are refused only in headings, so in a cell "Q2 (50%)" is too.
- **Quotas headed "Q1 FY26" don't make dates fiscal.** A date such as 01.03.2026 is read month first, unless you change that in the dialog.
- **Rows that aren't deals or reps may count.** A Total row among the deals is paid on, and a row that's pasted twice counts as two deals. Among the quotas, "Subtotal" and "Total:" are reps.
- **A typed comma can split a cell.** Under four quarters, a typed `182,500, 192,500` is four quotas. In the same way, a target pay typed as `22,500` just before a quarter's column is two cells, which is noticed only if that makes the row too wide. If a row leaves off its last cell, a comma in a name can shift its amount, and `$62,000.00` is $62 if the next column has numbers of its own.
- **Between commas, an unreadable row inside stray quotes may go unnoticed.** So `"A,Ann,2026-03-01,60k` above `B",Ann,2026-03-01,60000` is one deal.
- **A look-alike letter makes another name,** as a Cyrillic A does.

## The proofs in detail

### What else is proved

Like [the main rules](#what-is-proved-and-what-is-only-tested), these hold for the quotas and deals as the page has read them.

These are about pay:

- **Each quarter's pay is [what the curve gives, scaled and rounded once](#how-pay-is-worked-out).** It's never negative, and never over the scaled cap. Below the first tier it's nothing, whether or not rates go back.
- **When rates go back, a rep earns their tier's rate on all of their sales, plus their steps.** That's rounded down, and comes before the cap and target pay. It can be more only if an earlier tier's rate was higher, and is never less.
- **Turning that switch on never lowers anyone's pay.** With it off, no tier has a top-up.
- **For the same sales and quota, a higher target pay never pays less.** Changing one quarter's target pay changes no other quarter's pay.
- **A quarter with the standard target pay, or with none, is paid just what the curve shows.** A delay between two such quarters gets its totals and its cause from the drawn curve and the quotas alone.

These are about loopholes:

- **A delay's later quarter is assumed only if the rep has no quota for it.** It's then [as described above](#how-loopholes-are-found), with just enough sales to reach the share of quota that you chose.
- **Only the gains under your limit are hidden,** and the rest are listed with the largest first.
- **Each rep with a listed loophole is counted once, at their largest gain,** and nobody else is.
- **A loophole's cause is the first in [the list](#how-a-cause-is-chosen) that applies.** It never blames something that isn't there:
  - "Past the cap" needs a cap.
  - "Reaches a step" needs a step, or else a rate that goes back from a threshold above 0%.
  - One straight line from 0% never gets "Reaches a step" or "Steeper stretch".
  - "Lower quota" needs the quarter that rises to have the smaller quota, and "Higher target pay" needs it to have the higher target pay.
  - "Below zero" needs the move to leave a quarter's sales negative.
  - "Rounding" needs a gain of just one cent.

These are about changing a plan:

- **A plan that's fitted to a budget is the largest of its shape that costs no more.** It keeps the thresholds, the standard and the switch. Each step, rate and cap is multiplied by one factor, in billionths, and rounded down to a cent. A budget above zero is refused only if no plan of that shape, within [the ranges](#the-range-of-each-number), costs that much.
- **Changing one part of a plan leaves the rest alone.** That goes for setting a number or the switch, and for adding or removing a tier or the cap.

These are about the sheets:

- **Each row of deals is counted, as one deal or as one lost deal,** whenever the sheets are accepted. The headings and blank rows don't count.
- **A row that's read as lost never becomes a deal,** and just those rows are counted as left out. Only deals are paid on and tried as loopholes.
- **No sheet is accepted with a year for only some of its quotas or won deals.** Finding each one's year is only tested.
- **Each quota and deal that's been read is filed under its rep and quarter,** and none is lost, added or repeated. A quota keeps its target pay. Sheets with a known problem are refused.
- **No two deals get the same name,** and no rep or rep's quarter appears twice.

### Where the proofs stop

- **They stop at the pasted text.** These jobs are only tested:
  - Splitting the text into rows, with none skipped.
  - Choosing which column gives the rep, the date, the amount, the quota, the stage and the target pay, and that the columns' order makes no difference.
  - Reading stages, amounts and dates, dividing an annual target pay, filling in a missing year, and tidying names that only look alike.
  - Refusing another currency, a Total row, headings that are nearly right or that compete, or quarters' headings that are unreadable or out of order, and accepting sheets that are sound.
  - Passing on the quotas, the won deals and any problems unchanged, from the code that reads them to the code that files them, and passing on every rep from there.
- **They stop at the page.** No proof says that it passes a rule the right plan, or draws the answer. That's tested by hand-worked examples, and against a plain model on 80 made-up teams and plans, of which 30 have target pay and 20 have rates that go back. The model covers the four figures at the top, the shares of target pay, the table of loopholes apart from its causes, the sum of the pay that's listed, both downloads, each loophole's totals in its panel, and the comparison with a pinned plan.
- **They stop at an overflow.** Arithmetic is checked as it runs, so a calculation that overflowed would stop, and not give a wrong figure. [The ranges](#the-range-of-each-number) are there to prevent that, which is tested at their extremes for one rep. A team's cost could still overflow, but even at those extremes that takes more than 20,000 quarters.

The ranges of a plan's amounts, and the order of its thresholds, are checked as it runs wherever they aren't proved, as when a saved plan is loaded.

These are also only tested: that a new tier changes nobody's pay; where a new cap starts; how much of a budget is left over; the plan in words; adding up target pay; that the switch is off in presets and older plans; and the chart, with its jumps, dragging, undo and saving.

## The code

`stet test` runs the tests, and `stet prove` proves the claims. The code is in site/src.

- **rules/** has the arithmetic and its claims. Begin with plan.stet, which works out a quarter's pay.
- **reading/** turns pasted text into a team, and has the claims about sheets. Begin with sheets.stet, which joins what quota_sheet.stet and deal_sheet.stet have read. Each of those has its text split by splitting.stet, its columns found and judged by headings.stet, and its stray quotes and commas caught by strays.stet.
- **state/** has what the page remembers, and its keys.
- **chart/** and **views/** draw it.

Most tests are beside the file that they test. The page's tests share the helpers in pages.tests, and model.tests has the plain model. That model and the spec functions may look like copies of the code that they check. Keep them apart from it, so that one slip can't change both.

The tables, dialog, tabs, menus, toasts, tooltips, shortcuts, file drops, undo and icons are Stet's own parts. These parts were left out:

- **extra/zoomable** doesn't fit, since a drag on the chart moves a handle, and the axes fit themselves.
- **extra/panes** doesn't fit, since the two panels have to stack on a phone, in a page that scrolls.
- **extra/sortable** isn't needed, since the tiers' order follows from their thresholds.
- **widgets/range_slider** has just two thumbs on a straight track.
- **data_table's grid** isn't used for the tiers. There are only a few, so each is a card of plain fields that needs no cell cursor.
