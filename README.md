# Commission Curve Designer

A web page for trying out a sales commission plan before it's announced. Drag the curve of pay against the share of quota reached, and it shows what the plan would have cost last year, and who would have profited by holding a deal until the next quarter. It has no server, and what you paste stays in your browser.

It's written in Stet, whose pages are experimental, and has been tried only in Chromium.

    stet run --watch    # serves the page, and needs Node 22.15 or later
    stet test
    stet prove

## Using it

1. **Paste your data,** or play with the made-up team that it opens on. Quotas need a Rep column and a column for each quarter, or else Rep, Quarter and Quota. Deals need Rep, Amount, and Close date or Quarter, and may have a Deal column for their names and a Stage column that says which were lost. Either sheet may have a Year column, for quarters that are written as just "Q1". The quotas may give each rep's [target pay](#target-pay). [Other headings](#the-headings-that-are-read) work too.
2. **Shape the curve.** Drag a threshold sideways, and a step, a rate or the cap up and down. The arrow keys work too, and Escape abandons a drag. The cards under the chart take exact numbers, and add or remove tiers. Just above them is the switch for [rates that go back to the first dollar](#rates-that-go-back-to-the-first-dollar). Ctrl+Z or ⌘Z [undoes a change](#undo), and with Shift redoes it. The thresholds' labels take three rows in turn, so they can overlap only where more than three crowd together.
3. **Read the loopholes.** Each names a deal, and shows what its two quarters pay if it's closed on time and if it's held. Pick one to see it traced on the curve.
4. **Compare and finish.** Pin a plan to measure changes against it, or fit the curve to a budget. Then download the pay and the loopholes, or copy the plan in words.

## The headings that are read

Case, spacing, line breaks and underscores make no difference to a heading, so "Close_Date" and "closedate" are both Close date. A problem names its line, says what to mend, and stops the sheets being used, even saved ones.

| For | In | The headings | Where a sheet has several |
|-|-|-|-|
| The rep | Both | Rep, Sales rep, Salesperson, Seller, Owner, Opportunity owner, Deal owner, Employee | The first in this list is read. |
| The quarter | Both | Quarter, Fiscal Quarter, Fiscal Period, Period | It's a problem. |
| The close date | Both | Close date, Closed, Date | The first in this list is read, but only if there's no column for the quarter. In the quotas it has to hold quarters. |
| The year of a plain "Q1" | Both | Year, Fiscal Year, FY | It's a problem. |
| The currency | Both | Currency | All are read. |
| The amount | Deals | Amount, Value, ACV, ARR, Bookings, Revenue | The first in this list is read. |
| The deal's name | Deals | Deal, Deal name, Opportunity, Opportunity name, Account, Account name, Customer, ID | The first in this list is read. |
| The stage | Deals | Stage, Deal Stage | All are read, and have to agree. |
| One quarter's quotas | Quotas | A quarter, such as Q1, Q1 2026, 2026-Q1 or Q1 FY26 | All are read, and then no column is read for the quarter, the close date or the quota. |
| The quota | Quotas | Quota, Target, Amount | The first in this list is read. |
| The target pay | Quotas | Target pay, Annual target pay | It's a problem. |

- **A heading that's nearly right is a problem,** unless its sheet has a column that's read for that purpose. That's one that contains "stage" or "status" in the deals, "target pay" in the quotas, or "currency" in either. Spacing doesn't count here either, so "Last agent" contains "stage". Any other unknown heading is passed over.
- **A column that's read can't have the same name as another,** as when two tables stand side by side. Only columns of stages or currencies may be repeated. If sheets are accepted with their columns in two orders, the figures are the same.
- **Beside a column of close dates, the column for the quarter has to give each won deal a quarter.** So a contract's Period is a problem. With no close dates beside it, it may hold dates.
- **A quarter's heading has just the quarter and its year,** with any spacing, dashes, apostrophes and `$ / . , _ ( )`. Any other sign is a problem, as in "Q1 2026 (¥)" or "Q1 %".
- Where quotas have a column for each quarter, a heading with Q1, Q2, Q3 or Q4 as a word of its own has to be a quarter. So "Q2 2026 (ramp)" is a problem, and "HQ1" and "2026Q2 (ramp)" are passed over.
- Quarter columns that get no year from their heading or from a Year column have to rise from left to right. They're compared only with each other.
- **Within one sheet, either every quota or won deal has a year, or none has.** The year may come from its heading, its cell or a Year column, and a mix is a problem. A sheet with no years takes the other sheet's, if that names just one.

## Rates that go back to the first dollar

With the switch "Rates go back to the first dollar" on, a rep who reaches a tier is topped up to its rate on all of that quarter's sales, back to 0% of quota. Below the first tier they still earn nothing. Steps are paid on top, and then the cap, target pay and rounding apply.

- **A top-up never takes pay away,** since selling more must never pay less. It's the tier's rate times its threshold, less all that the rates and the earlier top-ups have paid by then, or nothing if they've paid that much already. So after $200 from 0%, a tier of $100 from 100% has no jump: the rep keeps their $20,000, and earns $100 for each further 1%.
- **A top-up is a jump in the curve,** which the chart draws together with the tier's step. It counts as a step in choosing a loophole's cause. A step's handle is at the top of the jump, and changes only the step.
- **The switch is saved, undone and pinned with the plan.** It's off in every preset, and in plans that were saved without it. Flipping it changes no threshold, step, rate or cap, and fitting a budget leaves it alone.
- **The plan in words has a sentence for it,** after the tiers. A plan with no tiers still says only that it pays no commission.

## Target pay

The quotas, in either layout, may have a column headed "Target pay", which is a quarter's, or "Annual target pay", which is divided by four and rounded down to a cent. With neither, everyone is paid by the curve as it's drawn, whatever the plan's standard, and the page shows nothing about target pay.

- **The figure applies to each quota in its row,** and isn't read in a row with no quotas. It's a problem if it's blank or unreadable, or doesn't come to between $0.01 and $250,000 a quarter. So are two such columns. "Target" alone is still a heading for quotas.
- **The curve is drawn for one standard target pay,** from $1,000 to $250,000, which is set in a card by the tiers. It's saved, undone and pinned with the plan, and fitting a budget leaves it alone. It's $15,000 in every preset, and in plans that were saved without one.
- **A quarter's pay** is what the curve pays, with its cap but before rounding, times that quarter's target pay, divided by the standard, and rounded down to a cent once. So the cap scales too.
- **A held deal is paid at the target pay of the quarter that it joins.** A loophole's panel gives both quarters' target pay. Its arrows stay on the drawn curve, and are labeled with the rep's own dollars.
- **The cost and each rep's pay are also shown as shares of target pay,** counting every quarter with a quota, and rounded down. The pay download gives each quarter's target pay, and the plan in words gives the standard.

## Undo

- **In the cards' fields, and the two under the loopholes, the keys do just what the Undo and Redo buttons do.** So unless you're partway through typing, the cards show the plan that the cost is for. The two numbers under the loopholes aren't part of the plan, and aren't undone.
- **If you've typed something there and not entered it, undo takes back only that typing,** and redo does nothing. Text that isn't a number, or that the New tier card turned down, hasn't been entered.
- **Other text boxes have the browser's own undo,** which never changes the plan.

## Limits

- **The quarter after the last starts with no sales, until you change that** under the list. A deal that's held into a quarter with no quota on record lands in one with the same quota and target pay, and no other sales. That hides most delays at the year's end. Any loophole that rests on this is marked "assumed", but "No loopholes" doesn't mention it, and is shown even for a rep who ends Q4 past the cap with a deal to spare.
- **Deals are held one at a time.** Holding several could gain more, as the page says whenever it lists no loopholes. "Extra pay at stake" adds up each rep's one best delay.
- A pinned curve is drawn in its own dollars, for its own standard. So if only the standard has changed, the two curves coincide, though the figures differ.
- **Some work can be lost for good, and the page doesn't ask first.** Unpin discards the pinned plan, and a pinned plan can't be made the current one again. "Use these" replaces the saved sheets, even after "Fill in the sample". None of that can be undone. A reload forgets what there was to undo, such as the plan that a preset replaced.
- **Turning the cap off forgets it.** Turning it on again starts a new cap, so the opening plan's $34,000 comes back as $33,750. Undo brings back the old one.
- **Fitting a budget rounds the plan's amounts, and can bend its shape.** Fitting the same budget again can change the plan again. After a slip of $650 for $650,000, fitting the right budget gives the sample team a first rate of $176.11 in place of $179.72, so undo the slip first.
- **Saved data that's damaged is replaced with no message.** The opening plan takes the place of a plan that can't be loaded, and the sample team takes the place of such sheets.
- **Very large sheets are slow, and may be too large to save.** The page says so if they can't be saved, and uses them until it's reloaded. With 1,000 reps and 130,000 deals, loading takes about 6 seconds, and an edit about half a second. One rep with 80,000 deals in a quarter takes about 30 seconds to load.
- A budget has to be above zero.

### How a sheet can still be misread

Each of these can give wrong figures with no warning, and the dialog doesn't say which columns it read.

- **A heading in other words is passed over.** A lost deal under "Outcome" is paid on, yen under "CCY" count as dollars, and "OTE" or "Target-pay" isn't target pay. Deals go by a Date even if a "Close-date" is beside it. "2026Q2 (ramp)" loses that quarter's quotas.
- **The column that comes first in the table above may be the wrong one,** as with an Amount beside the ACV that you pay on, or a second table whose headings all differ from the first's. Beside a Stage, a Status that says "Canceled" is passed over, and so is an "Amount Currency" beside a Currency.
- **A column with no rival is taken at its word.** A Date or a Period with a contract's dates is read as the close date, and a calendar Year gives a Fiscal Quarter its year.
- **A sheet with no years is taken as one year's,** even if its rows go from Q4 to Q1. A close date doesn't give the Quarter beside it a year, since that may be a fiscal one.
- **A number beside a quarter is its year,** so "Q2 (50)" is in 2050. Signs are refused only in headings, so in a cell "Q2 (50%)" is too.
- **Dates go by the calendar,** even against quotas headed "Q1 FY26". One such as 01.03.2026 is read month first, unless you change that in the dialog.
- **Rows that aren't deals or reps may count.** A Total row among the deals is paid on, and so is a row that's pasted twice. Among the quotas, "Subtotal" and "Total:" are reps.
- **A typed comma can split a cell.** Under four quarters, a typed `182,500, 192,500` is four quotas. In the same way, a target pay typed as `22,500` just before a quarter's column is two cells, which is noticed only if that makes the row too wide. If a row leaves off its last cell, a comma in a name can shift its amount, and `$62,000.00` is $62 if the next column has numbers of its own.
- Between commas, an unreadable row inside stray quotes may go unnoticed. So `"A,Ann,2026-03-01,60k` above `B",Ann,2026-03-01,60000` is one deal.
- A look-alike letter, such as a Cyrillic A, makes another name. A difference in spacing doesn't.

## How a cause is chosen

A delay raises one quarter's sales and lowers the other's. Holding a refund raises the earlier one. The cause is the first of these that applies. The cap, the steps and the stretches are judged on the curve as it's drawn.

1. **Past the cap:** the quarter that falls is at the cap before the move.
2. **Unpaid quarter:** the rep's own pay for it is nothing before the move.
3. **Reaches a step:** the quarter that rises reaches a jump that isn't wholly above the cap. A jump is a tier's step together with any top-up.
4. **Steeper stretch:** the curve pays more for each 1% of quota in the quarter that rises. That's on average over the stretch that each quarter moves along, with any jump on it and the cap, but before rounding. One straight line from 0%, with no step or cap, never gets this cause.
5. **Lower quota** or **Higher target pay:** the quarter that rises has more target pay for each dollar of quota. It's "Lower quota" if its quota is the smaller, and otherwise "Higher target pay".
6. **Below zero:** the plan is such a line, and the quarter that falls averages less only because its refunds take it below 0%, where it loses nothing more. On any other plan, that counts as a steeper stretch.
7. **Rounding:** the gain comes only from rounding pay to a cent.

The tally leaves out "Higher target pay", "Below zero" and "Rounding" while there's none.

## The rules it keeps

These are proved, in site/src/rules and site/src/reading. They hold for the quotas and deals as the page has read them. Reading your sheets, and showing the answers on the screen, are [only tested](#where-the-proofs-stop).

- **Payouts are whole cents, and add up exactly to the plan's cost.** Each rep is paid once for each quarter, on all of its deals. The pay is what the curve gives, scaled to that quarter's target pay, and rounded down once. It's never negative, and never over the cap, which is scaled in the same way.
- **Selling more in a quarter never pays less,** under any plan, quota and target pay, whether or not rates go back to the first dollar.
- **When rates go back, a rep earns their tier's rate on all of their sales, plus their steps.** That's rounded down, and the cap and target pay apply afterward. It can be more only if an earlier tier's rate was higher, and is never less. Below the first tier they earn nothing.
- **Turning that switch on never lowers anyone's pay.** With it off, no tier has a top-up.
- **For the same sales and quota, a higher target pay never pays less.** Changing one quarter's target pay changes no other quarter's pay.
- **A quarter with the standard target pay, or with none, is paid just what the curve shows.** A delay between two such quarters gets its totals and its cause from the drawn curve and the quotas alone.
- **Every loophole names one real deal, and is listed once.** No two deals get the same name, and no rep or rep's quarter appears twice. A row that's pasted twice still counts as two deals.
- **A loophole's two totals prove the gain.** They're what the plan pays for the two quarters with the deal where it was, and with it moved, and the second is larger. The later quarter is assumed only if the rep has no quota for it. It then has the earlier one's quota and target pay, and just enough sales to reach the share of quota that you chose.
- **No single delay is missed.** Every deal is tried a quarter later, by itself, and each that would gain even a cent is found. Only the gains under your limit are hidden, and the rest are listed with the largest first.
- **Each rep with a listed loophole is counted once, at their largest gain,** and nobody else is. That's what "Reps who would profit" counts and "Extra pay at stake" adds up.
- **A loophole's cause is the first in the list above that applies.** It never blames something that isn't there:
  - "Past the cap" needs a cap.
  - "Reaches a step" needs a step, or else a rate that goes back from a threshold above 0%.
  - One straight line from 0% never gets "Reaches a step" or "Steeper stretch".
  - "Lower quota" needs the quarter that rises to have the smaller quota, and "Higher target pay" needs it to have the higher target pay.
  - "Below zero" needs the move to leave a quarter's sales negative.
  - "Rounding" needs a gain of just one cent.
- **A plan that's fitted to a budget is the largest of its shape that costs no more.** It keeps the thresholds, the standard and the switch. Each step, rate and cap is multiplied by one factor, in billionths, and rounded down to a cent. That rounding can leave some of the budget unspent, such as $13.36 of $650,000 on the sample team. A budget above zero is refused only if no plan of that shape, within the limits below, costs that much.
- **Each row of deals is counted, as one deal or as one lost deal,** whenever the sheets are accepted. The headings and blank rows don't count.
- **A row that's read as lost never becomes a deal,** and just those rows are counted as left out. Only deals are paid on and tried as loopholes.
- **No sheet is accepted with a year for only some of its quotas or won deals.** Finding each one's year is only tested.
- **Each quota and deal that's been read is filed under its rep and quarter,** and none is lost, added or repeated. A quota keeps its target pay. Sheets with a known problem are refused.
- **Changing one part of a plan leaves the rest alone.** That goes for setting a number or the switch, and for adding or removing a tier or the cap.

### Where the proofs stop

- **At the pasted text.** A sheet that's misread gives wrong figures, though every rule above still holds. [Some still are.](#how-a-sheet-can-still-be-misread) These are only tested:
  - Splitting the text into rows, with none skipped.
  - Choosing which column gives the rep, the date, the amount, the quota, the stage and the target pay, and that the columns' order makes no difference.
  - Reading stages, amounts and dates, dividing an annual target pay, filling in a missing year, and tidying names that only look alike.
  - Refusing another currency, a Total row, headings that are nearly right or that compete, or quarters' headings that are unreadable or out of order, and accepting sheets that are sound.
  - Passing on the quotas, the won deals and any problems unchanged, from the code that reads them to the code that files them, and passing on every rep from there.
- **At the page.** No proof says that it passes a rule the right plan, or draws the answer. That's tested by hand-worked examples, and against a plain model on 80 made-up teams and plans, of which 30 have target pay and 20 have rates that go back. The model covers the four figures at the top, the shares of target pay, the table of loopholes apart from its causes, the sum of the pay that's listed, both downloads, each loophole's totals in its panel, and the comparison with a pinned plan.
- **At an overflow.** Arithmetic is checked as it runs, so a calculation that overflowed would stop, and not give a wrong figure. The limits below are there to prevent that, which is tested at their extremes for one rep. A team's cost could still overflow, but even at those extremes that takes more than 20,000 quarters.

The limits on a plan's amounts, and the order of its thresholds, are checked as it runs wherever they aren't proved, as when a saved plan is loaded.

These are also only tested: that a new tier changes nobody's pay; where a new cap starts; how much of a budget is left over; the plan in words; adding up target pay; that the switch is off in presets and older plans; and the chart, with its jumps, dragging, undo and saving.

## What it takes for granted

The brief leaves these open.

- **Gains under $1 are counted, but not listed** until you lower that limit, since rounding alone can make a delay gain a cent.
- One curve, in dollars, applies to everyone, in proportion to any target pay. Unless rates go back to the first dollar, a rate is paid only on the sales within its tier. Each quarter's pay is rounded down to a cent.
- With no column of stages, every deal counts as won. With one, "Won" and "Closed Won" count, and "Lost" and "Closed Lost" are left out, whatever their case, spacing and punctuation. Any other stage is a problem, and so is a blank one, or two such columns that disagree.
- A lost row needs only its stage, but can't have more cells than there are headings, or a stray quote. The dialog says how many were left out, and a sheet with nothing else is refused.
- Nothing is converted. Where either sheet has a Currency column, a row with a won deal or a quota must have USD there, or a blank.
- A negative amount is a refund. Dates fall in calendar quarters, so for a fiscal year, give the deals a Quarter column.
- A deal whose name is missing or repeated is known by its line number too. Names of deals or of reps count as the same if they differ only in their spacing, an invisible character, or how an accent was typed. Joiners are kept where they could change how a name is drawn, as in Persian or an emoji.
- No won deal is skipped. Sheets can't be used until each problem in them is mended, even if they're already saved. A blank cell under a quarter means no quota.
- A row of quotas whose rep is just "Total", "Totals" or "Grand Total" is a problem.
- An amount, in a sheet or as a budget, can't have a dollar sign among its digits, as in `$5$6`, or thousands that begin with a zero, as in `0,500`.
- A date needs its year before any time, so `Mar 4 10:30` is a problem. Four digits there are always a year, even in `Mar 4 2030`.
- A quoted cell may have several lines, unless they could be rows themselves, as between two ditto marks.
- Between commas, an unquoted 12,500 is refused, unless the next column is a quarter or has numbers of its own. Then it's two cells.
- When another tab saves sheets, they replace what's in this tab's dialog, unless you've edited that.
- A deal or a quota is at most $1 billion, and a quarter's deals come to at most 1,000 times its quota or the next one. A threshold is a whole percentage up to 500%, a rate is at most $100,000, and a step or a cap is at most $10 million.

## The code

In site/src, rules/ has the arithmetic and its claims, and reading/ turns pasted text into a team. state/ has what the page remembers, and chart/ and views/ draw it.

The tables, dialog, tabs, menus, toasts, tooltips, shortcuts, file drops, undo and icons are Stet's own parts. These were left out:

- **extra/zoomable,** since a drag on the chart moves a handle, and the axes fit themselves.
- **extra/panes,** since the two panels have to stack on a phone, in a page that scrolls.
- **extra/sortable,** since the tiers' order follows from their thresholds.
- **widgets/range_slider,** which has just two thumbs on a straight track.
- **data_table's grid,** for the tiers. There are only a few, so each is a card of plain fields that needs no cell cursor.
