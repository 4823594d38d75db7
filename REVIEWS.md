# Reviews

## 2027-01-07, after abandoned goods went back on sale
**No bug was found.**

I read the code, and typed into the built program on a terminal of 80 by 24:
- The ticket's six cases give its figures, and so do README.md's example plans.
- I ran a day with no customers, one with no checkout open, and 999 customers in every hour with five
  basket sizes under four plans. The slowest took three seconds.
- I played 96 days with random forecasts, rosters, prices and orders. The shoppers always added up,
  the items came to the same total under every plan, and the pay and the result matched my own sums.
  Nothing panicked, nor did it in 57,600 random keys.
- I tried odd numbers (too large, two points, 400 zeros, erased past the start), orders at 8:00
  before the clock moved, an earlier run's plan, resizing under a question, and no terminal.

### For the owner to decide
None of these breaks a written rule, but each could cost the manager something.

1. **A break that runs straight into a rostered one closes the register that was covered.** In the
   inherited plan, at 11:45 sharp, give Ana a break and press `1`, so that Cleo covers. At 12:00 Cleo
   is sent to restock, although Ana stays in the break room, and register 1 is closed as the lunch
   rush begins. The day loses 150 shoppers. With the same orders at 11:46, Cleo stays and it loses
   127. NOTES.md spares the cover when the worker is due to go off. Should it for any move in the
   roster?
2. **The report doesn't say which day it's for, and "rerun the day" can wipe its table.** Make three
   runs, and press `f`, `n` and `c`. Day 1's report is shown as before, but `r` runs day 2, and the
   three runs and their plans are gone when it ends. After `f`, `N` and `c`, the forecast says day 1
   and the report is day 2's. Should the report name its day, or warn before the table starts again?
3. **A number that's refused leaves its first digits behind.** `1200` customers becomes 120, a
   basket of `150` becomes 15, and a wage of `100.50` becomes 10.00. The warning goes at the next
   key, so it's easy to miss when Enter follows. Should the old number come back?
4. **Goods that don't fit back are thrown away without a word** (the open question in NOTES.md).
   It's nine items under the inherited plan, but can be far more. With all six restocking and no
   self-checkouts, 8,801 go back of the 12,113 that aren't dairy or frozen. Should the money page
   count the rest?
5. **On a terminal that's too small, `q` quits without asking,** and the forecast, plan and runs are
   lost. Everywhere else it asks first.

## 2027-01-07, a second look: the running floor and the terminal
**One bug was found.**

The last review checked how days end, so I read the code and then watched days run in the built
program:
- The clock keeps time, also while a key is held, and waits behind the help, a question and a small
  terminal. A watched day gives the same report as a skipped one. The largest forecast keeps up at
  900×, and its floor and report fit 80 by 24.
- I tried pasting, resizing in the middle of a number, other terminals' keys, no colour, Ctrl-Z,
  Ctrl-C, 40 runs in the table, and stopping a day and going back to the last report.
- With a caller that isn't committed, I timed the self-checkouts' calls on 2,088 days in which Eli or
  Fay has a spell on register 3 and then restocks.

### Bug: a self-checkout can call for minutes while two restockers ignore it
**Input.** Take the weekday forecast's day 8, and the inherited plan with Eli on register 3 from
17:00 to 17:30. From the start, that's `n` seven times, `p`, ↑ twice, ← six times, `3` and `r`. Slow
down to 10× just before 17:30.

**The right answer.** Nobody is posted at the self-checkouts, so NOTES.md has it that "one restocker
answers a call after a minute". The help says that "a restocker notices after a minute and drops
their work". Cleo and Dev are both restocking, so one of them should reach self-checkout B at about
17:30:30, when it has called for a minute and a half, and then help C.

**What it did.** Dev sets off, but at 17:30 he turns back to the aisles, with B and C both showing
`HELP!`. He and Cleo go on restocking and tidying, while Eli finishes with a shopper at register 3.
At 17:31 Iris M. abandons 21 items at C. Eli sets off when B has called for four minutes, and help
begins at about four and a half.

It isn't rare. On 150 of the 2,088 days, a call was over two minutes old with a restocker in the
aisles and nobody on the way, and the worst was 5m37s. Here are two more that I watched:
- On day 1, put Eli on register 3 from 17:30 to 18:30. B calls from 18:29, and gets help after more
  than three minutes.
- On day 2, put Fay on register 3 from 12:30 to 13:00, and have her restock after that. B calls from
  13:00, and gets help after four minutes. Have her go off at 13:00 instead, and Dev is there in a
  minute and a half. So the plan with one more worker answers later.

### For the owner to decide
The five questions above are still open. None of these breaks a written rule either.

1. **The best run can't be repeated if it had orders.** Run the inherited plan, and run it again with
   `3` pressed at 12:00. The money page marks run 2 as best, with about 14,830, and offers `u` to
   "use its plan". That plan makes 14,457.80, as run 1 did. Only the first page shows that there
   were orders, and nothing says what they were. Should the money page show that, or `u` say so?
2. **Pasted numbers are dropped without a word.** Pasting `22.50` on the wage, or a column of
   customer counts on the hours, changes nothing and shows no warning. Should a paste count as
   typing?
3. **Backspace doesn't erase on a terminal that sends it as Ctrl-H.** It ends the number instead, so
   `13`, Backspace and `2` gives 2 customers and not 12, with no warning. Should Ctrl-H erase too?
4. **The report's `19h` column takes in everyone who left after closing,** and neither the screen,
   README.md nor NOTES.md says so. In the ticket's case 5, the shopper who gives up at 21:02 is
   counted under `19h`. Should it be headed `19h+`?
