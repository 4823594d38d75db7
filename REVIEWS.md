# Reviews

## 2027-01-07, after abandoned goods went back on sale
**No bug was found.**

I read the code, and typed into the built program on a terminal of 80 by 24:
- The ticket's six cases give its figures, and so do README.md's example plans.
- I ran a day with no customers, one with no checkout open, and 999 customers in every hour with five
  basket sizes under four plans. The slowest took three seconds.
- I played 96 days with random forecasts, rosters, prices and orders. The shoppers always added up,
  the items came to the same total under every plan, and the pay and the result matched my own sums.
  Nothing panicked, nor did it in 57,600 random keys.
- I tried odd numbers (too large, two points, 400 zeros, erased past the start), orders at 8:00
  before the clock moved, an earlier run's plan, resizing under a question, and no terminal.

### For the owner to decide
None of these breaks a written rule, but each could cost the manager something.

1. **A break that runs straight into a rostered one closes the register that was covered.** In the
   inherited plan, at 11:45 sharp, give Ana a break and press `1`, so that Cleo covers. At 12:00 Cleo
   is sent to restock, although Ana stays in the break room, and register 1 is closed as the lunch
   rush begins. The day loses 150 shoppers. With the same orders at 11:46, Cleo stays and it loses
   127. NOTES.md spares the cover when the worker is due to go off. Should it for any move in the
   roster?
2. **The report doesn't say which day it's for, and "rerun the day" can wipe its table.** Make three
   runs, and press `f`, `n` and `c`. Day 1's report is shown as before, but `r` runs day 2, and the
   three runs and their plans are gone when it ends. After `f`, `N` and `c`, the forecast says day 1
   and the report is day 2's. Should the report name its day, or warn before the table starts again?
3. **A number that's refused leaves its first digits behind.** `1200` customers becomes 120, a
   basket of `150` becomes 15, and a wage of `100.50` becomes 10.00. The warning goes at the next
   key, so it's easy to miss when Enter follows. Should the old number come back?
4. **Goods that don't fit back are thrown away without a word** (the open question in NOTES.md).
   It's nine items under the inherited plan, but can be far more. With all six restocking and no
   self-checkouts, 8,801 go back of the 12,113 that aren't dairy or frozen. Should the money page
   count the rest?
5. **On a terminal that's too small, `q` quits without asking,** and the forecast, plan and runs are
   lost. Everywhere else it asks first.
