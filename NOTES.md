# Notes

## Open questions
None.

## Rules that must always hold
1. Everyone who entered is counted exactly once: still inside, served, or gone without buying.
2. A worker does one job at a time, and a register has one cashier and one shopper at a time.
3. Shoppers choose a line by what they can see. A delay that hasn't begun changes nobody's choice,
   and nor does how long a stall will last, before it ends.
4. Every plan meets the same shoppers, and the same plan gives the same day.
5. An express lane never starts on a basket that's over its limit.
6. Nobody takes what isn't on the shelf, and no shelf holds more than it has room for.
7. The day always ends, whatever the plan and the orders, and its report tells what really happened.
8. A worker who's back from a break never takes a register from the cashier whom the roster names
   for it.
9. Every item that a shopper came for is counted exactly once: sold, left in a cart or missed. So
   their total is the same under every plan.
10. Nobody works a second that isn't paid.
11. A worker who's off does nothing. They're never pulled to a register, and answer no call.
12. The wage and the margin change nothing on the floor.
13. A cart gives back only what was really in it, and only once.
14. No call that's over a minute old is ignored while a restocker is in the aisles: someone is at the
    self-checkouts, or on the way.
15. A refused number changes nothing.

## Other rules
These are the ones that neither SPEC.md nor README.md gives.

### The shop and its shoppers
- The shop's size and hours are fixed. It has four registers, three self-checkouts and six aisles,
  and is open from 8:00 to 20:00. Then no new case is begun, but those inside finish their shopping.
- An hour has 0 to 999 customers, and exactly that many come. Its typical basket, from 1 to 99 items,
  is the mean, and a basket can be up to three times that.
- A shopper goes without buying by abandoning a cart, or by finding none of their items.
- A wait is the time in lines, with no line to join, or at a self-checkout that's calling for help.
  A shopper gives up after 3 to 12 minutes of that, plus 10 seconds for each item on their list.
- A cart's goods go back in no time, from wherever its shopper was. An item counts as having gone
  back each time that it reaches a shelf.
- A shopper has the same name in every run, but names repeat after 598 shoppers.

### Lines
- Shoppers judge a basket to the next five items, and look at the other lines every 15 seconds. They
  switch to save over a minute, or to save anything once their line has stalled for 15 seconds. In
  a line with several checkouts, their stalls add up. 55% will use a self-checkout.
- The express lanes are register 4, or 3 and 4. They're never part of the merged line.
- When a line closes, or no longer takes a basket, its shoppers choose again in the order that they
  lined up. Those who find no line keep that order, and choose as soon as one opens.

### Work
- A cashier takes 2.5 seconds an item and 35 for the payment, and a self-checkout takes twice that.
  A restocker shelves 36 items in two minutes, in the emptiest aisle that nobody else is filling.
- After 3½ hours of work, scanning and restocking take a third longer. A minute's break makes up for
  ten of work.
- A worker takes 30 seconds to change posts, and first finishes with a shopper, but drops a case.
  Until they set off, their row names the new post as well as what they're doing. Answering a call
  from the aisles isn't a new post.
- With nobody posted at the self-checkouts, a restocker who's there or on the way carries on until
  all are quiet. Failing that, a restocker sets off when a call is a minute old. Where several
  qualify, it's the last in the roster. A worker who's still finishing at a register counts as
  neither a restocker nor posted there, until the second after that shopper left.

### Orders
- An order stands until the roster next moves that worker. A layout key acts at once, even while
  paused.
- Opening a register pulls the freshest restocker, or else someone from the self-checkouts. Closing
  one sends its cashier to restock. Giving one to a second worker does the same to the first.
- A break ends 15 minutes after it's ordered, which includes finishing with a shopper and the walk.
  The worker then goes back to the post that they left, with two exceptions:
  - Another order, or a move in the roster by the break's last moment, ends it. They go straight to
    the new post, and displace nobody from the one that they left.
  - They go to restock if they left a register that's now held by the worker whom the roster names
    for it, even one who's still walking there. After 20:00, the last half hour counts.
- A worker takes no orders from the moment that they're due to leave. One can be sent home after
  20:00 too, and a sent-home worker's remaining roster displaces nobody.

### The forecast and the plan
- ↑, ↓ and Enter go round the hours alone. From a price, they lead to the other price or back to the
  hours, and ← and → go back to the hour that the cursor left.
- Every number is typed in the same way. An hour's two are whole, and a price has two decimals.
  - Any key but a digit, a point, a comma or Backspace ends a number, so that the next digit replaces
    it. So do Ctrl-H, which never erases, and pasted text, which is dropped with no warning.
  - A number that's too large, or has a point or a decimal that it can't take, is refused. The value
    from before it was typed or erased comes back, and the rest of it is refused for the same
    reason. Backspace then only ends it. The warning outlasts an Enter that ends the number, and
    goes at the key after.
  - A basket's leading `0` is refused as too small. But the number can go on, so `05` gives 5, and
    that warning goes at any key.
  - `+` and `-` change a number by 1, and a price by 0.01. `=` does what `+` does, on the floor too.
- On day 1, `N` changes nothing, and says why.
- The hours rostered are all those that aren't off, including breaks.

### The report
- A day ends on the report's first page. `c` goes back to the page that was last shown.
- A shelf's time empty is counted only while the doors are open, and stops when goods come back to
  it. The time at which it first ran out stays.
- The hourly waits are means, by the hour in which shoppers left, and leave out those who found
  nothing. The `19h` column also has everyone who left after closing.
- The three hours' least pay is for the whole day, however many shifts it had. Someone who's sent
  home at the very moment that their shift begins gets it too.
- The table of runs starts again only when a day ends. A day that's stopped early has no report, and
  leaves the table as it was, even after `y` to a new one.
- `u` replaces the plan with the shown run's, without asking. What it says of that run's orders goes
  at the next key. An order that was refused isn't counted.

### The terminal
- On a terminal that's too small, `q` quits without asking.
