# Notes

## Open questions
None.

## Rules that must always hold
1. Everyone who entered is counted exactly once: still inside, served, or gone without buying.
2. A worker does one job at a time, and a register has one cashier and one shopper at a time.
3. Shoppers choose a line by what they can see. A delay that hasn't begun changes nobody's choice,
   and nor does how long a stall will last, before it ends.
4. Every plan meets the same shoppers, and the same plan gives the same day.
5. An express lane never starts on a basket that's over its limit.
6. Nobody takes what isn't on the shelf, and no shelf holds more than it has room for.
7. The day always ends, whatever the plan and the orders, and its report tells what really happened.
8. A worker who's back from a break never takes a register from the cashier whom the roster names
   for it.
9. Every item that a shopper came for is counted exactly once: sold, left in a cart or missed. So
   their total is the same under every plan.
10. Nobody works a second that isn't paid.
11. A worker who's off does nothing. They're never pulled to a register, and answer no call.
12. A day on which nobody abandons a cart ends exactly as it did before goods went back on the
    shelves. With Fay off and the other five never off, that's also as it did before there were
    shifts. The only exceptions are days that are changed by the rules below for answering calls, or
    for a break that ends just as the roster moves its worker.
13. The wage and the margin change nothing on the floor.
14. A cart gives back only what was really in it, and only once.
15. No call that's over a minute old is ignored while a restocker is in the aisles: someone is at the
    self-checkouts, or on the way.
16. A refused number changes nothing.

## Other rules
- The shop's size and hours are fixed. It has four registers, three self-checkouts, six aisles and
  six workers, and is open from 8:00 to 20:00.
- An hour has 0 to 999 customers, and exactly that many come. Its typical basket, from 1 to 99 items,
  is the mean, and a basket can be up to three times that.
- An hour's two numbers are whole, so a point or a comma is refused. Any other key but Backspace
  ends a number, so that the next digit replaces it.
- The wage is from 0.00 to 99.99 and the margin from 0.00 to 9.99. They take a point or a comma, and
  two decimals. A third decimal or a second point is refused. `+` and `-` change them by 0.01.
- When a number is refused as too large, or for a point or a decimal that it can't take, the value
  from before it was typed or erased comes back. The rest of that number is refused too, for the
  same reason. Backspace then only ends it, so that the next digit begins afresh. The warning
  outlasts an Enter that ends the number, and goes at the key after.
- A basket's leading `0` is refused as too small, and brings back the value from before too. But
  the number can go on, so `05` gives 5, and the warning goes at any key.
- Pasted text is dropped with no warning. Like any other key, a paste ends a number.
- Ctrl-H doesn't erase, even on a terminal whose Backspace sends it. It ends the number.
- In the forecast, ↑, ↓ and Enter go round the hours alone, and `w` and `m` go to the prices. From
  there, the arrows and Enter lead to the other price, or back to the hours.
- On day 1, `N` changes nothing, and says why.
- A shopper goes without buying by abandoning a cart, or by finding none of their items.
- An abandoned cart's produce, bakery, pantry and drinks go back to their own aisles, as far as they
  fit, and its dairy and frozen goods are thrown away. That happens as the shopper leaves, from
  wherever they were and after 20:00 too, and takes no worker and no time.
- Goods that don't fit back are thrown away, and aren't counted as having gone back. A case that a
  restocker is already fetching keeps its room on the shelf.
- The whole of an abandoned cart counts as left in carts, and as margin lost. The money page also
  says how many items went back, where an item counts each time that it does.
- An empty shelf that gets goods back stops counting as empty, but the report keeps the time at
  which it first ran out.
- A wait is the time in lines, with no line to join, or at a self-checkout that's calling for help.
  A shopper gives up after 3 to 12 minutes of that, plus 10 seconds for each item on their list.
- Shoppers judge a basket to the next five items, and look at the other lines every 15 seconds. They
  switch to save over a minute, or to save anything once their line has stalled for 15 seconds. In
  a line with several checkouts, their stalls add up. 55% will use a self-checkout.
- A cashier takes 2.5 seconds an item and 35 for the payment, and a self-checkout takes twice that.
  A restocker shelves 36 items in two minutes, in the emptiest aisle that nobody else is filling.
- After 3½ hours of work, scanning and restocking take a third longer. A minute's break makes up for
  ten of work.
- A worker takes 30 seconds to change posts, and first finishes with a shopper, but drops a case.
- Coming on takes the same 30 seconds, except at 8:00. Going off, a worker finishes with a shopper,
  drops a case and leaves with no walk. Orders are refused from the moment that they're due to leave.
- Time off makes up for work as the break room does.
- A worker who's sent home is off for the rest of the day. Their remaining roster displaces nobody.
- `o` sends a worker home after 20:00 too.
- The hours rostered are all those that aren't off, including breaks.
- Opening a register pulls the freshest restocker, or else someone from the self-checkouts. Closing
  one sends its cashier to restock. Giving one to a second worker does the same to the first.
- With nobody posted at the self-checkouts, a restocker who's there or on the way carries on until
  all are quiet. Failing that, a restocker sets off when a call is a minute old. Where several
  qualify, it's the last in the roster.
- For calls, a worker who's still finishing with a shopper at a register counts neither as a
  restocker nor as posted at the self-checkouts. They count from the second after that shopper left.
- The express lanes are register 4, or 3 and 4. They're never part of the merged line.
- On the floor, each press of a layout key acts at once, even while paused.
- When a line closes, or no longer takes a basket, its shoppers choose again in the order that they
  lined up. Those who find no line keep that order, and choose as soon as one opens.
- An order on the floor stands until the roster next moves that worker, and doesn't change the plan.
  A break ends 15 minutes after it's ordered, or sooner at another order or a move in the roster.
  That includes finishing with a shopper, and the walk.
- After those 15 minutes the worker goes back to the post that they left. But they go to restock if
  it's a register that's now held by the worker whom the roster names for it in that half hour, even
  one who's still walking there. After 20:00, the last half hour counts.
- When an ordered break ends just as the roster moves that worker, they go straight to the roster's
  post, and displace nobody from the post that they left.
- From the moment that a worker is given a new post until they set off for it, their row names that
  post as well as what they're doing. Answering a call from the aisles isn't a new post.
- At 20:00 the doors close and no new case is begun, but those inside finish their shopping.
  Whoever is still on stays until the last shopper has left.
- A shelf's time empty is counted only while the doors are open. The report's hourly waits are means,
  by the hour in which shoppers left, and leave out those who found nothing.
- The report's `19h` column also has everyone who left after closing.
- A shopper has the same name in every run, but names repeat after 598 shoppers.
- The table of runs starts again when a day ends with another forecast or day number. A day that's
  stopped early has no report, and leaves the table as it was, even after `y` to a new one.
- In the report, `u` replaces the plan with the shown run's, without asking. What it says of that
  run's orders goes at the next key. An order that was refused isn't counted.
- A worker is paid for every second in the shop, including walks, breaks, finishing with a shopper
  and time after 20:00. The day's total is rounded up to a minute, and is at least three hours for
  anyone who was in at all, however many shifts they had. That includes someone who's sent home at
  the very moment that their shift begins.
- The refill costs two minutes' wage for each whole case that would fit on a shelf when the day ends.
- Each worker's pay, and the refill as a whole, is rounded to the nearest cent, with halves going up.
- The result is the margin on the items sold, less the wages and the refill. The best is the highest,
  and the earliest in a tie.
- Changing the wage or the margin keeps the table of runs, and prices all of them again.
- A day ends on the report's first page. `c` goes back to the page that was last shown.
- On a terminal that's too small, `q` quits without asking.
