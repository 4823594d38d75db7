# Open Another Register
This program helps the manager of a small grocery decide how to run her checkouts. She enters how
many customers she expects, and watches the day unfold in her terminal. Then she tries other lines,
express lanes, shifts and breaks against the same shoppers, and compares the waits, the empty
shelves and the money.

## Running it
It needs a terminal of at least 80 by 24, and it saves nothing. Build it and start it from this
folder:

    stet build
    tmp/main

It opens on a weekday's forecast, with a plan that you inherit. To find out whether one merged line
would do better than separate ones:

1. Press `r` to run the day, and `z` to skip to its end. The report says that 150 of the 1,130
   shoppers went without buying.
2. Press `p` for the plan and `m` to merge the lines, and then `r` and `z` again.

The table at the foot of the report now shows that merging saves only eight shoppers:

    Run  Planned lines             Orders  Served    Gone    Mean Longest  Missed
      1  separate, 3 self               0     980     150   3m32s  17m45s       0
      2  merged, 3 self                 0     988     142   3m30s  17m52s       0

The rest is up to the roster. Press `q` and `y` to quit.

## The four screens
Each screen lists its keys at the bottom, and `?` explains the floor, shifts and money.

1. **Forecast.** Type each hour's customers and typical basket, or keep the weekday that's there.
   `n` goes on to the next day, which has other shoppers, and `N` goes back a day. `w` picks the
   hourly wage, and `m` the margin on an item. If a number is refused, the old one comes back.
2. **Plan** (`p`). Choose the lines, and give each of six workers a post for each half hour, or `o`
   for off. The plan shows the total of hours rostered.
3. **Floor** (`r`). Watch the day and step in. `1` to `4` open and close registers, `m` merges the
   lines and `e` makes express lanes. Pick a worker with the arrows, and send them to the shelves
   (`s`), to help at the self-checkouts (`h`), on a break (`b`) or home (`o`). Their row shows the
   new post at once, after an arrow. `z` skips to the end.
4. **Closing report.** See the longest waits and the shelves left empty. Then change the plan and
   rerun the day, and a table compares the runs. `m` turns to the money page, and back. Both pages
   name the day that the runs were on. While the forecast's hours or day differ from theirs, both
   warn that the next run starts a new table, and `r` there asks first: `y` runs the day, and `n` or
   Escape changes nothing. In the forecast and the plan, `r` never asks.

In the plan and on the floor, `e` goes round the express lanes, `l` their limit and `k` the number
of self-checkouts. `E`, `L` and `K` go round the same choices the other way.

## Abandoned carts
When a shopper gives up, their produce, bakery, pantry and drinks go straight back to their aisles,
where later shoppers can take them. That takes no worker, and happens after 20:00 too. Dairy and
frozen goods have warmed up, and are thrown away. So is anything that no longer fits, because its
shelf has been restocked or a case is on its way there.

The plan that you inherit leaves 1,729 items in carts. Of those, 1,184 go back, 536 are dairy or
frozen, and nine don't fit.

## Shifts
A worker who's off does nothing, and takes no orders. Coming on takes a walk of 30 seconds, except
at 8:00. Going off, they finish with a shopper, drop a case and leave at once. Time off makes up for
work as a break does. Someone who's sent home is gone for the day, whatever the roster says, and
whoever is still on at 20:00 stays until the last shopper has left.

## Money
The wage is from 0.00 to 99.99 and the margin from 0.00 to 9.99, typed with a point or a comma. They
change nothing on the floor, so you can change them and go back to the report (`c`), where every run
has been priced again.

- **Wages.** Each second in the shop is paid, including walks, breaks, finishing with a shopper and
  time after 20:00. A worker's day is rounded up to a minute, and anyone who was in at all gets at
  least three hours.
- **Refill.** Each whole case that would fit on a shelf at the end costs two minutes' wage.
- **Result.** This is the margin on the items sold, less the wages and the refill. Each worker's pay
  and the refill are first rounded to the nearest cent, with halves going up.

The money page gives all of that for one run, with the margin on the items that were left in carts
or missed on the shelves. The whole of an abandoned cart counts as left, and the page also says how
many items went back. Its table marks the run with the best result, and the earliest in a tie. It
also shows how many orders were given in each run. They aren't part of the plan, so after `u` on a
run that had any, the plan screen says how many.

The plan that you inherit makes 14,457.80, and has Fay off all day. Putting Cleo on register 3 from
16:30 to 19:00 saves 59 shoppers, but the shelves run down and it makes 13,760.20. Bringing Fay in
for that register from 16:00 makes 15,448.50.

## What's proved
`stet prove` proves everything in this list, for every input. The day is played a second at a time,
and most of these rules are about one step of it, such as joining a line or leaving the shop.

**Shoppers**
- Everyone who entered is counted exactly once: inside, served or gone without buying.
- A day's shoppers depend only on the forecast and the day's number, and there are as many as were
  forecast. Nothing that happens in the day changes them or the plan.
- A shopper who chooses a line considers every open one. Of those that they'd use, they join the one
  that they guess is quickest, and they switch only to one that they guess is quicker.
- They expect no wait exactly when they see fewer baskets than a line has checkouts. Otherwise a
  stall adds its time so far, divided among those checkouts.
- The only code that may look up a delay shows nothing until half of the basket is scanned, and then
  only the delay's kind and when it began. Its length decides only when it ends.
- In a shopper's turn, they give up exactly when they're waiting with no patience left. Otherwise
  their wait grows by a second if they're waiting, and not if they aren't.
- Nobody stands in a closed line, or in an express lane with too many items, and whoever is called
  to an express lane is within its limit.

**Workers**
- Each worker gets one turn a second, and in it does at most one of running a register, helping at a
  self-checkout and restocking.
- No register is given to two workers, two never stand at one, and nobody pays at one that has no
  cashier. A checkout has one shopper at a time, and a self-checkout has at most one helper.
- A second off or in the break room makes up for ten of work, and any other second counts as work.
- A worker who's due to go off leaves with no walk, unless they're with a shopper. Then they change
  no shelf and serve nobody, and no order brings them in. Whoever is sent home stays off for the day.
- When a call is a minute old and some restocker isn't finishing at a register, a worker who isn't
  finishing at one is posted at the self-checkouts or is picked to answer.
- Nobody who's back from an ordered break takes a register from the cashier whom the roster names
  for it. If the break was that cashier's own, they get the register back.
- When breaks end and the roster makes its moves, a register stays open unless its own cashier is
  due to move.

**Shelves and carts**
- A shopper gets what they want from a shelf or what's left, whichever is less. Their cart counts it
  under that aisle, and its aisles add up to its items.
- No shelf holds more than it has room for. A case is fetched only for a shelf that it fits, and
  that nobody else is filling. Of the shelves that are found to need one, the emptiest is picked.
- When a shopper gives up and leaves, each shelf but dairy and frozen gets what the cart had from it,
  as far as that fits beside any case that's on its way. Just that is counted as having gone back,
  and the time at which the shelf first ran out stays.
- Nothing goes back in any other way, and it takes no worker and no time. No shelf gets back more in
  a day than was abandoned of its own goods.

**The report and the money**
- No day goes on for ever, whatever its shoppers, its plan and the orders that are given.
- The report's counts and mean waits are those of the shoppers who left, for the day and for each
  hour, and the means leave out those who found nothing. Its shelves are as the day left them.
- The longest waits are six different shoppers, or all who waited if they're fewer. They're in
  order, and leave out nobody who waited longer than someone on the list.
- The items sold, left in carts and missed add up to those on the lists of all who entered. The
  items sold are those that the served shoppers had.
- A worker's paid time is every second in which they weren't off, rounded up to a minute, and at
  least three hours if they were in at all.
- Each worker's pay, and the refill, is the wage for its minutes to the nearest cent, with halves
  going up. A shelf's cases to refill are the whole ones that fit. The result is the margin on the
  items sold, less the pay and the refill.
- The best run has the highest result, and is the earliest in a tie.

**Typing**
- A digit or a point that's refused brings back the forecast and the prices from before that number
  was typed or erased. A point in an hour's number is always refused.

## What's only tested
Nothing in this list is proved. `stet test --scripts` runs its tests.

- **Steps.** It's only tested that each step above is taken at the right moment, how long a day
  takes, and that it doesn't crash.
- **Shoppers.** The tests cover their baskets, patience and luck, and how many come in each hour.
  They also check that nothing else changes a wait, and that the right reason for leaving is kept.
- **Lines.** The tests cover what shoppers see, the rest of their guess, which lines they'd use and
  that they do switch. They also cover which lanes are express, and the order in which a line forms
  and is served.
- **Foresight.** It's only tested that nobody learns of a delay in another way, or reacts to a
  shopper who's still to come.
- **Workers.** The tests check that they keep to the roster and go where they're sent, how fast they
  work and when they tire. They also check that an idle worker is never taken to be with a shopper,
  and that a sent-home worker's roster displaces nobody.
- **Calls and breaks.** The tests check which restocker answers a call, and that they go neither too
  soon nor too late. They also check that a new post ends a break, and where everyone goes when one
  ends.
- **Shelves.** The tests check that none is overlooked, that the one that was picked is filled, and
  that no item moves to another aisle's count. They also cover when a shelf first ran out, how long
  it stood empty, and the totals of the items that went back and of the cases to refill.
- **The interface.** Everything that the screens show and the keys do is only tested. That includes
  which other keys are refused, where a number ends, how long its warning shows and which runs share
  a table.

Besides examples, the tests watch whole days with random plans and orders, second by second. They
play days beside twins that differ only in what's to come, and compare what shoppers see and who
answers a call with plain versions. Another 48 days must end as they were recorded, and
test/run.stet runs the largest forecast and prices through the built program.

A few things are checked as the program runs, and would panic: that every shopper wants something,
that a stall has a delay behind it, that what's been typed of a number can be read, and that no
counter overflows.

## The code
SPEC.md is the owner's brief, and NOTES.md has the rules that neither it nor this page gives.

| In src/ | What it has |
|-|-|
| forecast, shoppers, clock | What she expects, the shoppers that are drawn from it, and the shop's hours |
| layout, posts, plan | The lines, the workers' posts and the roster |
| crowd, cart, choice | Who's inside, what they've taken and how they pick a line |
| shelves, worker | The stock and the jobs |
| day, with its parts day_shopping, day_lines, day_work, day_orders and day_ending | One second in the shop, the manager's orders, and why a day ends |
| report, money, runs | What a day came to, what that's worth, and the runs that are compared |
| app, form, cell | The state of the interface, typing a number, and how the numbers differ |
| main, view, the screens, money_page, runs_table, checkouts_panel, layout_bar, draw | The terminal, the keys and the drawing |

A module's tests are at its end, or in the .tests file of its name. The day's are kept by rule:

| .tests files in src/ | What they test |
|-|-|
| lines, checkouts, foresight | Choosing a line, paying, and what shoppers can't know |
| restocking, carts | The shelves, and the goods in an abandoned cart |
| orders, breaks, shifts, fatigue, calls | Where the workers are, and who answers a self-checkout |
| rules, recorded_days | Many rules together on whole days, and how the recorded days end |
| sample, random_days, desk, day | Nothing. They're the helpers that the others share |

proofs/found/ keeps the proofs that took a long search. `stet prove` writes it, and it's committed.
