# Open Another Register
A shop floor in the terminal, on which a grocery's manager tries line layouts, express lanes and
staff breaks against the same stream of shoppers.

    stet build
    tmp/main

It needs a terminal of at least 80 by 24, and saves nothing.

## A day
Each screen lists its keys at the bottom, and `?` explains the floor, shifts and money.

1. **Forecast.** Type each hour's customers and typical basket, or keep the weekday that's there.
   `n` goes on to the next day, which has other shoppers, and `N` goes back a day. `w` picks the
   hourly wage, and `m` the margin on an item. If a number is refused, the old one comes back.
2. **Plan** (`p`). Choose the lines, and give each of six workers a post for each half hour, or `o`
   for off. The plan shows the total of hours rostered.
3. **Floor** (`r`). Watch the day and step in. `1` to `4` open and close registers, `m` merges the
   lines and `e` makes express lanes. Pick a worker with the arrows, and send them to the shelves
   (`s`), to help at the self-checkouts (`h`), on a break (`b`) or home (`o`). Their row shows the
   new post at once, after an arrow. `z` skips to the end.
4. **Closing report.** See the longest waits and the shelves left empty. Then change the plan and
   rerun the day, and a table compares the runs. `m` turns to the money page, and back. Both pages
   name the day that the runs were on. While the forecast's hours or day differ from theirs, both
   warn that the next run starts a new table, and `r` there asks first: `y` runs the day, and `n` or
   Escape changes nothing. In the forecast and the plan, `r` never asks.

In the plan and on the floor, `e` goes round the express lanes, `l` their limit and `k` the number
of self-checkouts. `E`, `L` and `K` go round the same choices the other way.

For a first look, press `r` and `z`: the plan that you inherit loses 150 of 1,130 shoppers. Press
`p`, `m`, `r` and `z`, and a merged line saves only eight of them. The rest is up to the roster.

## Abandoned carts
When a shopper gives up, their produce, bakery, pantry and drinks go straight back to their aisles,
where later shoppers can take them. That takes no worker, and happens after 20:00 too. Dairy and
frozen goods have warmed up, and are thrown away. So is anything that no longer fits, because its
shelf has been restocked or a case is on its way there.

The plan that you inherit leaves 1,729 items in carts. Of those, 1,184 go back, 536 are dairy or
frozen, and nine don't fit.

## Shifts
A worker who's off does nothing, and takes no orders. Coming on takes a walk of 30 seconds, except
at 8:00. Going off, they finish with a shopper, drop a case and leave at once. Time off makes up for
work as a break does. Someone who's sent home is gone for the day, whatever the roster says, and
whoever is still on at 20:00 stays until the last shopper has left.

## Money
The wage is from 0.00 to 99.99 and the margin from 0.00 to 9.99, typed with a point or a comma. They
change nothing on the floor, so you can change them and go back to the report (`c`), where every run
has been priced again.

- **Wages.** Each second in the shop is paid, including walks, breaks, finishing with a shopper and
  time after 20:00. A worker's day is rounded up to a minute, and anyone who was in at all gets at
  least three hours.
- **Refill.** Each whole case that would fit on a shelf at the end costs two minutes' wage.
- **Result.** This is the margin on the items sold, less the wages and the refill. Each worker's pay
  and the refill are first rounded to the nearest cent, with halves going up.

The money page gives all of that for one run, with the margin on the items that were left in carts
or missed on the shelves. The whole of an abandoned cart counts as left, and the page also says how
many items went back. Its table marks the run with the best result, and the earliest in a tie. It
also shows how many orders were given in each run. They aren't part of the plan, so after `u` on a
run that had any, the plan screen says how many.

The plan that you inherit makes 14,457.80, and has Fay off all day. Putting Cleo on register 3 from
16:30 to 19:00 saves 59 shoppers, but the shelves run down and it makes 13,760.20. Bringing Fay in
for that register from 16:00 makes 15,448.50.

## What's proved
The day is played a second at a time, and in each second every shopper and worker has a turn. Many
of these rules are proved of one step, such as joining a line or leaving the shop. Unless a rule says
so, it's only tested that the step is taken at the right moment. What the screens show, and what the
keys do, is only tested too.

**Shoppers**
- Everyone who entered is counted exactly once: inside, served or gone without buying.
- A day's shoppers depend only on the forecast and the day's number, and there are as many as were
  forecast. Nothing that happens in the day changes them or the plan. Their baskets, patience and
  luck, and how many come in each hour, are only tested.
- Shoppers consider every open line, and no other. Of those that they'd use, they join the one that
  they guess is quickest, and switch only to one that they guess is quicker. What they see of a
  line, which lines they'd use and that they do switch are only tested. So is the order in which a
  line forms and is served.
- A shopper expects no wait exactly when they see fewer baskets than a line has checkouts. Otherwise
  a stall adds its time so far, divided among those checkouts. The rest of the guess is only tested.
- A delay shows nothing until half of the basket is scanned, and then only its kind and when it
  began. Its length decides only when it ends. That's proved of the only code that may look a delay
  up. That nothing finds out another way, and that nobody reacts to a shopper who's still to come,
  is only tested.
- In a shopper's turn, their wait grows by a second if they're waiting, and not otherwise. They give
  up exactly when they're waiting with no patience left. That nothing else changes their wait, and
  that the right reason for leaving is recorded, is only tested.

**Workers and checkouts**
- Each worker gets one turn a second, and does at most one job in it: running a register, helping at
  a self-checkout or restocking. That they go where they're sent, and how fast they work, is only
  tested.
- A second off or in the break room makes up for ten of work, and any other second counts as work,
  even on a walk. When they tire is only tested.
- A worker who's due to go off leaves with no walk, unless they're with a shopper. Once they've left,
  they change no shelf and serve no shopper. No order brings them in, and whoever is sent home stays
  off for the day. It's only tested that shifts keep to the roster, that an idle worker is never
  taken to be with a shopper, and that a sent-home worker's roster displaces nobody.
- No register is given to two workers, two never stand at one, and nobody pays at one that has no
  cashier. A checkout has one shopper at a time, and a self-checkout has at most one helper.
- When a call is a minute old and some restocker isn't finishing at a register, a worker who isn't
  finishing at one is either posted at the self-checkouts or picked to answer. In their turn, such a
  worker is there or on the way. It's only tested that the turn goes by that pick, which restocker
  it is, and that none is picked too soon.
- Nobody who's back from an ordered break takes a register from the cashier whom the roster names
  for it. If the break was that cashier's own, they get the register back. Where the others then go,
  and that a new post ends a break, is only tested.
- When breaks end and the roster makes its moves, a register stays open unless its own cashier is
  due to move. That the right worker then has it is only tested.
- Nobody stands in a closed line, or in an express lane with too many items, and whoever is called
  to an express lane is within its limit. Which lanes are express is only tested.
- A shopper gets what they want from a shelf or what's left, whichever is less. No shelf holds more
  than it has room for, and a case that has been fetched always fits.
- A case is fetched only for a shelf that has room for it, and that nobody else is filling. Of the
  shelves that are found to need one, the emptiest is picked. That none is overlooked, and that the
  restocker then fills the one that was picked, is only tested.

**Abandoned carts**
- A cart keeps count of what was taken from each aisle, and those counts add up to its items. That
  no item later moves to another aisle's count is only tested.
- When a shopper gives up and leaves, the produce, bakery, pantry and drinks shelves each get what
  the cart had from them, as far as it fits beside any case that's on its way. Just that is counted
  as having gone back, and the time at which a shelf first ran out stays. Dairy and frozen get
  nothing back, and nothing comes back from a shopper who leaves in any other way.
- Goods go back only as their shopper leaves, which takes no worker and no time. No shelf gets back
  more in a day than was abandoned of its own goods. Their total is only tested.

**The day and its report**
- No day goes on for ever, whatever its shoppers, its plan and the orders that are given. How long a
  day takes, and that it doesn't crash, is only tested.
- The report's counts and mean waits are those of the shoppers who left, for the day and for each
  hour, and the means leave out those who found nothing. Its shelves are as the day left them. When
  a shelf first ran out, and how long it stood empty, is only tested.
- The longest waits are six different shoppers, or all who waited if they're fewer. They're in
  order, and leave out nobody who waited longer than someone on the list.

**Typing a number**
- A digit or a point that's refused brings back the forecast or the prices from before that number
  was typed or erased. Which keys are refused, where a number ends and how long its warning shows
  are only tested.

**Money**
- The items sold, left in carts and missed add up to those on the lists of all who entered. The
  items sold are those that the served shoppers had.
- A worker's paid time is every second in which they weren't off, rounded up to a minute, and at
  least three hours if they were in at all.
- Each worker's pay, and the refill, is the wage for its minutes to the nearest cent, with halves
  going up. The result is the margin on the items sold, less those. A shelf's cases to refill are
  the whole ones that fit, and adding them up over the shelves is only tested.
- The best run has the highest result, and is the earliest in a tie.

## What's only tested
- Whole days with random plans and orders are watched second by second. Each shelf's stock follows
  from its cases and the carts, each second of waiting is counted, and a plan gives the same day at
  any speed. Those who lose their line keep their order, and nobody is without a line while one that
  they'd use is open. Only an order takes a cashier off the register that the roster names them for,
  and a worker's row names each new post until they set off for it.
- On such days, no call that's over a minute old is ignored while a restocker is in the aisles, and
  who answers is compared with a plain version.
- Those days are played with shifts and without. Twelve of each, with shoppers who'll wait all day,
  must end with the waits, counts and shelves that were recorded. They're played again with no
  calls, and must then end as they did before goods went back on sale.
- Days are played beside twins in which every stall lasts longer, or in which no more delays or
  shoppers are to come. The two must be alike until a stall ends or begins, or someone arrives.
- What shoppers see of the lines is compared with a plain version.
- The timings in NOTES.md, the orders, the keys and what the screens show have examples, and
  test/run.stet runs the largest forecast and prices through the built program.

Some things are checked as the program runs, and would panic: that every shopper wants something,
that a stall has a delay behind it, that what's been typed of a price can be read, and that no
counter overflows.

## The code
| In src/ | What it has |
|-|-|
| forecast, shoppers | What she expects, and the stream of shoppers that's drawn from it |
| layout, posts, plan | The lines, the workers' posts and the roster |
| crowd, choice, shelves, worker | Who's inside, how they pick a line, the stock and the jobs |
| day and its parts | One second in the shop, the manager's orders, and why a day ends |
| report, money | What a day came to, and what that's worth |
| app, price_entry, view and the screens | The interface |
| rules.tests, recorded_days.tests, random_days.tests | The whole-day checks, and the days that they play |

proofs/found/ keeps the proofs that took a long search. `stet prove` writes it, and it's committed.
