# Open Another Register
A shop floor in the terminal, on which a grocery's manager tries line layouts, express lanes and
staff breaks against the same stream of shoppers.

    stet build
    tmp/main

It needs a terminal of at least 80 by 24, and saves nothing.

## A day
Each screen lists its keys at the bottom, and `?` explains the floor.

1. **Forecast.** Type each hour's customers and typical basket, or keep the weekday that's there.
2. **Plan** (`p`). Choose the lines, and give each of five workers a post for each half hour.
3. **Floor** (`r`). Watch the day and step in. `1` to `4` open and close registers, `m` merges the
   lines and `e` makes express lanes. Pick a worker with the arrows, and send them to the shelves
   (`s`), to help at the self-checkouts (`h`) or on a break (`b`). `z` skips to the end.
4. **Closing report.** See the longest waits and the shelves left empty. Then change the plan and
   rerun the day, and a table compares the runs.

For a first look, press `r` and `z`: the plan that you inherit loses 146 of 1,130 shoppers. Press
`p`, `m`, `r` and `z`, and a merged line saves only five of them. The rest is up to the roster.

## What's proved
- Everyone who entered is counted exactly once, and the counts of those inside, served and gone
  without buying add up to those who entered. That they leave for the right reason is only tested.
- No register is given to two workers, in a roster or by an order.
- In one turn, a worker runs a register, helps a self-checkout or restocks, and never two of them.
  That each gets one turn a second, and that a relief waits for the register, is only tested.
- Of the lines in sight that a shopper would use, they join the one that they guess is quickest, and
  never pick an express lane with too many items. They switch only to one that they guess is quicker.
  The guess itself, which lines they would use and what's in sight are only tested.
- A shopper gets what they want from a shelf or what's left, whichever is less, and no shelf holds
  more than it has room for.
- The list of longest waits is in order, and leaves out nobody who waited longer than someone on it.
  Timing the waits is only tested.

## What's only tested
Whole days with random plans and orders are checked second by second: a checkout has one shopper at
a time, a register works only with one cashier at it, an express lane never starts on a large basket,
and no stock appears or vanishes. Other tests show that every day ends, that a plan always gives the
same day, and that a delay changes nothing before it begins. The screens and keys are tested too, and
test/run.stet runs the largest forecast through the built program.

That a case fits on its shelf is checked each time that one is shelved.

## The code
| In src/ | What it has |
|-|-|
| forecast, shoppers | What she expects, and the stream of shoppers that's drawn from it |
| layout, posts, plan | The lines, the workers' posts and the roster |
| crowd, choice, shelves, worker | Who's inside, how they pick a line, the stock and the jobs |
| day and its parts | One second in the shop, and the manager's orders |
| report | What a day came to |
| app, view and the screens | The interface |
| rules.tests | The whole-day checks |
