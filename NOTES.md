# Notes

## Open questions
- The brief gives no size for the shop. It has four registers, three self-checkouts, six aisles and
  five workers, and is open from 8:00 to 20:00. Should the manager be able to change those?
- The brief doesn't ask for anything to be saved, so nothing is. Should a forecast and a plan
  outlast the program?

## Rules that must always hold
1. Everyone who entered is counted exactly once: still inside, served, or gone without buying.
2. A worker does one job at a time, and a register has one cashier and one shopper at a time.
3. Shoppers choose a line by what they can see. A delay that hasn't begun changes nobody's choice.
4. Every plan meets the same shoppers, and the same plan gives the same day.
5. An express lane never starts on a basket that's over its limit.
6. Nobody takes what isn't on the shelf, and no shelf holds more than it has room for.
7. The day always ends, whatever the plan, and its report tells what really happened.
