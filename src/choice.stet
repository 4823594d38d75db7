// How a shopper sizes up the lines. A choice is made from `Sight`s alone, which hold nothing about
// what's still to happen, so keep this module from importing the shoppers or the day.
import ./layout { Line }

pub type CheckoutCount = Int where it >= 1

// What anyone can see of an open line.
pub data Sight {
  line: Line,
  checkouts: CheckoutCount = 1,
  // The items in each basket that would be ahead, including what's left of those being scanned.
  baskets: List<Size> = [],
  // How long its checkouts have stood still so far, in seconds.
  stalled_for: Size = 0,
  item_limit: Int? = none,
}

pub data Chooser { items: Size, uses_kiosks: Bool }

// What shoppers suppose, in seconds.
const guess_to_pay = 35
const guess_per_item = 3
const guess_per_kiosk_item = 5

// A stall that's shorter than this goes unnoticed.
const noticed_stall = 15

// Nobody gives up a place in a moving line to save less than this many seconds.
const worth_moving = 60

// Nobody counts a stranger's items, so a basket is judged to the next five.
fn eyeball(items: Size) -> Int { items.round_up(5) }

// How long the shopper guesses that it would take to get out of the door this way. They suppose
// that a stall will last as long again as it has so far.
pub fn guess_seconds(sight: Sight, chooser: Chooser) -> Int {
  per_item = if sight.line is :kiosks { guess_per_kiosk_item } else { guess_per_item }
  own = chooser.items * per_item
  if sight.baskets.size < sight.checkouts { return own }
  ahead = sight.baskets.sum(items => guess_to_pay + eyeball(items) * per_item)
  own + (ahead + sight.stalled_for) / sight.checkouts
}

// A line looks as quick as an empty one exactly when it has a free checkout.
pub proof fn free_checkout_means_no_wait(sight: Sight, chooser: Chooser) {
  spec no_wait = guess_seconds(Sight { line: sight.line }, chooser)
  claim (guess_seconds(sight, chooser) == no_wait) == (sight.baskets.size < sight.checkouts)
}

// The wait that a stall adds is shared among the line's checkouts, to within a second.
pub proof fn stall_is_shared(sight: Sight, chooser: Chooser) {
  require sight.baskets.size >= sight.checkouts

  spec moving = Sight { ..sight, stalled_for: 0 }
  spec added = guess_seconds(sight, chooser) - guess_seconds(moving, chooser)
  claim (added - 1) * sight.checkouts < sight.stalled_for < (added + 1) * sight.checkouts
}

pub fn would_join(sight: Sight, chooser: Chooser) -> Bool {
  if sight.line is :kiosks and not chooser.uses_kiosks { return false }
  if sight.item_limit is some(limit) { chooser.items <= limit } else { true }
}

// The line that looks quickest. In a tie it's the first.
pub fn best_line(sights: [Sight], chooser: Chooser) -> Sight? {
  claim (result is none) == sights.all(sight => not would_join(sight, chooser))
  claim if result is some(best) { sights.has(best) and would_join(best, chooser) }
  claim if result is some(best) {
    every other in sights {
      if would_join(other, chooser) {
        guess_seconds(best, chooser) <= guess_seconds(other, chooser)
      }
    }
  }

  // Nobody picks an express lane with too many items.
  claim if result is some(best) and best.item_limit is some(limit) { chooser.items <= limit }

  sights.filter(sight => would_join(sight, chooser)).min_by(sight => guess_seconds(sight, chooser))
}

// The line to switch to, if any. `own` is the part of the shopper's line that's ahead of them.
pub fn better_line(own: Sight, others: [Sight], chooser: Chooser) -> Line? {
  // Nobody gives up their place for a line that looks no quicker, or that they can't use.
  claim if result is some(line) {
    any other in others {
      other.line == line
        and would_join(other, chooser)
        and guess_seconds(other, chooser) < guess_seconds(own, chooser)
    }
  }

  best = try best_line(others, chooser)
  saving = guess_seconds(own, chooser) - guess_seconds(best, chooser)
  reluctance = if own.stalled_for >= noticed_stall { 0 } else { worth_moving }
  if saving > reluctance { best.line } else { none }
}
