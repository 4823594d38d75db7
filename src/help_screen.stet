// Explains the floor and the rules of the shop.
import extra/tui { Frame }
import ./draw

const floor_key = [
  ("[ 12]", "items left to scan at a checkout"),
  ("── 8 23", "the baskets in its line, which turn red as patience runs out"),
  ("»8", "a shopper who has switched lines"),
  ("!8", "a shopper who's about to abandon their cart"),
  ("●●●", "shoppers in an aisle, below a bar that shows its stock"),
  ("→", "the post that a worker is walking to, or has yet to set off for"),
]

const advice = [
  "Shoppers join the line that looks quickest. They can't foresee a price check.",
  "Opening a register pulls a worker from restocking, and the shelves run down.",
  "A merged line feeds every open register that isn't an express lane.",
  "A self-checkout that calls for help stands still until a worker comes. With",
  "nobody posted there, a restocker notices after a minute and drops their work.",
  "Workers slow down after 3½ hours. A break from the floor lasts 15 minutes.",
  "An order on the floor stands until the roster next moves that worker.",
  "Every rerun meets the same shoppers, until you change the forecast.",
  "On the floor and in the plan, E, L and K go the other way from e, l and k.",
  "In the forecast, n goes on to the next day's shoppers, and N goes back a day.",
]

pub fn paint(edit frame: Frame) {
  draw.title_bar(edit frame, "Help")
  draw.heading(edit frame, 2, "Reading the floor")
  for position, (mark, meaning) in floor_key {
    draw.right(edit frame, 10, 3 + position, mark, draw.key)
    frame.put(12, 3 + position, meaning, draw.plain)
  }

  top = 4 + floor_key.size
  draw.heading(edit frame, top, "How the shop works")
  for position, line in advice { frame.put(1, top + 1 + position, line, draw.plain) }
  draw.key_row(edit frame, 1, [("Esc", "back")])
}
