const few = Chooser { items: 4, uses_kiosks: true }
const many = Chooser { items: 40, uses_kiosks: true }

fn lane(number: layout.Register, take baskets: List<Size>) -> Sight {
  Sight { line: :lane(number), baskets }
}

fn chosen(sights: [Sight], chooser: Chooser) -> Line? { best_line(sights, chooser)?.line }

test "two small baskets look quicker than one full cart, and five don't" {
  expect chosen([lane(0, [45]), lane(1, [3, 5])], few) == :lane(1)
  expect chosen([lane(0, [45]), lane(1, [3, 5, 2, 1, 4])], few) == :lane(0)
}

test "baskets of 11 and 15 look the same" {
  expect chosen([lane(0, [15]), lane(1, [11])], few) == :lane(0)
}

test "a long line for three registers looks quicker than a short line for one" {
  merged = Sight { line: :merged, checkouts: 3, baskets: [10, 10, 10, 10, 10] }
  expect chosen([lane(3, [10, 10]), merged], few) == :merged
}

test "an express lane takes a basket at its limit, and not one over it" {
  express = Sight { line: :lane(3), item_limit: 10 }
  expect chosen([express], Chooser { ..few, items: 10 }) == :lane(3)
  expect chosen([express], Chooser { ..few, items: 11 }) is none
}

test "a free self-checkout suits a small basket, if its owner will use one" {
  sights = [lane(0, [5]), Sight { line: :kiosks }]
  expect chosen(sights, few) == :kiosks
  expect chosen(sights, many) == :lane(0)
  expect chosen(sights, Chooser { ..few, uses_kiosks: false }) == :lane(0)
}

test "a shopper stays in a moving line for a small saving, but leaves a stalled one" {
  own = lane(0, [15])
  others = [lane(1, [10])]
  expect better_line(own, others, few) is none
  expect better_line(Sight { ..own, stalled_for: 20 }, others, few) == :lane(1)
  expect better_line(own, [lane(1, [])], few) == :lane(1)
  expect better_line(Sight { ..own, stalled_for: 20 }, [lane(1, [40, 40])], few) is none
}

test "a shopper switches to save over a minute, or anything once a stall has lasted 15 seconds" {
  own = lane(0, [5, 5])
  other = lane(1, [5])
  expect better_line(Sight { ..own, stalled_for: 10 }, [other], few) is none
  expect better_line(Sight { ..own, stalled_for: 11 }, [other], few) == :lane(1)
  expect better_line(Sight { ..other, stalled_for: 14 }, [lane(2, [5])], few) is none
  expect better_line(Sight { ..other, stalled_for: 15 }, [lane(2, [5])], few) == :lane(2)
}

test "a shopper expects no wait at a shared line that has a free checkout" {
  expect guess_seconds(Sight { line: :kiosks, checkouts: 3, baskets: [20, 20] }, few) == 20
}

test "a stall holds up a shared line less than a single one" {
  shopper = Chooser { ..few, items: 10 }
  merged = Sight { line: :merged, checkouts: 2, baskets: [10, 10], stalled_for: 60 }
  expect guess_seconds(merged, shopper) == 125
  expect guess_seconds(Sight { ..lane(0, [10]), stalled_for: 60 }, shopper) == 155
}
