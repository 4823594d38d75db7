// Joining a line, switching, giving up, and what happens when the lines change.
import ./crowd { Visit }
import ./day { Day }
import ./layout { Layout, Line }
import ./random_days { Staffing, watch_changes }
import ./sample {
  day_of, exits, no_kiosks, one_register, play_until, ready_at, two_registers, where_is,
  with_patience, with_price_check,
}

test "a shopper joins the line that looks shortest" {
  var today = day_of([ready_at(1000, 30), ready_at(1001, 4), ready_at(1002, 5)], two_registers)
  play_until(edit today, 1003)
  expect [30, 4, 5].map(items => where_is(today, items)) == ["register 1", "register 2", "lane 2"]
}

test "a shopper walks into a delay that they can't foresee, and switches once it stalls" {
  all = [with_price_check(ready_at(1000, 4), 200), ready_at(1000, 14), ready_at(1002, 3)]
  var today = day_of(all, two_registers)
  play_until(edit today, 1020)
  expect where_is(today, 4) == "register 2" and where_is(today, 3) == "lane 2"
  play_until(edit today, 1035)
  expect where_is(today, 14) == "register 1" and where_is(today, 3) == "lane 1"
  play_until(edit today, 1200)
  expect today.crowd.departed.map(gone => (gone.visit.cart.items, gone.visit.switches))
    == [(14, 0), (3, 1)]
}

test "a shopper looks at the other lines after each 15 seconds of waiting" {
  var today = day_of([ready_at(1000, 40), ready_at(1001, 3)], ["1", "s"])
  play_until(edit today, 1020)
  today.obey(:toggle_register(1))
  play_until(edit today, 1001 + 2 * 15)
  expect where_is(today, 3) == "lane 1"
  today.advance(1)
  expect where_is(today, 3) == "lane 2"
}

test "people move over when another register opens" {
  all = [ready_at(1790, 40), ready_at(1791, 30), ready_at(1792, 20), ready_at(1793, 10)]
  var today = day_of(all, ["1", "b2"])
  play_until(edit today, 1820)
  expect [30, 20, 10].map(items => where_is(today, items)) == ["lane 2", "lane 1", "lane 2"]
}

test "a shopper abandons their cart when a line outlasts their patience" {
  hasty = with_patience(ready_at(1001, 2), 120)
  var today = day_of([with_price_check(ready_at(1000, 10), 200), hasty], one_register)
  play_until(edit today, 2000)
  expect where_is(today, 2) == "gave_up" and exits(today)[0] == (2, 120, 1122)
}

test "with no register open, a shopper waits for one until their patience runs out" {
  hasty = with_patience(ready_at(1600, 4), 100)
  var today = day_of([hasty, ready_at(1600, 2)], ["b1"])
  play_until(edit today, 1799)
  expect where_is(today, 4) == "gave_up" and where_is(today, 2) == "stranded"
  play_until(edit today, 2000)
  expect exits(today) == [(4, 100, 1701), (2, 230, 1870)]
}

test "shoppers who are left with no line keep their order until one opens" {
  all = [ready_at(1000, 40), ready_at(1001, 2), ready_at(1002, 20), ready_at(1013, 9)]
  var today = day_of(all, ["1", "s"])
  play_until(edit today, 1010)
  today.obey(:take_break(0))
  play_until(edit today, 1020)
  today.obey(:toggle_register(0))
  today.advance(1)
  expect today.standing_in(:lane(0)).map(visit => visit.cart.items) == [2, 20, 9]
}

test "merging keeps people in the order that they lined up, and splitting shares them out" {
  all = [20, 19, 4, 9, 2, 7].map(items => ready_at(1020 - items, items))
  var today = day_of(all, two_registers)
  play_until(edit today, 1019)
  today.obey(:rearrange(Layout { ..today.layout, is_merged: true }))
  expect today.standing_in(:merged).map(visit => visit.cart.items) == [9, 7, 4, 2]
  expect [20, 19].all(items => where_is(today, items).starts_with("register"))
  today.obey(:rearrange(no_kiosks))
  expect [9, 7, 4, 2].map(items => where_is(today, items))
    == ["lane 1", "lane 2", "lane 1", "lane 2"]
}

test "a lane that becomes express finishes its basket, and turns away the others over its limit" {
  all = [ready_at(1000, 30), ready_at(1001, 11), ready_at(1002, 10)]
  var today = day_of(all, ["4"])
  play_until(edit today, 1003)
  today.obey(:rearrange(Layout { ..today.layout, express_lanes: 1 }))
  expect [30, 11, 10].map(items => where_is(today, items)) == ["register 4", "stranded", "lane 4"]
}

test "a basket that's just at the limit keeps its place when its lane becomes express" {
  all = [ready_at(1000, 30), ready_at(1001, 10)]
  var today = day_of(all, ["4", "s"])
  play_until(edit today, 1003)
  today.obey(:toggle_register(0))
  today.obey(:rearrange(Layout { ..today.layout, express_lanes: 1 }))
  expect where_is(today, 10) == "lane 4"
}

// For each shopper who has lined up, the number of the order or second in which they took their
// latest place. Losing a line isn't taking a place.
data Turns { taken: Map<Int, Int> = Map(), changes_seen: Int = 0, pairs_checked: Int = 0 }

// Those who had to find a new line between these two days must have kept their order.
fn Turns.check(edit self, before: Day, after: Day) {
  var rehomed = List<(Line, Int, Int)>()
  @changes_seen += 1
  for customer in after.crowd.inside {
    visit = customer.visit
    was = before.crowd.inside.first_where(other => other.id == customer.id)?.visit else continue
    if was.place is :browsing(_, _) or visit.switches > was.switches {
      @taken[customer.id] = @changes_seen
    } else if visit.place is :queued(line, ticket) and visit.place != was.place {
      rehomed.push((line, ticket, @taken[customer.id]))
      @taken[customer.id] = @changes_seen
    }
  }

  for (line, ticket, turn) in rehomed {
    for (other_line, other_ticket, other_turn) in rehomed {
      if other_line != line or other_turn <= turn { continue }
      expect ticket < other_ticket
      @pairs_checked += 1
    }
  }
}

test "whoever has to find a new line stays ahead of those who lost a later place" {
  set_time_limit(120s)
  var turns = Turns {}
  watch_changes(
    u8(each(0..4) * 41),
    each(Staffing.all),
    (before, after) => turns.check(before, after),
  )
  expect turns.pairs_checked >= 100
}

fn has_line_for(played: Day, visit: Visit) -> Bool {
  played.open_stations().any(station => match station {
    :register(number) =>
      number < 4 - played.layout.express_lanes or visit.cart.items <= played.layout.express_limit
    :kiosk(_) => visit.habits.uses_kiosks
  })
}

test "nobody is without a line while one that they'd use is open, so no newcomer gets there first" {
  set_time_limit(120s)
  var times_stranded = 0
  watch_changes(
    u8(each(0..4) * 41),
    each(Staffing.all),
    (_, after) => for customer in after.crowd.inside {
      if customer.visit.place is :stranded(_) {
        expect not has_line_for(after, customer.visit)
        times_stranded += 1
      }
    },
  )

  expect times_stranded >= 100
}
