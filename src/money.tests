import ./day { Day }
import ./forecast { Forecast }
import ./plan { Plan }
import ./posts { Post, WorkerId }
import ./sample { play_until, usual_day, wall_time }
import ./shoppers

fn report_of(take today: Day) -> Report {
  today.advance(wall_time(24, 0))
  Report.of(today)
}

// The inherited plan, but with a worker at this post between these times.
fn usual_with(id: WorkerId, post: Post, from: Int, until: Int) -> Report {
  var chosen = Plan.usual()
  for slot in from / plan.slot_length..until / plan.slot_length {
    chosen.roster[slot].assign(id, post)
  }

  report_of(weekday_with(chosen))
}

fn weekday_with(chosen: Plan) -> Day { Day.new(shoppers.stream(Forecast.weekday(), 1), chosen) }

fn Report.served_and_lost(self) -> (Int, Int) { (@tally.served, @tally.gone_without_buying) }

fn Report.items(self) -> (Int, Int, Int) { (@items_sold, @items_left_in_carts, @items_missed()) }

test "the inherited plan makes 14,436.20" {
  run = report_of(usual_day())
  expect run.served_and_lost() == (984, 146) and run.items() == (15_536, 1676, 74)
  expect run.items_wanted() == 17_286 and run.cases_to_refill() == 3
  expect run.paid_minutes == [732, 732, 732, 732, 732, 0]
  expect Accounts.of(run, Prices {}) == Accounts {
    pay: [219.60, 219.60, 219.60, 219.60, 219.60, 0],
    wages: 1098.00,
    refill: 1.80,
    margin_made: 15_536.00,
    margin_lost: 1750.00,
    result: 14_436.20,
  }

  other = Accounts.of(run, Prices { wage: 17.25, margin: 0.85 })
  expect other.wages == 1052.25 and other.refill == 1.73 and other.result == 12_151.62
}

test "Cleo on register 3 from 16:30 saves shoppers, but doesn't pay" {
  run = usual_with(2, :register(2), wall_time(16, 30), wall_time(19, 0))
  expect run.served_and_lost() == (1024, 106) and run.items() == (14_755, 425, 2106)
  accounts = Accounts.of(run, Prices {})
  expect accounts.refill == 6.00 and accounts.result == 13_651.00
}

test "Fay on register 3 from 16:00 pays" {
  run = usual_with(5, :register(2), wall_time(16, 0), wall_time(19, 0))
  expect run.served_and_lost() == (1058, 72) and run.items() == (16_602, 684, 0)
  accounts = Accounts.of(run, Prices {})
  expect run.paid_minutes[5] == 181 and accounts.pay[5] == 54.30
  expect accounts.refill == 1.20 and accounts.result == 15_448.50
  other = Accounts.of(run, Prices { wage: 17.25, margin: 0.85 })
  expect other.pay[5] == 52.04 and other.result == 13_006.26
}

test "Eli isn't missed before 12:00" {
  run = usual_with(4, :off, 0, wall_time(12, 0))
  accounts = Accounts.of(run, Prices {})
  expect run.served_and_lost() == (984, 146) and run.paid_minutes[4] == 8 * 60 + 12
  expect accounts.pay[4] == 147.60 and accounts.result == 14_508.20
}

test "Cleo, sent home at 9:00, is paid for three hours and doesn't come back" {
  var today = usual_day()
  play_until(edit today, wall_time(9, 0))
  today.obey(:send(2, :off))
  run = report_of(today)
  expect run.served_and_lost() == (989, 141) and run.items() == (14_080, 1034, 2172)
  accounts = Accounts.of(run, Prices {})
  expect run.paid_minutes[2] == 180 and accounts.pay[2] == 54.00
  expect run.cases_to_refill() == 41 and accounts.refill == 24.60 and accounts.result == 13_123.00
}

test "with everyone off, the self-checkouts sell what they can" {
  var today = weekday_with(Plan.of_rows(["o"; crew_size]))
  expect today.obey(:toggle_register(0)) fails :nobody_free
  run = report_of(today)
  expect run.served_and_lost() == (114, 1016) and run.items() == (900, 2100, 14_286)
  accounts = Accounts.of(run, Prices {})
  expect accounts.wages == 0 and run.cases_to_refill() == 81
  expect accounts.refill == 48.60 and accounts.result == 851.40
}

test "a day with no customers costs its wages" {
  run = report_of(Day.new([], Plan.usual()))
  expect run.paid_minutes == [720, 720, 720, 720, 720, 0]
  expect text(Accounts.of(run, Prices {}).result) == "-1,080.00"
}

test "half a cent goes up, and less goes down" {
  expect [29, 30, 89, 90, 150].map(minutes => Prices { wage: 0.01 }.wage_for(minutes))
    == [0, 0.01, 0.01, 0.02, 0.03]
}

expect text(0) == "0.00" and text(-0.05) == "-0.05" and text(-123.40) == "-123.40"
