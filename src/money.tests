import ./day { Day }
import ./plan { Plan }
import ./posts
import ./sample {
  Spell, cleo, eli, fay, item_counts, off_all_day, play_until, report_of, usual_day, wall_time,
}

fn Report.served_and_lost(self) -> (Int, Int) { (@tally.served, @tally.gone_without_buying) }

test "the inherited plan makes 14,457.80" {
  run = report_of(usual_day())
  expect run.served_and_lost() == (980, 150) and item_counts(run) == (15_557, 1729, 0, 1184)
  expect run.items_wanted() == 17_286 and run.cases_to_refill() == 2
  expect run.paid_minutes == [732, 732, 732, 732, 732, 0]
  expect Accounts.of(run, Prices {}) == Accounts {
    pay: [219.60, 219.60, 219.60, 219.60, 219.60, 0],
    wages: 1098.00,
    refill: 1.20,
    margin_made: 15_557.00,
    margin_lost: 1729.00,
    result: 14_457.80,
  }

  other = Accounts.of(run, Prices { wage: 17.25, margin: 0.85 })
  expect other.wages == 1052.25 and other.refill == 1.15 and other.result == 12_170.05
}

test "Cleo on register 3 from 16:30 saves shoppers, but doesn't pay" {
  spell = Spell {
    worker: cleo,
    post: :register(2),
    from: wall_time(16, 30),
    until: wall_time(19, 0),
  }

  run = report_of(usual_day(spells: [spell]))
  expect run.served_and_lost() == (1039, 91) and item_counts(run) == (14_866, 426, 1994, 299)
  accounts = Accounts.of(run, Prices {})
  expect accounts.refill == 7.80 and accounts.result == 13_760.20
}

test "Fay on register 3 from 16:00 pays" {
  spell = Spell { worker: fay, post: :register(2), from: wall_time(16, 0), until: wall_time(19, 0) }
  run = report_of(usual_day(spells: [spell]))
  expect run.served_and_lost() == (1058, 72) and item_counts(run) == (16_602, 684, 0, 476)
  accounts = Accounts.of(run, Prices {})
  expect run.paid_minutes[fay] == 181 and accounts.pay[fay] == 54.30
  expect accounts.refill == 1.20 and accounts.result == 15_448.50
  other = Accounts.of(run, Prices { wage: 17.25, margin: 0.85 })
  expect other.pay[fay] == 52.04 and other.result == 13_006.26
}

test "Eli isn't missed before 12:00" {
  run = report_of(usual_day(spells: [Spell { worker: eli, post: :off, until: wall_time(12, 0) }]))
  accounts = Accounts.of(run, Prices {})
  expect run.served_and_lost() == (980, 150) and run.paid_minutes[eli] == 8 * 60 + 12
  expect accounts.pay[eli] == 147.60 and accounts.result == 14_529.80
}

test "Cleo, sent home at 9:00, is paid for three hours and doesn't come back" {
  var today = usual_day()
  play_until(edit today, wall_time(9, 0))
  today.obey(:send(cleo, :off))
  run = report_of(today)
  expect run.served_and_lost() == (985, 145) and item_counts(run) == (14_341, 1262, 1683, 891)
  accounts = Accounts.of(run, Prices {})
  expect run.paid_minutes[cleo] == 180 and accounts.pay[cleo] == 54.00
  expect run.cases_to_refill() == 40 and accounts.refill == 24.00 and accounts.result == 13_384.60
}

test "with everyone off, the self-checkouts sell what they can" {
  var today = usual_day(spells: off_all_day(posts.all_workers))
  expect today.obey(:toggle_register(0)) fails :nobody_free
  run = report_of(today)
  expect run.served_and_lost() == (293, 837) and item_counts(run) == (2245, 5903, 9138, 5185)
  accounts = Accounts.of(run, Prices {})
  expect accounts.wages == 0 and run.cases_to_refill() == 79
  expect accounts.refill == 47.40 and accounts.result == 2197.60
}

test "a day with no customers costs its wages" {
  run = report_of(Day.new([], Plan.usual()))
  expect run.paid_minutes == [720, 720, 720, 720, 720, 0]
  expect text(Accounts.of(run, Prices {}).result) == "-1,080.00"
}

test "half a cent goes up, and less goes down" {
  expect [29, 30, 89, 90, 150].map(minutes => Prices { wage: 0.01 }.wage_for(minutes))
    == [0, 0.01, 0.01, 0.02, 0.03]
}

expect text(0) == "0.00" and text(-0.05) == "-0.05" and text(-123.40) == "-123.40"
