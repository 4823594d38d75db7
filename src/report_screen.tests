import random
import ./day { Day }
import ./desk {
  Desk, after_three_runs, after_typing, down, right, rows_of, screen_after, up, watching,
}
import ./sample { day_of, one_register, ready_at, with_patience, with_price_check }
import ./shoppers { Shopper }

test "the report comes when the last shopper has left" {
  var watched = after_typing("r+++")
  expect watched.wait(480).contains("Doors closed")
  expect watched.wait(30).contains("Closing report for run 1")
  expect watched.reports() == after_typing("rz").reports()
}

test "the report shows the longest waits and the shelves that were left empty" {
  all = [with_price_check(ready_at(1000, 10), 200), ready_at(1001, 2), ready_at(10_000, 590)]
  var watched = watching(day_of(all, one_register))
  lines = watched.press("z").lines().map(line => line.words().list().join(" "))
  expect lines[1] == "3 entered = 0 inside + 3 served + 0 gone without buying"
  expect lines[4].starts_with("4m20s Omar H. bought 2 items at 8:21")
  expect lines[5] == "Pantry 10:46 553 min 2 empty"
  expect lines[16] == "1 separate, 0 self 0 3 0 1m26s 4m20s 2"
}

test "a day with no customers has a report" {
  screen = screen_after("0\r".repeat(12) + "rz")
  expect screen.contains("Nobody had to wait.") and screen.contains("No shelf ran out.")
}

test "a rerun meets the same shoppers, and only a change of plan changes the result" {
  runs = after_typing("rzrzpmrz").reports()
  expect runs.size == 3 and runs[0] == runs[1]
  expect runs[2].tally.entered == runs[0].tally.entered and runs[2].longest != runs[0].longest
}

test "an order on the floor is counted, and doesn't change the plan" {
  runs = after_typing("rzr3mzrz").reports()
  expect runs[1].orders_given == 2 and runs[1].tally != runs[0].tally and runs[2] == runs[0]
}

test "an earlier run can be looked at, and its plan taken up again" {
  var watched = after_typing("rzpmrz")
  expect watched.press(up).contains("Closing report for run 1")
  expect watched.press("u").contains("separate lines")
  expect watched.press("c{down}u").contains("merged line")
}

test "the table of runs keeps the shown one in sight" {
  var watched = after_typing("0\r".repeat(12) + "rz".repeat(7))
  expect watched.screen().contains("   7  separate")
    and not watched.screen().contains("   2  separate")
  expect watched.press(down).contains("   1  separate")
}

test "runs are compared only while the shoppers stay the same" {
  expect after_typing("rzf+rz").reports().size == 1
  expect after_typing("rzf+-rz").reports().size == 2
  other_day = after_typing("rzfnrz").reports()
  expect other_day.size == 1 and other_day != after_typing("rz").reports()
}

// Both pages name this day, and both warn of a new table or neither does.
fn Desk.expect_report(edit self, day_number: Int, has_warning: Bool) {
  for _ in 0..2 {
    screen = @press("m")
    expect rows_of(screen)[0].ends_with("on day {day_number}")
    expect screen.contains("the next run starts a new table.") == has_warning
  }
}

test "a report of another day than the forecast's says so, and r asks before it wipes the runs" {
  var watched = after_three_runs()
  _ = watched.press("fnc" + each("", "m"))
  watched.expect_report(1, has_warning: true)
  before = copy watched.app
  expect watched.press("r").contains(" Run day 2 and start a new table? ─")
  expect rows_of(watched.press(each("n", "\x1b")))[18].starts_with("3 ") and watched.app == before
  _ = watched.press("fNc")
  watched.expect_report(1, has_warning: false)
  _ = watched.press("r")
  expect watched.app.screen == :floor and watched.press("z").contains("run 4 on day 1")
}

test "a change of hours brings the warning, and one of prices or plan doesn't" {
  (keys, has_warning) =
    each(("f41", true), ("f{right}9", true), ("f40", false), ("fw20m2", false), ("pm3", false))
  var watched = after_typing("rz{keys}c")
  watched.expect_report(1, has_warning)
}

test "y runs the forecast's day, which the report then names" {
  var watched = after_typing("rzfncryz")
  watched.expect_report(2, has_warning: false)
  expect watched.reports().map(run => run.tally.gone_without_buying) == [127]
  _ = watched.press("fNc")
  watched.expect_report(2, has_warning: true)
}

test "a day that's stopped after y leaves the table, its shown run and its page as they were" {
  screen = screen_after("rzpmrz{up}mfncrypyc")
  rows = rows_of(screen)
  expect rows[0].ends_with("Money for run 1 on day 1")
  expect rows[16].starts_with("1 ") and rows[16].ends_with(" 14,457.80")
  expect rows[17].starts_with("2 ") and rows[17].ends_with(" 14,475.40 ◂ best")
  expect screen.contains("the next run starts a new table.")
}

test "r doesn't ask in the forecast or the plan" {
  expect after_typing("rzfn" + each("r", "pr")).app.screen == :floor
}

test "whatever has been changed, the report names its day, and loses no run without asking" {
  set_time_limit(120s)
  var rng = random.new(each(0..6)), watched = after_typing("0\r".repeat(12) + "rz")
  var ran = (watched.app.day_number, watched.app.forecast()), runs = 1
  changes = [
    "fn",
    "fN",
    "fN",
    "f1",
    "f0",
    "f0",
    "f{right}9{desk.left}",
    "fw+{desk.left}",
    "pm",
    "prpy",
  ]
  for _ in 0..20 {
    _ = watched.press(changes[rng.below(changes.size)] + "c")
    next = (watched.app.day_number, watched.app.forecast())
    watched.expect_report(ran.0, has_warning: next != ran)
    if rng.below(2) == 0 { continue }
    expect watched.press("r").contains("start a new table?") == (next != ran)
    if next == ran {
      _ = watched.press("z")
      runs += 1
    } else if rng.below(2) == 0 {
      _ = watched.press("yz")
      (ran, runs) = (next, 1)
    } else {
      _ = watched.press(["n", "ypyc"][rng.below(2)])
    }

    expect watched.app.screen == :report and watched.reports().size == runs
  }
}

test "looking back at the report keeps changes to the plan" {
  expect screen_after("rzpmcp").contains("merged line")
  expect screen_after("pc").contains("There's no report until a day has been run.")
}

test "the example in README.md" {
  runs = after_typing("rzpmrz").reports()
  expect runs.map(run => (run.tally.entered, run.tally.gone_without_buying))
    == [(1130, 150), (1130, 142)]
  expect rows_of(screen_after("rzpmrz"))[15..18].join("\n") == """
    Run Planned lines Orders Served Gone Mean Longest Missed
    1 separate, 3 self 0 980 150 3m32s 17m45s 0
    2 merged, 3 self 0 988 142 3m30s 17m52s 0
    """
}

// Two wait behind a price check, and one of them gives up. Later the bakery and the pantry run out,
// and two find nothing. Only the bakery is restocked in time.
fn troubled_day() -> Day {
  hasty = with_patience(ready_at(1002, 3), 120)
  all = [with_price_check(ready_at(1000, 10), 200), ready_at(1001, 2), hasty]
  baker = Shopper { ..ready_at(6000, 183), wants: [0, 183, 0, 0, 0, 0] }
  late = [ready_at(40_000, 590), ready_at(40_001, 5), ready_at(40_002, 6)]
  chosen = Layout { express_lanes: 1, express_limit: 15, kiosks: 0 }
  day_of(all.sorted_by(one => one.arrival) + [baker] + late, ["1", "bbbbbbsb"], chosen)
}

test "each figure of the report is in its place" {
  var watched = watching(troubled_day())
  rows = rows_of(watched.press("mmz"))
  expect rows[1] == "7 entered = 0 inside + 4 served + 3 gone without buying"
  expect rows[2] == "1 abandoned a cart, 2 found nothing to buy, 0 switches of line"
  expect rows[4] == "4m20s Iris O. bought 2 items at 8:21 first for missed at end"
  expect rows[5] == "2m00s Omar H. left 3 items at 8:18 Bakery 9:40 83 min 3 100%"
  expect rows[6] == "Pantry 19:06 53 min 13 empty"
  expect rows[11] == "Hour 8h 9h 10h 11h 12h 13h 14h 15h 16h 17h 18h 19h"
  expect rows[12] == "Wait 2:06 0:00 0:00"
  expect rows[13] == "Gave up 1 0 0 0 0 0 0 0 0 0 0 0"
  expect rows[16] == "1 separate, 1 ≤15, 0 self 2 4 3 1m16s 4m20s 16"
}

test "an earlier run shows its own figures" {
  first = screen_after("rz").lines()[1..14].join("\n")
  expect not screen_after("rzpmrz").contains(first)
  expect screen_after("rzpmrz{up}").contains(first)
}
