import random
import ./desk {
  Desk, after_three_runs, after_typing, down, right, rows_of, screen_after, up, watching,
}
import ./sample { day_of, one_register, ready_at, wall_time, with_patience }

test "each figure of the money page is in its place" {
  rows = rows_of(screen_after("rzm"))
  expect rows[0].ends_with("Money for run 1 on day 1")
  expect rows[1] == "At a wage of 18.00 an hour, and a margin of 1.00 on an item"
  expect rows[3..13].join("\n") == """
    Items Margin Paid time Pay
    Sold 15,557 15,557.00 Ana 12h12m 219.60
    Left in carts 1,729 1,729.00 Ben 12h12m 219.60
    Missed on shelves 0 0.00 Cleo 12h12m 219.60
    Total 17,286 17,286.00 Dev 12h12m 219.60
    Eli 12h12m 219.60
    Margin on the items sold 15,557.00 Fay 0h00m 0.00
    Less the wages 1,098.00 Total 61h00m 1,098.00
    Less the refill of 2 cases 1.20
    Result 14,457.80
    """
  expect rows[13] == "1,184 items from abandoned carts went back on the shelves."
  expect rows[15] == "Run Orders Paid time Wages Margin lost Result"
  expect rows[16] == "1 0 61h00m 1,098.00 1,729.00 14,457.80 ◂ best"
}

test "the table marks the best result, and the page is about the run that's shown" {
  var watched = after_three_runs()
  screen = watched.press("m")
  expect rows_of(screen)[16..19].map(row => row.words().list()[4..].join(" "))
    == ["1,729.00 14,457.80", "2,420.00 13,760.20", "684.00 15,448.50 ◂ best"]
  expect rows_of(screen)[9].ends_with("Fay 3h01m 54.30") and screen.contains("Run 3 is best")
  earlier = rows_of(watched.press(up))
  expect earlier[0].ends_with("Money for run 2 on day 1") and earlier[12] == "Result 13,760.20"
  expect earlier[6].starts_with("Missed on shelves 1,994 1,994.00")
  expect earlier[13].starts_with("299 items from abandoned carts")
  expect earlier[18].ends_with("◂ best")
}

test "the table shows each run's orders, and u says that they aren't part of its plan" {
  var watched = after_typing("rzr")
  watched.app.play(wall_time(12, 0))
  expect rows_of(watched.press("3zm"))[16..18]
    == ["1 0 61h00m 1,098.00 1,729.00 14,457.80", "2 1 61h00m 1,098.00 1,355.00 14,831.80 ◂ best"]
  expect rows_of(watched.press("u"))[21]
    == "Run 2 had 1 order on the floor, which isn't part of the plan."
  expect not watched.press("c{up}u").contains("order")
}

test "a run's plan repeats it, or else both pages and u say how many orders it had" {
  set_time_limit(120s)
  var rng = random.new(each(0..4)), watched = after_typing("10\r".repeat(12))
  given = List.filled_by(3, _ => rng.below(4))
  for orders in given {
    // These orders are never refused.
    _ = watched.press("r")
    for _ in 0..orders {
      watched.app.play(rng.below(2 * clock.hour))
      _ = watched.press(["m", "e", "k", "s", "h"][rng.below(5)])
    }

    _ = watched.press("z")
  }

  for position, orders in given {
    var looking = Desk { app: watched.app }
    row = rows_of(looking.press(down.repeat(position + 1)))[16 + position]
    expect row.contains(" self {orders} ")
    expect rows_of(looking.press("m"))[16 + position].starts_with("{position + 1} {orders} ")
    screen = looking.press("u")
    expect if orders > 0 {
      screen.contains("Run {position + 1} had {orders} order")
    } else {
      not screen.contains("order")
    }

    _ = looking.press("rz")
    expect orders > 0 or looking.reports()[3] == looking.reports()[position]
  }
}

test "the earliest of equal results is the best, even when it's out of sight" {
  var watched = after_typing("0\r".repeat(12) + "rzrzm")
  expect rows_of(watched.screen())[16..18]
    == ["1 0 60h00m 1,080.00 0.00 -1,080.00 ◂ best", "2 0 60h00m 1,080.00 0.00 -1,080.00"]
  scrolled = watched.press("rz".repeat(5) + "m")
  expect scrolled.contains("Run 1 is best") and not scrolled.contains("◂")
  expect watched.press(down).contains("◂ best")
}

test "the page says what went back, even if that's one item or none" {
  (patience, returned) = each((10, "1 item"), (600, "0 items"))
  shopper = with_patience(ready_at(1001, 1), patience)
  var watched = watching(day_of([ready_at(1000, 10), shopper], one_register))
  expect rows_of(watched.press("zm"))[13]
    == "{returned} from abandoned carts went back on the shelves."
}

test "m turns back, the other keys work on both pages, and a day ends on the first" {
  expect screen_after("rzmm") == screen_after("rz")
  keys = each("p", "f", "r", "rz", "{up}u", "?")
  expect screen_after("rzpmrzm{keys}") == screen_after("rzpmrz{keys}")
}

test "c goes back to the page that was last shown" {
  expect screen_after("rzmpc") == screen_after("rzm")
}

test "the largest forecast and prices fit, with all six at work" {
  set_time_limit(120s)
  largest = "999\r".repeat(12) + right + "99\r".repeat(12) + "w99.99m9.99"
  rows = rows_of(screen_after("{largest}p{up}{"3".repeat(24)}rzm"))
  expect rows[7] == "Total 1,180,514 11,793,334.86 Dev 13h06m 1,309.87"
  expect rows[10] == "Less the wages 7,859.22 Total 78h36m 7,859.22"
  expect rows[13] == "1,342 items from abandoned carts went back on the shelves."
  expect rows[16] == "1 0 78h36m 7,859.22 11,525,213.25 259,992.42 ◂ best"
}

test "new prices keep the runs, and price them all again at once" {
  var watched = after_three_runs()
  expect watched.press("fw17.25").contains("[17.25]")
  third = rows_of(watched.press("m0,85cm"))
  expect third[1] == "At a wage of 17.25 an hour, and a margin of 0.85 on an item"
  expect third[9].ends_with("Fay 3h01m 52.04") and third[12] == "Result 13,006.26"
  expect third[16] == "1 0 61h00m 1,052.25 1,469.65 12,170.05"
  expect third[18].ends_with("13,006.26 ◂ best")
  expect rows_of(watched.press(down))[11] == "Less the refill of 2 cases 1.15"

  // With no margin, an extra worker can't pay.
  expect watched.press("fm0c").contains("Run 1 is best")
}

test "the prices change nothing on the floor" {
  runs = after_typing("rzfw99.99m0rz").reports()
  expect runs.size == 2 and runs[0] == runs[1]
}
