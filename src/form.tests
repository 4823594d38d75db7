import ./money { Money, Prices }
import ./desk { after_three_runs, after_typing, backspace, down, left, rows_of, screen_after, up }

fn wage_after(keys: Str) -> Money { after_typing("w{keys}").app.prices().wage }

test "the forecast shows the first prices, and one cursor" {
  expect rows_of(screen_after(""))[19..21] == ["w Hourly wage 18.00", "m Margin on an item 1.00"]
  screen = screen_after("w")
  expect screen.contains("[18.00]") and screen.count("[") == 1
  expect screen_after("m2,5").contains("[ 2.50]")
}

test "any price can be typed, with a point or a comma" (wage: money.Wage, margin: money.Margin) {
  point = each(".", ",")
  typed = after_typing("w{wage}\r{margin}".replace(".", point)).app
  expect typed.prices() == Prices { wage, margin } and typed.notice.is_empty()
}

test "a price may leave out its decimals or its whole part, or begin with zeros" {
  expect ["7", "7.", "7.5", ",05", ".", "0", "0".repeat(40) + "99,99"].map(wage_after)
    == [7.00, 7.00, 7.50, 0.05, 0, 0, 99.99]
}

test "the part of a price that's yet to be typed is faint" {
  // What's faint is put in parentheses.
  (keys, shown) = each(
    ("7", "[ 7(.00)]"),
    ("7.", "[ 7.(00)]"),
    ("7.5", "[ 7.5(0)]"),
    ("7.50", "[ 7.50]"),
    (backspace, "[18.0(0)]"),
    ("100", "[18.00]"),
  )
  var watched = after_typing("w{keys}")
  runs = watched.frame().runs()[19]
  expect runs
    .map(run => if run.style.dim { "({run.text})" } else { run.text })
    .join("")
    .contains(shown)
}

test "a third decimal or a second point is refused, with the rest of that number" {
  keys = each("17.255", "17.250", "17.2555", "1.2,3", "1..5", "{backspace}55")
  expect wage_after(keys) == 18.00
  expect after_typing("m" + each("1.255", "1.2.5")).app.prices().margin == 1.00
  expect screen_after("w{keys}").contains("Hourly wage can have only one point, and two decimals.")
}

test "too large a price is refused, with the rest of that number" {
  rest = each("", ".", ".50")
  expect wage_after("100{rest}") == 18.00
  expect screen_after("w100{rest}").contains("Hourly wage can be from 0.00 to 99.99.")
  expect wage_after("22.50\rw100{rest}") == 22.50
  expect screen_after("w100{rest}\r").contains("Hourly wage can be from 0.00 to 99.99.")
  expect after_typing("m25{rest}").app.prices().margin == 1.00
  expect after_typing("m12{rest}").app.prices().margin == 1.00
  expect screen_after("m12{rest}").contains("Margin on an item can be from 0.00 to 9.99.")
}

test "Backspace takes a character off a price, but only ends a refused one" {
  expect wage_after("17.25{backspace}") == 17.20
  expect wage_after("{backspace.repeat(2)}5") == 18.50
  expect wage_after("{backspace.repeat(each(5..9))}5") == 5.00
  expect wage_after("100{backspace}") == 18.00 and wage_after("100{backspace}2.5") == 2.50
}

test "+ and - change a price by a cent, within its range" {
  expect wage_after("++-") == 18.01 and wage_after("0-") == 0 and wage_after("99.99+") == 99.99
  expect screen_after("m0-").contains("Margin on an item can be from 0.00 to 9.99.")
}

test "any other key ends a price, so that the next digit replaces it" {
  ending = each("w", "+", "n", "{down}{up}", "pf", "??", "x")
  expect wage_after("{each("17.", "17.255")}{ending}9") == 9.00
}

test "the arrows lead from the prices back to the hours" {
  (keys, hour) = each(("w{up}", 11), ("w{down}{down}", 0), ("{down}m{left}", 1))
  typed = after_typing("{keys}7").app
  expect typed.forecast().hours[hour].customers == 7 and typed.prices() == Prices {}
}

test "new prices keep the runs, and price them all again at once" {
  var watched = after_three_runs()
  expect watched.press("fw17.25").contains("[17.25]")
  third = rows_of(watched.press("m0,85cm"))
  expect third[1] == "At a wage of 17.25 an hour, and a margin of 0.85 on an item"
  expect third[9].ends_with("Fay 3h01m 52.04") and third[12] == "Result 13,006.26"
  expect third[16] == "1 0 61h00m 1,052.25 1,469.65 12,170.05"
  expect third[18].ends_with("13,006.26 ◂ best")
  expect rows_of(watched.press(down))[11] == "Less the refill of 2 cases 1.15"

  // With no margin, an extra worker can't pay.
  expect watched.press("fm0c").contains("Run 1 is best")
}

test "the prices change nothing on the floor" {
  runs = after_typing("rzfw99.99m0rz").app.runs
  expect runs.size == 2 and runs[0] == runs[1]
}
