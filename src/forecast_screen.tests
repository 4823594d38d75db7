// What the forecast shows, and choosing a day. Typing is tested in form.tests.
import ./desk { Desk, after_typing, backspace, rows_of, screen_after }

test "the forecast shows the first prices, and one cursor" {
  expect rows_of(screen_after(""))[19..21] == ["w Hourly wage 18.00", "m Margin on an item 1.00"]
  screen = screen_after("w")
  expect screen.contains("[18.00]") and screen.count("[") == 1
  expect screen_after("m2,5").contains("[ 2.50]")
}

test "the part of a price that's yet to be typed is faint" {
  // What's faint is put in parentheses.
  (keys, shown) = each(
    ("7", "[ 7(.00)]"),
    ("7.", "[ 7.(00)]"),
    ("7.5", "[ 7.5(0)]"),
    ("7.50", "[ 7.50]"),
    (backspace, "[18.0(0)]"),
    ("100", "[18.00]"),
  )
  var watched = after_typing("w{keys}")
  runs = watched.frame().runs()[19]
  expect runs
    .map(run => if run.style.dim { "({run.text})" } else { run.text })
    .join("")
    .contains(shown)
}

test "a day with no customers can be drawn" {
  expect screen_after("0\r".repeat(12)).contains("Day          0")
}

test "N goes back a day, to the same shoppers" {
  var watched = Desk {}
  expect watched.press("nnN").contains("Forecast for day 2")
  expect watched.press("N").contains("Forecast for day 1")
  expect watched.press("rz").contains("1,130 entered = 0 inside + 980 served + 150 gone")
}

test "on day 1, N changes nothing and says why" {
  var watched = Desk {}
  expect watched.press("N").contains("There's no day before day 1.")
  expect App { ..watched.app, notice: "" } == App {}
}
