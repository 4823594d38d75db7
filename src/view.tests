import ./desk { Desk, after_typing }

test "q asks before it quits, on every screen" {
  keys = each("", "p", "r", "rz", "rzm")
  expect not after_typing("{keys}q").session.has_quit()
  expect not after_typing("{keys}qny").session.has_quit()
  expect after_typing("{keys}qy").session.has_quit()
}

test "every screen has room for its keys" {
  expect desk.screen_after(each("", "p", "r", "rz", "rzm")).lines()[23].ends_with("? help  q quit")
}

test "a day can be stopped to change the plan, and leaves no report" {
  var watched = after_typing("rp")
  expect watched.screen().contains("Stop this day")
  expect watched.press("y").contains("Roster") and watched.reports().is_empty()
}

test "the day waits behind the help or a question" {
  var watched = after_typing("r" + each("?", "?m", "q", "p"))
  _ = watched.wait(20)
  expect watched.press("\x1b").contains("8:00  ▸")
  expect watched.wait(20).contains("8:02  ▸")
}

test "the day waits while the terminal is too small" {
  var watched = after_typing("r")
  watched.session.resize(each((79, 24), (80, 23)))
  expect watched.wait(20).contains("The shop needs a terminal")
  watched.session.resize((80, 24))
  expect watched.screen().contains("8:00  ▸")
}

test "a terminal that's too small says so, and q quits without asking" {
  var watched = Desk {}
  watched.session.resize((79, 24))
  expect watched.screen().trim()
    == "The shop needs a terminal of 80 by 24. Enlarge it, or press q to quit."
  _ = watched.press("q")
  expect watched.session.has_quit()
}

test "a screen of any size can be drawn" (columns: u8, rows: u8, screen: u8) {
  var watched = after_typing(["", "p", "r", "rz", "rzm", "?", "rq"][screen % 7])
  watched.session.resize((Int(columns), Int(rows)))
  _ = watched.screen()
}

test "no keys break the program, or the count of shoppers" (choices: List<u8>) {
  set_time_limit(120s)
  var watched = Desk {}
  _ = watched.screen()
  for choice in choices.first_items(60) {
    events = watched.session.active_events()
    watched.session.send_event(events[choice % events.size])
    _ = watched.wait(1)
    if watched.session.has_quit() { return }
    expect (watched.app.screen is :floor) == (watched.app.floor is not none)
    expect watched.reports().all(
      run => run.tally.served + run.tally.gone_without_buying == watched.reports()[0].tally.entered
    )
  }
}

test "a capital undoes its layout key, and the key its capital, from every choice" {
  key = each("e", "l", "k")
  var watched = after_typing(each("p", "r") + key.repeat(each(0..6)))
  before = watched.screen()
  for (there, back) in [(key, key.upper_ascii()[..]), (key.upper_ascii()[..], key)] {
    expect watched.press(there) != before
    expect watched.press(back) == before
  }
}

test "N undoes n on any day" (days: u8) {
  var watched = after_typing("n".repeat(days % 20))
  before = watched.screen()
  expect watched.press("n") != before and watched.press("N") == before
}

test "the help names the keys that go back, and has room for them" {
  screen = desk.screen_after("?")
  expect screen.contains("E, L and K go the other way from e, l and k.")
  expect screen.contains("N goes back a day.") and screen.lines()[23] == " Esc back"
}

test "the help says what becomes of an abandoned cart, on the floor and in the money" {
  expect desk.screen_after("?").contains("go back on sale if they fit, except dairy and frozen.")
  expect desk.screen_after("?m").contains("even what went back on the shelves")
}

test "m turns the help to shifts and money, and back, and leaves the floor alone" {
  screen = desk.screen_after("r?m")
  expect screen.contains("o sends the picked worker home") and screen.contains("the best result.")
  expect desk.screen_after("r?").contains("m shifts and money")
  expect desk.screen_after("r?mm") == desk.screen_after("r?")
  expect desk.screen_after("r?m" + each("\x1b", "?", "q")) == desk.screen_after("r")
}
