// Moving the cursor and typing: an hour's numbers, then the prices, and then what they share.
import ./desk { Desk, after_typing, backspace, down, left, right, rows_of, screen_after, up }
import ./app { App }
import ./forecast { Demand }
import ./money { Money, Prices }

fn demand_after(keys: Str, hour: Hour) -> Demand { after_typing(keys).app.forecast().hours[hour] }

fn wage_after(keys: Str) -> Money { after_typing("w{keys}").app.prices().wage }

test "the cursor goes round from the first hour to the last" {
  expect demand_after("{up}3", 11).customers == 3
}

test "the cursor keeps its column and its hour while it's on a price" {
  (keys, hour) = each(("{right}m\r", 0), ("{right}w{up}", 11), ("{down.repeat(3)}m{right}", 3))
  expect demand_after("{keys}5", hour).basket == 5
}

test "the arrows lead from the prices back to the hours" {
  (keys, hour) = each(("w{up}", 11), ("w{down}{down}", 0), ("{down}m{left}", 1))
  typed = after_typing("{keys}7").app
  expect typed.forecast().hours[hour].customers == 7 and typed.prices() == Prices {}
}

test "the first digit replaces a number, and the rest add to it" {
  expect demand_after("125{right}30", 0) == Demand { customers: 125, basket: 30 }
  expect demand_after("7\r12", 1).customers == 12
  expect demand_after("7{down}{up}2", 0).customers == 2
  expect screen_after("140").contains("1,230")
}

test "Backspace takes a digit off" {
  expect demand_after("125{backspace}7", 0).customers == 127
  expect demand_after("{right}{backspace}", 0).basket == 1
  expect demand_after("{right}{backspace}5", 0).basket == 5
}

test "a number that's out of range is refused, and the reason shows until the next key" {
  expect demand_after("1000", 0).customers == 40
  expect demand_after("0-", 0).customers == 0
  expect demand_after("{right}0", 0).basket == 8
  expect screen_after("{right}99+").contains("Typical basket can be from 1 to 99.")
  expect not screen_after("{right}99+-").contains("can be from")
}

test "a refused number gives way to the one from before it was typed or erased" {
  refused = ["1200", "12005", "12.5", "{backspace}000", "{backspace.repeat(3)}1200", "1200.5"]
  expect refused.all(keys => demand_after(keys, 0).customers == 40)
  expect demand_after("{right}150", 0).basket == 8
  expect demand_after("12+1200", 0).customers == 13
}

test "Backspace only ends a refused number" {
  expect demand_after("1200{backspace}", 0).customers == 40
  expect demand_after("1200{backspace}75", 0).customers == 75
  expect demand_after("1200{backspace}{backspace}", 0).customers == 4
}

test "a basket's leading 0 is refused alone, and undoes any erasing" {
  expect demand_after("{right}05", 0).basket == 5
  expect demand_after("{right}{backspace}0", 0).basket == 8
}

test "a basket that begins with 0 can go on, and only too large a one keeps its warning" {
  warning = "Typical basket can be from 1 to 99."
  (keys, basket, hour, notice) =
    each(("007", 7, 0, ""), ("0\r", 8, 1, ""), ("0150\r", 8, 1, warning))
  var watched = after_typing(right)
  expect rows_of(watched.press(keys))[21] == notice
  expect watched.app.forecast().get(0, :basket) == basket and watched.app.form.cursor.hour == hour
}

test "the warning outlasts an Enter that ends a refused number, and goes at the key after" {
  var watched = Desk {}
  expect watched.press("1200\r").contains("Customers can be from 0 to 999.")
  expect watched.app.forecast().get(0, :customers) == 40 and watched.app.form.cursor.hour == 1
  expect not watched.press(each("\r", "5", down, "x")).contains("can be from")
  expect not screen_after("1200" + each(down, "x", "{backspace}\r")).contains("can be from")
}

test "a typical basket of 8.5 isn't taken for 85" {
  expect demand_after("{right}8.5", 0).basket == 8
  expect screen_after("{right}8.5").contains("Typical basket has to be a whole number.")
}

type Digit = Int where 0 <= it <= 9

test "a point or a comma brings the old number back, and each key after it says why" (
  whole: forecast.BasketSize,
  fraction: List<Digit>,
) {
  field = each(Field.all)
  var watched = after_typing(if field is :basket { "{right}{whole}" } else { "{whole}" })
  for key in ["{each('.', ',')}"] + fraction.first_items(4).map(digit => "{digit}") {
    expect watched.press(key).contains("{field.title} has to be a whole number.")
    expect watched.app.forecast() == App {}.forecast()
  }
}

test "any price can be typed, with a point or a comma" (wage: money.Wage, margin: money.Margin) {
  point = each(".", ",")
  typed = after_typing("w{wage}\r{margin}".replace(".", point)).app
  expect typed.prices() == Prices { wage, margin } and typed.notice.is_empty()
}

test "a price may leave out its decimals or its whole part, or begin with zeros" {
  expect ["7", "7.", "7.5", ",05", ".", "0", "0".repeat(40) + "99,99"].map(wage_after)
    == [7.00, 7.00, 7.50, 0.05, 0, 0, 99.99]
}

test "a third decimal or a second point is refused, with the rest of that number" {
  keys = each("17.255", "17.250", "17.2555", "1.2,3", "1..5", "{backspace}55")
  expect wage_after(keys) == 18.00
  expect after_typing("m" + each("1.255", "1.2.5")).app.prices().margin == 1.00
  expect screen_after("w{keys}").contains("Hourly wage can have only one point, and two decimals.")
}

test "too large a price is refused, with the rest of that number" {
  rest = each("", ".", ".50")
  expect wage_after("100{rest}") == 18.00
  expect screen_after("w100{rest}").contains("Hourly wage can be from 0.00 to 99.99.")
  expect wage_after("22.50\rw100{rest}") == 22.50
  expect screen_after("w100{rest}\r").contains("Hourly wage can be from 0.00 to 99.99.")
  expect after_typing("m25{rest}").app.prices().margin == 1.00
  expect after_typing("m12{rest}").app.prices().margin == 1.00
  expect screen_after("m12{rest}").contains("Margin on an item can be from 0.00 to 9.99.")
}

test "Backspace takes a character off a price, but only ends a refused one" {
  expect wage_after("17.25{backspace}") == 17.20
  expect wage_after("{backspace.repeat(2)}5") == 18.50
  expect wage_after("{backspace.repeat(each(5..9))}5") == 5.00
  expect wage_after("100{backspace}") == 18.00 and wage_after("100{backspace}2.5") == 2.50
}

test "+ and - change a price by a cent, within its range" {
  expect wage_after("++-") == 18.01 and wage_after("0-") == 0 and wage_after("99.99+") == 99.99
  expect screen_after("m0-").contains("Margin on an item can be from 0.00 to 9.99.")
}

test "any other key ends a price, so that the next digit replaces it" {
  ending = each("w", "+", "n", "{down}{up}", "pf", "??", "x")
  expect wage_after("{each("17.", "17.255")}{ending}9") == 9.00
}

test "a refusal undoes only its own number" {
  hour_first = after_typing("12w100").app
  expect hour_first.forecast().get(0, :customers) == 12 and hour_first.prices().wage == 18.00
  wage_first = after_typing("w22{left}1200").app
  expect wage_first.prices().wage == 22.00 and wage_first.forecast().get(0, :customers) == 40
  both_prices = after_typing("w100\r2").app
  expect both_prices.prices() == Prices { wage: 18.00, margin: 2.00 }
  expect both_prices.notice.is_empty()
}

test "= does what + does" {
  customers = after_typing("1200=").app
  expect customers.forecast().get(0, :customers) == 41 and customers.notice.is_empty()
  wage = after_typing("w100=").app
  expect wage.prices().wage == 18.01 and wage.notice.is_empty()
}

type Stroke = digit(Digit) | point | erase | enter

test "a refused number changes nothing, wherever it's typed" (strokes: List<Stroke>) {
  set_time_limit(120s)
  place = each("", right, "w", "m")
  var watched = after_typing(place)
  var before = (watched.app.forecast(), watched.app.prices()), warning = ""
  for stroke in strokes.first_items(20) {
    _ = watched.press(match stroke {
      :digit(digit) => "{digit}"
      :point => "."
      :erase => backspace
      :enter => "\r"
    })

    state = watched.app
    if not warning.is_empty() {
      expect (state.forecast(), state.prices()) == before
      expect state.notice == if stroke is :erase { "" } else { warning }
    }

    if not state.notice.is_empty() { expect (state.forecast(), state.prices()) == before }
    if stroke is :enter { before = (state.forecast(), state.prices()) }

    // A basket's 0 may have been refused as too small, and then the number can go on.
    may_go_on = place == right and stroke is :digit(0)
    warning = if stroke is :enter or may_go_on { "" } else { state.notice }
  }
}

test "a number that's typed after a day has been run replaces the one from before" {
  expect demand_after("90rzf60", 0).customers == 60
}

fn Desk.return_to_forecast(edit self) {
  if @app.overlay is not none { _ = @press("\x1b") }
  if @app.screen is :floor { _ = @press("z") }
  if @app.screen is not :forecast { _ = @press("f") }
}

test "every key that isn't part of a number ends it" {
  (keys, customers) = each(("9", 9), ("9.", 40), ("9999", 40))
  var watched = after_typing(keys)
  others = watched.session.active_events()
    .filter(event => event is not :key(:char('0'..='9' | '.' | ',') | :backspace, _))
  watched.session.send_event(others[each(0..others.size)])
  _ = watched.screen()
  watched.return_to_forecast()
  if watched.app.form.cursor.price is some(price) {
    _ = watched.press("2")
    expect watched.app.prices().get(price) == 2.00
    expect watched.app.forecast().get(0, :customers) == customers
    _ = watched.press(left)
  }

  _ = watched.press("12")
  cursor = watched.app.form.cursor
  expect watched.app.forecast().get(cursor.hour, cursor.field) == 12
}

test "a paste or Ctrl-H ends a number, and does nothing else" {
  var watched = after_typing("13")
  expect watched.press(each("\x1b[200~45\x1b[201~", "\x08")) == screen_after("13")
  _ = watched.press("2")
  expect watched.app.forecast().get(0, :customers) == 2
}
