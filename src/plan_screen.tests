import ./desk { after_typing, down, left, screen_after, up }
import ./layout { Layout }

test "typing posts fills in a worker's half hours, one after another" {
  screen = screen_after("p{down}{down}34hb")
  expect screen.contains(" Cleo   3  4  h  b [s] s  b  s")
  expect screen.contains(" Open   3  3  2  2  2")
  expect screen.contains("Cleo, 10:00 to 10:30: restocking the shelves")
}

test "giving a register to a second worker moves the first to the shelves, and says so" {
  screen = screen_after("p{down}1")
  expect screen.contains(" Ana    s  1") and screen.contains(" Ben    1 [2]")
  expect screen.contains("Ana had register 1 then, and will restock instead.")
  expect not screen_after("p1").contains("instead")
}

test "the cursor goes round the edges, but typing stops at the end of the day" {
  expect screen_after("p{up}{left}hb").contains("Fay, 19:30 to 20:00: on a break")
}

test "the day is run with the plan" {
  var watched = after_typing("p3mer")
  expect watched.screen().contains(" 3 Ana")
  expect watched.app.floor?.day.layout == Layout { is_merged: true, express_lanes: 1 }
}

test "the plan can be drawn for a day with no customers" {
  expect screen_after("0\r".repeat(12) + "p").contains("Roster")
}

test "K, E and L go round their choices the other way" {
  expect screen_after("pK").contains("self-checkouts: 0")
  expect screen_after("pE").contains("express at 3, 4")
  expect screen_after("pL").contains("limit 5 ") and screen_after("pLL").contains("limit 30")
}

test "Fay is off in the inherited plan, and the hours rostered are those that aren't off" {
  inherited = screen_after("p")
  expect inherited.contains(" Fay  " + "  o".repeat(24))
    and inherited.contains(" 60 hours rostered")
  expect screen_after("po{left}").contains("Ana, 8:00 to 8:30: off")
  expect screen_after("po").contains(" 59.5 hours rostered")
  expect screen_after("p{up}1bsh").contains(" 62 hours rostered")
}
