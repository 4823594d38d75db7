// Runs the interface with no terminal, for the screens' tests.
import extra/term_ui as ui
import extra/tui { Frame }
import ./app { App, Floor }
import ./day { Day }
import ./report { Report }
import ./view

pub const up = "\x1b[A"
pub const down = "\x1b[B"
pub const right = "\x1b[C"
pub const left = "\x1b[D"
pub const backspace = "\x7f"

pub data Desk { app: App = App {}, session: ui.Session = ui.Session.new((80, 24)) }

pub fn Desk.frame(edit self) -> Frame {
  edit state = @app
  @session.render((edit provider) => with ui.View = edit provider { view.show(edit state) })
}

pub fn Desk.screen(edit self) -> Text { @frame().text() }

// Types these keys, and returns what the screen then shows.
pub fn Desk.press(edit self, keys: Str) -> Text {
  @session.send_keys(keys)
  @screen()
}

// Lets this many ticks go by, and returns what the screen then shows.
pub fn Desk.wait(edit self, ticks: Int) -> Text {
  for _ in 0..ticks {
    @session.advance(app.tick)
    _ = @screen()
  }

  @screen()
}

// The runs in the table.
pub fn Desk.reports(self) -> List<Report> { @app.runs?.reports else [] }

// A desk at which this day is being watched.
pub fn watching(today: Day) -> Desk {
  Desk { app: App { screen: :floor, floor: Floor { day: today } } }
}

pub fn after_typing(keys: Str) -> Desk {
  var desk = Desk {}
  _ = desk.press(keys)
  desk
}

pub fn screen_after(keys: Str) -> Text {
  var desk = Desk {}
  desk.press(keys)
}

// Each line of the screen, with single spaces between its words.
pub fn rows_of(screen: Str) -> List<Text> {
  screen.lines().map(line => line.words().list().join(" "))
}

// Runs the inherited plan, then one with Cleo on register 3 from 16:30 to 19:00, and then one with
// Fay there from 16:00 instead.
pub fn after_three_runs() -> Desk {
  with_cleo = "p{down}{down}{right.repeat(17)}33333rz"
  with_fay = "{up}u{down.repeat(3)}{left.repeat(6)}333333rz"
  after_typing("rz{with_cleo}{with_fay}")
}
