// The finished runs that the report compares, and which of them it shows.
import ./forecast { Forecast }
import ./report { Report }

// All that decides which shoppers come.
pub data Turnout { forecast: Forecast, day_number: Int }

pub type Runs {
  // Every run met these shoppers. For others, start a new Runs.
  pub readonly turnout: Turnout,
  pub readonly reports: List<Report>,
  // A position in `reports`.
  pub readonly shown: Size = 0,
}
  // There's always a run to show.
  claim @shown < @reports.size
  claim every method { @turnout == old @turnout }

pub fn Runs.new(turnout: Turnout, take first: Report) -> Runs { Runs { turnout, reports: [first] } }

// The new run is the one that's shown.
pub fn Runs.add(edit self, take latest: Report) {
  @reports.push(latest)
  @shown = @reports.size - 1
}

pub fn Runs.move_shown(edit self, rows: Int) { @shown = (@shown + rows).floor_mod(@reports.size) }

pub fn Runs.shown_report(self) -> read Report { @reports[@shown] }

pub fn Runs.shown_title(self) -> Text { "run {@shown + 1} on day {@turnout.day_number}" }
