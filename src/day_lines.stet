// The lines: what can be seen of them, joining one, and being called from the front.
part of day

// The stations that are taking shoppers.
fn Day.open_stations(self) -> List<Station> {
  var open = List<Station>()
  for number in 0..layout.register_count {
    if @posts.is_open(number) { open.push(:register(number)) }
  }

  open
}

// The position in `crowd.inside` of whoever is paying at this station.
fn Day.payer_at(self, station: Station) -> Size? {
  @crowd.inside.find_where(
    customer => customer.visit.place is :paying(checkout) and checkout.station == station
  )
}

// What a shopper sees of each open line.
fn Day.sights(self) -> List<Sight> {
  open = @open_stations()
  var seen = List<Sight>()
  for station in open {
    line = @layout.line_to(station)
    if edit seen.first_where(sight => sight.line == line) is some(sight) {
      sight.checkouts += 1
    } else {
      seen.push(Sight { line, item_limit: @layout.item_limit(line) })
    }
  }

  for customer in @crowd.inside {
    visit = customer.visit
    match visit.place {
      :queued(line, _) => sight_of(edit seen, line).baskets.push(visit.items)
      :paying(checkout) if open.has(checkout.station) => {
        edit sight = sight_of(edit seen, @layout.line_to(checkout.station))
        sight.baskets.push(checkout.unscanned(visit.items))
      }
      :paying(_) | :browsing(_, _) | :stranded => {}
    }
  }

  seen
}

fn sight_of(edit seen: [Sight], line: Line) -> edit Sight {
  seen[seen.find_where(sight => sight.line == line) else panic("nobody is left in a closed line")]
}

fn chooser(visit: Visit) -> Chooser {
  Chooser { items: visit.items, uses_kiosks: visit.habits.uses_kiosks }
}

fn Day.join_best_line(edit self, at: Size) {
  if choice.best_line(@sights(), chooser(@crowd.inside[at].visit)) is some(best) {
    @join(at, best.line)
  }
}

fn Day.join(edit self, at: Size, line: Line) {
  @crowd.update(at, Visit { ..@crowd.inside[at].visit, place: :queued(line, @next_ticket) })
  @next_ticket += 1
}

// The positions in `crowd.inside` of those who are in a line, in the order that they joined.
fn Day.queued(self) -> List<(Size, Line)> {
  var found = List<(Int, Size, Line)>()
  for at, customer in @crowd.inside {
    if customer.visit.place is :queued(line, ticket) { found.push((ticket, at, line)) }
  }

  found.sort_by(entry => entry.0)
  found.map(entry => (entry.1, entry.2))
}

// Those whose line has closed choose again, front first. Call this after any change of posts.
fn Day.clear_closed_lines(edit self) {
  open = @open_stations().map(station => @layout.line_to(station))
  turned_away = @queued().filter(((_, line)) => not open.has(line))
  for (at, _) in turned_away {
    @crowd.update(at, Visit { ..@crowd.inside[at].visit, place: :stranded })
  }

  for (at, _) in turned_away { @join_best_line(at) }
}

// Brings the first in line to a free station.
fn Day.call_next(edit self, station: Station) {
  line = @layout.line_to(station)
  var first: (Int, Size)? = none
  for at, customer in @crowd.inside {
    if customer.visit.place is :queued(joined, ticket) and joined == line {
      if first is none or (first is some((lowest, _)) and ticket < lowest) { first = (ticket, at) }
    }
  }

  (_, at) = first else return
  @crowd.update(at, Visit { ..@crowd.inside[at].visit, place: :paying(Checkout { station }) })
}
