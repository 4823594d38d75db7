// The lines: what can be seen of them, joining one, and being called from the front.
part of day

// The stations that are taking shoppers.
pub fn Day.open_stations(self) -> List<Station> {
  var open = List<Station>()
  for number in 0..layout.register_count {
    if @posts.is_open(number) { open.push(:register(number)) }
  }

  for number in 0..@layout.kiosks { open.push(:kiosk(number)) }
  open
}

// The position in `crowd.inside` of whoever is paying at this station.
pub fn Day.payer_at(self, station: Station) -> Size? {
  claim (result is none) == (@crowd.payers_at(station) == 0)
  claim if result is some(at) {
    at < @crowd.inside.size
      and @crowd.inside[at].visit.place is :paying(checkout)
      and checkout.station == station
  }

  @crowd.inside.find_where(
    customer => customer.visit.place is :paying(checkout) and checkout.station == station
  )
}

// What a shopper in this place sees of each open line. Of their own, that's the part ahead of them.
fn Day.sights(self, viewer: crowd.Place) -> List<Sight> {
  open = @open_stations()
  var seen = List<Sight>()
  for station in open {
    line = @layout.line_to(station)
    if edit seen.first_where(sight => sight.line == line) is some(sight) {
      sight.checkouts += 1
    } else {
      seen.push(Sight { line, item_limit: @layout.item_limit(line) })
    }
  }

  for customer in @crowd.inside {
    visit = customer.visit
    match visit.place {
      :queued(line, ticket) if viewer is :queued(own, turn) and own == line and ticket >= turn => {}
      :queued(line, _) => seen[position_of(seen, line)].baskets.push(visit.items)
      :paying(checkout) if open.has(checkout.station) => {
        edit sight = seen[position_of(seen, @layout.line_to(checkout.station))]
        sight.baskets.push(checkout.unscanned(visit.items))
        if checkout.stall is some(stall) { sight.stalled_for += @now - stall.since }
      }
      :paying(_) | :browsing(_, _) | :stranded => {}
    }
  }

  seen
}

fn position_of(seen: [Sight], line: Line) -> Size {
  seen.find_where(sight => sight.line == line) else panic("nobody is left in a closed line")
}

fn chooser(visit: Visit) -> Chooser {
  Chooser { items: visit.items, uses_kiosks: visit.habits.uses_kiosks }
}

spec fn Day.is_waiting_to_pay(self, at: Size) -> Bool {
  at < @crowd.inside.size and @crowd.inside[at].visit.place.is_waiting_to_pay()
}

fn Day.join_best_line(edit self, at: Size) {
  proved require @is_waiting_to_pay(at)

  claim @crowd.is_lined_up_from(old @crowd)

  visit = @crowd.inside[at].visit
  if choice.best_line(@sights(visit.place), chooser(visit)) is some(best) { @join(at, best.line) }
}

fn Day.consider_switching(edit self, at: Size, line: Line) {
  proved require @is_waiting_to_pay(at)

  claim @crowd.is_lined_up_from(old @crowd)

  visit = @crowd.inside[at].visit
  var others = @sights(visit.place)
  own = others.remove(position_of(others, line))
  better = choice.better_line(own, others, chooser(visit)) else return
  @crowd.update(at, Visit { ..visit, switches: visit.switches + 1 })
  @join(at, better)
}

fn Day.join(edit self, at: Size, line: Line) {
  proved require @is_waiting_to_pay(at)

  claim @crowd.is_lined_up_from(old @crowd)

  @crowd.update(at, Visit { ..@crowd.inside[at].visit, place: :queued(line, @next_ticket) })
  @next_ticket += 1
}

// The positions in `crowd.inside` of those who are in a line, in the order that they joined.
fn Day.queued(self) -> List<(Size, Line)> {
  claim every entry in result { @is_waiting_to_pay(entry.0) }

  var found = List<(Int, Size, Line)>()
  for at, customer in @crowd.inside {
    if customer.visit.place is :queued(line, ticket) { found.push((ticket, at, line)) }
  }

  found.sort_by(entry => entry.0)
  found.map(entry => (entry.1, entry.2))
}

// Those who are in this line, from its front.
pub fn Day.standing_in(self, line: Line) -> List<Visit> {
  @queued().filter(entry => entry.1 == line).map(entry => @crowd.inside[entry.0].visit)
}

// Those whose line has closed, or no longer takes their basket, choose again in the order that they
// lined up. Call this after any change to the posts or the layout.
fn Day.reform_lines(edit self) {
  claim @crowd.is_lined_up_from(old @crowd)

  open = @open_stations().map(station => @layout.line_to(station))
  turned_away = @queued().filter(((at, line)) => {
    items = @crowd.inside[at].visit.items
    not open.has(line) or (@layout.item_limit(line) is some(limit) and items > limit)
  })

  for (at, _) in turned_away {
    invariant @crowd.is_lined_up_from(old @crowd)

    @crowd.update(at, Visit { ..@crowd.inside[at].visit, place: :stranded })
  }

  for (at, _) in turned_away {
    invariant @crowd.is_lined_up_from(old @crowd)

    @join_best_line(at)
  }
}

fn Day.fill_kiosks(edit self) {
  for number in 0..@layout.kiosks {
    if @payer_at(:kiosk(number)) is none { @call_next(:kiosk(number)) }
  }
}

// Brings the first in line to a free station.
fn Day.call_next(edit self, station: Station) {
  proved require @crowd.payers_at(station) == 0
  proved require if station is :register(number) {
    @workers.any(one => one.job == :checking(number))
  }

  line = @layout.line_to(station)
  var first: (Int, Size)? = none
  for at, customer in @crowd.inside {
    if customer.visit.place is :queued(joined, ticket) and joined == line {
      if first is none or (first is some((lowest, _)) and ticket < lowest) { first = (ticket, at) }
    }
  }

  (_, at) = first else return
  @crowd.update(at, Visit { ..@crowd.inside[at].visit, place: :paying(Checkout { station }) })
}
