// The lines: what can be seen of them, joining one, and being called from the front.
part of day

spec fn is_open_line(line: Line, given: Posts, chosen: Layout) -> Bool {
  match line {
    :lane(number) => given.is_open(number) and (chosen.is_express(number) or not chosen.is_merged)
    :merged => chosen.is_merged and any number in 0..layout.register_count {
      given.is_open(number) and not chosen.is_express(number)
    }
    :kiosks => chosen.kiosks > 0
  }
}

spec fn takes(line: Line, items: Size, chosen: Layout) -> Bool {
  if line is :lane(number) and chosen.is_express(number) {
    items <= chosen.express_limit
  } else {
    true
  }
}

spec fn may_stand(visit: Visit, given: Posts, chosen: Layout) -> Bool {
  :queued(line, _) = visit.place else return true
  is_open_line(line, given, chosen) and takes(line, visit.cart.items, chosen)
}

// The stations that are taking shoppers.
pub fn Day.open_stations(self) -> List<Station> { stations_open(@posts, @layout) }

fn stations_open(given: Posts, chosen: Layout) -> List<Station> {
  claim every station in result { is_open_line(chosen.line_to(station), given, chosen) }
  claim every number: Register { result.has(:register(number)) == given.is_open(number) }
  claim every number: Kiosk { result.has(:kiosk(number)) == (number < chosen.kiosks) }

  var open = List<Station>()
  for number in 0..layout.register_count {
    if given.is_open(number) { open.push(:register(number)) }
  }

  for number in 0..chosen.kiosks { open.push(:kiosk(number)) }
  open
}

// The position in `crowd.inside` of whoever is paying at this station.
pub fn Day.payer_at(self, station: Station) -> Size? {
  claim (result is none) == (@crowd.payers_at(station) == 0)
  claim if result is some(at) {
    at < @crowd.inside.size
      and @crowd.inside[at].visit.place is :paying(checkout)
      and checkout.station == station
  }

  // They're the only one there.
  claim every other, customer in @crowd.inside {
    if customer.visit.place is :paying(checkout) and checkout.station == station { result == other }
  }

  @crowd.inside.find_where(
    customer => customer.visit.place is :paying(checkout) and checkout.station == station
  )
}

// What a shopper in this place sees of each open line. Of their own, that's the part ahead of them.
fn Day.sights(self, viewer: crowd.Place) -> List<Sight> {
  // Every open line is in sight, with its limit, and no other.
  claim every line: Line {
    if is_open_line(line, @posts, @layout) { result.any(sight => sight.line == line) }
  }

  claim every sight in result {
    is_open_line(sight.line, @posts, @layout) and sight.item_limit == @layout.item_limit(sight.line)
  }

  open = @open_stations()
  var seen = List<Sight>()
  for done, station in open {
    invariant every earlier in open[..done] {
      seen.any(sight => sight.line == @layout.line_to(earlier))
    }

    line = @layout.line_to(station)
    if edit seen.first_where(sight => sight.line == line) is some(sight) {
      sight.checkouts += 1
    } else {
      seen.push(Sight { line, item_limit: @layout.item_limit(line) })
    }
  }

  for customer in @crowd.inside {
    visit = customer.visit
    match visit.place {
      :queued(line, ticket) if viewer is :queued(own, turn) and own == line and ticket >= turn => {}
      :queued(line, _) => seen[position_of(seen, line)].baskets.push(visit.cart.items)
      :paying(checkout) if open.has(checkout.station) => {
        edit sight = seen[position_of(seen, @layout.line_to(checkout.station))]
        sight.baskets.push(checkout.unscanned(visit.cart.items))
        if checkout.stall is some(stall) { sight.stalled_for += @now - stall.since }
      }
      :paying(_) | :browsing(_, _) | :stranded(_) => {}
    }
  }

  seen
}

fn position_of(seen: [Sight], line: Line) -> Size {
  proved require seen.any(sight => sight.line == line)

  seen.find_where(sight => sight.line == line) else panic("nobody is left in a closed line")
}

fn chooser(visit: Visit) -> Chooser {
  Chooser { items: visit.cart.items, uses_kiosks: visit.habits.uses_kiosks }
}

spec fn Day.is_waiting_to_pay(self, at: Size) -> Bool {
  at < @crowd.inside.size and @crowd.inside[at].visit.place.is_waiting_to_pay()
}

fn Day.join_best_line(edit self, at: Size) {
  proved require @is_waiting_to_pay(at)

  claim @crowd.is_lined_up_from(old @crowd) and @crowd.is_same_but_for(at, old @crowd)
  claim never uses Luck.at

  // They end up in the line that they chose.
  spec was = (old @crowd).inside[at].visit
  claim match choice.best_line((old self).sights(was.place), chooser(was)) {
    some(best) => @crowd.inside[at].visit.place is :queued(joined, _) and joined == best.line
    none => @crowd == old @crowd
  }

  visit = @crowd.inside[at].visit
  if choice.best_line(@sights(visit.place), chooser(visit)) is some(best) { @join(at, best.line) }
}

fn Day.consider_switching(edit self, at: Size, line: Line) {
  proved require at < @crowd.inside.size
    and @crowd.inside[at].visit.place is :queued(joined, _)
    and joined == line

  claim @crowd.is_lined_up_from(old @crowd) and @crowd.is_same_but_for(at, old @crowd)
  claim never uses Luck.at

  // They stay put, or move to a line that looks quicker than what's ahead of them.
  spec was = (old @crowd).inside[at].visit
  spec seen = (old self).sights(was.place)
  claim @crowd == old @crowd
    or (@crowd.inside[at].visit.place is :queued(moved_to, _) and any other in seen {
      other.line == moved_to
        and choice.guess_seconds(other, chooser(was))
          < choice.guess_seconds(seen[position_of(seen, line)], chooser(was))
    })

  visit = @crowd.inside[at].visit
  var others = @sights(visit.place)
  own = others.remove(position_of(others, line))
  better = choice.better_line(own, others, chooser(visit)) else return
  @crowd.update(at, Visit { ..visit, switches: visit.switches + 1 })
  @join(at, better)
}

fn Day.join(edit self, at: Size, line: Line) {
  proved require @is_waiting_to_pay(at)
  proved require is_open_line(line, @posts, @layout)
    and takes(line, @crowd.inside[at].visit.cart.items, @layout)

  claim @crowd.is_lined_up_from(old @crowd) and @crowd.is_same_but_for(at, old @crowd)

  @crowd.update(at, Visit { ..@crowd.inside[at].visit, place: :queued(line, @next_ticket) })
  @next_ticket += 1
}

// Someone who's waiting to pay. `at` is their position in `crowd.inside`, and `line` is none if
// they're stranded.
data Waiter { at: Size, line: Line?, ticket: Int }

// All who are waiting to pay, in the order that they lined up.
fn Day.waiters(self) -> List<Waiter> {
  claim every waiter in result { @is_waiting_to_pay(waiter.at) }
  claim every at, customer in @crowd.inside {
    if customer.visit.place is :queued(line, ticket) { result.has(Waiter { at, line, ticket }) }
  }

  var found = List<Waiter>()
  for at, customer in @crowd.inside {
    invariant every done, earlier in @crowd.inside[..at] {
      if earlier.visit.place is :queued(line, ticket) {
        found.has(Waiter { at: done, line, ticket })
      }
    }

    match customer.visit.place {
      :queued(line, ticket) => found.push(Waiter { at, line, ticket })
      :stranded(ticket) => found.push(Waiter { at, line: none, ticket })
      :browsing(_, _) | :paying(_) => {}
    }
  }

  found.sort_by(waiter => waiter.ticket)
  found
}

// Those who are in this line, or who have none, from the front.
pub fn Day.standing_in(self, line: Line?) -> List<Visit> {
  @waiters().filter(waiter => waiter.line == line).map(waiter => @crowd.inside[waiter.at].visit)
}

// Takes out of their lines all who couldn't stand there with these posts and this layout. It
// returns them and those who already had no line, in the order that they lined up.
fn Day.clear_lines_for(edit self, new_posts: Posts, new_layout: Layout) -> List<Waiter> {
  claim @crowd.is_lined_up_from(old @crowd)
  claim every customer in @crowd.inside { may_stand(customer.visit, new_posts, new_layout) }
  claim every waiter in result { @is_waiting_to_pay(waiter.at) }

  open = stations_open(new_posts, new_layout).map(station => new_layout.line_to(station))
  choosing = @waiters().filter(waiter => {
    line = waiter.line else return true
    items = @crowd.inside[waiter.at].visit.cart.items
    not open.has(line) or (new_layout.item_limit(line) is some(limit) and items > limit)
  })

  for done, waiter in choosing {
    invariant @crowd.is_lined_up_from(old @crowd)
    invariant every other, customer in @crowd.inside {
      may_stand(customer.visit, new_posts, new_layout)
        or choosing[done..].any(later => later.at == other)
    }

    visit = @crowd.inside[waiter.at].visit
    @crowd.update(waiter.at, Visit { ..visit, place: :stranded(waiter.ticket) })
  }

  choosing
}

fn Day.choose_again(edit self, choosing: [Waiter]) {
  proved require every waiter in choosing { @is_waiting_to_pay(waiter.at) }

  claim @crowd.is_lined_up_from(old @crowd)

  for waiter in choosing { @join_best_line(waiter.at) }
}

fn Day.fill_kiosks(edit self) {
  claim @is_no_further_back_than(old self)

  for number in 0..@layout.kiosks {
    if @payer_at(:kiosk(number)) is none { @call_next(:kiosk(number)) }
  }
}

// Brings the first in line to a free station.
fn Day.call_next(edit self, station: Station) {
  proved require @crowd.payers_at(station) == 0
  proved require if station is :register(number) {
    @workers.any(one => one.job == :checking(number))
  }

  claim @is_no_further_back_than(old self)

  // An express lane never starts on a basket that's over its limit.
  claim @crowd.inside.size == (old @crowd).inside.size
  claim every at, customer in @crowd.inside {
    customer == (old @crowd).inside[at]
      or (customer.visit.place is :paying(checkout)
        and checkout.station == station
        and if station is :register(number) and @layout.is_express(number) {
          customer.visit.cart.items <= @layout.express_limit
        } else {
          true
        })
  }

  line = @layout.line_to(station)
  var first: (Int, Size)? = none
  for at, customer in @crowd.inside {
    if customer.visit.place is :queued(joined, ticket) and joined == line {
      if first is none or (first is some((lowest, _)) and ticket < lowest) { first = (ticket, at) }
    }
  }

  (_, at) = first else return
  @crowd.update(at, Visit { ..@crowd.inside[at].visit, place: :paying(Checkout { station }) })
}
