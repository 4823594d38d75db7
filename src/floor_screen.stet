// The running shop floor: the aisles, the checkouts with their lines, and the staff.
import extra/term_ui as ui
import extra/tui { Frame, Style }
import ./app { App, Floor }
import ./checkouts_panel
import ./clock
import ./crowd
import ./day { Day, Order }
import ./draw
import ./layout
import ./layout_bar
import ./plan
import ./posts { Post, WorkerId }
import ./shelves { Aisle }
import ./shoppers
import ./worker { Job }

const aisles_row = 2
const checkouts_row = 6
const staff_row = 15
const notice_column = 9
const job_column = 8
const energy_column = 45
const losses_column = 52

pub fn handle_keys(edit state: App) {
  edit floor = state.floor else panic("the floor is shown only while a day runs")
  if ui.is_pressed(:char(' ')) { floor.is_paused = not floor.is_paused }
  if ui.is_pressed(:char('+')) or ui.is_pressed(:char('=')) { floor.change_speed(1) }
  if ui.is_pressed(:char('-')) { floor.change_speed(-1) }
  if ui.is_pressed(:up) { floor.move_selection(-1) }
  if ui.is_pressed(:down) { floor.move_selection(1) }
  if ui.is_pressed(:char('p')) { state.overlay = :ask_to_stop }
  if ui.is_pressed(:char('z')) { return state.skip_to_close() }
  if order_from_key(floor) is some(order) { return state.give(order) }
  if not floor.is_paused and ui.every("tick", app.tick) { state.play(floor.seconds_per_tick()) }
}

fn order_from_key(floor: Floor) -> Order? {
  for number in 0..layout.register_count {
    if ui.is_pressed(:char(plan.symbol(:register(number)))) { return :toggle_register(number) }
  }

  if ui.is_pressed(:char('s')) { return :send(floor.selected, :shelves) }
  if ui.is_pressed(:char('h')) { return :send(floor.selected, :kiosks) }
  if ui.is_pressed(:char('o')) { return :send(floor.selected, :off) }
  if ui.is_pressed(:char('b')) { return :take_break(floor.selected) }
  :rearrange(try layout_bar.handle_keys(floor.day.layout))
}

pub fn paint(edit frame: Frame, floor: Floor) {
  today = floor.day
  draw.title_bar(edit frame, clock.time_of_day(today.now))
  if floor.is_paused {
    frame.append("  Paused", draw.warning)
  } else {
    frame.append("  ▸ {floor.speed}×", draw.faint)
  }

  draw.right(edit frame, frame.columns - 1, 0, outlook(today), draw.faint)
  draw.tally(edit frame, 1, today.crowd.tally())
  draw.heading(edit frame, aisles_row, "Aisles")
  for aisle in Aisle.all { paint_aisle(edit frame, today, aisle) }
  checkouts_panel.paint(edit frame, checkouts_row, today)
  draw.heading(edit frame, staff_row, "Staff")
  for id in posts.all_workers { paint_worker(edit frame, floor, id) }
  paint_losses(edit frame, today)

  draw.key_row(edit frame, 2, [
    ("↑↓", "pick a worker:"),
    ("s", "shelves"),
    ("h", "help"),
    ("b", "break"),
    ("o", "home"),
    ("Space", "pause"),
    ("+ -", "speed"),
  ])
  draw.key_row(edit frame, 1, [
    ("1-4", "open or close a register"),
    ("z", "skip to the report"),
    ("p", "replan"),
  ])
}

// The floor has no row to spare, so a notice stands on its first rule, where it hides nothing.
pub fn paint_notice(edit frame: Frame, notice: Str) {
  if notice.is_empty() { return }
  frame.put(notice_column, aisles_row, " {notice} ", Style { ..draw.warning, reverse: true })
}

fn outlook(today: Day) -> Text {
  if today.are_doors_open() {
    "Closes at {clock.time_of_day(clock.closing_time)}"
  } else {
    "Doors closed"
  }
}

fn paint_aisle(edit frame: Frame, today: Day, aisle: Aisle) {
  column = 1 + 13 * Int(aisle)
  shelf = today.shelves[Int(aisle)]
  frame.put(column, aisles_row + 1, aisle.title, draw.plain)
  if today.stocker_of(aisle) is some(id) {
    draw.right(edit frame, column + 12, aisles_row + 1, posts.names[id], draw.accent)
  }

  if shelf.stock == 0 {
    frame.put(column, aisles_row + 2, "   EMPTY    ", draw.alarm)
  } else {
    style = draw.by_severity(100 - shelf.percent_full(), 65, 85)
    frame.put(column, aisles_row + 2, "·".repeat(12), draw.faint)
    frame.put(column, aisles_row + 2, draw.bar(shelf.stock, shelf.capacity, 12), style)
  }

  browsing = today.crowd.inside.count(
    customer => customer.visit.place is :browsing(here, _) and here == aisle
  )

  people = if browsing <= 12 { "●".repeat(browsing) } else { "● × {browsing}" }
  frame.put(column, aisles_row + 3, people, draw.plain)
}

fn paint_worker(edit frame: Frame, floor: Floor, id: WorkerId) {
  row = staff_row + 1 + id
  member = floor.day.workers[id]
  is_selected = id == floor.selected
  if is_selected { frame.put(1, row, "▸", draw.key) }
  frame.put(2, row, posts.names[id], if is_selected { draw.chosen } else { draw.plain })
  frame.put(job_column, row, job_text(member.job), draw.plain)
  if floor.day.next_post(id) is some(post) { frame.append(next_post_text(post), draw.accent) }
  if member.is_tired() {
    frame.put(energy_column, row, "tired", draw.bad)
  } else {
    energy = worker.tired_after - member.fatigue
    frame.put(energy_column, row, "·····", draw.faint)
    frame.put(energy_column, row, draw.bar(energy, worker.tired_after, 5), draw.good)
  }
}

fn job_text(job: Job) -> Text {
  match job {
    :walking(to, _) => "→ {post_text(to)}"
    :checking(number) => "at register {number + 1}"
    :attending => "by the self-checkouts"
    :helping(number) => "helping self-checkout {checkouts_panel.kiosk_letters[number]}"
    :tidying => "tidying the aisles"
    :stocking(aisle, _) => "restocking {aisle.name}"
    :resting => "on a break"
    :off => "off"
  }
}

fn post_text(post: Post) -> Text {
  match post {
    :register(number) => "register {number + 1}"
    :kiosks => "the self-checkouts"
    :shelves => "the aisles"
    :rest => "the break room"
    :off => "off"
  }
}

// There's no room for "the" after the longest jobs.
fn next_post_text(post: Post) -> Text { " → {post_text(post).trim_prefix("the ")}" }

// The latest shoppers to go without buying, newest first.
fn paint_losses(edit frame: Frame, today: Day) {
  frame.put(losses_column - 1, staff_row, " Gone without buying ", draw.strong)
  var row = staff_row + 1
  for gone in reverse today.crowd.departed {
    if row >= frame.rows - 2 { return }
    if gone.outcome is :served { continue }
    frame.put(losses_column, row, "{clock.time_of_day(gone.time).pad_start(5)} ", draw.faint)
    frame.append("{shoppers.name(gone.id)} {loss_text(gone)}", draw.plain)
    row += 1
  }
}

fn loss_text(gone: crowd.Departure) -> Text {
  if gone.outcome is :found_nothing { return "found nothing" }
  "left {gone.visit.cart.items.with_noun("item", "items")}"
}
