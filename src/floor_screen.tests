import ./desk { after_typing, down, screen_after, up, watching }
import ./layout { Layout }
import ./random_days { Staffing, watch_changes }
import ./sample {
  day_of, needing_help, one_register, play_until, ready_at, usual_day, wall_time, with_patience,
  with_price_check,
}

fn screen_at(take today: Day, time: Int) -> Text {
  play_until(edit today, time)
  var watched = watching(today)
  watched.screen()
}

test "the day runs at a minute a second, and can be paused or sped up" {
  var watched = after_typing("r")
  expect watched.wait(20).contains("8:02  ▸ 60×")
  _ = watched.press(" ")
  expect watched.wait(20).contains("8:02  Paused")
  _ = watched.press(" +++++")
  expect watched.wait(10).contains("8:17  ▸ 900×")
  expect watched.press("-------").contains("▸ 10×")
}

test "= speeds the day up as + does" { expect screen_after("r==").contains("▸ 300×") }

test "the floor shows registers opening and closing, and who has switched or will soon give up" {
  lines = screen_at(usual_day(), wall_time(12, 30)).lines().map(line => "{line}")
  expect lines[7].starts_with(" 1       opening") and lines[7].ends_with("─! 1»14 18  9 15  2")
  expect lines[8].starts_with(" 2 Ben   closing") and lines[8].ends_with("[ 10]")
  expect lines[11].ends_with("┬! 4 11  6  4  8 11  3  6")
}

test "a line shows its baskets from the front, and a stall shows how long it has lasted" {
  all = [with_price_check(ready_at(1000, 10), 200), ready_at(1001, 3), ready_at(1002, 25)]
  screen = screen_at(day_of(all, one_register), 1055)
  expect screen.contains(" 1 Ana   price check 0:42       [  5]──  3 25")
  expect screen.contains(" 2       closed")
  expect screen.contains("3 entered = 3 inside + 0 served + 0 gone without buying")
}

test "a merged line is drawn once, joined to its open registers" {
  all = [ready_at(1000, 20), ready_at(1001, 21), ready_at(1002, 22)]
  merged = Layout { is_merged: true, kiosks: 0 }
  lines = screen_at(day_of(all, ["1", "3"], merged), 1003).lines().map(line => "{line}")
  expect lines[7].ends_with("[ 20]─┬ 22")
    and lines[8].ends_with("│")
    and lines[9].ends_with("[ 21]─┘")
}

test "a self-checkout shows its call, and shoppers with no line or no patience show too" {
  hasty = with_patience(ready_at(1000, 7), 10)
  all = [needing_help(ready_at(1000, 2), 30), ready_at(1000, 4), hasty]
  screen = screen_at(day_of(all, [], Layout {}), 1036)
  expect screen.contains(" A HELP! bagging area 0:31")
  expect screen.contains("No open line for these shoppers:      4")
  expect screen.contains(" 8:16 Maya A. left 7 items")
}

test "shoppers with no line are shown in the order that they lined up" {
  all = [ready_at(1000, 2), ready_at(1001, 20), ready_at(1002, 9)]
  expect screen_at(day_of(all, []), 1003).contains("these shoppers:      2 20  9")
}

test "an empty shelf, a tired worker and those who found nothing show, and the served don't" {
  today = day_of([ready_at(10_000, 600), ready_at(10_001, 5)], one_register)
  early = screen_at(today, 9000)
  expect not early.contains("EMPTY") and not early.contains("tired")
  late = screen_at(today, 13_000)
  expect late.contains("EMPTY") and late.count("tired") == 1
  expect late.contains("10:46 Omar H. found nothing")
  expect late.contains("1 served") and not late.contains("Maya A.")
}

test "a line that's too long for the screen ends with a count of the rest" {
  screen = screen_at(day_of(List.filled(40, ready_at(1000, 9)), one_register), 1001)
  expect screen.contains("──" + "  9".repeat(11) + " +28")
}

test "a register's key opens it with someone from the aisles, and closes it again" {
  var watched = after_typing("r")
  screen = watched.press("3")
  expect screen.contains(" 3       opening")
  expect watched.wait(1).contains("Cleo  → register 3")
  expect watched.wait(5).contains(" 3 Cleo")
  _ = watched.press("3")
  expect watched.wait(1).contains("Cleo  → the aisles")
}

test "the selected worker can be sent to help, to the shelves or on a break" {
  var watched = after_typing("rb{down}s{up}{up}{up}h")
  screen = watched.wait(6)
  expect screen.contains(" Ana   on a break") and screen.contains(" Ben   tidying the aisles")
  expect screen.contains("▸Eli   by the self-checkouts")
}

test "an order that can't be followed says why" {
  expect screen_after("rbb").contains("Ana is already on a break.")
  expect screen_after("rb{up}{up}b{up}b{up}b3").contains("Nobody is free")
}

test "a notice hides nothing on the floor" {
  var watched = after_typing("r b")
  before = watched.screen()
  after = watched.press("b")
  expect after.lines()[aisles_row].starts_with(" Aisles ─ Ana is already on a break. ─")
  for row, line in before.lines() { expect row == aisles_row or after.lines()[row] == line }
}

test "each of the layout's keys goes round its choices" {
  expect screen_after("rmelk")
    .contains("m merged line  e express at 4  l limit 15  k self-checkouts: 2")
  expect screen_after("reel").contains("e express at 3, 4  l limit 15  k self-checkouts: 3")
  expect screen_after("rmmeeellllllkkkk") == screen_after("r")
}

test "K opens a third self-checkout, and everyone keeps their place" {
  var today = usual_day(Layout { kiosks: 2 })
  play_until(edit today, wall_time(12, 21))
  expect today.standing_in(:kiosks).size == 7
  var watched = watching(today)
  expect watched.press(" K").contains("self-checkouts: 3")
  expect watched.app.floor?.day.crowd.inside == today.crowd.inside
}

test "one press gives a self-checkout more or fewer, and moves nobody while any stays on" {
  (from, key, to) = each((1, "K", 2), (2, "K", 3), (3, "k", 2), (2, "k", 1))
  var today = usual_day(Layout { kiosks: from })
  while today.standing_in(:kiosks).size < 3 and not today.is_over() { today.advance(1) }
  var watched = watching(today)
  expect watched.press(key).contains("self-checkouts: {to}")
  expect watched.app.floor?.day.crowd.inside == today.crowd.inside
}

fn staff_line(screen: Str, id: WorkerId) -> Text { screen.lines()[staff_row + 1 + id] }

test "an order that's given while paused shows at once in the worker's row" {
  var watched = after_typing("r {down}{down}")
  expect staff_line(watched.press("b"), 2).contains("Cleo  tidying the aisles → break room")
  screen = watched.press("3")
  expect staff_line(screen, 3).contains("Dev   tidying the aisles → register 3")
  expect screen.contains("8:00  Paused")
}

test "a cashier's row names their next post until they've finished with a shopper" {
  var today = day_of([ready_at(1000, 10)], one_register)
  play_until(edit today, 1001)
  today.obey(:send(0, :kiosks))
  expect screen_at(today, 1060).contains("Ana   at register 1 → self-checkouts")
  expect screen_at(today, 1062).contains("Ana   → the self-checkouts  ")
}

test "an attendant who's sent to restock shows it while calls keep them, unlike one who's called" {
  all = [needing_help(ready_at(1000, 2), 30), needing_help(ready_at(1001, 4), 30)]
  var sent = day_of(all, ["h"], Layout {})
  play_until(edit sent, 1010)
  sent.obey(:send(0, :shelves))
  expect screen_at(sent, 1050).contains("Ana   helping self-checkout B → aisles")
  expect screen_at(sent, 1070).contains("Ana   → the aisles  ")

  called = day_of(all, ["s"], Layout {})
  expect screen_at(called, 1100).contains("Ana   helping self-checkout A  ")
}

test "any job and next post, and the longest loss, fit in 80 columns" {
  jobs: List<Job> = plan.all_posts.flat_map(post => [Job.at(post), :walking(post, 1)])
    + Aisle.all.map(aisle => Job.stocking(aisle, 0))
    + [Job.helping(0)]
  for job in jobs {
    for post in plan.all_posts {
      if job.post() == post { continue }
      expect job_column + (job_text(job) + next_post_text(post)).char_count() < energy_column
    }
  }

  hasty = with_patience(ready_at(5000, 297), 10)
  expect screen_at(day_of([hasty], []), 5020).contains(" 9:23 Maya A. left 297 items")
}

table post_name(post: Post) -> Text {
  :register(number) => "register {number + 1}"
  :kiosks           => "self-checkouts"
  :shelves          => "aisles"
  :rest             => "break room"
  :off              => "off"
}

// The row has the worker's job, then this post if there's one, and then all of their energy.
fn expect_row(screen: Str, id: WorkerId, member: worker.Worker, new_post: Post?) {
  var shown = job_text(member.job)
  if new_post is some(post) { shown.add(" → {post_name(post)}") }
  (_, rest) = staff_line(screen, id).cut_text("  {shown} ")
  energy = rest?.words().first() else ""
  expect energy == "tired" or energy.count("■") + energy.count("·") == energy.char_count() == 5
}

test "a row names each new post from when it's given until the worker sets off, and no other" {
  set_time_limit(120s)
  var new_posts: [Post?; posts.crew_size] = [none; posts.crew_size], times_named = 0
  watch_changes(
    u8(each(0..4) * 41),
    each(Staffing.all),
    (before, after) => for id, member in after.workers {
      given = after.posts.of[id]
      is_given = given != before.posts.of[id]
      if not is_given and member.job.post() == before.workers[id].job.post() { continue }
      if is_given { new_posts[id] = given }
      if member.job.post() == given { new_posts[id] = none }
      var watched = watching(after)
      expect_row(watched.screen(), id, member, new_posts[id])
      times_named += Int(new_posts[id] is not none)
    },
  )

  expect times_named >= 100
}

test "a worker's row says that they're off, and an order to them is refused" {
  var watched = after_typing("p{up}{up}oooooooor {up}{up}")
  expect staff_line(watched.screen(), 4).starts_with(" ▸Eli   off  ")
  expect staff_line(watched.screen(), 5).starts_with("  Fay   off  ")
  expect watched.press(each("s", "h", "b", "o")).contains("Eli is off, and takes no orders.")
  expect watched.app.floor?.day.orders_given == 0
  screen = watched.press("34")
  expect staff_line(screen, 2).contains("→ register 3")
  expect staff_line(screen, 3).contains("→ register 4")
}

test "o sends the picked worker home, which shows at once" {
  var watched = after_typing("r {down}{down}")
  expect watched.screen().lines()[22].ends_with("b break  o home  Space pause  + - speed")
  expect staff_line(watched.press("o"), 2).contains("Cleo  tidying the aisles → off")
  expect watched.press("s").contains("Cleo is off, and takes no orders.")
  _ = watched.press(" ")
  expect staff_line(watched.wait(1), 2).starts_with(" ▸Cleo  off  ")
}
