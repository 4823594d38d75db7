// What the manager decides before the doors open: the layout, and each worker's post for each half
// hour.
import ./clock
import ./layout { Layout }
import ./posts { Post, Posts, WorkerId, crew_size }

pub const slot_length = 30 * clock.minute
pub const slot_count = 2 * clock.open_hours

pub type Slot = Int where 0 <= it < slot_count

pub data Plan { layout: Layout = Layout {}, roster: [Posts; slot_count] }

// The last half hour's posts hold until everyone has left.
pub fn slot_at(time: Size) -> Slot { min(time / slot_length, slot_count - 1) }

// How a post is written in the roster, which is also the key that chooses it.
pub fn symbol(post: Post) -> Char {
  match post {
    :register(number) => Char(u8(49 + number))
    :kiosks => 'h'
    :shelves => 's'
    :rest => 'b'
    :off => 'o'
  }
}

pub const all_posts: [Post; 8] = [
  :register(0),
  :register(1),
  :register(2),
  :register(3),
  :kiosks,
  :shelves,
  :rest,
  :off,
]

// Builds a plan from a row of symbols for each worker, whose last symbol lasts the rest of the day.
pub fn Plan.of_rows(rows: [Str; crew_size], chosen: Layout = Layout {}) -> Plan {
  var roster = [Posts.all_restocking(); slot_count]
  for worker, row in rows {
    for slot in 0..slot_count {
      written = Char(row[min(slot, row.size - 1)])
      post = all_posts.first_where(known => symbol(known) == written) else panic("not a post")
      roster[slot].assign(worker, post)
    }
  }

  Plan { layout: chosen, roster }
}

// The plan that she inherits. It has two registers all day, and breaks in the middle of the rushes.
pub fn Plan.usual() -> Plan {
  Plan.of_rows([
    "11111111b111111111b11111",
    "222222222b222222222b2222",
    "ssssssbsssssssssbsssssss",
    "sssssssbsssssssssbssssss",
    "ssssssssssbsssssssssbsss",
    "oooooooooooooooooooooooo",
  ])
}

// The half hours that anyone is on, including their breaks.
pub fn Plan.slots_rostered(self) -> Int {
  @roster.sum(rostered => rostered.of.count(post => post is not :off))
}

// The post that the roster moves this worker to at the start of this slot, if it moves them.
pub fn Plan.move_at(self, slot: Slot, worker: WorkerId) -> Post? {
  post = @roster[slot].of[worker]
  if slot > 0 and @roster[slot - 1].of[worker] == post { none } else { post }
}

test "the roster moves a worker only where their post changes" {
  usual = Plan.usual()
  expect usual.move_at(0, 0) == :register(0) and usual.move_at(7, 0) is none
  expect usual.move_at(8, 0) == :rest and usual.move_at(9, 0) == :register(0)
}

expect slot_at(slot_length - 1) == 0 and slot_at(slot_length) == 1
expect slot_at(13 * clock.hour) == slot_count - 1
