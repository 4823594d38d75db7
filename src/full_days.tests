// With Fay off and the other five never off, a day is the same as it was before there were shifts.
import codec
import sha256
import ./day { Day }
import ./random_days { watch_changes }

// Stands for each shopper's wait, basket and way out, and for the shelves as the day left them.
fn fingerprint(played: Day) -> Text {
  exits = played.crowd.departed.map(
    gone => (
      gone.id,
      gone.outcome,
      gone.time,
      gone.visit.items,
      gone.visit.waited,
      gone.visit.switches,
    )
  )
  left = played.shelves.map(
    shelf => (shelf.stock, shelf.missed, shelf.seconds_empty, shelf.first_empty else -1)
  )
  codec.hex(sha256.sha256("{exits} {left}")).first_bytes(12)
}

// These were recorded from the program that had five workers and no shifts.
const recorded: [Str; 12] = [
  "f7d633a0b922", "aa752f1e38e5", "806104549a78", "7ca7dd720b39", "75a6c6961251", "de13e6062fff",
  "3b868970b82b", "0fd77efd5d78", "eeb19fb673ae", "704d34f23b4c", "789bb892f588", "be1db0230270",
]

test "days with random plans and orders, and no shifts, end as they always have" {
  set_time_limit(120s)
  number = each(0..recorded.size)
  var ending = ""
  watch_changes(u8(number * 23), :full_days, (_, after) => if after.is_over() {
    ending = fingerprint(after)
  })

  expect ending == recorded[number]
}
