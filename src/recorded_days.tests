// A day on which nobody abandons a cart is the same as it was in earlier versions of the program.
import codec
import sha256
import ./clock
import ./day { Day }
import ./random_days { Staffing, stream_from, watch_shoppers }

// Stands for each shopper's wait, basket and way out, and for the shelves as the day left them.
fn fingerprint(played: Day) -> Text {
  exits = played.crowd.departed.map(
    gone => (
      gone.id,
      gone.outcome,
      gone.time,
      gone.visit.items,
      gone.visit.waited,
      gone.visit.switches,
    )
  )
  left = played.shelves.map(
    shelf => (shelf.stock, shelf.missed, shelf.seconds_empty, shelf.first_empty else -1)
  )
  codec.hex(sha256.sha256("{exits} {left}")).first_bytes(12)
}

// The first were recorded from the program that had no shifts, and the second from the one that put
// nothing back on the shelves.
const patient_full_days: [Str; 12] = [
  "ea4801df8273", "b5c67f06d3e6", "58550da04334", "82eff006ac01", "71529fbf78a7", "90f06344f542",
  "10d8b7f2dda9", "a85fb5c5f37a", "51ed9b7846bd", "f69ecf85b25f", "91a7838cf17f", "66c688c09d38",
]

const patient_shifts: [Str; 12] = [
  "b2b2e277e7e7", "09d5f900825a", "0230edfb7d8e", "c5c5810d6682", "4785ba4947f3", "9ab790f43c7c",
  "3aadaa967f08", "3143b7803edd", "64b44af21fd5", "0234f2604221", "14d78feebf83", "ea5128813b90",
]

test "days on which nobody abandons a cart end as they always have, with any plan and orders" {
  set_time_limit(120s)
  number = each(0..12)
  staffing = each(Staffing.all)
  seed = u8(number * 23)
  var all = stream_from(seed), ending = ""
  for edit shopper in all { shopper.habits.patience = 24 * clock.hour }
  watch_shoppers(all, seed, staffing, (_, after) => if after.is_over() {
    expect after.crowd.departed.all(gone => gone.outcome is not :gave_up)
    ending = fingerprint(after)
  })

  expect ending == match staffing {
    :full_days => patient_full_days[number]
    :shifts => patient_shifts[number]
  }
}
