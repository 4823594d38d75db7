// A day on which nobody abandons a cart is the same as it was in earlier versions of the program.
import codec
import sha256
import ./clock
import ./day { Day }
import ./random_days { Staffing, stream_from, watch_shoppers }
import ./shoppers { Luck }

// Stands for each shopper's wait, basket and way out, and for the shelves as the day left them.
fn fingerprint(played: Day) -> Text {
  exits = played.crowd.departed.map(
    gone => (
      gone.id,
      gone.outcome,
      gone.time,
      gone.visit.items,
      gone.visit.waited,
      gone.visit.switches,
    )
  )
  left = played.shelves.map(
    shelf => (shelf.stock, shelf.missed, shelf.seconds_empty, shelf.first_empty else -1)
  )
  codec.hex(sha256.sha256("{exits} {left}")).first_bytes(12)
}

// The first were recorded from the program that had no shifts, and the second from the one that put
// nothing back on the shelves.
const patient_full_days: [Str; 12] = [
  "ea4801df8273", "b5c67f06d3e6", "58550da04334", "82eff006ac01", "71529fbf78a7", "90f06344f542",
  "10d8b7f2dda9", "a85fb5c5f37a", "51ed9b7846bd", "f69ecf85b25f", "91a7838cf17f", "66c688c09d38",
]

const patient_shifts: [Str; 12] = [
  "b2b2e277e7e7", "09d5f900825a", "0230edfb7d8e", "c5c5810d6682", "4785ba4947f3", "9ab790f43c7c",
  "3aadaa967f08", "3143b7803edd", "64b44af21fd5", "0234f2604221", "14d78feebf83", "ea5128813b90",
]

// The same days with no delay at a self-checkout, also from the program that put nothing back.
const quiet_full_days: [Str; 12] = [
  "a1945e1cd312", "b72e8b080054", "b6d8d3694d72", "af88904110bc", "935a94559aae", "5381ddbb66a1",
  "6a35f2e7bbbe", "1c2a26c25063", "002b0c4f959e", "7d9067e368f8", "21dc16b8ce84", "b2b64e28aeb1",
]

const quiet_shifts: [Str; 12] = [
  "1b8d35cbcdfa", "7d6f2f9be657", "bd4428a3c509", "3dbdc58d7c0e", "56f80b0e26a3", "f7c0f92c8870",
  "73d1131acf1e", "69f386a93445", "2b1afc367801", "ebdc72e5c13a", "c5b304c9b3af", "114f07e88473",
]

fn patient_ending(number: Int, staffing: Staffing, has_calls: Bool) -> Text {
  seed = u8(number * 23)
  var all = stream_from(seed), ending = ""
  for edit shopper in all {
    shopper.habits.patience = 24 * clock.hour
    if not has_calls {
      shopper.luck = Luck(at_register: shopper.luck.at(:register(0)))
    }
  }

  watch_shoppers(all, seed, staffing, (_, after) => if after.is_over() {
    expect after.crowd.departed.all(gone => gone.outcome is not :gave_up)
    ending = fingerprint(after)
  })

  ending
}

test "days on which nobody abandons a cart end as they always have, with any plan and orders" {
  set_time_limit(120s)
  number = each(0..12)
  staffing = each(Staffing.all)
  expect patient_ending(number, staffing, has_calls: true) == match staffing {
    :full_days => patient_full_days[number]
    :shifts => patient_shifts[number]
  }
}

test "days with no call and no abandoned cart end as they always have, with any plan and orders" {
  set_time_limit(120s)
  number = each(0..12)
  staffing = each(Staffing.all)
  expect patient_ending(number, staffing, has_calls: false) == match staffing {
    :full_days => quiet_full_days[number]
    :shifts => quiet_shifts[number]
  }
}
