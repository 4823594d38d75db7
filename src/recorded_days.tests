// Random days, with shoppers who'll wait all day, must end as they were recorded. This catches a
// change to the shop that nobody meant. Record a day again only if one of its rules has changed.
import codec
import sha256
import ./clock
import ./day { Day }
import ./random_days { Staffing, stream_from, watch_shoppers }
import ./sample { exits, with_patience }
import ./shoppers { Luck }

// Stands for each shopper's wait, basket and way out, and for the shelves as the day left them.
fn fingerprint(played: Day) -> Text {
  exits = played.crowd.departed.map(
    gone => (
      gone.id,
      gone.outcome,
      gone.time,
      gone.visit.cart.items,
      gone.visit.waited,
      gone.visit.switches,
    )
  )
  left = played.shelves.map(
    shelf => (shelf.stock, shelf.missed, shelf.seconds_empty, shelf.first_empty else -1)
  )
  codec.hex(sha256.sha256("{exits} {left}")).first_bytes(12)
}

const full_days_with_calls: [Str; 12] = [
  "eeb551aa2699", "d1986c0e8d9b", "562c46846c5b", "fbc9f05cc900", "5f1f15bcc9e2", "f2be35f18ef9",
  "21bef6971fdd", "d6333c3402a6", "2f22a3aa429c", "34681b0bfb9d", "91a7838cf17f", "bca8d4b973c1",
]

// Where one gave up, the orders sent the last worker home before that shopper had been served.
const shifts_with_calls: [Str; 12] = [
  "6caedeec3f74",
  "15253d9026c8",
  "62b9e3bd8b5b",
  "0258fdf4acb4",
  "bfa0b447f21c",
  "917976ae6dae",
  "066499a2c803",
  "0c190aadeeec, 1 gave up",
  "b19ead90de8d",
  "d9ed79f13d0f",
  "d492e2fd30b6",
  "779f929737f1",
]

// The same days with no delay at a self-checkout, so no change to the rule for calls affects them.
const full_days_without_calls: [Str; 12] = [
  "a1945e1cd312", "b72e8b080054", "b6d8d3694d72", "af88904110bc", "935a94559aae", "5381ddbb66a1",
  "6a35f2e7bbbe", "1c2a26c25063", "002b0c4f959e", "7d9067e368f8", "21dc16b8ce84", "b2b64e28aeb1",
]

const shifts_without_calls: [Str; 12] = [
  "1b8d35cbcdfa", "7d6f2f9be657", "bd4428a3c509", "3dbdc58d7c0e", "56f80b0e26a3", "f7c0f92c8870",
  "73d1131acf1e", "69f386a93445", "2b1afc367801", "ebdc72e5c13a", "c5b304c9b3af", "114f07e88473",
]

// The day's fingerprint, and how many gave up if any did.
fn patient_ending(number: Int, staffing: Staffing, has_calls: Bool) -> Text {
  seed = u8(number * 23)
  var all = stream_from(seed), ending = ""
  for edit shopper in all {
    shopper = with_patience(shopper, 24 * clock.hour)
    if not has_calls {
      shopper.luck = Luck(at_register: shopper.luck.at(:register(0)))
    }
  }

  watch_shoppers(all, seed, staffing, (_, after) => if after.is_over() {
    ending = fingerprint(after)
    gave_up = after.crowd.departed.count(gone => gone.outcome is :gave_up)
    if gave_up > 0 { ending.add(", {gave_up} gave up") }
  })

  ending
}

test "days with patient shoppers end as they were recorded, with any plan and orders" {
  set_time_limit(120s)
  number = each(0..12)
  staffing = each(Staffing.all)
  expect patient_ending(number, staffing, has_calls: true) == match staffing {
    :full_days => full_days_with_calls[number]
    :shifts => shifts_with_calls[number]
  }
}

test "the same days with no calls end as they were recorded" {
  set_time_limit(120s)
  number = each(0..12)
  staffing = each(Staffing.all)
  expect patient_ending(number, staffing, has_calls: false) == match staffing {
    :full_days => full_days_without_calls[number]
    :shifts => shifts_without_calls[number]
  }
}
