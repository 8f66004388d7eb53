import ./calendar { Minute, WallTime }
import ./roster { Kind, plan }

const napping = Settings { nap_length: 3 }
const utc = TimeZone("UTC")

fn shift(start: Minute, length: Int) -> Commitment {
  Commitment { kind: :shift, start, end: start + length }
}

test "a night shift starts from 18:00 to 01:59 on the local clock, wherever and whenever that is" {
  (name, year) = each(
    ("Europe/London", 2027),
    ("America/New_York", 2027),
    ("Asia/Kathmandu", 2027),
    ("Pacific/Chatham", 2027),
    ("Africa/Monrovia", 1960),
  )

  (hour, minute, nap) = each((17, 59, 0), (18, 0, 3), (23, 59, 3), (0, 0, 3), (1, 59, 3), (2, 0, 0))
  zone = TimeZone(name)
  start = zone.to_minute(WallTime { year, month: each(2, 7), day: 1, hour, minute })
  expect nap_before(shift(start, 8 * 60), zone, napping) == nap
}

test "it lasts at least 6 real hours, whatever the clocks do" {
  london = TimeZone("Europe/London")
  (month, day) = each((3, 27), (6, 1), (10, 30))
  start = london.to_minute(WallTime { year: 2027, month, day, hour: 22, minute: 0 })
  expect nap_before(shift(start, 360), london, napping) == 3
  expect nap_before(shift(start, 359), london, napping) == 0
}

test "either showing of a repeated 01:59 starts one" {
  london = TimeZone("Europe/London")
  showing = each(calendar.Showing.first, :second)
  start =
    london.to_minute(WallTime { year: 2027, month: 10, day: 31, hour: 1, minute: 59, showing })
  expect nap_before(shift(start, 360), london, napping) == 3
}

test "call-outs, duties and journeys bring no nap" {
  kind = each(Kind.call_out, :duty, :travel)
  expect nap_before(Commitment { ..shift(0, 480), kind }, utc, napping) == 0
}

// Draws a plan of the eight minutes before a midnight and the two after, with a letter for each.
fn drawn(commitments: [Commitment]) -> Text {
  var planned = plan(commitments, -8, 2), text = ""
  add_to_plan(edit planned, -8, commitments, utc, napping)
  for activity in planned { text.push_char(Char("z.wgdtWC"[Int(activity)])) }
  text
}

test "a nap comes before getting ready and travel" {
  expect drawn([shift(0, 480)]) == ".....zzzWW"
  expect drawn([Commitment { ..shift(0, 480), get_ready: 1, travel_before: 2 }]) == "..zzzgttWW"
}

test "each shift is judged by itself" {
  expect drawn([shift(0, 240), shift(240, 240)]) == "........WW"
  expect drawn([shift(-1, 1), shift(0, 480)]) == ".....zzWWW"
  expect drawn([shift(0, 480), shift(-2, 480)]) == "...zzzWWWW"
}

test "other commitments take their minutes from a nap, which doesn't move" {
  call = Commitment { kind: :call_out, start: -2, end: -1 }
  duty = Commitment { kind: :duty, start: -5, end: -4, wind_down: 2 }
  expect drawn([shift(0, 480), call]) == ".....zCzWW"
  expect drawn([duty, shift(0, 480)]) == "...dwwzzWW"
}

test "only the part of a nap that's inside the plan counts" {
  expect drawn([shift(-7, 480)]) == "zWWWWWWWWW"
  expect drawn([shift(4, 480)]) == ".........z"
  expect drawn([shift(5, 480)]) == ".........."
  expect drawn([shift(-1440, 480)]) == ".........."
}
