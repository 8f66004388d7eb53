import ./calendar { WallTime }
import ./helpers { at, letters, line, london, utc }
import ./roster { Kind, plan }

const napping = Settings { nap_length: 3 }

test "a night shift starts from 18:00 to 01:59 on the local clock, wherever and whenever that is" {
  (name, year) = each(
    ("Europe/London", 2027),
    ("America/New_York", 2027),
    ("Asia/Kathmandu", 2027),
    ("Pacific/Chatham", 2027),
    ("Africa/Monrovia", 1960),
  )

  (hour, minute, nap) = each((17, 59, 0), (18, 0, 3), (23, 59, 3), (0, 0, 3), (1, 59, 3), (2, 0, 0))
  zone = TimeZone(name)
  start = zone.to_minute(WallTime { year, month: each(2, 7), day: 1, hour, minute })
  expect nap_before(line(:shift, start, start + 8 * 60), zone, napping) == nap
}

test "it lasts at least 6 real hours, whatever the clocks do" {
  (month, day) = each((3, 27), (6, 1), (10, 30))
  start = at(month, day, 22)
  expect nap_before(line(:shift, start, start + 360), london, napping) == 3
  expect nap_before(line(:shift, start, start + 359), london, napping) == 0
}

test "either showing of a repeated 01:59 starts one" {
  showing = each(calendar.Showing.first, :second)
  start =
    london.to_minute(WallTime { year: 2027, month: 10, day: 31, hour: 1, minute: 59, showing })
  expect nap_before(line(:shift, start, start + 360), london, napping) == 3
}

test "call-outs, duties and journeys bring no nap" {
  kind = each(Kind.call_out, :duty, :travel)
  expect nap_before(line(kind, 0, 480), utc, napping) == 0
}

// Draws a plan of the eight minutes before a midnight and the two after, with a letter for each.
fn around_midnight(commitments: [Commitment]) -> Text {
  var planned = plan(commitments, -8, 2)
  add_to_plan(edit planned, -8, commitments, utc, napping)
  letters(planned)
}

test "a nap comes before getting ready and travel" {
  expect around_midnight([line(:shift, 0, 480)]) == ".....zzzWW"
  expect around_midnight([line(:shift, 0, 480, [1, 2, 0, 0])]) == "..zzzgttWW"
}

test "each shift is judged by itself" {
  expect around_midnight([line(:shift, 0, 240), line(:shift, 240, 480)]) == "........WW"
  expect around_midnight([line(:shift, -1, 0), line(:shift, 0, 480)]) == ".....zzWWW"
  expect around_midnight([line(:shift, 0, 480), line(:shift, -2, 478)]) == "...zzzWWWW"
}

test "other commitments take their minutes from a nap, which doesn't move" {
  call = line(:call_out, -2, -1)
  duty = line(:duty, -5, -4, [0, 0, 0, 2])
  expect around_midnight([line(:shift, 0, 480), call]) == ".....zCzWW"
  expect around_midnight([duty, line(:shift, 0, 480)]) == "...dwwzzWW"
}

test "only the part of a nap that's inside the plan counts" {
  expect around_midnight([line(:shift, -7, 473)]) == "zWWWWWWWWW"
  expect around_midnight([line(:shift, 4, 484)]) == ".........z"
  expect around_midnight([line(:shift, 5, 485)]) == ".........."
  expect around_midnight([line(:shift, -1440, -960)]) == ".........."
}
