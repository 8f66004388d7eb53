import ./calendar { Minute, WallTime }
import ./helpers { at, clock_range, clock_ranges, commuting, letters, line, london, run, utc }
import ./random_rosters { random_nights, random_roster, roster_days }
import ./roster { Kind, plan }
import ./shiftsleep { Report }

const three_minutes = Settings { nap_length: 3 }
const napping = Settings { nap_length: 90 }

fn the_night() -> Commitment { line(:shift, at(2, 1, 22), at(2, 2, 6), commuting(45)) }

// Lists the sleeps from 1 February until `end`, apart from the one that the day begins with.
fn sleeps_until(
  end: Minute,
  commitments: [Commitment],
  settings: Settings = napping,
) -> List<Text> {
  spans = run(at(2, 1, 0), end, commitments, settings).timeline
  spans[1..].filter(span => span.activity == :asleep).map(span => clock_range(span.start, span.end))
}

// Draws a plan of the eight minutes before a midnight and the two after, with a letter for each.
fn around_midnight(commitments: [Commitment]) -> Text {
  var planned = plan(commitments, -8, 2)
  set_time_aside(edit planned, -8, commitments, utc, three_minutes)
  letters(planned)
}

test "a night shift starts from 18:00 to 01:59 on the local clock, wherever and whenever that is" {
  (name, year) = each(
    ("Europe/London", 2027),
    ("America/New_York", 2027),
    ("Asia/Kathmandu", 2027),
    ("Pacific/Chatham", 2027),
    ("Africa/Monrovia", 1960),
  )

  (hour, minute, nap) = each((17, 59, 0), (18, 0, 3), (23, 59, 3), (0, 0, 3), (1, 59, 3), (2, 0, 0))
  zone = TimeZone(name)
  start = zone.to_minute(WallTime { year, month: each(2, 7), day: 1, hour, minute })
  expect nap_before(line(:shift, start, start + 8 * 60), zone, three_minutes) == nap
}

test "a night shift lasts at least 6 real hours, whatever the clocks do" {
  (month, day) = each((3, 27), (6, 1), (10, 30))
  start = at(month, day, 22)
  expect nap_before(line(:shift, start, start + 360), london, three_minutes) == 3
  expect nap_before(line(:shift, start, start + 359), london, three_minutes) == 0
}

test "either showing of a repeated 01:59 starts a night shift" {
  showing = each(calendar.Showing.first, :second)
  start =
    london.to_minute(WallTime { year: 2027, month: 10, day: 31, hour: 1, minute: 59, showing })
  expect nap_before(line(:shift, start, start + 360), london, three_minutes) == 3
}

test "call-outs, duties and journeys bring no nap" {
  kind = each(Kind.call_out, :duty, :travel)
  expect nap_before(line(kind, 0, 480), utc, three_minutes) == 0
}

test "a nap comes before getting ready and travel" {
  expect around_midnight([line(:shift, 0, 480)]) == ".....nnnWW"
  expect around_midnight([line(:shift, 0, 480, [1, 2, 0, 0])]) == "..nnngttWW"
}

test "each shift is judged by itself for a nap" {
  expect around_midnight([line(:shift, 0, 240), line(:shift, 240, 480)]) == "........WW"
  expect around_midnight([line(:shift, -1, 0), line(:shift, 0, 480)]) == ".....nnWWW"
  expect around_midnight([line(:shift, 0, 480), line(:shift, -2, 478)]) == "...nnnWWWW"
}

test "other commitments take their minutes from a nap, which doesn't move" {
  call = line(:call_out, -2, -1)
  duty = line(:duty, -5, -4, [0, 0, 0, 2])
  expect around_midnight([line(:shift, 0, 480), call]) == ".....nCnWW"
  expect around_midnight([duty, line(:shift, 0, 480)]) == "...dwwnnWW"
}

test "only the part of a nap that's inside the plan counts" {
  expect around_midnight([line(:shift, -7, 473)]) == "nWWWWWWWWW"
  expect around_midnight([line(:shift, 4, 484)]) == ".........n"
  expect around_midnight([line(:shift, 5, 485)]) == ".........."
  expect around_midnight([line(:shift, -1440, -960)]) == ".........."
}

test "the worker naps until they have to be up for a night shift" {
  expect sleeps_until(at(2, 2, 18), [the_night()]) == ["19:05-20:35", "07:45-12:06"]
}

test "a nap is part of the rest around it, and pulls the body clock" {
  with_nap = run(at(2, 1, 12), at(2, 2, 6), [the_night()], napping)
  expect clock_ranges(with_nap.rests) == ["12:00-20:35"] and with_nap.rests[0].minutes.asleep == 90
  without = run(at(2, 1, 12), at(2, 2, 6), [the_night()])
  expect without.samples[17 * 60].body_clock_lag.abs() < 1.0
  expect with_nap.samples[17 * 60].body_clock_lag < -15.0
}

test "the earliest and shortest night shift brings a nap" {
  (start, end, found) = each<(Minute, Minute, List<Text>)>(
    (at(2, 1, 18), at(2, 2, 0), ["16:30-18:00"]),
    (at(2, 1, 17, 59), at(2, 2, 0), []),
    (at(2, 1, 18), at(2, 1, 23, 59), []),
  )

  expect sleeps_until(end, [line(:shift, start, end)]) == found
}

test "the latest night shift brings a nap" {
  late = line(:shift, at(2, 2, 1, 59), at(2, 2, 10), [180, 60, 0, 0])
  expect sleeps_until(late.end, [late]) == ["20:29-21:59"]
  expect sleeps_until(late.end, [Commitment { ..late, start: at(2, 2, 2) }]) == []
}

test "a worker who's already asleep sleeps on through the time for a nap" {
  late = [line(:shift, at(2, 2, 1, 30), at(2, 2, 9))]
  expect sleeps_until(at(2, 2, 9), late) == ["23:01-01:30"]
  expect run(at(2, 1, 0), at(2, 3, 0), late, napping) == run(at(2, 1, 0), at(2, 3, 0), late)
}

test "a nap counts even if its shift is after the scenario's end" {
  expect sleeps_until(at(2, 1, 20), [the_night()]) == ["19:05-20:00"]
}

test "a nap counts in the lead-in" {
  spell = run(at(2, 1, 21), at(2, 2, 21), [the_night()], napping).spells[0]
  expect (spell.slept_in_24h, spell.awake_by_home) == (9 * 60 + 39, 10 * 60 + 10)
}

test "a call breaks a nap, and the worker goes back to it" {
  call = line(:call_out, at(2, 1, 19, 30), at(2, 1, 19, 40))
  settings = Settings { ..napping, resume_within: each(0, 240) }
  expect sleeps_until(at(2, 2, 6), [the_night(), call], settings) == ["19:05-19:30", "19:40-20:35"]
}

test "a nap doesn't begin until the worker is sleepy enough, and ends when they're rested" {
  early = [line(:shift, at(2, 1, 18), at(2, 2, 2))]
  settings = Settings { nap_length: 240 }
  expect sleeps_until(at(2, 2, 2), early, settings) == ["15:20-16:56"]

  sleepiness = run(at(2, 1, 0), at(2, 2, 0), early, settings).samples.map(s => s.sleepiness)
  (begins, ends) = (15 * 60 + 20, 16 * 60 + 56)
  expect sleepiness[begins - 1] < settings.resume_at <= sleepiness[begins]
  expect sleepiness[ends - 1] > settings.wake_at >= sleepiness[ends]
}

test "a worker who's wide awake lies down and doesn't sleep" {
  early = [line(:shift, at(2, 1, 18), at(2, 2, 2), [0, 180, 0, 0])]
  expect sleeps_until(at(2, 2, 2), early) == []
}

test "a long nap ends when the worker is rested" {
  expect sleeps_until(at(2, 2, 6), [the_night()], Settings { nap_length: 240 }) == ["16:35-19:04"]
}

// Runs a drawn roster's days in UTC, after a day's lead-in.
fn report_of(roster: [Commitment], settings: Settings) -> Report {
  run(0, roster_days * 1440, roster, Settings { ..settings, lead_in: 1440 }, utc)
}

fn is_night_shift_in_utc(c: Commitment) -> Bool {
  hour = c.start.floor_mod(1440) / 60
  c.kind == :shift and (hour >= 18 or hour < 2) and c.end - c.start >= 6 * 60
}

test "with no night shift, nap_length changes nothing" (seed: u64, settings: Settings) {
  drawn = random_roster(seed, 0) + random_nights(seed, 0, 0)
  roster = drawn.filter(c => not is_night_shift_in_utc(c))
  expect report_of(roster, Settings { ..settings, nap_length: 240 })
    == report_of(roster, Settings { ..settings, nap_length: 0 })
}

test "a call-out changes nothing before the phone rings" (seed: u64, nap_length: NapMinutes) {
  roster = random_roster(seed, 0) + random_nights(seed, 0, 0)
  call = Commitment { ..random_nights(seed +% 1, 0, 0)[2], kind: :call_out }
  rings = call.start - call.travel_before - call.get_ready
  expect report_of(roster + [call], Settings { nap_length }).samples[..rings]
    == report_of(roster, Settings { nap_length }).samples[..rings]
}
