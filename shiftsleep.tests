import ./calendar { WallTime }
import ./helpers {
  at, clock_range, clock_ranges, clock_time, commuting, defaults, line, london, run,
}

fn Report.story(self) -> List<Text> {
  @timeline.map(span => "{clock_time(span.start)} {span.activity.name}")
}

test "a quick return leaves what's between winding down and getting ready" {
  shifts = [
    line(:shift, at(2, 1, 14), at(2, 1, 22), commuting(45)),
    line(:shift, at(2, 2, 6), at(2, 2, 14), commuting(45)),
  ]
  expect run(at(2, 1, 21), at(2, 2, 7), shifts).story() == [
    "21:00 work",
    "22:00 travel",
    "22:45 winding_down",
    "23:45 asleep",
    "04:35 getting_ready",
    "05:15 travel",
    "06:00 work",
  ]
}

test "a night shift is an hour shorter or longer when the clocks change" {
  (month, day, hours) = each((3, 27, 7), (6, 1, 8), (10, 30, 9))
  night = line(:shift, at(month, day, 22), at(month, day + 1, 6), commuting(0))
  report = run(at(month, day, 12), at(month, day + 1, 12), [night])
  expect report.samples.size == (16 + hours) * 60
  expect report.samples.count(sample => sample.activity == :work) == hours * 60
}

test "the body doesn't notice the clocks change, and catches up over the next days" {
  (month, day, jump) = each((3, 27, 60.0), (10, 30, -60.0))
  start = at(month, day, 12)
  lags = run(start, start + 21 * 1440, []).samples.map(sample => sample.body_clock_lag)
  change = at(month, day + 1, 0) + (if month == 3 { 60 } else { 120 }) - start
  expect (lags[change] - lags[change - 1]).is_near(jump, 0.1)
  expect lags[change + 2 * 1440].abs() > 10.0
  expect lags[20 * 1440].abs() < 2.0
}

test "a body clock that isn't allowed to move stays where it was when the clocks change" {
  (month, day, jump) = each((3, 27, 60.0), (10, 30, -60.0))
  fixed = Settings { max_delay_per_day: 0, max_advance_per_day: 0 }
  night = line(:shift, at(month, day, 22), at(month, day + 1, 6), commuting(0))
  report = run(night.start, night.start + 7 * 1440, [night], fixed)
  var lags = report.samples.map(sample => sample.body_clock_lag)
  lags.dedup()
  expect lags == [0.0, jump]
}

test "the lead-in leaves the same routine, whenever the report starts" {
  start = at(2, 1, each(0, 3, 9, 18, 23))
  night = run(start, at(2, 3, 12), []).timeline.last_where(span => span.activity == :asleep)
  span = night else panic("no sleep")
  expect (span.start - at(2, 2, 23, 2)).abs() <= 1 and (span.end - at(2, 3, 7, 11)).abs() <= 1
}

// Returns what a free worker does in each minute of a day, from noon by the local clocks.
fn free_day(zone_name: Str) -> List<roster.Activity> {
  place = TimeZone(zone_name)
  noon = place.to_minute(WallTime { year: 2027, month: 2, day: 1, hour: 12, minute: 0 })
  run(noon, noon + 1440, [], zone: place).samples.map(sample => sample.activity)
}

test "a free worker keeps the same hours by the local clocks, wherever they live" {
  zone_name = each("America/Los_Angeles", "America/St_Johns", "Asia/Kathmandu", "Pacific/Chatham")
  expect free_day(zone_name) == free_day("Europe/London")
}

test "a commitment in the lead-in still tires the worker" {
  night = [line(:shift, at(2, 1, 22), at(2, 2, 7), commuting(0))]
  whole = run(at(2, 1, 9), at(2, 3, 9), night)
  part = run(at(2, 2, 9), at(2, 3, 9), night, Settings { lead_in: defaults.lead_in + 1440 })
  expect part.story()[0] == "09:00 asleep"
  expect part.samples == whole.samples[1440..]
}

test "a worker who was woken in the lead-in can go back to sleep in the report's first minute" {
  call = line(:call_out, at(2, 2, 2), at(2, 2, 2, 30))
  (resume_within, activity) = each((30, roster.Activity.asleep), (29, :free))
  first = run(call.end, call.end + 1, [call], Settings { resume_within }).samples[0]
  expect first.activity == activity
  expect defaults.resume_at < first.sleepiness < defaults.fall_asleep_at
}

test "with no lead-in the run begins at the starting pressure" {
  report = run(at(2, 1, 12), at(2, 1, 12, 1), [], Settings { lead_in: 0, starting_pressure: 0.9 })
  expect report.story() == ["12:00 asleep"] and report.samples[0].pressure == 0.9
}

test "what doesn't end after it starts is refused" {
  noon = at(2, 1, 12)
  end = noon - each(0, 1)
  expect run(noon, end, []) fails :empty_scenario
  expect run(noon, noon + 60, [
    line(:shift, noon, noon + 1, commuting(0)),
    line(:shift, noon, end, commuting(0)),
  ]) fails :empty_commitment(1)
}

test "a run can be at either end of the calendar" {
  start = each(-1_035_593_280, 4_222_846_080 - 1440)
  expect run(start, start + 1440, []).samples.size == 1440
}

test "time off shows what's left of eleven hours between shifts" {
  report = run(at(2, 1, 14), at(2, 2, 17), [
    line(:shift, at(2, 1, 14), at(2, 1, 22), commuting(50)),
    line(:duty, at(2, 2, 6, 30), at(2, 2, 7, 25)),
    line(:shift, at(2, 2, 9), at(2, 2, 17), commuting(50)),
  ])

  expect clock_ranges(report.time_off) == ["22:00-09:00"]
  expect clock_ranges(report.rests) == ["23:50-06:30", "07:25-07:30"]
  expect report.time_off[0].minutes == Totals {
    asleep: 400,
    free: 5,
    winding_down: 60,
    getting_ready: 40,
    duty: 55,
    travel: 100,
    work: 0,
    call_out: 0,
  }

  expect report.minutes == Totals { ..report.time_off[0].minutes, work: 960 }
}

test "a call-out of one minute breaks rest and time off, whether asleep or awake" {
  (start, end) = (at(2, 1, 12), at(2, 2, 12))
  rings = each(at(2, 1, 15), at(2, 2, 3))
  report = run(start, end, [line(:call_out, rings, rings + 1)])
  expect report.rests.map(rest => (rest.start, rest.end)) == [(start, rings), (rings + 1, end)]
  expect report.time_off == report.rests
}

test "a call-out in the repeated hour breaks rest at the showing that was meant" {
  (showing, before) = each((calendar.Showing.first, 210), (:second, 270))
  rings =
    london.to_minute(WallTime { year: 2027, month: 10, day: 31, hour: 1, minute: 30, showing })
  call = line(:call_out, rings, rings + 10)
  rests = run(at(10, 30, 22), at(10, 31, 6), [call]).rests
  expect rests.map(rest => rest.end - rest.start) == [before, 540 - 10 - before]
}

test "an ordinary week of day shifts has no low alertness" {
  week = List.filled_by(5, n => line(:shift, at(2, 1 + n, 9), at(2, 1 + n, 17), commuting(30)))
  expect run(at(2, 1, 0), at(2, 8, 0), week).low_alertness == []
}

test "a first night shift has low alertness from the small hours through the drive home" {
  report = run(at(2, 1, 12), at(2, 2, 12), [line(:shift, at(2, 1, 22), at(2, 2, 6), commuting(45))])
  expect report.low_alertness.size == 1
  low = report.low_alertness[0]
  expect at(2, 1, 23, 30) < low.start < at(2, 2, 0, 30) and low.end == at(2, 2, 7, 45)
  expect low.minutes.travel == 45 and low.minutes.work == at(2, 2, 6) - low.start
  expect report.low_alertness_minutes == low.minutes
}

test "a call from deep sleep has a short period of low alertness" {
  call = line(:call_out, at(2, 2, 2), at(2, 2, 3))
  report = run(at(2, 1, 12), at(2, 2, 12), [call])
  expect report.low_alertness.map(low => low.start) == [call.start]
  expect 5 < report.low_alertness_minutes.call_out < 20
}

test "a duty that the roster makes impossible is reported as a clash" {
  school_run = Commitment {
    kind: :duty,
    start: at(2, 1, 8),
    end: at(2, 1, 8, 45),
    travel_after: 30,
  }

  early = run(at(2, 1, 0), at(2, 2, 0), [
    line(:shift, at(2, 1, 6), at(2, 1, 14), commuting(30)),
    school_run,
  ])
  tight = run(at(2, 1, 0), at(2, 2, 0), [
    line(:shift, at(2, 1, 9), at(2, 1, 17), commuting(30)),
    school_run,
  ])
  late = run(at(2, 1, 0), at(2, 2, 0), [
    line(:shift, at(2, 1, 9, 45), at(2, 1, 17), commuting(30)),
    school_run,
  ])
  expect early.clashes == [Clash { commitment: 1, minutes_lost: 45, travel_lost: 30 }]
  expect tight.clashes == [Clash { commitment: 1, minutes_lost: 15, travel_lost: 15 }]
  expect late.clashes == []
}

test "a call-out takes its minutes from a shift, and only those in the scenario count" {
  call = line(:call_out, at(2, 1, 11, 40), at(2, 1, 13))
  report =
    run(at(2, 1, 0), at(2, 1, 12), [line(:shift, at(2, 1, 9), at(2, 1, 17), commuting(0)), call])
  expect report.clashes == [Clash { commitment: 0, minutes_lost: 20, travel_lost: 0 }]
}

test "overlapping shifts count once, and don't clash" {
  shifts = [
    line(:shift, at(2, 1, 9), at(2, 1, 17), commuting(0)),
    line(:shift, at(2, 1, 16), at(2, 1, 18), commuting(0)),
  ]
  report = run(at(2, 1, 0), at(2, 2, 0), shifts)
  expect report.minutes.work == 9 * 60 and report.clashes == []
}

// Returns the spells of 1 and 2 February.
fn spells_of(commitments: [Commitment], settings: Settings = defaults) -> List<Spell> {
  run(at(2, 1, 0), at(2, 3, 0), commitments, settings).spells
}

test "after a lost night, the worker brings a debt to work" {
  lost = [line(:duty, at(2, 1, 22), at(2, 2, 8)), line(:shift, at(2, 2, 8), at(2, 2, 9))]
  report = run(at(2, 1, 0), at(2, 3, 0), lost)
  expect report.samples[32 * 60].debt == 426
  expect report.spells == [
    Spell {
      start: at(2, 2, 8),
      end: at(2, 2, 9),
      slept_in_24h: 0,
      slept_in_48h: 8 * 60 + 9,
      debt: 426,
      lowest_alertness: report.samples[32 * 60].alertness,
      awake_by_home: 25 * 60 + 50,
    },
  ]
}

test "work that touches or overlaps is one spell, and a minute apart is two" {
  (rings, ends) = each((-60, [18]), (0, [18]), (1, [17, 18]))
  call = line(:call_out, at(2, 1, 17) + rings, at(2, 1, 18))
  found = spells_of([call, line(:shift, at(2, 1, 9), at(2, 1, 17))])
  expect found.map(spell => spell.end) == ends.map(hour => at(2, 1, hour))
}

test "a spell that began before the scenario isn't listed, even with no lead-in to show it" {
  (start, settings) = (at(2, 1, 0), Settings { lead_in: each(0, 1, 1440) })
  call = line(:call_out, start, start + 60)
  expect spells_of([line(:shift, start - 1, start + 60)], settings) == []
  expect spells_of([line(:shift, start - 60, start), call], settings) == []
  expect spells_of([line(:shift, start - 60, start - 1), call], settings).size == 1
  expect spells_of([line(:duty, start - 60, start), call], settings).size == 1
}

test "the sleep before a spell is known just when the run reaches back far enough" {
  (lead_in, known) =
    each((1439, (false, false)), (1440, (true, false)), (2879, (true, false)), (2880, (true, true)))

  spell = spells_of([line(:shift, at(2, 1, 0), at(2, 1, 1))], Settings { lead_in })[0]
  expect (spell.slept_in_24h is not none, spell.slept_in_48h is not none) == known
}

test "home is where the travel that runs straight on from a spell ends" {
  day = line(:shift, at(2, 1, 9), at(2, 1, 17), commuting(30))
  (sets_off, ends, home) = each<(Minute, Minute, Int?)>(
    (at(2, 1, 17, 30), at(2, 1, 19), at(2, 1, 19)),
    (at(2, 1, 17, 31), at(2, 1, 19), at(2, 1, 17, 30)),
    (at(2, 1, 17, 30), at(2, 2, 23, 59), at(2, 2, 23, 59)),
    (at(2, 1, 17, 30), at(2, 3, 0), none),
  )

  found = spells_of([day, line(:travel, sets_off, ends)])[0]
  expect found.awake_by_home == home.map(minute => minute - at(2, 1, 7, 10))
}

test "one minute of sleep restarts the time awake" {
  calls = [line(:call_out, at(2, 2, 1), at(2, 2, 2)), line(:call_out, at(2, 2, 2, 1), at(2, 2, 3))]
  expect spells_of(calls).map(spell => spell.awake_by_home) == [60, 59]
}

test "the time awake is unknown until the worker has slept" {
  days = [line(:shift, at(2, 1, 9), at(2, 1, 17)), line(:shift, at(2, 2, 9), at(2, 2, 17))]
  found = spells_of(days, Settings { lead_in: 0 })
  expect found.map(spell => spell.awake_by_home is none) == [true, false]
}

const napping = Settings { nap_length: 90 }

fn the_night() -> Commitment { line(:shift, at(2, 1, 22), at(2, 2, 6), commuting(45)) }

// Lists the sleeps from 1 February until `end`, apart from the one that the day begins with.
fn sleeps_until(
  end: Minute,
  commitments: [Commitment],
  settings: Settings = napping,
) -> List<Text> {
  spans = run(at(2, 1, 0), end, commitments, settings).timeline
  spans[1..].filter(span => span.activity == :asleep).map(span => clock_range(span.start, span.end))
}

test "the worker naps until they have to be up for a night shift" {
  expect sleeps_until(at(2, 2, 18), [the_night()]) == ["19:05-20:35", "07:45-12:06"]
}

test "a nap is part of the rest around it, and pulls the body clock" {
  with_nap = run(at(2, 1, 12), at(2, 2, 6), [the_night()], napping)
  expect clock_ranges(with_nap.rests) == ["12:00-20:35"] and with_nap.rests[0].minutes.asleep == 90
  without = run(at(2, 1, 12), at(2, 2, 6), [the_night()])
  expect without.samples[17 * 60].body_clock_lag.abs() < 1.0
  expect with_nap.samples[17 * 60].body_clock_lag < -15.0
}

test "the earliest and shortest night shift brings a nap" {
  (start, end, found) = each<(Minute, Minute, List<Text>)>(
    (at(2, 1, 18), at(2, 2, 0), ["16:30-18:00"]),
    (at(2, 1, 17, 59), at(2, 2, 0), []),
    (at(2, 1, 18), at(2, 1, 23, 59), []),
  )

  expect sleeps_until(end, [line(:shift, start, end)]) == found
}

test "so does the latest" {
  late = line(:shift, at(2, 2, 1, 59), at(2, 2, 10), [180, 60, 0, 0])
  expect sleeps_until(late.end, [late]) == ["20:29-21:59"]
  expect sleeps_until(late.end, [Commitment { ..late, start: at(2, 2, 2) }]) == []
}

test "a worker who's already asleep sleeps on" {
  late = [line(:shift, at(2, 2, 1, 30), at(2, 2, 9))]
  expect sleeps_until(at(2, 2, 9), late) == ["23:01-01:30"]
  expect run(at(2, 1, 0), at(2, 3, 0), late, napping) == run(at(2, 1, 0), at(2, 3, 0), late)
}

test "a nap counts even if its shift is after the scenario's end" {
  expect sleeps_until(at(2, 1, 20), [the_night()]) == ["19:05-20:00"]
}

test "a nap counts in the lead-in" {
  spell = run(at(2, 1, 21), at(2, 2, 21), [the_night()], napping).spells[0]
  expect (spell.slept_in_24h, spell.awake_by_home) == (9 * 60 + 39, 10 * 60 + 10)
}

test "a call breaks a nap, and the worker goes back to it" {
  call = line(:call_out, at(2, 1, 19, 30), at(2, 1, 19, 40))
  settings = Settings { ..napping, resume_within: each(0, 240) }
  expect sleeps_until(at(2, 2, 6), [the_night(), call], settings) == ["19:05-19:30", "19:40-20:35"]
}

test "a nap doesn't begin until the worker is sleepy enough, and ends when they're rested" {
  early = [line(:shift, at(2, 1, 18), at(2, 2, 2))]
  settings = Settings { nap_length: 240 }
  expect sleeps_until(at(2, 2, 2), early, settings) == ["15:20-16:56"]

  sleepiness = run(at(2, 1, 0), at(2, 2, 0), early, settings).samples.map(s => s.sleepiness)
  (begins, ends) = (15 * 60 + 20, 16 * 60 + 56)
  expect sleepiness[begins - 1] < settings.resume_at <= sleepiness[begins]
  expect sleepiness[ends - 1] > settings.wake_at >= sleepiness[ends]
}

test "a worker who's wide awake lies down and doesn't sleep" {
  early = [line(:shift, at(2, 1, 18), at(2, 2, 2), [0, 180, 0, 0])]
  expect sleeps_until(at(2, 2, 2), early) == []
}

test "a long nap ends when the worker is rested" {
  expect sleeps_until(at(2, 2, 6), [the_night()], Settings { nap_length: 240 }) == ["16:35-19:04"]
}
