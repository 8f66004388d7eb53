// Checks how the worker comes to the lead-in, and that a report doesn't turn on when that is.

import random
import ../calendar { Minute, TimeZone, WallTime }
import ../helpers { at, commuting, day, defaults, line, run, utc }
import ../model { DayMinutes, DebtDays, Level, Percent, Settings }
import ../roster { Activity, Commitment }

fn eight_hours_from(start: Minute) -> Commitment {
  line(:shift, start, start + 8 * 60, commuting(45))
}

// Returns a shift for each Monday to Friday, of which the first starts at `monday`.
fn weekdays(monday: Minute, weeks: Int) -> List<Commitment> {
  List.filled_by(weeks * 5, n => eight_hours_from(monday + (n / 5 * 7 + n % 5) * day))
}

fn is_about(found: Int, hours: Int, minutes: Int) -> Bool {
  (found - hours * 60 - minutes).abs() <= 5
}

test "five nights are as tiring, whichever day the period starts on" {
  (weeks, lead_in) = each((5, 28 * day), (14, 100 * day))
  nights = weekdays(at(2, 8) - weeks * 7 * day, weeks)
  start = each(at(2, 1), at(1, 30))
  report = run(start, start + 7 * day, nights, Settings { lead_in })
  expect is_about(report.low_alertness_minutes.work, 20, 6)
  expect report.spells.map(spell => (spell.lowest_alertness * 100.0).floor()).min() == 13.0
  expect report.spells.filter_map(spell => spell.awake_by_home).max() is some(longest)
    and is_about(longest, 20, 21)
}

test "one night is as tiring, whichever hour the period starts at" {
  settings = each(
    Settings { adaptation_percent: 100 },
    Settings { max_delay_per_day: 0 },
    Settings { max_advance_per_day: 0 },
    defaults,
  )

  start = at(2, 1, each(0..=22))
  report = run(start, start + 2 * day, [eight_hours_from(at(2, 1, 22))], settings)
  expect is_about(report.low_alertness_minutes.work, 5, 57)
}

test "after an hour's lead-in the worker is in the middle of an ordinary night" {
  report = run(at(2, 1), at(2, 3), [], Settings { lead_in: 60 })
  first = report.timeline[0]
  expect first.activity == :asleep and is_about(first.end - at(2, 1), 7, 10)
  expect is_about(report.minutes.asleep, 16, 18)
}

test "the days before the lead-in fill in no unknown" {
  settings = Settings { lead_in: 60 }
  spell = run(at(2, 1), at(2, 3), [eight_hours_from(at(2, 1, 8))], settings).spells[0]
  expect spell.slept_in_24h is none and spell.slept_in_48h is none
  expect spell.debt == 0 and spell.awake_by_home == 10 * 60 + 10

  // This worker woke before the lead-in began.
  later = run(at(2, 1, 12), at(2, 3, 12), [eight_hours_from(at(2, 1, 14))], settings).spells[0]
  expect later.awake_by_home is none
}

test "with no lead-in the worker starts awake, whatever the hour" {
  report = run(at(2, 1), at(2, 3), [eight_hours_from(at(2, 1, 8))], Settings { lead_in: 0 })
  expect report.samples[0].activity == :free and report.minutes.asleep == 12 * 60 + 51
  spell = report.spells[0]
  expect spell.slept_in_24h is none and spell.slept_in_48h is none and spell.awake_by_home is none
  expect spell.debt == 0 and 0.39 <= spell.lowest_alertness < 0.4
}

test "a call in the lead-in's first minute wakes the worker, who then goes back to sleep" {
  call = line(:call_out, at(2, 1, 2), at(2, 1, 2, 30))
  first = run(call.end, call.end + day, [call], Settings { lead_in: 30 }).samples[0]
  expect first.activity == :asleep and first.sleepiness < defaults.fall_asleep_at
}

test "a routine that takes seven weeks to settle has done so before the lead-in" {
  faint = Settings {
    lead_in: 1,
    pressure_rise: 21.2,
    rhythm_strength: 0.003,
    adaptation_percent: 0,
    sleep_need: 0,
  }

  lived = run(at(1, 1), at(1, 1) + 60 * day, [], faint).samples.map(sample => sample.activity)
  expect lived[day..] == lived[..59 * day]
}

test "a worker who has had no commitments brings no debt to work" {
  (start, settings) =
    each((at(2, 1), Settings { lead_in: 7 * day }), (at(2, 1, 23), Settings { debt_days: 28 }))

  work = line(:shift, start, start + 8 * 60)
  expect run(start, start + 2 * day, [work], settings).spells[0].debt == 0
}

test "the two things that can reverse a comparison have the examples that README.md gives" {
  (from_one, from_two) = (weekdays(at(1, 11, 1), 4), weekdays(at(1, 4, 2), 5))
  call = line(:call_out, at(1, 11, 11), at(1, 11, 13))
  (roster, days, low) = each(
    (from_two, 21, 0),
    (from_two, 28, 0),
    (from_two, 35, 25 * 60 + 50),
    (from_one, 28, 23 * 60 + 8),
    (from_one + [call], 28, 0),
    (weekdays(at(2, 1, 2) + 20, 1), 28, 29 * 60 + 42),
    (weekdays(at(2, 1, 2) + 30, 1), 28, 0),
  )

  report = run(at(2, 1), at(2, 8), roster, Settings { lead_in: days * day })
  expect report.low_alertness_minutes.work == low
}

// The clocks don't change in these places in January or February.
table Place | zone: Str {
  uk        | "Europe/London"
  behind    | "America/St_Johns"
  ahead     | "Asia/Kathmandu"
  far_ahead | "Pacific/Chatham"
}

type LeadIn = Int where 1 <= it <= 30 * day

// Returns what a worker does on the last of 60 free days, if every later day must be the same. They
// begin rested, and owe no sleep, and their body clock is on local time. The pressure has to repeat
// too, since some routines move by a minute every few days.
fn steady_routine(given: Settings) -> List<Activity>? {
  settings = Settings {
    ..given,
    lead_in: 0,
    starting_pressure: 0.0,
    adaptation_percent: 0,
    sleep_need: 0,
  }

  lived = run(0, 60 * day, [], settings, utc).samples
  if lived[58 * day..59 * day] != lived[59 * day..] { return none }

  lived[59 * day..].map(sample => sample.activity)
}

// Expects two days off, from a local time on 1 February, to follow `routine` and to have no debt.
fn expect_routine(routine: [Activity], place: Place, from: DayMinutes, settings: Settings) {
  zone = TimeZone(place.zone)
  start = zone.to_minute(WallTime { year: 2027, month: 2, day: 1, hour: 0, minute: 0 }) + from
  report = run(start, start + 2 * day, [], settings, zone)
  for n, sample in report.samples {
    expect sample.activity == routine[(from + n) % day] and sample.debt == 0
  }
}

test "any steady routine that meets the need is kept from the first minute, with no debt" (
  seed: u64,
  place: Place,
  from: DayMinutes,
  lead_in: LeadIn,
  debt_days: DebtDays,
) {
  set_time_limit(120s)
  var rng = random.new(seed)
  drawn = Settings {
    lead_in,
    debt_days,
    starting_pressure: rng.float(),
    pressure_rise: 15.0 + 6.0 * rng.float(),
    pressure_fall: 3.5 + 1.5 * rng.float(),
    fall_asleep_at: 0.6 + 0.1 * rng.float(),
    wake_at: 0.14 + 0.06 * rng.float(),
    rhythm_strength: 0.05 + 0.15 * rng.float(),
    low_point: rng.below(day),
    adaptation_percent: 0,
  }

  routine = steady_routine(drawn) else return
  sleep_need = routine.count(activity => activity == :asleep)
  expect_routine(routine, place, from, Settings { ..drawn, sleep_need })
}

test "the usual routine is kept from the first minute, however the body clock adapts" (
  place: Place,
  from: DayMinutes,
  lead_in: LeadIn,
  debt_days: DebtDays,
  starting_pressure: Level,
  adaptation_percent: Percent,
  sleep_memory: u16,
  max_delay_per_day: DayMinutes,
  max_advance_per_day: DayMinutes,
) {
  set_time_limit(120s)
  usual = List.filled_by(day, n => if 430 <= n < 1381 { Activity.free } else { :asleep })
  expect_routine(usual, place, from, Settings {
    lead_in,
    debt_days,
    starting_pressure,
    adaptation_percent,
    sleep_memory,
    max_delay_per_day,
    max_advance_per_day,
    sleep_need: 489,
  })
}

// The usual sleep is half a minute from `usual_mid_sleep`, so the body clock moves by some seconds
// in the lead-in's first days. That can tip a minute, so both of these lead-ins give it time to
// stop.
test "any run of shifts gives the same week, so long as the lead-in reaches back before it" (
  begins: DayMinutes,
  spare: LeadIn,
  adaptation_percent: Percent,
) {
  set_time_limit(120s)
  shifts = weekdays(at(1, 25) + begins, 2)
  week = run(at(2, 1), at(2, 8), shifts, Settings { adaptation_percent })
  longer =
    run(at(2, 1), at(2, 8), shifts, Settings { adaptation_percent, lead_in: 28 * day + spare })
  expect longer.timeline == week.timeline
  expect longer.low_alertness == week.low_alertness
}
