// Checks how the worker comes to the lead-in, and that a report doesn't turn on when that is.

import ../calendar { Minute, TimeZone, WallTime }
import ../model { Settings }
import ../roster { Commitment }
import ../shiftsleep { Report, Scenario, simulate }

const day = 1440
const defaults = Settings {}
const london = TimeZone("Europe/London")

// Returns a minute of 2027 in London.
fn at(month: Int, date: Int, hour: Int = 0) -> Minute {
  london.to_minute(WallTime { year: 2027, month, day: date, hour, minute: 0 })
}

fn run(start: Minute, days: Int, roster: [Commitment], settings: Settings = defaults) -> Report {
  simulate(Scenario { start, end: start + days * day, commitments: roster }, london, settings)
}

fn shift(start: Minute) -> Commitment {
  Commitment {
    kind: :shift,
    start,
    end: start + 8 * 60,
    get_ready: 40,
    travel_before: 45,
    travel_after: 45,
    wind_down: 60,
  }
}

// Returns a shift for each Monday to Friday, of which the first starts at `monday`.
fn weekdays(monday: Minute, weeks: Int) -> List<Commitment> {
  List.filled_by(weeks * 5, n => shift(monday + (n / 5 * 7 + n % 5) * day))
}

fn is_about(found: Int, hours: Int, minutes: Int) -> Bool {
  (found - hours * 60 - minutes).abs() <= 5
}

test "five nights are as tiring, whichever day the period starts on" {
  (weeks, lead_in) = each((5, 28 * day), (14, 100 * day))
  nights = weekdays(at(2, 8) - weeks * 7 * day, weeks)
  report = run(each(at(2, 1), at(1, 30)), 7, nights, Settings { lead_in })
  expect is_about(report.low_alertness_minutes.work, 20, 6)
  expect report.spells.map(spell => (spell.lowest_alertness * 100.0).floor()).min() == 13.0
  expect report.spells.filter_map(spell => spell.awake_by_home).max() is some(longest)
    and is_about(longest, 20, 21)
}

test "one night is as tiring, whichever hour the period starts at" {
  settings = each(
    Settings { adaptation_percent: 100 },
    Settings { max_delay_per_day: 0 },
    Settings { max_advance_per_day: 0 },
    defaults,
  )

  report = run(at(2, 1, each(0..=22)), 2, [shift(at(2, 1, 22))], settings)
  expect is_about(report.low_alertness_minutes.work, 5, 57)
}

test "after an hour's lead-in the worker is in the middle of an ordinary night" {
  report = run(at(2, 1), 2, [], Settings { lead_in: 60 })
  first = report.timeline[0]
  expect first.activity == :asleep and is_about(first.end - at(2, 1), 7, 10)
  expect is_about(report.minutes.asleep, 16, 18)
}

test "the days before the lead-in fill in no unknown" {
  spell = run(at(2, 1), 2, [shift(at(2, 1, 8))], Settings { lead_in: 60 }).spells[0]
  expect spell.slept_in_24h is none and spell.slept_in_48h is none
  expect spell.debt == 0 and spell.awake_by_home == 10 * 60 + 10

  // This worker woke before the lead-in began.
  later = run(at(2, 1, 12), 2, [shift(at(2, 1, 14))], Settings { lead_in: 60 }).spells[0]
  expect later.awake_by_home is none
}

test "with no lead-in the worker starts awake, whatever the hour" {
  report = run(at(2, 1), 2, [shift(at(2, 1, 8))], Settings { lead_in: 0 })
  expect report.samples[0].activity == :free and report.minutes.asleep == 12 * 60 + 51
  spell = report.spells[0]
  expect spell.slept_in_24h is none and spell.slept_in_48h is none and spell.awake_by_home is none
  expect spell.debt == 0 and 0.39 <= spell.lowest_alertness < 0.4
}

test "a worker who has had no commitments brings no debt to work" {
  (start, settings) =
    each((at(2, 1), Settings { lead_in: 7 * day }), (at(2, 1, 23), Settings { debt_days: 28 }))

  work = Commitment { kind: :shift, start, end: start + 8 * 60 }
  expect run(start, 2, [work], settings).spells[0].debt == 0
}
