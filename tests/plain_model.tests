// Checks whole reports against a slow, plain version of the model, which shares no code with it.
// It's given the report's own sleepiness to decide by, so that rounding can't tip a threshold.

import math { tau }
import random
import ../calendar { TimeZone }
import ../model { Settings }
import ../periods { Period, Totals }
import ../roster { Activity, Commitment, Kind }
import ../shiftsleep { Report, Scenario, simulate }

const london = TimeZone("Europe/London")
const days = 4

// Each is a minute at which London's clocks change, with their offsets before and after it.
const changes = [(1_806_195_600 / 60, 0.0, 60.0), (1_824_944_400 / 60, 60.0, 0.0)]

fn random_roster(seed: u64, start: Int) -> List<Commitment> {
  var rng = random.new(seed), roster = List<Commitment>()
  for _ in 0..rng.below(12) {
    begins = start - 300 + rng.below(days * 1440 + 600)
    longest = [1, 30, 800][rng.below(3)]
    margin = [1, 90][rng.below(2)]
    roster.push(Commitment {
      kind: Kind.all[rng.below(4)],
      start: begins,
      end: begins + 1 + rng.below(longest),
      get_ready: rng.below(margin),
      travel_before: rng.below(margin),
      travel_after: rng.below(margin),
      wind_down: rng.below(margin),
    })
  }

  roster
}

fn is_during(c: Commitment, minute: Int) -> Bool { c.start <= minute < c.end }

fn is_on_the_way(c: Commitment, minute: Int) -> Bool {
  c.start - c.travel_before <= minute < c.start or c.end <= minute < c.end + c.travel_after
}

fn required(roster: [Commitment], minute: Int) -> Activity? {
  now = roster.filter(c => is_during(c, minute)).map(c => c.kind)
  if now.has(:call_out) { return :call_out }
  if now.has(:shift) { return :work }
  if now.has(:travel) or roster.any(c => is_on_the_way(c, minute)) { return :travel }
  if now.has(:duty) { return :duty }
  if roster.any(c => 0 < c.start - c.travel_before - minute <= c.get_ready) {
    return :getting_ready
  }

  if roster.any(c => 0 <= minute - c.end - c.travel_after < c.wind_down) { return :winding_down }

  none
}

fn shorter_way(minutes: F64) -> F64 { (minutes + 720.0).floor_mod(1440.0) - 720.0 }

fn expect_minutes(report: Report, scenario: Scenario, change: (Int, F64, F64), s: Settings) {
  var pressure: F64 = s.starting_pressure, grogginess = 0.0, body = change.1
  var mid_sleep = F64(s.usual_mid_sleep) - change.1, slept = 0, woken: Int? = none
  for at, sample in report.samples {
    minute = scenario.start + at
    wall = if minute < change.0 { change.1 } else { change.2 }
    body_time = F64(minute % 1440) + body
    rhythm = s.rhythm_strength * (tau * (body_time - F64(s.low_point)) / 1440.0).cos()
    expect sample.pressure.is_near(pressure, 1e-9) and 0.0 <= sample.pressure <= 1.0
    expect sample.sleepiness.is_near(pressure + rhythm, 1e-4)
    expect sample.alertness.is_near(1.0 - sample.sleepiness - grogginess, 1e-9)
    expect shorter_way(sample.body_clock_lag - (wall - body)).abs() < 0.02

    duty = required(scenario.commitments, minute)
    was_just_woken = woken is some(then) and minute - then <= s.resume_within
    threshold = if was_just_woken { s.resume_at } else { s.fall_asleep_at }
    wants_sleep = if slept > 0 {
      sample.sleepiness > s.wake_at
    } else {
      sample.sleepiness >= threshold
    }

    expect sample.activity == (duty else if wants_sleep { :asleep } else { :free })

    fade = (-1.0 / 60.0 / s.grogginess_fade).exp()
    if sample.activity == :asleep {
      pressure *= (-1.0 / 60.0 / s.pressure_fall).exp()
      grogginess = s.grogginess - (s.grogginess - grogginess) * fade
      slept += 1
    } else {
      pressure = 1.0 - (1.0 - pressure) * (-1.0 / 60.0 / s.pressure_rise).exp()
      grogginess *= fade
      if slept > 0 {
        weight = F64(slept) / F64(slept + s.sleep_memory)
        mid_sleep += weight * shorter_way(F64(minute % 1440) - F64(slept) / 2.0 - mid_sleep)
        woken = if duty is none { none } else { minute }
        slept = 0
      }
    }

    lateness = shorter_way(mid_sleep + wall - F64(s.usual_mid_sleep))
    gap = shorter_way(wall - lateness * F64(s.adaptation_percent) / 100.0 - body)
    body += gap.clamp(-F64(s.max_delay_per_day) / 1440.0, F64(s.max_advance_per_day) / 1440.0)
  }
}

fn tally(activities: [Activity]) -> List<Int> {
  Activity.all.map(a => activities.count(b => b == a))
}

fn listed(t: Totals) -> List<Int> {
  [t.asleep, t.free, t.winding_down, t.getting_ready, t.duty, t.travel, t.work, t.call_out]
}

fn expect_totals(report: Report, scenario: Scenario, s: Settings) {
  activities = report.samples.map(sample => sample.activity)
  expect listed(report.minutes) == tally(activities)
  expect listed(report.minutes).sum() == scenario.end - scenario.start

  low = report.samples.filter(m => m.activity != :asleep and m.alertness < s.low_alertness_below)
  expect listed(report.low_alertness_minutes) == tally(low.map(sample => sample.activity))

  for period in report.rests + report.time_off + report.low_alertness {
    inside = activities[period.start - scenario.start..period.end - scenario.start]
    expect listed(period.minutes) == tally(inside)
  }
}

fn expect_clashes(report: Report, scenario: Scenario) {
  var expected = List<(Int, Int, Int)>()
  for index, c in scenario.commitments {
    wanted = if c.kind == :shift { "work" } else { c.kind.name }
    var minutes = 0, travel = 0
    for at, sample in report.samples {
      if is_during(c, scenario.start + at) and sample.activity.name != wanted { minutes += 1 }
      if is_on_the_way(c, scenario.start + at) and sample.activity != :travel { travel += 1 }
    }

    if minutes > 0 or travel > 0 { expected.push((index, minutes, travel)) }
  }

  expect report.clashes.map(c => (Int(c.commitment), c.minutes_lost, c.travel_lost)) == expected
}

fn expect_agreement(seed: u64, is_autumn: Bool, given: Settings) {
  settings = Settings { ..given, lead_in: 0 }
  change = changes[Int(is_autumn)]
  start = change.0 - 2000
  roster = random_roster(seed, start)
  scenario = Scenario { start, end: start + days * 1440, commitments: roster }
  report = simulate(scenario, london, settings)
  expect_minutes(report, scenario, change, settings)
  expect_totals(report, scenario, settings)
  expect_clashes(report, scenario)

  backward = simulate(Scenario { ..scenario, commitments: roster.reversed() }, london, settings)
  expect backward.samples == report.samples
}

test "any roster across a clock change agrees with the plain model" (seed: u64, is_autumn: Bool) {
  set_time_limit(120s)
  expect_agreement(seed, is_autumn, Settings {})
}

test "so do any settings" (seed: u64, is_autumn: Bool, settings: Settings) {
  set_time_limit(120s)
  expect_agreement(seed, is_autumn, settings)
}
