// Checks whole reports against a slow, plain version of the model, which shares no code with it.
// Rounding mustn't tip a threshold. So in the run it's given the library's own sleepiness to decide
// by, and for the days off before that, its curves are written to round as the library's do.

import math { tau }
import ../calendar { TimeZone }
import ../model { NapMinutes, Settings }
import ../periods { Period, Totals }
import ../random_rosters { crowded_roster, random_nights, random_roster, roster_days }
import ../roster { Activity, Commitment }
import ../shiftsleep { Report, Scenario, simulate, whole_run }
import ../spells { Spell }
import ../worker { Sample }

// A change of the clocks, with its Unix time and the minutes by which they're ahead of UTC before
// and after it. These are written out so that the plain model needn't ask the library for them.
table Change        | zone: Str             | time: Int     | before: F64 | after: F64 {
  london_spring     | "Europe/London"       | 1_806_195_600 | 0.0         | 60.0
  london_autumn     | "Europe/London"       | 1_824_944_400 | 60.0        | 0.0
  behind_utc        | "America/New_York"    | 1_825_567_200 | -240.0      | -300.0
  behind_by_a_half  | "America/St_Johns"    | 1_805_002_200 | -210.0      | -150.0
  by_half_an_hour   | "Australia/Lord_Howe" | 1_806_764_400 | 660.0       | 630.0
  by_a_quarter      | "Asia/Kathmandu"      | 504_901_800   | 330.0       | 345.0
  over_12_hours     | "Pacific/Chatham"     | 1_821_880_800 | 765.0       | 825.0
  across_date_line  | "Pacific/Apia"        | 1_325_239_200 | -600.0      | 840.0
  by_part_of_minute | "Africa/Monrovia"     | 63_593_100    | -44.5       | 0.0
  before_1970       | "America/Chicago"     | -84_384_000   | -360.0      | -300.0
}

fn is_during(c: Commitment, minute: Int) -> Bool { c.start <= minute < c.end }

fn is_on_the_way(c: Commitment, minute: Int) -> Bool {
  c.start - c.travel_before <= minute < c.start or c.end <= minute < c.end + c.travel_after
}

fn required(roster: [Commitment], minute: Int) -> Activity? {
  now = roster.filter(c => is_during(c, minute)).map(c => c.kind)
  if now.has(:call_out) { return :call_out }
  if now.has(:shift) { return :work }
  if now.has(:travel) or roster.any(c => is_on_the_way(c, minute)) { return :travel }
  if now.has(:duty) { return :duty }
  if roster.any(c => 0 < c.start - c.travel_before - minute <= c.get_ready) {
    return :getting_ready
  }

  if roster.any(c => 0 <= minute - c.end - c.travel_after < c.wind_down) { return :winding_down }

  none
}

fn ahead_of_utc(change: Change, minute: Int) -> F64 {
  if minute < change.time / 60 { change.before } else { change.after }
}

fn is_night_shift(c: Commitment, change: Change) -> Bool {
  hour = (F64(c.start) + ahead_of_utc(change, c.start)).floor_mod(1440.0) / 60.0
  c.kind == :shift and (hour >= 18.0 or hour < 2.0) and c.end - c.start >= 6 * 60
}

fn is_lying_down(roster: [Commitment], minute: Int, change: Change, s: Settings) -> Bool {
  roster.any(c => {
    until_up = c.start - c.travel_before - c.get_ready - minute
    1 <= until_up <= s.nap_length and is_night_shift(c, change)
  })
}

fn shorter_way(minutes: F64) -> F64 { (minutes + 720.0).floor_mod(1440.0) - 720.0 }

fn rhythm_at(body_time: F64, s: Settings) -> F64 {
  ticks = shorter_way(body_time - F64(s.low_point)) * 1440.0
  s.rhythm_strength * (tau * ticks / (1440.0 * 1440.0)).cos()
}

// `slept` is the minutes of the sleep that's under way.
data Body { pressure: F64, grogginess: F64 = 0.0, slept: Int = 0 }

fn Body.pass_minute(edit self, is_asleep: Bool, s: Settings) {
  fade = (-1.0 / 60.0 / s.grogginess_fade).exp()
  if is_asleep {
    @pressure *= (-1.0 / (60.0 * s.pressure_fall)).exp()
    @grogginess = s.grogginess - (s.grogginess - @grogginess) * fade
    @slept += 1
  } else {
    @pressure = 1.0 - (1.0 - @pressure) * (-1.0 / (60.0 * s.pressure_rise)).exp()
    @grogginess *= fade
    @slept = 0
  }
}

// Lives through every minute of a year off, from a local midnight, and on until `start`.
fn after_days_off(start: Int, ahead: F64, s: Settings) -> Body {
  var body = Body { pressure: 0.0 }
  time_of_day = (F64(start) + ahead).floor_mod(1440.0)
  rhythms = List.filled_by(1440, n => rhythm_at(F64(n) + time_of_day.floor_mod(1.0), s))
  for n in 0..365 * 1440 + time_of_day.floor().to_int_clamped(0, 1439) {
    sleepiness = body.pressure + rhythms[n % 1440]
    is_asleep = if body.slept > 0 { sleepiness > s.wake_at } else { sleepiness >= s.fall_asleep_at }
    body.pass_minute(is_asleep, s)
  }

  body
}

// `scenario` covers all of `run`, which includes any lead-in.
fn expect_minutes(run: [Sample], scenario: Scenario, change: Change, s: Settings) {
  var body = if s.lead_in == 0 {
    Body { pressure: s.starting_pressure }
  } else {
    after_days_off(scenario.start, change.before, s)
  }

  var clock = change.before, mid_sleep = F64(s.usual_mid_sleep) - change.before, woken: Int? = none
  for at, sample in run {
    Body { pressure, grogginess, slept } = body
    minute = scenario.start + at
    wall = ahead_of_utc(change, minute)
    rhythm = rhythm_at(F64(minute.floor_mod(1440)) + clock, s)
    expect sample.pressure.is_near(pressure, 1e-9) and 0.0 <= sample.pressure <= 1.0
    hours_owed = F64(sample.debt) / 60.0
    expect sample.sleepiness.is_near(pressure + rhythm + hours_owed * s.debt_effect, 1e-4)
    expect sample.alertness.is_near(1.0 - sample.sleepiness - grogginess, 1e-9)
    expect shorter_way(sample.body_clock_lag - (wall - clock)).abs() < 0.02

    duty = required(scenario.commitments, minute)
    was_just_woken = woken is some(then) and minute - then <= s.resume_within
    is_napping = is_lying_down(scenario.commitments, minute, change, s)
    threshold = if was_just_woken or is_napping { s.resume_at } else { s.fall_asleep_at }
    wants_sleep = if slept > 0 {
      sample.sleepiness > s.wake_at
    } else {
      sample.sleepiness >= threshold
    }

    expect sample.activity == (duty else if wants_sleep { :asleep } else { :free })

    body.pass_minute(sample.activity == :asleep, s)
    if sample.activity != :asleep and slept > 0 {
      weight = F64(slept) / F64(slept + s.sleep_memory)
      mid_sleep += weight * shorter_way(F64(minute.floor_mod(1440)) - F64(slept) / 2.0 - mid_sleep)
      woken = if wants_sleep { minute } else { none }
    }

    lateness = shorter_way(mid_sleep + wall - F64(s.usual_mid_sleep))
    gap = shorter_way(wall - lateness * F64(s.adaptation_percent) / 100.0 - clock)
    clock += gap.clamp(-F64(s.max_delay_per_day) / 1440.0, F64(s.max_advance_per_day) / 1440.0)
  }
}

// Entry n is the minutes slept in the first n of the run.
fn sleep_so_far(run: [Sample]) -> List<Int> {
  var totals: List<Int> = [0]
  for at, sample in run {
    totals.push(totals[at] + if sample.activity == :asleep { 1 } else { 0 })
  }

  totals
}

fn expect_debts(run: [Sample], s: Settings) {
  slept = sleep_so_far(run)
  for at, sample in run {
    var owed = 0
    for back in 1..=s.debt_days {
      from = at - back * 1440
      if from >= 0 { owed += s.sleep_need - (slept[from + 1440] - slept[from]) }
    }

    expect sample.debt == max(owed, 0)
  }
}

fn tally(activities: [Activity]) -> List<Int> {
  Activity.all.map(a => activities.count(b => b == a))
}

fn listed(t: Totals) -> List<Int> {
  [t.asleep, t.free, t.winding_down, t.getting_ready, t.duty, t.travel, t.work, t.call_out]
}

fn expect_totals(report: Report, scenario: Scenario, s: Settings) {
  activities = report.samples.map(sample => sample.activity)
  expect listed(report.minutes) == tally(activities)
  expect listed(report.minutes).sum() == scenario.end - scenario.start

  low = report.samples.filter(m => m.activity != :asleep and m.alertness < s.low_alertness_below)
  expect listed(report.low_alertness_minutes) == tally(low.map(sample => sample.activity))

  for period in report.rests + report.time_off + report.low_alertness {
    inside = activities[period.start - scenario.start..period.end - scenario.start]
    expect listed(period.minutes) == tally(inside)
  }
}

// Whether a minute of a line's journey is in its own spell, and that has a journey the same way.
fn is_needless(roster: [Commitment], c: Commitment, minute: Int) -> Bool {
  if c.kind is :duty | :travel { return false }

  var first = c.start, end = c.end
  while is_working(roster, first - 1) { first -= 1 }
  while is_working(roster, end) { end += 1 }

  work = roster.filter(line => line.kind is :shift | :call_out)
  (first <= minute < c.start and work.any(line => line.start == first and line.travel_before > 0))
    or (c.end <= minute < end and work.any(line => line.end == end and line.travel_after > 0))
}

fn expect_clashes(report: Report, scenario: Scenario) {
  var expected = List<(Int, Int, Int)>(), lost = Set<(Int, Text)>()
  for index, c in scenario.commitments {
    wanted = if c.kind == :shift { "work" } else { c.kind.name }
    var minutes = 0, travel = 0
    for at, sample in report.samples {
      minute = scenario.start + at
      if is_during(c, minute) and sample.activity.name != wanted {
        minutes += 1
        lost.add((minute, wanted))
      }

      if not is_on_the_way(c, minute) or sample.activity == :travel { continue }
      if is_needless(scenario.commitments, c, minute) { continue }

      travel += 1
      lost.add((minute, "travel"))
    }

    if minutes > 0 or travel > 0 { expected.push((index, minutes, travel)) }
  }

  expect report.clashes.map(c => (Int(c.commitment), c.minutes_lost, c.travel_lost)) == expected
  expect report.lost_to_clashes == lost.size
}

fn is_working(roster: [Commitment], minute: Int) -> Bool {
  required(roster, minute) is some(:work | :call_out)
}

// Returns the spells that begin `lead_in` minutes or more into a run, which `scenario` covers.
fn plain_spells(run: [Sample], scenario: Scenario, lead_in: Int) -> List<Spell> {
  Scenario { start, commitments, .. } = scenario
  slept = sleep_so_far(run)
  var found = List<Spell>()
  for first in lead_in..run.size {
    if not is_working(commitments, start + first) { continue }
    if is_working(commitments, start + first - 1) { continue }

    var end = first, woke = first
    while end < run.size and is_working(commitments, start + end) { end += 1 }
    while woke > 0 and run[woke - 1].activity != :asleep { woke -= 1 }

    var home = end
    while home < run.size and required(commitments, start + home) == :travel { home += 1 }

    found.push(Spell {
      start: start + first,
      end: start + end,
      slept_in_24h: if first >= 1440 { slept[first] - slept[first - 1440] } else { none },
      slept_in_48h: if first >= 2880 { slept[first] - slept[first - 2880] } else { none },
      debt: run[first].debt,
      lowest_alertness: run[first..end].sorted_by(sample => sample.alertness)[0].alertness,
      awake_by_home: if woke > 0 and home < run.size { home - woke } else { none },
    })
  }

  found
}

// The lead-in has to leave some of the days to report on.
type LeadIn = Int where 0 <= it < roster_days * 1440

fn expect_agreement(
  seed: u64,
  change: Change,
  lead_in: LeadIn,
  given: Settings,
  has_nights: Bool = false,
) {
  zone = TimeZone(change.zone)
  settings = Settings { ..given, lead_in: 0 }
  start = change.time / 60 - 2000
  var roster = random_roster(seed, start)
  if has_nights {
    roster += random_nights(seed, start, zone.offset_at(start) / 60)
  }

  scenario = Scenario { start, end: start + roster_days * 1440, commitments: roster }
  report = simulate(scenario, zone, settings)
  expect_minutes(report.samples, scenario, change, settings)
  expect_debts(report.samples, settings)
  expect_totals(report, scenario, settings)
  expect_clashes(report, scenario)
  expect report.spells == plain_spells(report.samples, scenario, 0)

  backward = simulate(Scenario { ..scenario, commitments: roster.reversed() }, zone, settings)
  expect backward.samples == report.samples

  // If the first minutes are a lead-in, the worker comes to them settled, and they aren't reported.
  (rest, settled) = (Scenario { ..scenario, start: start + lead_in }, Settings { ..given, lead_in })
  run = whole_run(rest, zone, settled)
  expect_minutes(run, scenario, change, settled)
  expect_debts(run, settled)

  later = simulate(rest, zone, settled)
  expect later.samples == run[lead_in..]
  expect_totals(later, rest, settings)
  expect_clashes(later, rest)
  expect later.spells == plain_spells(run, scenario, lead_in)
}

test "any roster across a clock change agrees with the plain model" (
  seed: u64,
  change: Change,
  lead_in: LeadIn,
) {
  set_time_limit(120s)
  expect_agreement(seed, change, lead_in, Settings {})
}

test "any settings agree with the plain model" (
  seed: u64,
  change: Change,
  lead_in: LeadIn,
  settings: Settings,
) {
  set_time_limit(120s)
  expect_agreement(seed, change, lead_in, settings)
}

test "every change of the clocks agrees with the plain model, in the report or in the lead-in" {
  expect_agreement(1, each(Change.all), each(1000, 3000), Settings {})
}

// The run has to outlast `debt_days` for sleep to drop out of the debt.
test "a debt that looks back over only some of the days agrees with the plain model" {
  settings = Settings { debt_days: each(1..roster_days), sleep_need: each(480, 700) }
  expect_agreement(each(1, 2, 3), :london_spring, 3000, settings)
}

test "naps of any length agree with the plain model, on rosters with many nights" (
  seed: u64,
  change: Change,
  lead_in: LeadIn,
  nap_length: NapMinutes,
) {
  set_time_limit(120s)
  expect_agreement(seed, change, lead_in, Settings { nap_length }, has_nights: true)
}

test "naps agree with the plain model across every change of the clocks" {
  settings = Settings { nap_length: each(90, 240) }
  expect_agreement(1, each(Change.all), 3000, settings, has_nights: true)
}

test "crowded lines clash as in the plain model, wherever the period cuts them" (seed: u64) {
  (start, end) = each((0, 40), (0, 15), (15, 18), (18, 40))
  scenario = Scenario { start, end, commitments: crowded_roster(seed) }
  expect_clashes(simulate(scenario, TimeZone("UTC"), Settings { lead_in: 0 }), scenario)
}
