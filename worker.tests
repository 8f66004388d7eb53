import random
import ./helpers { clock_range, day, defaults, line, run, utc }
import ./random_rosters { random_roster, roster_days }
import ./roster { Commitment, plan }

const ignoring_debt = Settings { debt_effect: 0.0 }

// Minute 0 is a midnight that follows four free weeks, in a place whose clocks never change.
fn lived(commitments: [Commitment], days: Int, settings: Settings = defaults) -> List<Sample> {
  samples = live(plan(commitments, -28 * day, days * day), -28 * day, utc, settings)
  copy samples[28 * day..]
}

// Lists the sleeps, as in "00:00-07:10 23:01-00:00".
fn sleeps(samples: [Sample]) -> Text {
  var found = List<Text>(), at = 0
  for stretch in samples.chunks_by(sample => sample.activity) {
    if stretch[0].activity == :asleep { found.push(clock_range(at, at + stretch.size, utc)) }
    at += stretch.size
  }

  found.join(" ")
}

test "with no commitments the worker sleeps an ordinary night, whatever starting_pressure is" {
  samples = lived([], 2, Settings { starting_pressure: each(0.0, 0.3, 1.0) })
  expect sleeps(samples) == "00:00-07:10 23:01-07:10 23:01-00:00"
  expect samples.all(sample => sample.body_clock_lag.abs() < 1.0)
}

test "pressure follows its two exponential curves" {
  samples = lived([], 1)
  expect samples[252].pressure.is_near(samples[0].pressure / 1.0.exp(), 1e-9)
  expect (1.0 - samples[480 + 546].pressure).is_near(
    (1.0 - samples[480].pressure) / 0.5.exp(),
    1e-9,
  )
}

test "after a short call in the night the worker goes back to sleep" {
  expect sleeps(lived([line(:call_out, 120, 150)], 1)) == "00:00-02:00 02:30-07:25 23:07-00:00"
}

test "after a call near morning the worker isn't sleepy enough, and stays up" {
  expect sleeps(lived([line(:call_out, 360, 370)], 1, ignoring_debt)) == "00:00-06:00 22:15-00:00"
}

test "the lower threshold lasts exactly as long as it's set to" {
  expect lived([line(:call_out, 120, 360)], 1)[360].activity == :asleep
  expect lived([line(:call_out, 120, 361)], 1)[361].activity == :free
  expect lived([line(:call_out, 120, 121)], 1, Settings { resume_within: 0 })[121].activity == :free
}

test "however long the lower threshold lasts, it needs a waking and ends with the next sleep" {
  lasting = Settings { resume_within: 100 * day }
  commitments = each(List<Commitment>(), [line(:call_out, 120, 150)])
  expect lived(commitments, 3, lasting) == lived(commitments, 3)
}

test "a call during the evening doesn't lower the threshold" {
  expect sleeps(lived([line(:call_out, 20 * 60, 20 * 60 + 10)], 1)) == sleeps(lived([], 1))
}

test "a call in the very minute that the worker wakes, rested, doesn't lower the threshold" {
  night = Commitment { kind: :shift, start: 22 * 60, end: day + 9 * 60, wind_down: 60 }
  wakes = day + 14 * 60 + 23
  commitments: List<Commitment> = each([night], [night, line(:call_out, wakes, wakes + 10)])
  expect sleeps(lived(commitments, 3, ignoring_debt)) == "00:00-07:10 10:00-14:23 00:39-08:27"
}

// The plain model could share a mistake in the rule for sleep, so this doesn't go by it.
test "duties that only take waking minutes change no sleep" (seed: u64, resume_within: u16) {
  settings = Settings { lead_in: 0, resume_within }
  roster = random_roster(seed, 0)
  idle = run(0, roster_days * day, roster, settings, utc)
  var rng = random.new(seed), duties = List<Commitment>()
  for span in idle.timeline.filter(span => span.activity == :free) {
    inside = span.start + rng.below(span.end - span.start)
    (start, end) = ([span.start, inside][rng.below(2)], [inside + 1, span.end][rng.below(2)])
    duties.push(line(:duty, start, end))
  }

  busy = run(0, roster_days * day, roster + duties, settings, utc)
  expect busy.timeline.filter(span => span.activity == :asleep)
    == idle.timeline.filter(span => span.activity == :asleep)
}

test "a call isn't foreseen" {
  expect lived([line(:call_out, 120, 150)], 1)[..120] == lived([], 1)[..120]
}

test "sleep after a night shift is short, since the body clock says that it's day" {
  night = Commitment { kind: :shift, start: 22 * 60, end: day + 7 * 60, wind_down: 60 }
  expect sleeps(lived([night], 3, ignoring_debt)) == "00:00-07:10 08:00-12:44 00:18-08:22"
}

test "an exhausted worker stays awake through a commitment of any length" {
  samples = lived([line(:duty, 0, 5 * day)], 6)
  expect samples[..5 * day].all(sample => sample.activity == :duty and sample.pressure < 1.0)
  expect samples[5 * day].activity == :asleep
}

test "grogginess lowers alertness on waking, and fades" {
  samples = lived([line(:call_out, 180, 300)], 1)
  grogginess = samples.map(sample => 1.0 - sample.sleepiness - sample.alertness)
  expect grogginess[180].is_near(0.4, 0.001)
  expect grogginess[210].is_near(0.4 / 1.0.exp(), 0.001)
  expect grogginess[22 * 60].is_near(0.0, 0.001)
}

test "a week of nights delays the body clock, and days off bring it back" {
  nights = List.filled_by(7, n => Commitment {
    kind: :shift,
    start: n * day + 22 * 60,
    end: n * day + 31 * 60,
  })

  samples = lived(nights, 21, ignoring_debt)
  expect samples[8 * day].body_clock_lag.round() == 202.0
  expect samples[20 * day].body_clock_lag.abs() < 10.0
}

fn debts(samples: [Sample]) -> List<i32> { samples.map(sample => sample.debt) }

test "ordinary nights leave no debt" { expect debts(lived([], 3)).max() == 0 }

test "a lost night is owed until it drops out of the days that are counted" {
  lost = line(:duty, 22 * 60, day + 8 * 60)
  (debt_days, owed) = each((1, 480), (7, 7 * 480 - 6 * 489))
  found = debts(lived([lost], 12, Settings { debt_days }))
  expect found[lost.end] == owed
  expect found[lost.start + debt_days * day] > 0
  expect found[lost.end + (debt_days + 2) * day..].max() == 0
}

test "a young run owes only for its whole days, and the debt stops growing after debt_days" {
  settings = Settings { sleep_need: 1439, debt_days: 28 }
  found = debts(live(List.filled(30 * day, Demand.duty), 0, utc, settings))
  expect found[..day].max() == 0
  expect (found[day], found[2 * day - 1], found[2 * day]) == (1439, 1439, 2 * 1439)
  expect (found[28 * day - 1], found[28 * day], found[29 * day])
    == (27 * 1439, 28 * 1439, 28 * 1439)
}

test "each hour of debt adds debt_effect to sleepiness, and takes it off alertness" {
  // With no sleep in either run, nothing else can differ between them.
  planned = List.filled(day + 1, Demand.duty)
  owing = live(planned, 0, utc, Settings { sleep_need: 450, debt_effect: 0.02 })[day]
  plain = live(planned, 0, utc, ignoring_debt)[day]
  expect owing.debt == 450 and owing.pressure == plain.pressure
  expect (owing.sleepiness - plain.sleepiness).is_near(0.15, 1e-9)
  expect (plain.alertness - owing.alertness).is_near(0.15, 1e-9)
}

test "one full sleep doesn't undo a week of short nights" {
  early = List.filled_by(7, n => line(:call_out, n * day + 4 * 60, n * day + 23 * 60))
  noon = 8 * day + 12 * 60
  expect lived(early, 9)[noon].debt == 9 * 60
  expect lived(early, 9)[noon..].count(sample => sample.activity == :asleep)
    > lived(early, 9, ignoring_debt)[noon..].count(sample => sample.activity == :asleep)
}

test "with debt_effect 0, the debt changes nothing else" (seed: u64, given: Settings) {
  settings = Settings { ..given, lead_in: day, debt_effect: 0.0 }
  roster = random_roster(seed, 0)
  owing = run(0, roster_days * day, roster, settings, utc)
  clear = run(0, roster_days * day, roster, Settings { ..settings, sleep_need: 0 }, utc)
  expect owing.samples.map(sample => Sample { ..sample, debt: 0 }) == clear.samples
}
