// Lives through a plan a minute at a time, and decides which of its free minutes are slept.

import ./body_clock { Angle, BodyClock, offset_from_seconds }
import ./calendar { RunMinute, TimeZone, run_minute_limit }
import ./model { Hours, Settings }
import ./recent_sleep { SleepWindow }
import ./roster { Activity, Demand }

// One minute, with the model's readings as it begins.
pub data Sample {
  activity: Activity,
  // The minutes by which recent sleep falls short of `sleep_need`. An i32 fits in the padding after
  // `activity`, where an Int would make a report a fifth larger.
  debt: i32,
  pressure: F64,    // From 0 to 1.
  sleepiness: F64,  // Pressure plus the daily rhythm and the debt's effect.
  // 1 less sleepiness and grogginess. During sleep, what it would be on being woken.
  alertness: F64,
  body_clock_lag: F64,  // In minutes behind the wall clock.
}

// `asleep` holds the sleep's first minute, and `woken` the minute at which a commitment cut it
// short.
type State = awake | asleep(RunMinute) | woken(RunMinute)

type Worker { state: State, pressure: F64, grogginess: F64, clock: BodyClock }

// The days off that come before a lead-in. Most routines settle in a week or two, but one with a
// faint rhythm can take months.
const days_to_settle = 365

// Those days, and the part of a day after them, have to be RunMinutes too. Even the longest lead-in
// starts late enough for that.
const earliest_start = -run_minute_limit + (days_to_settle + 1) * 1440

// Returns a sample for each minute of `planned`, which begins at `start`. The time for a nap is
// slept only if the worker is sleepy enough.
pub fn live(
  planned: [Demand],
  start: RunMinute,
  zone: TimeZone,
  settings: Settings,
) -> List<Sample> {
  require earliest_start <= start and start + planned.size <= run_minute_limit

  spec came_asleep = comes_asleep(start, zone, settings)

  claim result.size == planned.size
  claim every at in 0..result.size { keeps_to(planned[at], result[at].activity) }
  claim every at in 0..result.size {
    sleeps_when_sleepy(result, came_asleep, at, planned[at] == :nap_time, settings)
  }

  claim every at in 0..result.size {
    result[at].debt == recent_sleep.debt_at(result, at, settings)
  }

  claim every at in 1..result.size {
    drifts_gradually(result[at - 1], result[at], start + at, zone, settings)
  }

  var worker = Worker.arriving(start, zone, settings)
  var samples = List<Sample>(), window = SleepWindow()
  samples.reserve(planned.size)
  for done, demand in planned {
    // The samples so far tell which state the worker is in.
    invariant (worker.state is :asleep(_)) == was_asleep(samples, came_asleep, done)
    invariant if worker.state is :woken(minute) {
      is_woken_at(samples, came_asleep, minute - start, settings)
        and minute < start + done
        and is_awake_between(samples, minute - start, done)
    }

    invariant if worker.state is :awake {
      every woken in 0..done {
        not (is_woken_at(samples, came_asleep, woken, settings)
          and is_awake_between(samples, woken, done))
      }
    }

    // The body clock is one step on from what the last sample shows.
    invariant if done > 0 {
      body_offset(samples[done - 1], start + done - 1, zone) is some(before)
        and body_clock.is_gradual(before, worker.clock.offset, settings)
    }

    // The rules hold so far.
    invariant every at in 0..done {
      samples[at].debt == recent_sleep.debt_at(samples, at, settings)
    }

    invariant every at in 0..done {
      sleeps_when_sleepy(samples, came_asleep, at, planned[at] == :nap_time, settings)
    }

    // So does the limit on the body clock.
    invariant every at in 1..done {
      drifts_gradually(samples[at - 1], samples[at], start + at, zone, settings)
    }

    minute = start + done
    spec offset = worker.clock.offset
    wall = offset_from_seconds(zone.offset_at(minute))
    debt = recent_sleep.debt_after(samples, edit window, settings)
    samples.push(worker.step(minute, demand, wall, debt, settings))
    prove body_offset(samples[done], minute, zone) == offset
  }

  samples
}

// Returns the worker as a run begins at `start`, with their body clock on local time. They come to
// a lead-in settled in the routine of their days off.
fn Worker.arriving(start: RunMinute, zone: TimeZone, settings: Settings) -> Worker {
  require earliest_start <= start

  claim result.state is not :woken(_)
  claim if result.state is :asleep(since) { settings.lead_in > 0 and since < start }

  offset = zone.offset_at(start)
  clock = BodyClock(offset_from_seconds(offset), settings)
  var worker = Worker { state: :awake, pressure: 0.0, grogginess: 0.0, clock }
  if settings.lead_in == 0 {
    return Worker { ..worker, pressure: settings.starting_pressure }
  }

  // The days begin at local midnight, so the hour of `start` has no say in the routine. They're all
  // alike, so the last one is lived over and over, until that changes nothing.
  midnight = start - (start + offset.floor_div(60)).floor_mod(1440)
  for days in 0..days_to_settle {
    invariant if worker.state is :asleep(since) { midnight - days * 1440 <= since < midnight }

    day_before = worker

    // To live that day again, the worker goes back to its start just as they are. A sleep that's
    // under way goes back with them, so that it keeps its length. That decides how far it pulls the
    // body clock, if it runs on into the lead-in.
    if worker.state is :asleep(since) { worker.state = :asleep(since - 1440) }
    worker.take_time_off(midnight - 1440, midnight, settings)
    if worker == day_before { break }
  }

  worker.take_time_off(midnight, start, settings)
  worker
}

// Lives through free minutes that are only assumed. They bring no debt, and don't pull the body
// clock.
fn Worker.take_time_off(edit self, from: RunMinute, to: RunMinute, settings: Settings) {
  for minute in from..to {
    sleepiness = @pressure + @clock.rhythm(minute, settings)
    @spend_minute(next_state(@state, minute, :free, sleepiness, settings), settings)
  }
}

// Lives through one minute, in which the wall clock is `wall` ahead of UTC.
fn Worker.step(
  edit self,
  minute: RunMinute,
  demand: Demand,
  wall: Angle,
  debt: i32,
  settings: Settings,
) -> Sample {
  require if @state is :asleep(since) { since < minute }

  claim body_clock.is_gradual(old @clock.offset, @clock.offset, settings)

  sleepiness = @pressure + @clock.rhythm(minute, settings) + settings.debt_effect * F64(debt) / 60.0
  next = next_state(@state, minute, demand, sleepiness, settings)
  is_asleep = next is :asleep(_)
  sample = Sample {
    activity: if is_asleep { :asleep } else { demand.activity },
    debt,
    pressure: @pressure,
    sleepiness,
    alertness: 1.0 - sleepiness - @grogginess,
    body_clock_lag: @clock.lag(wall),
  }

  if not is_asleep and @state is :asleep(since) { @clock.note_sleep(since, minute, settings) }
  @clock.drift(wall, settings)
  @spend_minute(next, settings)
  sample
}

fn Worker.spend_minute(edit self, state: State, settings: Settings) {
  @state = state
  if state is :asleep(_) {
    @pressure = approach(@pressure, 0.0, settings.pressure_fall)
    @grogginess = approach(@grogginess, settings.grogginess, settings.grogginess_fade)
  } else {
    @pressure = approach(@pressure, 1.0, settings.pressure_rise)
    @grogginess = approach(@grogginess, 0.0, settings.grogginess_fade)
  }
}

fn next_state(
  state: State,
  minute: RunMinute,
  demand: Demand,
  sleepiness: F64,
  settings: Settings,
) -> State {
  is_free = demand is :free | :nap_time
  if state is :asleep(_) {
    needs_more = sleepiness > settings.wake_at
    if not needs_more { return :awake }
    return if is_free { state } else { :woken(minute) }
  }

  can_resume = state is :woken(woken_at) and minute - woken_at <= settings.resume_within
  tries_to_sleep = can_resume or demand == :nap_time
  is_sleepy =
    sleepiness >= settings.fall_asleep_at or (tries_to_sleep and sleepiness >= settings.resume_at)
  if is_free and is_sleepy { :asleep(minute) } else { state }
}

// Returns where a value is after a minute's exponential approach to `limit`.
fn approach(value: F64, limit: F64, time_constant: Hours) -> F64 {
  limit + (value - limit) * (-1.0 / (60.0 * time_constant)).exp()
}

// Whether the worker is already asleep as a run begins at `start`.
pub fn comes_asleep(start: RunMinute, zone: TimeZone, settings: Settings) -> Bool {
  require earliest_start <= start

  claim if settings.lead_in == 0 { not result }

  Worker.arriving(start, zone, settings).state is :asleep(_)
}

// Only a minute of rest can be slept, and nothing else about the plan changes.
pub spec fn keeps_to(demand: Demand, activity: Activity) -> Bool {
  if demand is :free | :nap_time {
    activity is :asleep | :free
  } else {
    activity == demand.activity
  }
}

// Whether the worker was asleep just before this position. `came_asleep` says so for the first.
pub spec fn was_asleep(samples: [Sample], came_asleep: Bool, at: Int) -> Bool {
  if at == 0 {
    came_asleep
  } else {
    1 <= at <= samples.size and samples[at - 1].activity == :asleep
  }
}

// Whether a commitment cut a sleep short at this position, before the worker was rested.
pub spec fn is_woken_at(samples: [Sample], came_asleep: Bool, at: Int, settings: Settings) -> Bool {
  0 <= at < samples.size
    and was_asleep(samples, came_asleep, at)
    and samples[at].activity is not :asleep | :free
    and samples[at].sleepiness > settings.wake_at
}

pub spec fn is_awake_between(samples: [Sample], from: Int, to: Int) -> Bool {
  0 <= from and to <= samples.size and every at in from..to { samples[at].activity != :asleep }
}

// Whether a commitment cut short the last sleep before `at`, and recently enough for the lower
// threshold.
pub spec fn may_resume(samples: [Sample], came_asleep: Bool, at: Int, settings: Settings) -> Bool {
  any woken in at - settings.resume_within..at {
    is_woken_at(samples, came_asleep, woken, settings) and is_awake_between(samples, woken, at)
  }
}

// The rule for the start and the end of sleep, which settles every minute of rest one way or the
// other. `samples` is a whole run.
pub spec fn sleeps_when_sleepy(
  samples: [Sample],
  came_asleep: Bool,
  at: Int,
  is_nap_time: Bool,
  settings: Settings,
) -> Bool {
  if not 0 <= at < samples.size { return false }

  now = samples[at]
  if now.activity is not :asleep | :free { return true }
  if was_asleep(samples, came_asleep, at) {
    return (now.activity == :asleep) == (now.sleepiness > settings.wake_at)
  }

  (now.activity == :asleep)
    == (now.sleepiness >= settings.fall_asleep_at
      or (now.sleepiness >= settings.resume_at
        and (is_nap_time or may_resume(samples, came_asleep, at, settings))))
}

// How far the body clock is ahead of UTC, by the sample for `minute`. The sample's own lag jumps
// when the wall clock does.
pub spec fn body_offset(sample: Sample, minute: Int, zone: TimeZone) -> Int? {
  if not -run_minute_limit <= minute <= run_minute_limit { return none }

  body_clock.offset_shown(sample.body_clock_lag, offset_from_seconds(zone.offset_at(minute)))
}

// Whether the body clock kept to its limits between two samples, of which `now` is for `minute`.
pub spec fn drifts_gradually(
  before: Sample,
  now: Sample,
  minute: Int,
  zone: TimeZone,
  settings: Settings,
) -> Bool {
  body_offset(before, minute - 1, zone) is some(from)
    and body_offset(now, minute, zone) is some(to)
    and body_clock.is_gradual(from, to, settings)
}
