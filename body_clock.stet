// The body keeps a time zone of its own, which drifts toward the wall clock's and toward the hours
// that the worker has lately slept.

import math { tau }
import zone
import ./calendar { RunMinute }
import ./model { Settings }

// A tick is a 1,440th of a minute, so a rate in minutes a day is the same number in ticks a minute.
const ticks_per_minute = 1440
const ticks_per_second = 24
const ticks_per_day = 1440 * ticks_per_minute

// A difference between two times of day, in ticks, going the shorter way around the clock.
pub type Angle = Int where -ticks_per_day / 2 <= it < ticks_per_day / 2

fn angle(ticks: Int) -> Angle {
  turn = ticks.floor_mod(ticks_per_day)
  if turn < ticks_per_day / 2 { turn } else { turn - ticks_per_day }
}

fn shorter_way(ticks: F64) -> F64 {
  day = F64(ticks_per_day)
  (ticks + day / 2.0).floor_mod(day) - day / 2.0
}

// Converts a time zone's offset from UTC.
pub fn offset_from_seconds(seconds: zone.OffsetSeconds) -> Angle {
  // Only whole days are dropped, and a second is 24 ticks.
  claim (result - seconds * 24).floor_mod(1440 * 1440) == 0

  angle(seconds * ticks_per_second)
}

pub type BodyClock {
  // How far it's ahead of UTC.
  pub readonly offset: Angle,
  // The middle of recent sleep, as a time of day in UTC. It's in ticks, but not whole ones, since
  // rounding would add up over many short sleeps.
  mid_sleep: F64,
}

// Returns a body clock that's in step with a wall clock that's `wall` ahead of UTC.
pub fn BodyClock.new(wall: Angle, settings: Settings) -> BodyClock {
  BodyClock { offset: wall, mid_sleep: F64(settings.usual_mid_sleep * ticks_per_minute - wall) }
}

// Whether a body clock can get from one offset to another in a minute, perhaps across the date
// line.
pub spec fn is_gradual(before: Int, after: Int, settings: Settings) -> Bool {
  (after - before + settings.max_delay_per_day).floor_mod(1440 * 1440)
    <= settings.max_delay_per_day + settings.max_advance_per_day
}

// Lets one minute pass.
pub fn BodyClock.drift(edit self, wall: Angle, settings: Settings) {
  claim is_gradual(old @offset, @offset, settings)

  lateness = shorter_way(@mid_sleep + F64(wall - settings.usual_mid_sleep * ticks_per_minute))
  followed = (lateness * F64(settings.adaptation_percent) / 100.0).round()
  target =
    wall - (followed.to_int(-ticks_per_day, ticks_per_day) else panic("it's under half a day"))
  step = angle(target - @offset).clamp(-settings.max_delay_per_day, settings.max_advance_per_day)
  @offset = angle(@offset + step)
}

// Takes account of a sleep that has just ended. The longer it was, the more it counts.
pub fn BodyClock.note_sleep(edit self, start: RunMinute, end: RunMinute, settings: Settings) {
  require start < end

  claim @offset == old @offset

  length = end - start
  middle = angle((start + end) * (ticks_per_minute / 2))
  weight = F64(length) / F64(length + settings.sleep_memory)
  @mid_sleep = shorter_way(@mid_sleep + weight * shorter_way(F64(middle) - @mid_sleep))
}

// Returns what the daily rhythm adds to sleepiness at `minute`.
pub fn BodyClock.rhythm(self, minute: RunMinute, settings: Settings) -> F64 {
  since_low_point = angle((minute - settings.low_point) * ticks_per_minute + @offset)
  settings.rhythm_strength * (tau * F64(since_low_point) / F64(ticks_per_day)).cos()
}

// Works back from a reported lag to the body clock's offset, when the wall clock is `wall` ahead of
// UTC.
pub spec fn offset_shown(lag: F64, wall: Int) -> Int? {
  behind = (lag * 1440.0).round().to_int() else return none
  (wall - behind + 720 * 1440).floor_mod(1440 * 1440) - 720 * 1440
}

// Returns how many minutes it's behind the wall clock.
pub fn BodyClock.lag(self, wall: Angle) -> F64 {
  claim offset_shown(result, wall) == @offset

  behind = angle(wall - @offset)
  minutes = F64(behind) / F64(ticks_per_minute)

  // Rounding loses no tick.
  prove (minutes * 1440.0).round().to_int() == behind

  minutes
}
