// The expert's settings for the sleep model.

import ./calendar { Minutes }

// A point on the scale of sleep pressure, where 0 is none and 1 is the most that can build up.
pub type Level = F64 where 0.0 <= it <= 1.0

// A time constant, in which a quantity goes 63% of the way to its limit.
pub type Hours = F64 where it > 0.0 and it.is_finite()

// A number of minutes that's less than a day. As a time of day, it counts from midnight.
pub type DayMinutes = Int where 0 <= it < 1440

pub type Percent = Int where 0 <= it <= 100

pub type DebtDays = Int where 1 <= it <= 28

pub type NapMinutes = Int where 0 <= it <= 240

// Sleepiness is sleep pressure plus the body's daily rhythm and the effect of any sleep debt. With
// the defaults, a worker with no commitments sleeps from about 23:00 to 07:10.
pub data Settings {
  // How long the model runs before the report starts. Commitments in that time count as usual. The
  // worker comes to it settled in the routine of their days off, asleep or awake as the hour has
  // it.
  lead_in: Minutes = 28 * 1440,
  // With `lead_in` 0 the worker starts awake, at this sleep pressure. Otherwise it has no effect.
  starting_pressure: Level = 0.3,
  // How slowly pressure rises toward 1 while awake.
  pressure_rise: Hours = 18.2,
  // How slowly it falls toward 0 while asleep.
  pressure_fall: Hours = 4.2,
  // A worker who is free falls asleep when sleepiness is at least this.
  fall_asleep_at: Level = 0.65,
  // They wake by themselves when it's down to this.
  wake_at: Level = 0.17,
  // If a commitment woke them, this much is enough to go back to sleep. It's enough for a nap too.
  resume_at: Level = 0.3,
  // For how long after they were woken `resume_at` applies.
  resume_within: Minutes = 240,
  // The most that grogginess takes off alertness, just after waking.
  grogginess: Level = 0.4,
  // How slowly grogginess builds up during sleep, and fades afterward.
  grogginess_fade: Hours = 0.5,
  // A waking minute has low alertness if its alertness is under this.
  low_alertness_below: Level = 0.3,
  // How much the rhythm adds to sleepiness at the low point, and takes away 12 hours later.
  rhythm_strength: Level = 0.12,
  // The time on the body clock at which the rhythm makes the worker sleepiest.
  low_point: DayMinutes = 240,
  // The middle of an undisturbed sleep, on the wall clock. Sleep at other times pulls the body
  // clock, so change this too if other settings move that sleep.
  usual_mid_sleep: DayMinutes = 186,
  // How much of a lasting change in the time of sleep the body clock follows in the end. Daylight
  // and other people hold back the rest.
  adaptation_percent: Percent = 50,
  // A sleep of this length counts for as much as all those before it, in pulling the body clock.
  sleep_memory: Minutes = 480,
  // The most that the body clock can move later in 24 hours.
  max_delay_per_day: DayMinutes = 90,
  // The most that it can move earlier.
  max_advance_per_day: DayMinutes = 60,
  // The minutes of sleep that the worker needs a day. Getting less builds up a debt.
  sleep_need: DayMinutes = 480,
  // How many days the debt looks back over, each of 24 real hours.
  debt_days: DebtDays = 7,
  // How much each hour of debt adds to sleepiness.
  debt_effect: Level = 0.01,
  // The minutes that the worker lies down for, just before they have to be up for a night shift.
  // At 0 there are no naps.
  nap_length: NapMinutes = 0,
} where wake_at < resume_at <= fall_asleep_at

// Returns illustrative settings, for an expert to change.
export fn default_settings() -> Settings { Settings {} }
