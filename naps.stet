// Sets time aside for a nap before each night shift. Whether it's slept is for the worker's
// sleepiness to decide.

import ./calendar { RunMinute, TimeZone }
import ./model { NapMinutes, Settings }
import ./roster { Commitment, Demand }

const earliest_start = 18 * 60
const latest_start = 1 * 60 + 59
const shortest_night = 6 * 60

// Returns the minutes that the worker lies down for, just before they have to be up for a
// commitment. That's `nap_length` for a night shift, and 0 for anything else.
export fn nap_before(commitment: Commitment, zone: TimeZone, settings: Settings) -> NapMinutes {
  claim result == if is_night_work(commitment, zone) { settings.nap_length } else { 0 }

  if settings.nap_length > 0 and is_night_shift(commitment, zone) { settings.nap_length } else { 0 }
}

fn is_night_shift(c: Commitment, zone: TimeZone) -> Bool {
  if c.kind != :shift or c.end - c.start < shortest_night { return false }

  wall = zone.to_wall_time(c.start)
  time_of_day = wall.hour * 60 + wall.minute
  time_of_day >= earliest_start or time_of_day <= latest_start
}

// Marks the free minutes of each nap as `nap_time`. `planned` begins at `start`.
pub fn set_time_aside(
  edit planned: [Demand],
  start: RunMinute,
  commitments: [Commitment],
  zone: TimeZone,
  settings: Settings,
) {
  claim every at in 0..planned.size {
    is_set_aside =
      (old planned)[at] == :free and is_nap_time(commitments, start + at, zone, settings)
    planned[at] == if is_set_aside { :nap_time } else { (old planned)[at] }
  }

  for done, c in commitments {
    // The plan has the naps for the commitments so far.
    invariant every at in 0..planned.size {
      is_set_aside =
        (old planned)[at] == :free and is_nap_time(commitments[..done], start + at, zone, settings)
      planned[at] == if is_set_aside { :nap_time } else { (old planned)[at] }
    }

    up = c.up_at() - start
    for at in max(up - nap_before(c, zone, settings), 0)..min(up, planned.size) {
      if planned[at] == :free { planned[at] = :nap_time }
    }
  }
}

// The rule for when the worker lies down. It goes by the commitments' own fields and the zone's
// offset, and shares nothing with the code above.
pub spec fn is_nap_time(
  commitments: [Commitment],
  minute: Int,
  zone: TimeZone,
  settings: Settings,
) -> Bool {
  any c in commitments {
    is_night_work(c, zone)
      and 0 < c.start - c.travel_before - c.get_ready - minute <= settings.nap_length
  }
}

spec fn is_night_work(c: Commitment, zone: TimeZone) -> Bool {
  local_seconds = (c.start * 60 + zone.offset_at(c.start)).floor_mod(86_400)
  c.kind == :shift and c.end - c.start >= 360 and not 2 * 3600 <= local_seconds < 18 * 3600
}
