// Converts between what a wall clock shows and the unbroken count of minutes that the model runs
// on.

import time
import tzdata
import zone

const minutes_in_calendar = 5_258_439_360  // From the first Minute to the last.

// A point in time, as whole minutes since 1970-01-01 00:00 UTC. It's a Unix time divided by 60. The
// range is the years 1 to 9998, so that the local date has four digits in every zone.
pub type Minute = Int where -1_035_593_280 <= it <= 4_222_846_080

// A round number beyond both the last Minute and the start of the longest lead-in to the first.
pub const run_minute_limit = 7_000_000_000

// A minute of the calendar, or of a lead-in that begins before it.
pub type RunMinute = Int where -run_minute_limit <= it <= run_minute_limit

// A length of time, in minutes that really pass, whatever the clocks do.
pub type Minutes = Int where 0 <= it <= minutes_in_calendar

// When the clocks go back they show some times twice, and this says which showing is meant. It's
// ignored for a time that's shown once.
pub type Showing = only | first | second

// A date and time as the local clocks show it. Months and days count from 1.
pub data WallTime {
  year: Int,
  month: Int,
  day: Int,
  hour: Int,
  minute: Int,
  showing: Showing = :only,
}

pub type TimeProblem =
  | unknown_zone
  | not_a_time   // Such as 30 February, 24:00 or a time outside the years 1 to 9998 in UTC.
  | skipped      // The clocks jumped forward over this time.
  | shown_twice  // The clocks showed this time twice, and `showing` was `only`.

// A place's rules for changing its clocks.
pub type TimeZone { rules: zone.Zone }

// Finds a zone by its IANA name, such as Europe/London, in a database that's built in.
export fn TimeZone.new(name: Str) -> TimeZone fails TimeProblem {
  TimeZone { rules: tzdata.load(name) else fail :unknown_zone }
}

// Returns the edition of the built-in zone database, such as 2026f, for a report to cite.
export fn zone_database_version() -> Str { tzdata.version }

// Returns the minute at which the clocks show `wall`.
export fn TimeZone.to_minute(self, wall: WallTime) -> Minute fails TimeProblem {
  spec is_in_calendar = 1 <= wall.year <= 9998

  // The clocks really show it then, or in the seconds just before.
  claim if succeeds and is_in_calendar {
    any moment: Moment { @shows(moment, wall) and minute_of(moment) == result }
  }

  // **No guessing.** Any other showing is one that the caller ruled out.
  claim if succeeds and is_in_calendar {
    every moment: Moment {
      if @shows(moment, wall) {
        match wall.showing {
          :only => result == minute_of(moment)
          :first => result <= minute_of(moment)
          :second => result >= minute_of(moment)
        }
      }
    }
  }

  // Nor is a time refused for a reason that isn't so.
  claim if fails :skipped and is_in_calendar {
    every moment: Moment { not @shows(moment, wall) }
  }

  claim if fails :shown_twice and is_in_calendar {
    wall.showing == :only and any first: Moment {
      any second: Moment {
        first < second and @shows(first, wall) and @shows(second, wall)
      }
    }
  }

  claim if fails :not_a_time and 2 <= wall.year <= 9997 {
    time.Date.of(wall.year, wall.month, wall.day) is none
      or not (0 <= wall.hour < 24 and 0 <= wall.minute < 60)
  }

  claim never fails :unknown_zone

  date = time.Date.of(wall.year, wall.month, wall.day) else fail :not_a_time
  time_of_day = time.TimeOfDay.of(wall.hour, wall.minute, 0) else fail :not_a_time
  moment = match @rules.to_moment(zone.LocalTime { date, time: time_of_day }) {
    :unique(only) => only
    :skipped(..) => fail :skipped
    :ambiguous(first, second) => match wall.showing {
      :only => fail :shown_twice
      :first => first
      :second => second
    }
  }

  // Some old offsets weren't whole minutes. Rounding up stays inside the minute that was shown.
  Minute.of(moment.seconds().ceil_div(60)) else fail :not_a_time
}

// Whether the clocks turn to `wall` at `moment`, going by the zone database's offsets.
spec fn TimeZone.shows(self, moment: Moment, wall: WallTime) -> Bool {
  time.Date.of(wall.year, wall.month, wall.day) is some(date)
    and time.TimeOfDay.of(wall.hour, wall.minute, 0) is some(time_of_day)
    and @rules.shows(moment, zone.LocalTime { date, time: time_of_day })
}

spec fn minute_of(moment: Moment) -> Int { moment.seconds().ceil_div(60) }

// Returns what the clocks show at `minute`.
export fn TimeZone.to_wall_time(self, minute: Minute) -> WallTime {
  // It's UTC plus the offset that the model goes by.
  spec local_seconds = minute * 60 + @offset_at(minute)

  claim result.hour * 60 + result.minute == local_seconds.floor_mod(86_400) / 60

  moment = Moment.from_seconds(minute * 60)
  local = @rules.to_local(moment)
  WallTime {
    year: local.date.year,
    month: local.date.month,
    day: local.date.day,
    hour: local.time.hour,
    minute: local.time.minute,
    showing: match @rules.to_moment(local) {
      :ambiguous(first, _) => if moment == first { :first } else { :second }
      :unique(_) | :skipped(..) => :only
    },
  }
}

// Returns how many seconds the clocks are ahead of UTC at `minute`.
pub fn TimeZone.offset_at(self, minute: RunMinute) -> zone.OffsetSeconds {
  @rules.offset_at(Moment.from_seconds(minute * 60)).seconds
}
