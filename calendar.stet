// Converts between what a wall clock shows and the unbroken count of minutes that the model runs
// on.

import time
import tzdata
import zone

const minutes_in_calendar = 5_258_439_360  // From the first Minute to the last.

// A point in time, as whole minutes since 1970-01-01 00:00 UTC. It's a Unix time divided by 60. The
// range is the years 1 to 9998, so that the local date has four digits in every zone.
pub type Minute = Int where -1_035_593_280 <= it <= 4_222_846_080

// A minute of the calendar, or of a lead-in that begins before it.
pub type RunMinute = Int where -7_000_000_000 <= it <= 7_000_000_000

// A length of time, in minutes that really pass, whatever the clocks do.
pub type Minutes = Int where 0 <= it <= minutes_in_calendar

// When the clocks go back they show some times twice, and this says which showing is meant. It's
// ignored for a time that's shown once.
pub type Showing = only | first | second

// A date and time as the local clocks show it. Months and days count from 1.
pub data WallTime {
  year: Int,
  month: Int,
  day: Int,
  hour: Int,
  minute: Int,
  showing: Showing = :only,
}

pub type TimeProblem =
  | unknown_zone
  | not_a_time   // Such as 30 February, 24:00 or a year outside 1 to 9998.
  | skipped      // The clocks jumped forward over this time.
  | shown_twice  // The clocks showed this time twice, and `showing` was `only`.

// A place's rules for changing its clocks.
pub type TimeZone { rules: zone.Zone }

// Finds a zone by its IANA name, such as Europe/London, in a database that's built in.
export fn TimeZone.new(name: Str) -> TimeZone fails TimeProblem {
  TimeZone { rules: tzdata.load(name) else fail :unknown_zone }
}

// Returns the edition of the built-in zone database, such as 2026f, for a report to cite.
export fn zone_database_version() -> Str { tzdata.version }

// Returns the minute at which the clocks show `wall`.
export fn TimeZone.to_minute(self, wall: WallTime) -> Minute fails TimeProblem {
  date = time.Date.of(wall.year, wall.month, wall.day) else fail :not_a_time
  time_of_day = time.TimeOfDay.of(wall.hour, wall.minute, 0) else fail :not_a_time
  moment = match @rules.to_moment(zone.LocalTime { date, time: time_of_day }) {
    :unique(only) => only
    :skipped(..) => fail :skipped
    :ambiguous(first, second) => match wall.showing {
      :only => fail :shown_twice
      :first => first
      :second => second
    }
  }

  // Some old offsets weren't whole minutes. Rounding up stays inside the minute that was shown.
  Minute.of(moment.seconds().ceil_div(60)) else fail :not_a_time
}

// Returns what the clocks show at `minute`.
export fn TimeZone.to_wall_time(self, minute: Minute) -> WallTime {
  // It's UTC plus the offset that the model goes by.
  spec local_seconds = minute * 60 + @offset_at(minute)

  claim result.hour * 60 + result.minute == local_seconds.floor_mod(86_400) / 60

  moment = Moment.from_seconds(minute * 60)
  local = @rules.to_local(moment)
  WallTime {
    year: local.date.year,
    month: local.date.month,
    day: local.date.day,
    hour: local.time.hour,
    minute: local.time.minute,
    showing: match @rules.to_moment(local) {
      :ambiguous(first, _) => if moment == first { :first } else { :second }
      :unique(_) | :skipped(..) => :only
    },
  }
}

// Returns how many seconds the clocks are ahead of UTC at `minute`.
pub fn TimeZone.offset_at(self, minute: RunMinute) -> zone.OffsetSeconds {
  @rules.offset_at(Moment.from_seconds(minute * 60)).seconds
}
