// What the tests of several modules share.

import ./calendar { Minute, Minutes, TimeZone, WallTime }
import ./model { Settings }
import ./periods { Period }
import ./roster { Commitment, Demand, Kind }
import ./shiftsleep { Report, Scenario, simulate }

pub const day = 1440
pub const defaults = Settings {}
pub const london = TimeZone("Europe/London")
pub const utc = TimeZone("UTC")

// Returns a minute of 2027 in London, where the clocks change on 28 March and 31 October.
pub fn at(month: Int, date: Int, hour: Int = 0, minute: Int = 0) -> Minute {
  london.to_minute(WallTime { year: 2027, month, day: date, hour, minute })
}

// Returns the commitment that a line of a roster file gives, with its four margins in that order.
pub fn line(kind: Kind, start: Minute, end: Minute, margins: [Int; 4] = [0; 4]) -> Commitment {
  [get_ready, travel_before, travel_after, wind_down] = margins
  Commitment { kind, start, end, get_ready, travel_before, travel_after, wind_down }
}

// Returns the margins of an ordinary shift, with a journey of this length each way.
pub fn commuting(journey: Minutes) -> [Int; 4] { [40, journey, journey, 60] }

pub fn run(
  start: Minute,
  end: Minute,
  commitments: [Commitment],
  settings: Settings = defaults,
  zone: TimeZone = london,
) -> Report {
  simulate(Scenario { start, end, commitments }, zone, settings)
}

pub fn clock_time(minute: Minute, zone: TimeZone = london) -> Text {
  wall = zone.to_wall_time(minute)
  "{wall.hour.zero_pad(2)}:{wall.minute.zero_pad(2)}"
}

// Gives a stretch of time as in "22:00-06:00".
pub fn clock_range(start: Minute, end: Minute, zone: TimeZone = london) -> Text {
  "{clock_time(start, zone)}-{clock_time(end, zone)}"
}

pub fn clock_ranges(found: [Period]) -> List<Text> {
  found.map(period => clock_range(period.start, period.end))
}

// Draws a plan, with a letter for each minute. The time for a nap is `n`.
pub fn letters(planned: [Demand]) -> Text {
  var text = ""
  for demand in planned { text.push_char(Char(".nwgdtWC"[Int(demand)])) }
  text
}
