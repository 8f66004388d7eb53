fn wall(year: Int, month: Int, day: Int, hour: Int, minute: Int) -> WallTime {
  WallTime { year, month, day, hour, minute }
}

fn length_of_day(zone_name: Str, year: Int, month: Int, day: Int) -> Int {
  place = TimeZone(zone_name)
  place.to_minute(wall(year, month, day + 1, 0, 0)) - place.to_minute(wall(year, month, day, 0, 0))
}

test length_of_day {
  "Europe/London", 2027, 3, 27       => 1440
  "Europe/London", 2027, 3, 28       => 1380
  "Europe/London", 2026, 10, 25      => 1500
  "America/New_York", 2027, 11, 7    => 1500
  "Australia/Lord_Howe", 2027, 10, 3 => 1410
  "America/New_York", 2100, 3, 14    => 1380
}

test "a minute is a Unix time divided by 60" {
  expect TimeZone("UTC").to_minute(wall(1970, 1, 1, 0, 1)) == 1
  expect TimeZone("Asia/Kathmandu").to_minute(wall(2027, 1, 1, 5, 45)) == 1_798_761_600 / 60
}

test "a time that the clocks skip is refused" {
  skipped = WallTime { ..wall(2027, 3, 28, 1, 30), showing: each(Showing.all) }
  expect TimeZone("Europe/London").to_minute(skipped) fails :skipped
  expect TimeZone("Pacific/Apia").to_minute(wall(2011, 12, 30, 12, 0)) fails :skipped
}

test "a time that's shown twice needs to say which is meant" {
  london = TimeZone("Europe/London")
  twice = wall(2027, 10, 31, 1, 30)
  midnight = london.to_minute(wall(2027, 10, 31, 0, 0))
  expect london.to_minute(twice) fails :shown_twice
  expect london.to_minute(WallTime { ..twice, showing: :first }) == midnight + 90
  expect london.to_minute(WallTime { ..twice, showing: :second }) == midnight + 150
  expect london.to_wall_time(midnight + 59).showing == :only
  expect london.to_wall_time(midnight + 60).showing == :first
  expect london.to_wall_time(midnight + 120).showing == :second
  expect london.to_wall_time(midnight + 180).showing == :only
}

test "what isn't a time or a zone is refused" {
  bad = each(
    wall(2027, 2, 29, 0, 0),
    wall(2027, 13, 1, 0, 0),
    wall(2027, 1, 1, 24, 0),
    wall(2027, 1, 1, 0, -1),
    wall(0, 6, 1, 0, 0),
    wall(10_000, 1, 1, 0, 0),
  )

  expect TimeZone("UTC").to_minute(bad) fails :not_a_time
  expect TimeZone("Europe/Atlantis") fails :unknown_zone
}

test "every minute around a clock change has a wall time of its own" {
  (name, eve) = each(
    ("Europe/London", wall(2027, 3, 27, 12, 0)),
    ("Europe/London", wall(2027, 10, 30, 12, 0)),
    ("Australia/Lord_Howe", wall(2027, 4, 3, 12, 0)),
    ("America/Santiago", wall(2027, 4, 3, 12, 0)),
    ("Africa/Monrovia", wall(1972, 1, 5, 12, 0)),  // It was 44 minutes and 30 seconds behind UTC.
  )

  place = TimeZone(name)
  start = place.to_minute(eve)
  for minute in start..start + 2880 { expect place.to_minute(place.to_wall_time(minute)) == minute }
}

// Some earlier changes cut a minute of the clocks in two. NOTES.md has the rule for those.
test "minutes read back at the edges of every zone's clock changes, from 1936 to 2040" {
  (from, to) = (Moment.from_seconds(-1_073_001_600), Moment.from_seconds(2_208_988_800))
  for name in tzdata.names() {
    place = TimeZone(name)
    var last = from
    while place.rules.next_change(last) is some(change) and change < to {
      at = change.seconds().floor_div(60)
      jump = (place.offset_at(at + 1) - place.offset_at(at - 1)) / 60
      for edge in [at - jump, at, at + jump] {
        for minute in edge - 1..=edge + 1 {
          expect place.to_minute(place.to_wall_time(minute)) == minute
        }
      }

      last = change
    }
  }
}

test "any minute reads back from its wall time" (minute: Minute) {
  london = TimeZone("Europe/London")
  expect london.to_minute(london.to_wall_time(minute)) == minute
}

test "the ends of the calendar read back from both sides of the date line" {
  place = TimeZone(each("Pacific/Kiritimati", "Pacific/Pago_Pago"))
  minute = each(-1_035_593_280, 4_222_846_080)
  expect place.to_minute(place.to_wall_time(minute)) == minute
}

test "the calendar ends by UTC, and not by the local clocks" {
  place = TimeZone("America/New_York")
  expect place.to_minute(wall(9998, 12, 31, 19, 0)) == 4_222_846_080
  expect place.to_minute(wall(9998, 12, 31, 19, 1)) fails :not_a_time
}

test "the zone database has an edition to cite" {
  expect zone_database_version() == tzdata.version and zone_database_version().starts_with("20")
}
