import ./helpers { defaults }

fn hours_ahead(hours: Int) -> Angle { offset_from_seconds(hours * 3600) }

fn BodyClock.pass_day(edit self, wall: Angle, settings: Settings = defaults) {
  for _ in 0..1440 { @drift(wall, settings) }
}

// Returns the lag after each day on which eight hours' sleep comes `late` minutes after its usual
// time.
fn lags_when_sleeping(late: Int, days: Int, settings: Settings = defaults) -> List<F64> {
  var clock = BodyClock(0, settings), lags = List<F64>()
  for day in 0..days {
    middle = day * 1440 + settings.usual_mid_sleep + late
    clock.note_sleep(middle - 240, middle + 240, settings)
    clock.pass_day(0, settings)
    lags.push(clock.lag(0).round())
  }

  lags
}

test "the rhythm is sleepiest at the low point, in local time" {
  clock = BodyClock(hours_ahead(2), defaults)
  expect clock.rhythm(2 * 60, defaults) == 0.12
  expect clock.rhythm(8 * 60, defaults).is_near(0.0, 1e-12)
  expect clock.rhythm(14 * 60, defaults) == -0.12
  expect clock.rhythm(-22 * 60, defaults) == 0.12
}

test "sleep at the usual time leaves the body clock alone" {
  expect lags_when_sleeping(0, 3) == [0.0, 0.0, 0.0]
}

test "sleeping by day delays the body clock at the allowed rate, and only part of the way" {
  expect lags_when_sleeping(480, 4) == [90.0, 180.0, 210.0, 225.0]
  expect lags_when_sleeping(480, 14).last() == 240.0
}

test "sleeping early advances the body clock, more slowly" {
  expect lags_when_sleeping(-480, 4) == [-60.0, -120.0, -180.0, -225.0]
}

test "an expert can have the body clock adapt fully or not at all" {
  expect lags_when_sleeping(480, 14, Settings { adaptation_percent: 100 }).last() == 480.0
  expect lags_when_sleeping(480, 2, Settings { adaptation_percent: 0 }) == [0.0, 0.0]
  expect lags_when_sleeping(480, 2, Settings { max_delay_per_day: 0 }) == [0.0, 0.0]
}

test "a nap pulls the body clock less than a full sleep" {
  var clock = BodyClock(0, defaults)
  clock.note_sleep(186 + 500 - 10, 186 + 500 + 10, defaults)
  clock.pass_day(0)
  expect clock.lag(0) == 10.0
}

test "when the wall clock jumps the body clock is left behind, and then catches up" {
  var clock = BodyClock(0, defaults)
  expect clock.lag(hours_ahead(1)) == 60.0
  clock.pass_day(hours_ahead(1))
  expect clock.lag(hours_ahead(1)) == 30.0  // The rest follows as sleep moves.
}

test "the body clock goes the short way across the date line" {
  settings = Settings { adaptation_percent: 0 }
  var clock = BodyClock(hours_ahead(11), settings)
  clock.pass_day(hours_ahead(13), settings)
  expect clock.lag(hours_ahead(13)) == 60.0
  expect clock.lag(hours_ahead(-11)) == 60.0
}

test "many sleeps that each count for less than a tick still add up" {
  settings = Settings { sleep_memory: 1_000_000, adaptation_percent: 100 }
  var clock = BodyClock(0, settings)
  for _ in 0..10_000 { clock.note_sleep(486, 487, settings) }
  clock.pass_day(0, settings)
  expect clock.lag(0).is_near(2.99, 0.01)
}
