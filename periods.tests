import ./calendar { Showing, WallTime }
import ./helpers { at, clock_ranges, commuting, line, london, run }

test "time off shows what's left of eleven hours between shifts" {
  report = run(at(2, 1, 14), at(2, 2, 17), [
    line(:shift, at(2, 1, 14), at(2, 1, 22), commuting(50)),
    line(:duty, at(2, 2, 6, 30), at(2, 2, 7, 25)),
    line(:shift, at(2, 2, 9), at(2, 2, 17), commuting(50)),
  ])

  expect clock_ranges(report.time_off) == ["22:00-09:00"]
  expect clock_ranges(report.rests) == ["23:50-06:30", "07:25-07:30"]
  expect report.time_off[0].minutes == Totals {
    asleep: 400,
    free: 5,
    winding_down: 60,
    getting_ready: 40,
    duty: 55,
    travel: 100,
    work: 0,
    call_out: 0,
  }

  expect report.minutes == Totals { ..report.time_off[0].minutes, work: 960 }
}

test "a call-out of one minute breaks rest and time off, whether asleep or awake" {
  (start, end) = (at(2, 1, 12), at(2, 2, 12))
  rings = each(at(2, 1, 15), at(2, 2, 3))
  report = run(start, end, [line(:call_out, rings, rings + 1)])
  expect report.rests.map(rest => (rest.start, rest.end)) == [(start, rings), (rings + 1, end)]
  expect report.time_off == report.rests
}

test "a call-out in the repeated hour breaks rest at the showing that was meant" {
  (showing, before) = each((Showing.first, 210), (:second, 270))
  rings =
    london.to_minute(WallTime { year: 2027, month: 10, day: 31, hour: 1, minute: 30, showing })
  call = line(:call_out, rings, rings + 10)
  rests = run(at(10, 30, 22), at(10, 31, 6), [call]).rests
  expect rests.map(rest => rest.end - rest.start) == [before, 540 - 10 - before]
}

test "an ordinary week of day shifts has no low alertness" {
  week = List.filled_by(5, n => line(:shift, at(2, 1 + n, 9), at(2, 1 + n, 17), commuting(30)))
  expect run(at(2, 1, 0), at(2, 8, 0), week).low_alertness == []
}

test "a first night shift has low alertness from the small hours through the drive home" {
  report = run(at(2, 1, 12), at(2, 2, 12), [line(:shift, at(2, 1, 22), at(2, 2, 6), commuting(45))])
  expect report.low_alertness.size == 1
  low = report.low_alertness[0]
  expect at(2, 1, 23, 30) < low.start < at(2, 2, 0, 30) and low.end == at(2, 2, 7, 45)
  expect low.minutes.travel == 45 and low.minutes.work == at(2, 2, 6) - low.start
  expect report.low_alertness_minutes == low.minutes
}

test "a call from deep sleep has a short period of low alertness" {
  call = line(:call_out, at(2, 2, 2), at(2, 2, 3))
  report = run(at(2, 1, 12), at(2, 2, 12), [call])
  expect report.low_alertness.map(low => low.start) == [call.start]
  expect 5 < report.low_alertness_minutes.call_out < 20
}
