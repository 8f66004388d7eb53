import ./calendar { WallTime }
import ./helpers { at, clock_time, commuting, defaults, line, run }

fn Report.story(self) -> List<Text> {
  @timeline.map(span => "{clock_time(span.start)} {span.activity.name}")
}

test "a quick return leaves what's between winding down and getting ready" {
  shifts = [
    line(:shift, at(2, 1, 14), at(2, 1, 22), commuting(45)),
    line(:shift, at(2, 2, 6), at(2, 2, 14), commuting(45)),
  ]
  expect run(at(2, 1, 21), at(2, 2, 7), shifts).story() == [
    "21:00 work",
    "22:00 travel",
    "22:45 winding_down",
    "23:45 asleep",
    "04:35 getting_ready",
    "05:15 travel",
    "06:00 work",
  ]
}

test "a night shift is an hour shorter or longer when the clocks change" {
  (month, day, hours) = each((3, 27, 7), (6, 1, 8), (10, 30, 9))
  night = line(:shift, at(month, day, 22), at(month, day + 1, 6), commuting(0))
  report = run(at(month, day, 12), at(month, day + 1, 12), [night])
  expect report.samples.size == (16 + hours) * 60
  expect report.samples.count(sample => sample.activity == :work) == hours * 60
}

test "the body doesn't notice the clocks change, and catches up over the next days" {
  (month, day, jump) = each((3, 27, 60.0), (10, 30, -60.0))
  start = at(month, day, 12)
  lags = run(start, start + 21 * 1440, []).samples.map(sample => sample.body_clock_lag)
  change = at(month, day + 1, 0) + (if month == 3 { 60 } else { 120 }) - start
  expect (lags[change] - lags[change - 1]).is_near(jump, 0.1)
  expect lags[change + 2 * 1440].abs() > 10.0
  expect lags[20 * 1440].abs() < 2.0
}

test "a body clock that isn't allowed to move stays where it was when the clocks change" {
  (month, day, jump) = each((3, 27, 60.0), (10, 30, -60.0))
  fixed = Settings { max_delay_per_day: 0, max_advance_per_day: 0 }
  night = line(:shift, at(month, day, 22), at(month, day + 1, 6), commuting(0))
  report = run(night.start, night.start + 7 * 1440, [night], fixed)
  var lags = report.samples.map(sample => sample.body_clock_lag)
  lags.dedup()
  expect lags == [0.0, jump]
}

test "the lead-in leaves the same routine, whenever the report starts" {
  start = at(2, 1, each(0, 3, 9, 18, 23))
  night = run(start, at(2, 3, 12), []).timeline.last_where(span => span.activity == :asleep)
  span = night else panic("no sleep")
  expect (span.start - at(2, 2, 23, 2)).abs() <= 1 and (span.end - at(2, 3, 7, 11)).abs() <= 1
}

// Returns what a free worker does in each minute of a day, from noon by the local clocks.
fn free_day(zone_name: Str) -> List<roster.Activity> {
  place = TimeZone(zone_name)
  noon = place.to_minute(WallTime { year: 2027, month: 2, day: 1, hour: 12, minute: 0 })
  run(noon, noon + 1440, [], zone: place).samples.map(sample => sample.activity)
}

test "a free worker keeps the same hours by the local clocks, wherever they live" {
  zone_name = each("America/Los_Angeles", "America/St_Johns", "Asia/Kathmandu", "Pacific/Chatham")
  expect free_day(zone_name) == free_day("Europe/London")
}

test "a commitment in the lead-in still tires the worker" {
  night = [line(:shift, at(2, 1, 22), at(2, 2, 7), commuting(0))]
  whole = run(at(2, 1, 9), at(2, 3, 9), night)
  part = run(at(2, 2, 9), at(2, 3, 9), night, Settings { lead_in: defaults.lead_in + 1440 })
  expect part.story()[0] == "09:00 asleep"
  expect part.samples == whole.samples[1440..]
}

test "a worker who was woken in the lead-in can go back to sleep in the report's first minute" {
  call = line(:call_out, at(2, 2, 2), at(2, 2, 2, 30))
  (resume_within, activity) = each((30, roster.Activity.asleep), (29, :free))
  first = run(call.end, call.end + 1, [call], Settings { resume_within }).samples[0]
  expect first.activity == activity
  expect defaults.resume_at < first.sleepiness < defaults.fall_asleep_at
}

test "with no lead-in the run begins at the starting pressure" {
  report = run(at(2, 1, 12), at(2, 1, 12, 1), [], Settings { lead_in: 0, starting_pressure: 0.9 })
  expect report.story() == ["12:00 asleep"] and report.samples[0].pressure == 0.9
}

test "what doesn't end after it starts is refused" {
  noon = at(2, 1, 12)
  end = noon - each(0, 1)
  expect run(noon, end, []) fails :empty_scenario
  expect run(noon, noon + 60, [
    line(:shift, noon, noon + 1, commuting(0)),
    line(:shift, noon, end, commuting(0)),
  ]) fails :empty_commitment(1)
}

test "a run can be at either end of the calendar" {
  start = each(-1_035_593_280, 4_222_846_080 - 1440)
  expect run(start, start + 1440, []).samples.size == 1440
}
