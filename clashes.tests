import ./helpers { at, commuting, line, run, utc }
import ./model { Settings }
import ./shiftsleep { Report }

const usual = commuting(45)
const the_day = line(:shift, 8 * 60, 16 * 60, usual)

fn report_of(commitments: [Commitment], start: Minute = 0, end: Minute = 2 * 1440) -> Report {
  run(start, end, commitments, Settings { lead_in: 0 }, utc)
}

test "a duty that the roster makes impossible is reported as a clash" {
  school_run = Commitment {
    kind: :duty,
    start: at(2, 1, 8),
    end: at(2, 1, 8, 45),
    travel_after: 30,
  }

  early = run(at(2, 1, 0), at(2, 2, 0), [
    line(:shift, at(2, 1, 6), at(2, 1, 14), commuting(30)),
    school_run,
  ])
  tight = run(at(2, 1, 0), at(2, 2, 0), [
    line(:shift, at(2, 1, 9), at(2, 1, 17), commuting(30)),
    school_run,
  ])
  late = run(at(2, 1, 0), at(2, 2, 0), [
    line(:shift, at(2, 1, 9, 45), at(2, 1, 17), commuting(30)),
    school_run,
  ])
  expect early.clashes == [Clash { commitment: 1, minutes_lost: 45, travel_lost: 30 }]
  expect tight.clashes == [Clash { commitment: 1, minutes_lost: 15, travel_lost: 15 }]
  expect late.clashes == []
}

test "a call-out takes its minutes from a shift, and only those in the scenario count" {
  call = line(:call_out, at(2, 1, 11, 40), at(2, 1, 13))
  report =
    run(at(2, 1, 0), at(2, 1, 12), [line(:shift, at(2, 1, 9), at(2, 1, 17), commuting(0)), call])
  expect report.clashes == [Clash { commitment: 0, minutes_lost: 20, travel_lost: 0 }]
}

test "overlapping shifts count once, and don't clash" {
  shifts = [
    line(:shift, at(2, 1, 9), at(2, 1, 17), commuting(0)),
    line(:shift, at(2, 1, 16), at(2, 1, 18), commuting(0)),
  ]
  report = run(at(2, 1, 0), at(2, 2, 0), shifts)
  expect report.minutes.work == 9 * 60 and report.clashes == []
}

test "work that runs on from a shift loses no journey" {
  (more, travel) = each(
    (line(:shift, 16 * 60, 18 * 60, usual), 90),
    (line(:call_out, 16 * 60, 18 * 60, [10, 35, 35, 20]), 80),
  )

  report = report_of([the_day, more])
  expect report.clashes == [] and report.lost_to_clashes == 0
  expect report.minutes.travel == travel
}

test "a call-out during a shift takes only the shift's minutes" {
  report = report_of([the_day, line(:call_out, 10 * 60, 11 * 60, [0, 30, 30, 0])])
  expect report.clashes == [Clash { commitment: 0, minutes_lost: 60, travel_lost: 0 }]
  expect report.lost_to_clashes == 60
}

test "a spell that's left with no journey home has a clash" {
  report = report_of([the_day, line(:shift, 16 * 60, 18 * 60, [40, 45, 0, 60])])
  expect report.clashes == [Clash { commitment: 0, minutes_lost: 0, travel_lost: 45 }]
  expect report.lost_to_clashes == 45
}

test "a journey still loses to the work of another spell" {
  expect report_of([the_day, line(:shift, 16 * 60 + 30, 18 * 60, usual)]).clashes == [
    Clash { commitment: 0, minutes_lost: 0, travel_lost: 15 },
    Clash { commitment: 1, minutes_lost: 0, travel_lost: 15 },
  ]
}

test "a duty is no part of a spell, so its journey is still lost" {
  expect report_of([the_day, line(:duty, 16 * 60, 18 * 60, usual)]).clashes
    == [Clash { commitment: 1, minutes_lost: 45, travel_lost: 45 }]
}

test "a spell goes by all the work that's given, even outside the period" {
  overtime = line(:shift, 16 * 60, 18 * 60, usual)
  report = report_of([the_day, overtime], each(15 * 60, 16 * 60), each(16 * 60 + 1, 17 * 60))
  expect report.clashes == [] and report.lost_to_clashes == 0
}
