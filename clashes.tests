import random
import ./helpers { at, commuting, line, run, utc }
import ./model { Settings }
import ./random_rosters { crowded_roster }
import ./shiftsleep { Report }

const usual = commuting(45)
const the_day = line(:shift, 8 * 60, 16 * 60, usual)

fn report_of(commitments: [Commitment], start: Minute = 0, end: Minute = 2 * 1440) -> Report {
  run(start, end, commitments, Settings { lead_in: 0 }, utc)
}

test "a duty that the roster makes impossible is reported as a clash" {
  school_run = Commitment {
    kind: :duty,
    start: at(2, 1, 8),
    end: at(2, 1, 8, 45),
    travel_after: 30,
  }

  early = run(at(2, 1, 0), at(2, 2, 0), [
    line(:shift, at(2, 1, 6), at(2, 1, 14), commuting(30)),
    school_run,
  ])
  tight = run(at(2, 1, 0), at(2, 2, 0), [
    line(:shift, at(2, 1, 9), at(2, 1, 17), commuting(30)),
    school_run,
  ])
  late = run(at(2, 1, 0), at(2, 2, 0), [
    line(:shift, at(2, 1, 9, 45), at(2, 1, 17), commuting(30)),
    school_run,
  ])
  expect early.clashes == [Clash { commitment: 1, minutes_lost: 45, travel_lost: 30 }]
  expect tight.clashes == [Clash { commitment: 1, minutes_lost: 15, travel_lost: 15 }]
  expect late.clashes == []
}

test "a call-out takes its minutes from a shift, and only those in the scenario count" {
  call = line(:call_out, at(2, 1, 11, 40), at(2, 1, 13))
  report =
    run(at(2, 1, 0), at(2, 1, 12), [line(:shift, at(2, 1, 9), at(2, 1, 17), commuting(0)), call])
  expect report.clashes == [Clash { commitment: 0, minutes_lost: 20, travel_lost: 0 }]
}

test "overlapping shifts count once, and don't clash" {
  shifts = [
    line(:shift, at(2, 1, 9), at(2, 1, 17), commuting(0)),
    line(:shift, at(2, 1, 16), at(2, 1, 18), commuting(0)),
  ]
  report = run(at(2, 1, 0), at(2, 2, 0), shifts)
  expect report.minutes.work == 9 * 60 and report.clashes == []
}

test "work that runs on from a shift loses no journey" {
  (more, travel) = each(
    (line(:shift, 16 * 60, 18 * 60, usual), 90),
    (line(:call_out, 16 * 60, 18 * 60, [10, 35, 35, 20]), 80),
  )

  report = report_of([the_day, more])
  expect report.clashes == [] and report.lost_to_clashes == 0
  expect report.minutes.travel == travel
}

test "a call-out during a shift takes only the shift's minutes" {
  report = report_of([the_day, line(:call_out, 10 * 60, 11 * 60, [0, 30, 30, 0])])
  expect report.clashes == [Clash { commitment: 0, minutes_lost: 60, travel_lost: 0 }]
  expect report.lost_to_clashes == 60
}

test "a spell that's left with no journey home has a clash" {
  report = report_of([the_day, line(:shift, 16 * 60, 18 * 60, [40, 45, 0, 60])])
  expect report.clashes == [Clash { commitment: 0, minutes_lost: 0, travel_lost: 45 }]
  expect report.lost_to_clashes == 45
}

test "a journey still loses to the work of another spell" {
  expect report_of([the_day, line(:shift, 16 * 60 + 30, 18 * 60, usual)]).clashes == [
    Clash { commitment: 0, minutes_lost: 0, travel_lost: 15 },
    Clash { commitment: 1, minutes_lost: 0, travel_lost: 15 },
  ]
}

test "a duty is no part of a spell, so its journey is still lost" {
  expect report_of([the_day, line(:duty, 16 * 60, 18 * 60, usual)]).clashes
    == [Clash { commitment: 1, minutes_lost: 45, travel_lost: 45 }]
}

test "a spell goes by all the work that's given, even outside the period" {
  overtime = line(:shift, 16 * 60, 18 * 60, usual)
  report = report_of([the_day, overtime], each(15 * 60, 16 * 60), each(16 * 60 + 1, 17 * 60))
  expect report.clashes == [] and report.lost_to_clashes == 0
}

// The plain model could share a mistake in the rule for journeys, so the next two don't go by it.
test "a spell that's given a journey there, or home, makes one in full or has a clash" (seed: u64) {
  roster = crowded_roster(seed)
  report = report_of(roster, end: 40)
  is_homeward = each(false, true)
  for spell in report.spells {
    var has_journey = false, is_accounted_for = false
    for index, c in roster {
      journey = if is_homeward {
        report.samples[c.end..c.end + c.travel_after]
      } else {
        report.samples[c.start - c.travel_before..c.start]
      }

      is_in_spell = c.kind is :shift | :call_out and spell.start <= c.start < spell.end
      if not is_in_spell or journey.is_empty() { continue }

      has_journey = true
      is_made = journey.all(sample => sample.activity == :travel)
      is_reported = report.clashes.any(clash => clash.commitment == index and clash.travel_lost > 0)
      if is_made or is_reported { is_accounted_for = true }
    }

    expect is_accounted_for == has_journey
  }
}

test "however a shift is split into lines, with its journeys on each, it has no clash" (seed: u64) {
  var rng = random.new(seed), lines = List<Commitment>(), start = 10
  (travel_before, travel_after) = (rng.below(2) * 7, 1 + rng.below(7))
  for _ in 0..=rng.below(5) {
    end = start + 1 + rng.below(9)
    lines.push(Commitment { kind: :shift, start, end, travel_before, travel_after })
    start = end - rng.below(end - start)
  }

  rng.shuffle(edit lines)
  report = report_of(lines, end: 80)
  expect report.clashes == [] and report.lost_to_clashes == 0
}
