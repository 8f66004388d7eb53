// Steps an imagined worker's sleep pressure and body clock through a roster.

must only panic explicitly

part proofs/shiftsleep

import ./calendar { Minute, TimeZone }
import ./clashes { Clash }
import ./model { Settings }
import ./naps
import ./periods { Period, Span, Totals }
import ./recent_sleep
import ./roster { Activity, Commitment }
import ./spells { Spell }
import ./worker { Sample }

// What to simulate. The report covers the minutes from `start` up to but not including `end`.
// Commitments may come in any order, overlap, and reach outside that time.
pub data Scenario { start: Minute, end: Minute, commitments: [Commitment] }

pub data Report {
  // A sample for each minute, of which the first is the scenario's `start`.
  samples: List<Sample>,
  // What the worker was doing, in order and with no gaps.
  timeline: List<Span>,
  // Periods of continuous rest, in which the worker is asleep or free. Any commitment ends one.
  rests: List<Period>,
  // The periods between shifts and call-outs, with what travel, duties and sleep took of each.
  time_off: List<Period>,
  // The periods in which the worker is awake with alertness under `low_alertness_below`.
  low_alertness: List<Period>,
  // The commitments that couldn't be kept in full.
  clashes: List<Clash>,
  // The whole scenario's minutes.
  minutes: Totals,
  // Those of them that have low alertness.
  low_alertness_minutes: Totals,
  // The minutes of duty, travel and work that the clashes cost. Commitments that ask the same of a
  // minute count once, so this can be less than the sum of `clashes`.
  lost_to_clashes: Int,
  // The spells of work whose first minute is in the scenario, in order.
  spells: List<Spell>,
}

pub type Problem =
  | empty_scenario          // The scenario doesn't end after it starts.
  | empty_commitment(Size)  // Nor does the commitment at this index.

// Runs the model through a scenario. The same arguments always give the same report.
export fn simulate(scenario: Scenario, zone: TimeZone, settings: Settings) -> Report fails Problem {
  claim fails == (scenario.end <= scenario.start or scenario.commitments.any(c => c.end <= c.start))

  // **One activity a minute.**
  claim if succeeds {
    result.samples.size == scenario.end - scenario.start
      and periods.is_timeline_of(result.timeline, result.samples, scenario.start)
  }

  // That's the most pressing of the demands on it, or rest if there are none.
  claim if succeeds { meets_demands(result.samples, scenario, lead_in: 0) }

  // No rest or time off is lost to a commitment that isn't there, and no call-out goes unshown.
  claim if succeeds {
    every at, sample in result.samples {
      is_accounted_for(sample.activity, scenario.commitments, scenario.start + at)
    }
  }

  // Outside work, no journey or duty goes unshown, and none is invented.
  claim if succeeds {
    every at, sample in result.samples {
      shows_journeys_and_duties(sample.activity, scenario.commitments, scenario.start + at)
    }
  }

  // The totals count each minute once, under its own activity.
  claim if succeeds { periods.are_totals_of(result.minutes, result.samples) }

  // So do each period's, such as the sleep that a quick return leaves.
  claim if succeeds {
    periods.have_own_totals(result.rests, result.samples, scenario.start)
      and periods.have_own_totals(result.time_off, result.samples, scenario.start)
      and periods.have_own_totals(result.low_alertness, result.samples, scenario.start)
  }

  // **No sleep during a commitment,** from getting up for it to winding down after it.
  claim if succeeds {
    every span in result.timeline {
      span.activity != :asleep
        or every c in scenario.commitments { is_clear_of(c, span.start, span.end) }
    }
  }

  // **Sleep exactly when sleepy.** That depends on what came before, so it's said of the whole run,
  // of which the report is the part after the lead-in.
  claim if succeeds {
    run = whole_run(scenario, zone, settings)
    came_asleep = worker.comes_asleep(scenario.start - settings.lead_in, zone, settings)
    run.size == settings.lead_in + result.samples.size
      and identical(result.samples, run[settings.lead_in..])
      and meets_demands(run, scenario, settings.lead_in)
      and sleeps_by_the_rule(run, came_asleep, scenario, zone, settings)
  }

  // So a worker whom no commitment has lately disturbed is never put to bed under the full
  // threshold, except for a night shift's nap.
  claim if succeeds {
    early_sleeps_have_a_cause(result.samples, scenario, zone, settings)
  }

  // Nor does a nap put a wide-awake worker to sleep, or keep a rested one asleep.
  claim if succeeds {
    run = whole_run(scenario, zone, settings)
    came_asleep = worker.comes_asleep(scenario.start - settings.lead_in, zone, settings)
    every at, sample in run {
      if sample.activity == :asleep {
        sample.sleepiness > settings.wake_at
          and (sample.sleepiness >= settings.resume_at or worker.was_asleep(run, came_asleep, at))
      }
    }
  }

  // **The debt is what the minutes show,** lead-in included.
  claim if succeeds {
    run = whole_run(scenario, zone, settings)
    every at, sample in result.samples {
      sample.debt == recent_sleep.debt_at(run, settings.lead_in + at, settings)
    }
  }

  // **The body clock never jumps,** even when the wall clock does.
  claim if succeeds {
    every at in 1..result.samples.size {
      worker.drifts_gradually(
        result.samples[at - 1],
        result.samples[at],
        scenario.start + at,
        zone,
        settings,
      )
    }
  }

  // **A call-out breaks rest,** as does every other commitment, and it breaks time off too.
  claim if succeeds {
    every rest in result.rests {
      every c in scenario.commitments { is_clear_of(c, rest.start, rest.end) }
    }
  }

  claim if succeeds {
    every off in result.time_off {
      every c in scenario.commitments {
        c.kind is :duty | :travel or off.end <= c.start or c.end <= off.start
      }
    }
  }

  // **Exact periods.**
  claim if succeeds {
    periods.are_periods_of(
      result.rests,
      result.samples.map(s => s.activity is :asleep | :free),
      scenario.start,
    )
  }

  claim if succeeds {
    periods.are_periods_of(
      result.time_off,
      result.samples.map(s => s.activity is not :work | :call_out),
      scenario.start,
    )
  }

  claim if succeeds {
    periods.are_periods_of(
      result.low_alertness,
      result.samples.map(s => s.activity != :asleep and s.alertness < settings.low_alertness_below),
      scenario.start,
    )
  }

  // **Exact spells.** Whether the first began earlier goes by the commitments, whatever the
  // lead-in.
  claim if succeeds {
    spells.are_spells_of(
      result.spells,
      result.samples,
      scenario.start,
      any c in scenario.commitments {
        c.kind is :shift | :call_out and c.start < scenario.start <= c.end
      },
    )
  }

  // Their figures are what the minutes show, and are unknown just when the minutes don't show them.
  claim if succeeds {
    run = whole_run(scenario, zone, settings)
    every spell in result.spells {
      spells.has_own_figures(spell, run, scenario.start - settings.lead_in)
    }
  }

  // **A spell never loses its only journey** there, or home, without a clash.
  claim if succeeds {
    every index, c in scenario.commitments {
      clashes.has_lost_travel(result.clashes, index)
        or clashes.loses_no_needed_journey(c, scenario.commitments, result.samples, scenario.start)
    }
  }

  Scenario { start, end, commitments } = scenario
  if end <= start { fail :empty_scenario }

  // A call-out of no length would break no rest, so it mustn't pass unnoticed.
  if commitments.find_where(c => c.end <= c.start) is some(index) { fail :empty_commitment(index) }

  var samples = whole_run(scenario, zone, settings)
  spec came_asleep = worker.comes_asleep(start - settings.lead_in, zone, settings)
  proof wakings_have_a_cause(samples, came_asleep, scenario, zone, settings)
  was_at_work = roster.is_at_work(commitments, start - 1)
  work = spells.find(samples, settings.lead_in, start, was_at_work)
  samples.remove_range(0, settings.lead_in)
  losses = clashes.find(commitments, samples, start)
  report = Report {
    timeline: periods.timeline(samples, start),
    rests: periods.marked_periods(samples, samples.map(s => s.activity.is_rest()), start),
    time_off: periods.marked_periods(samples, samples.map(s => not s.activity.is_work()), start),
    low_alertness: periods.marked_periods(
      samples,
      samples.map(s => has_low_alertness(s, settings)),
      start,
    ),
    clashes: losses.clashes,
    minutes: periods.totals(samples),
    low_alertness_minutes: periods.totals_where(samples, s => has_low_alertness(s, settings)),
    lost_to_clashes: losses.total_minutes,
    spells: work,
    samples,
  }

  proof {
    sleeps_are_clear(report.timeline, report.samples, scenario)
    rests_are_clear(report.rests, report.samples, scenario)
    time_off_is_clear(report.time_off, report.samples, scenario)
  }

  report
}

// Returns a sample for each minute of the lead-in, and then of the scenario.
pub fn whole_run(scenario: Scenario, zone: TimeZone, settings: Settings) -> List<Sample> {
  require scenario.start < scenario.end

  start = scenario.start - settings.lead_in
  var planned = roster.plan(scenario.commitments, start, scenario.end)
  naps.set_time_aside(edit planned, start, scenario.commitments, zone, settings)
  worker.live(planned, start, zone, settings)
}

fn has_low_alertness(sample: Sample, settings: Settings) -> Bool {
  sample.activity != :asleep and sample.alertness < settings.low_alertness_below
}

// Whether the time from `start` to `end` shares no minute with any part of a commitment.
spec fn is_clear_of(c: Commitment, start: Int, end: Int) -> Bool {
  end <= c.start - c.travel_before - c.get_ready or c.end + c.travel_after + c.wind_down <= start
}

// `run` includes the lead-in.
spec fn sleeps_by_the_rule(
  run: [Sample],
  came_asleep: Bool,
  scenario: Scenario,
  zone: TimeZone,
  settings: Settings,
) -> Bool {
  every at in 0..run.size {
    minute = scenario.start - settings.lead_in + at
    worker.sleeps_when_sleepy(
      run,
      came_asleep,
      at,
      naps.is_nap_time(scenario.commitments, minute, zone, settings),
      settings,
    )
  }
}

// A sleep that begins under the full threshold is a nap, or has a commitment in the `resume_within`
// minutes before it.
spec fn early_sleeps_have_a_cause(
  samples: [Sample],
  scenario: Scenario,
  zone: TimeZone,
  settings: Settings,
) -> Bool {
  every at in 1..samples.size {
    minute = scenario.start + at
    if samples[at].activity == :asleep and samples[at - 1].activity != :asleep {
      samples[at].sleepiness >= settings.fall_asleep_at
        or naps.is_nap_time(scenario.commitments, minute, zone, settings)
        or any c in scenario.commitments {
          not is_clear_of(c, minute - settings.resume_within, minute)
        }
    }
  }
}

// Goes by the commitments' own fields, where `meets_demands` shares `Commitment.demand` with the
// code.
spec fn is_accounted_for(activity: Activity, commitments: [Commitment], minute: Int) -> Bool {
  (activity is :asleep | :free) == every c in commitments { is_clear_of(c, minute, minute + 1) }
    and (activity is :work | :call_out)
      == any c in commitments { c.kind is :shift | :call_out and c.start <= minute < c.end }
    and (activity == :call_out)
      == any c in commitments { c.kind == :call_out and c.start <= minute < c.end }
}

spec fn shows_journeys_and_duties(
  activity: Activity,
  commitments: [Commitment],
  minute: Int,
) -> Bool {
  if activity is :work | :call_out { return true }
  if any c in commitments { is_on_journey(c, minute) } { return activity == :travel }

  activity != :travel
    and (activity == :duty)
      == any c in commitments { c.kind == :duty and c.start <= minute < c.end }
}

spec fn is_on_journey(c: Commitment, minute: Int) -> Bool {
  c.start - c.travel_before <= minute < c.start
    or (c.kind == :travel and c.start <= minute < c.end)
    or c.end <= minute < c.end + c.travel_after
}

// `samples` begins `lead_in` minutes before the scenario does.
spec fn meets_demands(samples: [Sample], scenario: Scenario, lead_in: Int) -> Bool {
  every at, sample in samples {
    roster.is_most_pressing(
      if sample.activity == :asleep { :free } else { sample.activity },
      scenario.commitments,
      scenario.start - lead_in + at,
    )
  }
}
