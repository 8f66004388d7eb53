// Steps an imagined worker's sleep pressure and body clock through a roster.

must only panic explicitly

import ./calendar { Minute, TimeZone }
import ./model { Settings }
import ./periods { Span }
import ./roster { Commitment }
import ./worker { Sample }

// What to simulate. The report covers the minutes from `start` up to but not including `end`.
// Commitments may come in any order, overlap, and reach outside that time.
pub data Scenario { start: Minute, end: Minute, commitments: [Commitment] }

pub data Report {
  // A sample for each minute, of which the first is the scenario's `start`.
  samples: List<Sample>,
  // What the worker was doing, in order and with no gaps.
  timeline: List<Span>,
}

pub type Problem =
  | empty_scenario          // The scenario doesn't end after it starts.
  | empty_commitment(Size)  // Nor does the commitment at this index.

// Runs the model through a scenario. The same arguments always give the same report.
export fn simulate(scenario: Scenario, zone: TimeZone, settings: Settings) -> Report fails Problem {
  claim fails == (scenario.end <= scenario.start or scenario.commitments.any(c => c.end <= c.start))

  // **One activity a minute.**
  claim if succeeds {
    result.samples.size == scenario.end - scenario.start
      and periods.is_timeline_of(result.timeline, result.samples, scenario.start)
  }

  // That's the most pressing of the demands on it, or rest if there are none.
  claim if succeeds {
    every at, sample in result.samples {
      roster.is_most_pressing(
        if sample.activity == :asleep { :free } else { sample.activity },
        scenario.commitments,
        scenario.start + at,
      )
    }
  }

  // **No sleep during a commitment,** from getting up for it to winding down after it.
  claim if succeeds {
    every span in result.timeline {
      span.activity != :asleep
        or every c in scenario.commitments { is_clear_of(c, span.start, span.end) }
    }
  }

  // **Sleep only when sleepy.**
  claim if succeeds {
    every at in 1..result.samples.size { worker.sleeps_when_sleepy(result.samples, at, settings) }
  }

  Scenario { start, end, commitments } = scenario
  if end <= start { fail :empty_scenario }

  // A call-out of no length would break no rest, so it mustn't pass unnoticed.
  if commitments.find_where(c => c.end <= c.start) is some(index) { fail :empty_commitment(index) }

  run_start = start - settings.lead_in
  var samples = worker.live(roster.plan(commitments, run_start, end), run_start, zone, settings)
  samples.remove_range(0, settings.lead_in)
  Report { timeline: periods.timeline(samples, start), samples }
}

// Whether the time from `start` to `end` shares no minute with any part of a commitment.
spec fn is_clear_of(c: Commitment, start: Int, end: Int) -> Bool {
  end <= c.start - c.travel_before - c.get_ready or c.end + c.travel_after + c.wind_down <= start
}
