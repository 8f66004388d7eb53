// If a stretch of time overlapped a commitment, the first minute that they share would show it.

part of shiftsleep

proof fn outranks(samples: [Sample], scenario: Scenario, at: Int, c: Commitment) {
  require meets_demands(samples, scenario, 0), scenario.commitments.has(c), 0 <= at < samples.size

  spec minute = scenario.start + at

  claim if samples[at].activity.is_rest() { not c.up_at() <= minute < c.free_at() }
  claim if c.kind is :shift | :call_out and c.start <= minute < c.end {
    samples[at].activity.is_work()
  }
}

proof fn rest_is_clear(samples: [Sample], scenario: Scenario, start: Int, end: Int) {
  require meets_demands(samples, scenario, 0), every c in scenario.commitments { c.start < c.end }
  require scenario.start <= start < end <= scenario.start + samples.size
  require every at in start - scenario.start..end - scenario.start {
    samples[at].activity.is_rest()
  }

  claim every c in scenario.commitments { is_clear_of(c, start, end) } by {
    shared = max(start, c.up_at())
    if shared < end { outranks(samples, scenario, shared - scenario.start, c) }
  }
}

proof fn sleeps_are_clear(spans: [Span], samples: [Sample], scenario: Scenario) {
  require meets_demands(samples, scenario, 0), every c in scenario.commitments { c.start < c.end }
  require periods.is_timeline_of(spans, samples, scenario.start)

  claim every span in spans {
    span.activity != :asleep
      or every c in scenario.commitments { is_clear_of(c, span.start, span.end) }
  } by {
    if span.activity == :asleep { rest_is_clear(samples, scenario, span.start, span.end) }
  }
}

proof fn rests_are_clear(rests: [Period], samples: [Sample], scenario: Scenario) {
  require meets_demands(samples, scenario, 0), every c in scenario.commitments { c.start < c.end }
  require periods.are_periods_of(rests, samples.map(s => s.activity.is_rest()), scenario.start)

  claim every rest in rests {
    every c in scenario.commitments { is_clear_of(c, rest.start, rest.end) }
  } by {
    rest_is_clear(samples, scenario, rest.start, rest.end)
  }
}

proof fn time_off_is_clear(time_off: [Period], samples: [Sample], scenario: Scenario) {
  require meets_demands(samples, scenario, 0), every c in scenario.commitments { c.start < c.end }
  require periods.are_periods_of(
    time_off,
    samples.map(s => not s.activity.is_work()),
    scenario.start,
  )

  claim every off in time_off {
    every c in scenario.commitments {
      c.kind is :duty | :travel or off.end <= c.start or c.end <= off.start
    }
  } by {
    shared = max(off.start, c.start)
    if shared < off.end { outranks(samples, scenario, shared - scenario.start, c) }
  }
}

// The minute at which the worker was woken is one that a commitment demanded.
proof fn wakings_have_a_cause(
  run: [Sample],
  came_asleep: Bool,
  scenario: Scenario,
  zone: TimeZone,
  settings: Settings,
) {
  require settings.lead_in <= run.size, meets_demands(run, scenario, settings.lead_in)
  require sleeps_by_the_rule(run, came_asleep, scenario, zone, settings)

  claim early_sleeps_have_a_cause(run[settings.lead_in..], scenario, zone, settings)
}
