// Gathers single minutes into the stretches of time that a report shows.

import ./calendar { Minute }
import ./roster { Activity }
import ./worker { Sample }

// An unbroken stretch of one activity, from `start` up to but not including `end`.
pub data Span { start: Int, end: Int, activity: Activity }

// Returns the spans of `samples`, whose first minute is `start`.
pub fn timeline(samples: [Sample], start: Minute) -> List<Span> {
  claim is_timeline_of(result, samples, start)

  var spans = List<Span>()
  for at, sample in samples {
    minute = start + at
    if spans.last()?.activity == sample.activity {
      spans[spans.size - 1].end = minute + 1
    } else {
      spans.push(Span { start: minute, end: minute + 1, activity: sample.activity })
    }
  }

  spans
}

// The spans run end to end from the first minute to the last, each has the activity of all its
// minutes, and a new one begins only when the activity changes.
pub spec fn is_timeline_of(spans: [Span], samples: [Sample], start: Int) -> Bool {
  if spans.is_empty() { return samples.is_empty() }

  spans[0].start == start
    and spans[spans.size - 1].end == start + samples.size
    and every n in 1..spans.size {
      spans[n].start == spans[n - 1].end and spans[n].activity != spans[n - 1].activity
    }
    and every span in spans {
      start <= span.start < span.end <= start + samples.size
        and every at in span.start - start..span.end - start {
          samples[at].activity == span.activity
        }
    }
}

// How many minutes went to each activity.
pub data Totals {
  asleep: Int,
  free: Int,
  winding_down: Int,
  getting_ready: Int,
  duty: Int,
  travel: Int,
  work: Int,
  call_out: Int,
}

pub fn totals(samples: [Sample]) -> Totals {
  claim are_totals_of(result, samples)

  totals_where(samples, _ => true)
}

// Totals some of the samples without copying them, since they're most of a report's memory.
pub fn totals_where(samples: [Sample], counts: pure fn(Sample) -> Bool) -> Totals {
  Totals {
    asleep: minutes_of(samples, :asleep, counts),
    free: minutes_of(samples, :free, counts),
    winding_down: minutes_of(samples, :winding_down, counts),
    getting_ready: minutes_of(samples, :getting_ready, counts),
    duty: minutes_of(samples, :duty, counts),
    travel: minutes_of(samples, :travel, counts),
    work: minutes_of(samples, :work, counts),
    call_out: minutes_of(samples, :call_out, counts),
  }
}

pub spec fn are_totals_of(t: Totals, samples: [Sample]) -> Bool {
  t.asleep + t.free + t.winding_down + t.getting_ready + t.duty + t.travel + t.work + t.call_out
      == samples.size
    and every activity: Activity {
      samples.count(sample => sample.activity == activity) == match activity {
        :asleep => t.asleep
        :free => t.free
        :winding_down => t.winding_down
        :getting_ready => t.getting_ready
        :duty => t.duty
        :travel => t.travel
        :work => t.work
        :call_out => t.call_out
      }
    }
}

fn minutes_of(samples: [Sample], activity: Activity, counts: pure fn(Sample) -> Bool) -> Int {
  samples.count(sample => sample.activity == activity and counts(sample))
}

// A stretch of time from `start` up to but not including `end`, and how it was spent. One that
// touches the start or the end of the scenario may go on beyond it.
pub data Period { start: Int, end: Int, minutes: Totals }

// Returns the unbroken stretches of the samples that are marked.
pub fn marked_periods(samples: [Sample], marks: [Bool], start: Minute) -> List<Period> {
  require marks.size == samples.size

  claim are_periods_of(result, marks, start)
  claim have_own_totals(result, samples, start)

  var periods = List<Period>(), at = 0
  while at < marks.size {
    // The minutes so far have their periods.
    invariant are_periods_of(periods, marks[..at], start)

    // It never stops in the middle of a period.
    invariant at == 0 or at == marks.size or not marks[at - 1] or not marks[at]

    if not marks[at] {
      at += 1
      continue
    }

    first = at
    while at < marks.size and marks[at] { at += 1 }

    periods.push(Period {
      start: start + first,
      end: start + at,
      minutes: totals(samples[first..at]),
    })
  }

  periods
}

// The periods are in order and don't touch, and they cover the marked minutes and no others.
pub spec fn are_periods_of(periods: [Period], marks: [Bool], start: Int) -> Bool {
  every n in 1..periods.size { periods[n - 1].end < periods[n].start }
    and every period in periods {
      start <= period.start < period.end <= start + marks.size
        and every at in period.start - start..period.end - start { marks[at] }
    }
    and every at in 0..marks.size {
      not marks[at] or any period in periods { period.start <= start + at < period.end }
    }
}

pub spec fn have_own_totals(periods: [Period], samples: [Sample], start: Int) -> Bool {
  every period in periods {
    start <= period.start <= period.end <= start + samples.size
      and are_totals_of(period.minutes, samples[period.start - start..period.end - start])
  }
}
