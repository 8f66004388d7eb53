// Gathers single minutes into the stretches of time that a report shows.

import ./calendar { Minute }
import ./roster { Activity }
import ./worker { Sample }

// An unbroken stretch of one activity, from `start` up to but not including `end`.
pub data Span { start: Int, end: Int, activity: Activity }

// Returns the spans of `samples`, whose first minute is `start`.
pub fn timeline(samples: [Sample], start: Minute) -> List<Span> {
  claim is_timeline_of(result, samples, start)

  var spans = List<Span>()
  for at, sample in samples {
    invariant is_timeline_of(spans, samples[..at], start)

    minute = start + at
    if spans.last()?.activity == sample.activity {
      spans[spans.size - 1].end = minute + 1
    } else {
      spans.push(Span { start: minute, end: minute + 1, activity: sample.activity })
    }
  }

  spans
}

// The spans run end to end from the first minute to the last, each has the activity of all its
// minutes, and a new one begins only when the activity changes.
pub spec fn is_timeline_of(spans: [Span], samples: [Sample], start: Int) -> Bool {
  if spans.is_empty() { return samples.is_empty() }

  spans[0].start == start
    and spans[spans.size - 1].end == start + samples.size
    and every n in 1..spans.size {
      spans[n].start == spans[n - 1].end and spans[n].activity != spans[n - 1].activity
    }
    and every span in spans {
      start <= span.start < span.end <= start + samples.size
        and every at in span.start - start..span.end - start {
          samples[at].activity == span.activity
        }
    }
}
