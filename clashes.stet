// Finds what a roster makes impossible, such as a school run during a shift.

import ./calendar { Minute }
import ./roster { Activity, Commitment }
import ./worker { Sample }

// A commitment that lost some of its time to a more pressing activity.
pub data Clash {
  commitment: Size,   // Its index in the scenario.
  minutes_lost: Int,  // Between its start and its end.
  travel_lost: Int,   // Of the journeys there and back.
}

// Returns the clashes in `samples`, whose first minute is `start`, in the order of `commitments`.
pub fn find(commitments: [Commitment], samples: [Sample], start: Minute) -> List<Clash> {
  var clashes = List<Clash>()
  for index, c in commitments {
    minutes_lost = lost(c, c.start, c.end, samples, start)
    travel_lost = lost(c, c.start - c.travel_before, c.start, samples, start)
      + lost(c, c.end, c.end + c.travel_after, samples, start)
    if minutes_lost + travel_lost > 0 {
      clashes.push(Clash { commitment: index, minutes_lost, travel_lost })
    }
  }

  clashes
}

// Counts the sampled minutes in `from..to` that didn't go to what the commitment asked for.
fn lost(commitment: Commitment, from: Int, to: Int, samples: [Sample], start: Minute) -> Size {
  var count = 0
  for minute in max(from, start)..min(to, start + samples.size) {
    if samples[minute - start].activity != commitment.demand(minute) { count += 1 }
  }

  count
}

// Returns the minutes of duty, travel and work that went to something more pressing. Nothing
// outranks a call-out.
pub fn total_lost(commitments: [Commitment], samples: [Sample], start: Minute) -> Int {
  lost_by(:duty, commitments, samples, start)
    + lost_by(:travel, commitments, samples, start)
    + lost_by(:work, commitments, samples, start)
}

// A minute counts once, however many commitments wanted it for this activity.
fn lost_by(wanted: Activity, commitments: [Commitment], samples: [Sample], start: Minute) -> Size {
  var is_lost = List.filled(samples.size, false)
  for c in commitments {
    for at in max(c.up_at() - start, 0)..min(c.free_at() - start, samples.size) {
      if c.demand(start + at) == wanted and samples[at].activity != wanted { is_lost[at] = true }
    }
  }

  is_lost.count(mark => mark)
}
