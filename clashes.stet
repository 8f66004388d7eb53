// Finds what a roster makes impossible, such as a school run during a shift.

import ./calendar { Minute }
import ./roster { Activity, Commitment }
import ./worker { Sample }

// A commitment that lost some of its time to a more pressing activity.
pub data Clash {
  commitment: Size,   // Its index in the scenario.
  minutes_lost: Int,  // Between its start and its end.
  travel_lost: Int,   // Of the journeys there and back, unless its spell had no need of them.
}

// A spell of work, by all the commitments that are given. It has a journey there if a line that
// begins it does, and one home if a line that ends it does.
data WholeSpell { start: Minute, end: Minute, has_journey_there: Bool, has_journey_home: Bool }

// Returns the clashes in `samples`, whose first minute is `start`, in the order of `commitments`.
pub fn find(commitments: [Commitment], samples: [Sample], start: Minute) -> List<Clash> {
  proved require every c in commitments { c.start < c.end }

  claim every index, c in commitments {
    has_lost_travel(result, index) or loses_no_needed_journey(c, commitments, samples, start)
  }

  spells = whole_spells(commitments)
  var clashes = List<Clash>()
  for index, c in commitments {
    invariant every done in 0..index {
      has_lost_travel(clashes, done)
        or loses_no_needed_journey(commitments[done], commitments, samples, start)
    }

    (arrives, leaves) = stay(c, spells)
    minutes_lost = lost(c, c.start, c.end, samples, start)
    travel_lost = lost(c, c.start - c.travel_before, arrives, samples, start)
      + lost(c, leaves, c.end + c.travel_after, samples, start)
    if minutes_lost + travel_lost > 0 {
      clashes.push(Clash { commitment: index, minutes_lost, travel_lost })
    }
  }

  clashes
}

// Returns the spells in order.
fn whole_spells(commitments: [Commitment]) -> List<WholeSpell> {
  claim every spell in result { is_borne_out(spell, commitments) }

  var spells = List<WholeSpell>()
  for c in commitments.filter(c => c.is_work()).sorted_by(c => c.start) {
    if spells.is_empty() or spells[spells.size - 1].end < c.start {
      spells.push(WholeSpell {
        start: c.start,
        end: c.end,
        has_journey_there: false,
        has_journey_home: false,
      })
    }

    edit spell = spells[spells.size - 1]
    if c.end > spell.end {
      spell.end = c.end
      spell.has_journey_home = false
    }

    if c.start == spell.start and c.travel_before > 0 { spell.has_journey_there = true }
    if c.end == spell.end and c.travel_after > 0 { spell.has_journey_home = true }
  }

  spells
}

// Returns when the worker arrives for a commitment, and when they leave. Between the two they need
// no journey for it. Work shares its spell's journeys, if that has them.
fn stay(c: Commitment, spells: [WholeSpell]) -> (Minute, Minute) {
  if not c.is_work() { return (c.start, c.end) }

  at = spells.partition_point(spell => spell.end < c.end)
  if at == spells.size or spells[at].start > c.start { panic("all work is in a spell") }

  spell = spells[at]
  (
    if spell.has_journey_there { spell.start } else { c.start },
    if spell.has_journey_home { spell.end } else { c.end },
  )
}

// Counts the sampled minutes in `from..to` that didn't go to what the commitment asked for.
fn lost(commitment: Commitment, from: Int, to: Int, samples: [Sample], start: Minute) -> Size {
  claim if result == 0 {
    every minute in max(from, start)..min(to, start + samples.size) {
      samples[minute - start].activity == commitment.demand(minute).activity
    }
  }

  var count = 0
  for minute in max(from, start)..min(to, start + samples.size) {
    if samples[minute - start].activity != commitment.demand(minute).activity { count += 1 }
  }

  count
}

// Returns the minutes of duty, travel and work that went to something more pressing. Nothing
// outranks a call-out.
pub fn total_lost(commitments: [Commitment], samples: [Sample], start: Minute) -> Int {
  lost_by(:duty, commitments, samples, start)
    + lost_by(:travel, commitments, samples, start)
    + lost_by(:work, commitments, samples, start)
}

// A minute counts once, however many commitments wanted it for this activity.
fn lost_by(wanted: Activity, commitments: [Commitment], samples: [Sample], start: Minute) -> Size {
  spells = whole_spells(commitments)
  var is_lost = List.filled(samples.size, false)
  for c in commitments {
    (arrives, leaves) = stay(c, spells)
    for at in max(c.up_at() - start, 0)..min(c.free_at() - start, samples.size) {
      minute = start + at
      if arrives <= minute < c.start or c.end <= minute < leaves { continue }
      if c.demand(minute).activity == wanted and samples[at].activity != wanted {
        is_lost[at] = true
      }
    }
  }

  is_lost.count(mark => mark)
}

pub spec fn has_lost_travel(clashes: [Clash], index: Int) -> Bool {
  any clash in clashes { clash.commitment == index and clash.travel_lost > 0 }
}

// Each sampled minute of a commitment's journeys is spent traveling, unless a line further out in
// the same spell has a journey that way. So a spell's outermost journeys are never let off.
pub spec fn loses_no_needed_journey(
  c: Commitment,
  commitments: [Commitment],
  samples: [Sample],
  start: Int,
) -> Bool {
  every at, sample in samples {
    minute = start + at
    is_going = c.start - c.travel_before <= minute < c.start
    is_returning = c.end <= minute < c.end + c.travel_after
    sample.activity == :travel
      or not (is_going or is_returning)
      or (is_going and has_come_by(minute, c, commitments))
      or (is_returning and leaves_after(minute, c, commitments))
  }
}

// Whether a line with a journey there has begun by `minute`, and work runs on from it to `c`.
spec fn has_come_by(minute: Int, c: Commitment, commitments: [Commitment]) -> Bool {
  c.kind is :shift | :call_out and any other in commitments {
    other.kind is :shift | :call_out
      and other.travel_before > 0
      and other.start <= minute
      and is_work_between(commitments, other.start, c.start)
  }
}

// Whether a line with a journey home ends after `minute`, and work runs on from `c` to there.
spec fn leaves_after(minute: Int, c: Commitment, commitments: [Commitment]) -> Bool {
  c.kind is :shift | :call_out and any other in commitments {
    other.kind is :shift | :call_out
      and other.travel_after > 0
      and minute < other.end
      and is_work_between(commitments, c.end, other.end)
  }
}

spec fn is_borne_out(spell: WholeSpell, commitments: [Commitment]) -> Bool {
  is_work_between(commitments, spell.start, spell.end)
    and (not spell.has_journey_there or any c in commitments {
      c.kind is :shift | :call_out and c.start == spell.start and c.travel_before > 0
    })
    and (not spell.has_journey_home or any c in commitments {
      c.kind is :shift | :call_out and c.end == spell.end and c.travel_after > 0
    })
}

spec fn is_work_between(commitments: [Commitment], from: Int, to: Int) -> Bool {
  every minute in from..to { is_work_at(commitments, minute) }
}

spec fn is_work_at(commitments: [Commitment], minute: Int) -> Bool {
  any c in commitments { c.kind is :shift | :call_out and c.start <= minute < c.end }
}
