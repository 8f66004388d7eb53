// Finds what a roster makes impossible, such as a school run during a shift.

import ./calendar { Minute }
import ./roster { Commitment }
import ./worker { Sample }

// A commitment that lost some of its time to a more pressing activity.
pub data Clash {
  commitment: Size,   // Its index in the scenario.
  minutes_lost: Int,  // Between its start and its end.
  travel_lost: Int,   // Of the journeys there and back, unless its spell had no need of them.
}

pub data Losses {
  // In the order of the commitments.
  clashes: List<Clash>,
  // A minute counts once for each activity that lost it, however many commitments asked for that.
  total_minutes: Int,
}

// A set of activities, with a bit for each.
type ActivityBits = u8

// The minutes from `start` up to but not including `end`, which are none if that isn't later.
data Stretch { start: Int, end: Int }

// A spell of work, by all the commitments that are given. It has a journey there if a line that
// begins it does, and one home if a line that ends it does.
data WholeSpell { start: Minute, end: Minute, has_journey_there: Bool, has_journey_home: Bool }

// Returns what the commitments lost of `samples`, whose first minute is `start`.
pub fn find(commitments: [Commitment], samples: [Sample], start: Minute) -> Losses {
  proved require every c in commitments { c.start < c.end }

  claim every index, c in commitments {
    has_lost_travel(result.clashes, index)
      or loses_no_needed_journey(c, commitments, samples, start)
  }

  spells = whole_spells(commitments)
  var clashes = List<Clash>()
  var losers = List.filled(samples.size, ActivityBits(0))  // The activities that lost each minute.
  for index, c in commitments {
    // Each commitment so far has made its needed journeys, or has a clash that says so.
    invariant every done in 0..index {
      has_lost_travel(clashes, done)
        or loses_no_needed_journey(commitments[done], commitments, samples, start)
    }

    itself = Stretch { start: c.start, end: c.end }
    (there, home) = needed_journeys(c, spells)
    minutes_lost = count_lost_minutes(c, itself, samples, start, edit losers)
    travel_lost = count_lost_minutes(c, there, samples, start, edit losers)
      + count_lost_minutes(c, home, samples, start, edit losers)
    if minutes_lost + travel_lost > 0 {
      clashes.push(Clash { commitment: index, minutes_lost, travel_lost })
    }
  }

  Losses { clashes, total_minutes: losers.sum(activities => activities.count_ones()) }
}

// Returns the spells in order.
fn whole_spells(commitments: [Commitment]) -> List<WholeSpell> {
  claim every spell in result { has_its_work_and_journeys(spell, commitments) }

  var spells = List<WholeSpell>()
  for c in commitments.filter(c => c.is_work()).sorted_by(c => c.start) {
    if spells.is_empty() or spells[spells.size - 1].end < c.start {
      spells.push(WholeSpell {
        start: c.start,
        end: c.end,
        has_journey_there: false,
        has_journey_home: false,
      })
    }

    edit spell = spells[spells.size - 1]
    if c.end > spell.end {
      spell.end = c.end
      spell.has_journey_home = false
    }

    if c.start == spell.start and c.travel_before > 0 { spell.has_journey_there = true }
    if c.end == spell.end and c.travel_after > 0 { spell.has_journey_home = true }
  }

  spells
}

// Returns the parts of a commitment's journeys, there and home, that the worker needs. Work needs
// no journey inside its own spell, if that has one the same way.
fn needed_journeys(c: Commitment, spells: [WholeSpell]) -> (Stretch, Stretch) {
  var there = Stretch { start: c.start - c.travel_before, end: c.start }
  var home = Stretch { start: c.end, end: c.end + c.travel_after }
  if c.is_work() {
    spell = spell_around(c, spells)
    if spell.has_journey_there { there.end = spell.start }
    if spell.has_journey_home { home.start = spell.end }
  }

  (there, home)
}

fn spell_around(work: Commitment, spells: [WholeSpell]) -> WholeSpell {
  at = spells.partition_point(spell => spell.end < work.end)
  if at == spells.size or spells[at].start > work.start { panic("all work is in a spell") }

  spells[at]
}

// Counts the sampled minutes in a part of a commitment that didn't go to what it asked for, and
// marks each in `losers`.
fn count_lost_minutes(
  c: Commitment,
  part: Stretch,
  samples: [Sample],
  start: Minute,
  edit losers: [ActivityBits],
) -> Size {
  require losers.size == samples.size

  claim if result == 0 {
    every minute in max(part.start, start)..min(part.end, start + samples.size) {
      samples[minute - start].activity == c.demand(minute).activity
    }
  }

  var count = 0
  for minute in max(part.start, start)..min(part.end, start + samples.size) {
    wanted = c.demand(minute).activity
    if samples[minute - start].activity == wanted { continue }

    count += 1
    losers[minute - start] |= u8(1) << Int(wanted)
  }

  count
}

pub spec fn has_lost_travel(clashes: [Clash], index: Int) -> Bool {
  any clash in clashes { clash.commitment == index and clash.travel_lost > 0 }
}

// Each sampled minute of a commitment's journeys is spent traveling, unless a line further out in
// the same spell has a journey that way. So a spell's outermost journeys are never let off.
pub spec fn loses_no_needed_journey(
  c: Commitment,
  commitments: [Commitment],
  samples: [Sample],
  start: Int,
) -> Bool {
  every at, sample in samples {
    minute = start + at
    is_going = c.start - c.travel_before <= minute < c.start
    is_returning = c.end <= minute < c.end + c.travel_after
    sample.activity == :travel
      or not (is_going or is_returning)
      or (is_going and has_come_by(minute, c, commitments))
      or (is_returning and leaves_after(minute, c, commitments))
  }
}

// Whether a line with a journey there has begun by `minute`, and work runs on from it to `c`.
spec fn has_come_by(minute: Int, c: Commitment, commitments: [Commitment]) -> Bool {
  c.kind is :shift | :call_out and any other in commitments {
    other.kind is :shift | :call_out
      and other.travel_before > 0
      and other.start <= minute
      and is_work_between(commitments, other.start, c.start)
  }
}

// Whether a line with a journey home ends after `minute`, and work runs on from `c` to there.
spec fn leaves_after(minute: Int, c: Commitment, commitments: [Commitment]) -> Bool {
  c.kind is :shift | :call_out and any other in commitments {
    other.kind is :shift | :call_out
      and other.travel_after > 0
      and minute < other.end
      and is_work_between(commitments, c.end, other.end)
  }
}

// Whether all of a spell is work, and a line at that end of it has each journey that it's said to.
spec fn has_its_work_and_journeys(spell: WholeSpell, commitments: [Commitment]) -> Bool {
  is_work_between(commitments, spell.start, spell.end)
    and (not spell.has_journey_there or any c in commitments {
      c.kind is :shift | :call_out and c.start == spell.start and c.travel_before > 0
    })
    and (not spell.has_journey_home or any c in commitments {
      c.kind is :shift | :call_out and c.end == spell.end and c.travel_after > 0
    })
}

spec fn is_work_between(commitments: [Commitment], from: Int, to: Int) -> Bool {
  every minute in from..to { is_work_at(commitments, minute) }
}

spec fn is_work_at(commitments: [Commitment], minute: Int) -> Bool {
  any c in commitments { c.kind is :shift | :call_out and c.start <= minute < c.end }
}
