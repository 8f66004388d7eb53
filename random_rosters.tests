// Draws rosters from a seed, for the tests of several modules.

import random
import ./roster { Commitment, Kind }

// The days that a drawn roster is spread over.
pub const roster_days = 4

// Returns commitments of any kind, which may overlap and may reach a little outside those days.
pub fn random_roster(seed: u64, start: Int) -> List<Commitment> {
  var rng = random.new(seed), roster = List<Commitment>()
  for _ in 0..rng.below(12) {
    begins = start - 300 + rng.below(roster_days * 1440 + 600)
    longest = [1, 30, 800][rng.below(3)]
    margin = [1, 90][rng.below(2)]
    roster.push(Commitment {
      kind: Kind.all[rng.below(4)],
      start: begins,
      end: begins + 1 + rng.below(longest),
      get_ready: rng.below(margin),
      travel_before: rng.below(margin),
      travel_after: rng.below(margin),
      wind_down: rng.below(margin),
    })
  }

  roster
}

// Returns a shift for each evening, often just either side of the limits for a night shift.
pub fn random_nights(seed: u64, start: Int, ahead: Int) -> List<Commitment> {
  var rng = random.new(seed), nights = List<Commitment>()
  midnight = start - (start + ahead).floor_mod(1440)
  for day in 0..=roster_days {
    begins = midnight + day * 1440 + 18 * 60 + [-1, 0, rng.below(480), 479, 480][rng.below(5)]
    nights.push(Commitment {
      kind: [Kind.shift, :shift, Kind.all[rng.below(4)]][rng.below(3)],
      start: begins,
      end: begins + [359, 360, 360 + rng.below(400)][rng.below(3)],
      get_ready: rng.below(90),
      travel_before: rng.below(90),
      wind_down: rng.below(600),
    })
  }

  nights
}

// These are a few minutes long, so that they often touch, tie or miss by one.
pub fn crowded_roster(seed: u64) -> List<Commitment> {
  var rng = random.new(seed), roster = List<Commitment>()
  for _ in 0..rng.below(8) {
    start = 10 + rng.below(12)
    roster.push(Commitment {
      kind: [Kind.shift, :call_out, Kind.all[rng.below(4)]][rng.below(3)],
      start,
      end: start + 1 + rng.below(4),
      travel_before: rng.below(2) * rng.below(8),
      travel_after: rng.below(2) * rng.below(8),
    })
  }

  roster
}
