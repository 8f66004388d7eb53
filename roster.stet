// Decides what the worker has to be doing in each minute, before any question of sleep.

import ./calendar { Minute, Minutes, RunMinute }

// What a minute is spent on. Where commitments overlap, the one that's later in this list wins.
pub type Activity =
  | asleep
  | free  // Awake, with nothing to do.
  | winding_down
  | getting_ready
  | duty
  | travel
  | work
  | call_out

// Whether the minute is the worker's own.
pub fn Activity.is_rest(self) -> Bool { self is :asleep | :free }

pub fn Activity.is_work(self) -> Bool { self is :work | :call_out }

// What a plan asks of a minute, and its activity if the worker is awake. A plan can't ask for
// sleep, since that's for the worker's sleepiness to decide. Here too, the later one wins.
pub table Demand | activity: Activity {
  free           | :free
  nap_time       | :free
  winding_down   | :winding_down
  getting_ready  | :getting_ready
  duty           | :duty
  travel         | :travel
  work           | :work
  call_out       | :call_out
}

pub type Kind =
  | shift
  | call_out  // Work that interrupts time off, whether on site or just a phone call.
  | duty      // A fixed duty outside work, such as a school run.
  | travel    // A journey that doesn't belong to another commitment.

// Something that the worker has to be awake for. In order, they get ready, travel there, spend the
// minutes from `start` up to but not including `end` on it, travel back and wind down.
pub data Commitment {
  kind: Kind,
  start: Minute,
  end: Minute,
  get_ready: Minutes = 0,
  travel_before: Minutes = 0,
  travel_after: Minutes = 0,
  wind_down: Minutes = 0,
}

pub fn Commitment.is_work(self) -> Bool { @kind is :shift | :call_out }

// When the worker has to be up. For a call-out, that's when the phone rings.
pub fn Commitment.up_at(self) -> Int { @start - @travel_before - @get_ready }

// When the worker could next go to bed.
pub fn Commitment.free_at(self) -> Int { @end + @travel_after + @wind_down }

// Returns what this commitment asks of a minute, which is `free` if it asks nothing.
pub fn Commitment.demand(self, minute: Int) -> Demand {
  if not @up_at() <= minute < @free_at() { return :free }
  if minute < @start - @travel_before { return :getting_ready }
  if minute >= @end + @travel_after { return :winding_down }
  if not @start <= minute < @end { return :travel }

  match @kind {
    :shift => :work
    :call_out => :call_out
    :duty => :duty
    :travel => :travel
  }
}

// Whether a shift or a call-out is under way in a minute.
pub fn is_at_work(commitments: [Commitment], minute: Int) -> Bool {
  commitments.any(c => c.demand(minute).activity.is_work())
}

// Returns the most pressing demand on each minute from `start` up to but not including `end`.
pub fn plan(commitments: [Commitment], start: RunMinute, end: RunMinute) -> List<Demand> {
  require start <= end

  claim result.size == end - start
  claim every at in 0..result.size {
    result[at] != :nap_time and is_most_pressing(result[at].activity, commitments, start + at)
  }

  var planned = List.filled(end - start, Demand.free)
  for done, commitment in commitments {
    // The plan is right for the commitments so far.
    invariant every at in 0..planned.size {
      planned[at] != :nap_time
        and is_most_pressing(planned[at].activity, commitments[..done], start + at)
    }

    add_demands(edit planned, start, commitment)
  }

  planned
}

pub spec fn is_most_pressing(activity: Activity, commitments: [Commitment], minute: Int) -> Bool {
  (activity == :free or any c in commitments { activity == c.demand(minute).activity })
    and activity != :asleep
    and every c in commitments { Int(activity) >= Int(c.demand(minute).activity) }
}

fn add_demands(edit planned: [Demand], start: RunMinute, commitment: Commitment) {
  for at in max(commitment.up_at() - start, 0)..min(commitment.free_at() - start, planned.size) {
    demand = commitment.demand(start + at)
    if Int(demand) > Int(planned[at]) { planned[at] = demand }
  }
}
