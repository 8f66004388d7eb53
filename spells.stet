// Finds the spells of work, and what the worker brings to each.

import ./calendar { Minute }
import ./recent_sleep { SleepWindow }
import ./worker { Sample, is_awake_between }

// Shifts and call-outs, joined where they touch or overlap, from `start` up to but not including
// `end`. One that reaches the scenario's end is cut there. A figure that's unknown is none.
pub data Spell {
  start: Int,
  end: Int,
  // The minutes slept in the 24 real hours before `start`, if the lead-in reaches back that far.
  slept_in_24h: Int?,
  // The same for 48 hours.
  slept_in_48h: Int?,
  // The debt in its first minute.
  debt: Int,
  // The lowest alertness in its minutes.
  lowest_alertness: F64,
  // The minutes from the end of the last sleep to the end of the spell, and of any travel that runs
  // straight on from it. It's unknown if there has been no sleep, or that reaches the scenario's
  // end.
  awake_by_home: Int?,
}

// Returns the spells that begin at `start` or later. `run` has `lead_in` minutes before that, and
// `was_at_work` is about the minute before `start`, which a run with no lead-in can't show.
pub fn find(run: [Sample], lead_in: Size, start: Minute, was_at_work: Bool) -> List<Spell> {
  require lead_in <= run.size

  claim are_spells_of(result, run[lead_in..], start, was_at_work)
  claim every spell in result { has_own_figures(spell, run, start - lead_in) }

  // The windows and `woke` are carried along, so that a spell needn't search back through the run.
  var spells = List<Spell>(), one_day = SleepWindow(), two_days = SleepWindow()
  var woke: Size? = none
  for at, sample in run {
    invariant if woke is some(then) {
      is_last_waking(run, then, at)
    } else {
      is_awake_between(run, 0, at)
    }

    if sample.activity == :asleep { woke = at + 1 }
    if at < lead_in or not sample.activity.is_work() { continue }

    is_under_way = if at == lead_in { was_at_work } else { run[at - 1].activity.is_work() }
    if is_under_way { continue }

    end = at + (run[at..].find_where(s => not s.activity.is_work()) else run.size - at)
    spells.push(Spell {
      start: start - lead_in + at,
      end: start - lead_in + end,
      slept_in_24h: slept_before(run, at, 24 * 60, edit one_day),
      slept_in_48h: slept_before(run, at, 48 * 60, edit two_days),
      debt: sample.debt,
      lowest_alertness: lowest_alertness(run[at..end]),
      awake_by_home: awake_by_home(run, woke, end),
    })
  }

  spells
}

fn slept_before(run: [Sample], at: Size, minutes: Size, edit window: SleepWindow) -> Int? {
  require at <= run.size
  proved require window.is_count_of(run)

  claim window.is_count_of(run) and is_sleep_before(result, run, at, minutes)

  if at < minutes { none } else { window.move_to(run, at - minutes, at) }
}

fn lowest_alertness(samples: [Sample]) -> F64 {
  require not samples.is_empty()

  claim is_lowest_alertness(result, samples)

  var lowest = samples[0].alertness
  for sample in samples {
    if sample.alertness < lowest { lowest = sample.alertness }
  }

  lowest
}

fn awake_by_home(run: [Sample], woke: Size?, end: Size) -> Int? {
  require end <= run.size

  since = try woke
  home = end + try run[end..].find_where(s => s.activity != :travel)
  home - since
}

// The spells are in order, each is a whole stretch of work, and one is listed wherever work begins.
pub spec fn are_spells_of(
  spells: [Spell],
  samples: [Sample],
  start: Int,
  was_at_work: Bool,
) -> Bool {
  every n in 1..spells.size { spells[n - 1].start < spells[n].start }
    and every spell in spells {
      start <= spell.start < spell.end <= start + samples.size
        and work_begins_at(samples, spell.start - start, was_at_work)
        and every at in spell.start - start..spell.end - start { is_work_at(samples, at) }
        and not is_work_at(samples, spell.end - start)
    }
    and every at in 0..samples.size {
      not work_begins_at(samples, at, was_at_work)
        or any spell in spells { spell.start == start + at }
    }
}

spec fn work_begins_at(samples: [Sample], at: Int, was_at_work: Bool) -> Bool {
  is_work_at(samples, at) and not if at == 0 { was_at_work } else { is_work_at(samples, at - 1) }
}

spec fn is_work_at(samples: [Sample], at: Int) -> Bool {
  0 <= at < samples.size and samples[at].activity is :work | :call_out
}

// `run` includes the lead-in, and begins at `run_start`.
pub spec fn has_own_figures(spell: Spell, run: [Sample], run_start: Int) -> Bool {
  (first, end) = (spell.start - run_start, spell.end - run_start)
  0 <= first < end <= run.size
    and is_sleep_before(spell.slept_in_24h, run, first, 1440)
    and is_sleep_before(spell.slept_in_48h, run, first, 2880)
    and spell.debt == run[first].debt
    and is_lowest_alertness(spell.lowest_alertness, run[first..end])
    and is_awake_by_home(spell.awake_by_home, run, first, end)
}

spec fn is_sleep_before(figure: Int?, run: [Sample], at: Int, minutes: Int) -> Bool {
  slept = figure else return at < minutes
  at >= minutes and slept == recent_sleep.slept_between(run, at - minutes, at)
}

spec fn is_lowest_alertness(lowest: F64, samples: [Sample]) -> Bool {
  any sample in samples { identical(sample.alertness, lowest) }
    and every sample in samples { not sample.alertness < lowest }
}

spec fn is_awake_by_home(figure: Int?, run: [Sample], first: Int, end: Int) -> Bool {
  awake =
    figure else return is_awake_between(run, 0, first) or is_travel_between(run, end, run.size)
  0 <= end and any home in end..run.size {
    is_travel_between(run, end, home)
      and run[home].activity != :travel
      and is_last_waking(run, home - awake, first)
  }
}

// Whether the last sleep before `at` ended at `woke`.
spec fn is_last_waking(run: [Sample], woke: Int, at: Int) -> Bool {
  1 <= woke <= at and is_awake_between(run, woke, at) and run[woke - 1].activity == :asleep
}

spec fn is_travel_between(run: [Sample], from: Int, to: Int) -> Bool {
  0 <= from and to <= run.size and every at in from..to { run[at].activity == :travel }
}
