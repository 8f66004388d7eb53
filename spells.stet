// Finds the spells of work, and what the worker brings to each.

import ./calendar { Minute }
import ./periods
import ./recent_sleep { SleepWindow }
import ./worker { Sample }

// Shifts and call-outs, joined where they touch or overlap, from `start` up to but not including
// `end`. One that reaches the scenario's end is cut there. A figure that's unknown is none.
pub data Spell {
  start: Int,
  end: Int,
  // The minutes slept in the 24 real hours before `start`, if the lead-in reaches back that far.
  slept_in_24h: Int?,
  // The same for 48 hours.
  slept_in_48h: Int?,
  // The debt in its first minute.
  debt: Int,
  // The lowest alertness in its minutes.
  lowest_alertness: F64,
  // The minutes from the end of the last sleep to the end of the spell, and of any travel that runs
  // straight on from it. It's unknown if there has been no sleep, or that reaches the scenario's
  // end.
  awake_by_home: Int?,
}

// Returns the spells that begin at `start` or later. `run` has `lead_in` minutes before that, and
// `was_at_work` is about the last of them, since a run with no lead-in can't show it.
pub fn find(run: [Sample], lead_in: Size, start: Minute, was_at_work: Bool) -> List<Spell> {
  require lead_in <= run.size

  samples = run[lead_in..]
  work = periods.marked_periods(samples, samples.map(s => s.activity.is_work()), start)

  // Each spell carries on from the one before, so that a run is read only a few times in all.
  var spells = List<Spell>(), one_day = SleepWindow(), two_days = SleepWindow()
  var last_asleep: Int? = none, searched = 0
  for period in work {
    invariant one_day.is_count_of(run) and two_days.is_count_of(run)

    if period.start == start and was_at_work { continue }

    first = lead_in + period.start - start
    end = lead_in + period.end - start
    if run[searched..first].find_last_where(s => s.activity == :asleep) is some(at) {
      last_asleep = searched + at
    }

    searched = first
    spells.push(Spell {
      start: period.start,
      end: period.end,
      slept_in_24h: slept_before(run, first, 24 * 60, edit one_day),
      slept_in_48h: slept_before(run, first, 48 * 60, edit two_days),
      debt: run[first].debt,
      lowest_alertness: lowest_alertness(run[first..end]),
      awake_by_home: awake_by_home(run, last_asleep, end),
    })
  }

  spells
}

fn slept_before(run: [Sample], at: Size, minutes: Size, edit window: SleepWindow) -> Int? {
  require at <= run.size
  proved require window.is_count_of(run)

  claim window.is_count_of(run)

  if at < minutes { none } else { window.move_to(run, at - minutes, at) }
}

fn lowest_alertness(samples: [Sample]) -> F64 {
  require not samples.is_empty()

  var lowest = samples[0].alertness
  for sample in samples {
    if sample.alertness < lowest { lowest = sample.alertness }
  }

  lowest
}

fn awake_by_home(run: [Sample], last_asleep: Int?, end: Size) -> Int? {
  woke = (try last_asleep) + 1
  home = end + try run[end..].find_where(s => s.activity != :travel)
  home - woke
}
