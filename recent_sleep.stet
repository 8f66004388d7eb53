// Counts the sleep in the days before a minute, and the debt that it leaves.

import ./model { Settings }
import ./worker { Sample }

// The minutes slept in a stretch of one run, which is kept so that the next stretch needn't be
// counted afresh.
pub type SleepWindow { from: Size, to: Size, slept: Int }

pub fn SleepWindow.new() -> SleepWindow { SleepWindow { from: 0, to: 0, slept: 0 } }

// Moves to `run[from..to]`, and returns the minutes slept in it.
pub fn SleepWindow.move_to(edit self, run: [Sample], from: Size, to: Size) -> Int {
  require from <= to <= run.size
  proved require @is_count_of(run)

  claim @is_count_of(run) and result == slept_between(run, from, to)

  @slept = if @from <= from <= @to <= to {
    @slept - minutes_asleep(run[@from..from]) + minutes_asleep(run[@to..to])
  } else {
    minutes_asleep(run[from..to])
  }

  @from = from
  @to = to
  @slept
}

pub spec fn SleepWindow.is_count_of(self, run: [Sample]) -> Bool {
  @from <= @to <= run.size and @slept == slept_between(run, @from, @to)
}

pub spec fn slept_between(run: [Sample], from: Int, to: Int) -> Int {
  if not 0 <= from <= to <= run.size { return 0 }

  run[from..to].count(sample => sample.activity == :asleep)
}

fn minutes_asleep(samples: [Sample]) -> Size { samples.count(sample => sample.activity == :asleep) }

// Returns the debt as the minute after `run` begins.
pub fn debt_after(run: [Sample], edit window: SleepWindow, settings: Settings) -> i32 {
  proved require window.is_count_of(run)

  claim window.is_count_of(run) and result == debt_at(run, run.size, settings)

  days = min(settings.debt_days, run.size / 1440)
  slept = window.move_to(run, run.size - days * 1440, run.size)
  i32(max(days * settings.sleep_need - slept, 0))
}

// The rule for the debt as the minute at `at` begins, where `run` includes the lead-in.
pub spec fn debt_at(run: [Sample], at: Int, settings: Settings) -> Int {
  days = if at >= settings.debt_days * 24 * 60 { settings.debt_days } else { at / (24 * 60) }
  max(0, days * settings.sleep_need - slept_between(run, at - days * 24 * 60, at))
}
