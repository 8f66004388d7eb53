// Counts the sleep in the days before a minute, and the debt that it leaves.

import ./model { Settings }
import ./worker { Sample }

// The minutes slept in a stretch of one run, which is kept so that the next stretch needn't be
// counted afresh.
pub type SleepWindow { from: Size, to: Size, slept: Int }

pub fn SleepWindow.new() -> SleepWindow { SleepWindow { from: 0, to: 0, slept: 0 } }

// Moves to `run[from..to]`, and returns the minutes slept in it.
pub fn SleepWindow.move_to(edit self, run: [Sample], from: Size, to: Size) -> Int {
  require from <= to <= run.size

  @slept = if @from <= from <= @to <= to {
    @slept - minutes_asleep(run[@from..from]) + minutes_asleep(run[@to..to])
  } else {
    minutes_asleep(run[from..to])
  }

  @from = from
  @to = to
  @slept
}

fn minutes_asleep(samples: [Sample]) -> Size { samples.count(sample => sample.activity == :asleep) }

// Returns the debt as the minute after `run` begins.
pub fn debt_after(run: [Sample], edit window: SleepWindow, settings: Settings) -> i32 {
  days = min(settings.debt_days, run.size / 1440)
  slept = window.move_to(run, run.size - days * 1440, run.size)
  i32(max(days * settings.sleep_need - slept, 0))
}
