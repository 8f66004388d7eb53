import ./helpers { at, commuting, defaults, line, run }
import ./model { Settings }
import ./roster { Commitment }

// Returns the spells of 1 and 2 February.
fn spells_of(commitments: [Commitment], settings: Settings = defaults) -> List<Spell> {
  run(at(2, 1, 0), at(2, 3, 0), commitments, settings).spells
}

test "after a lost night, the worker brings a debt to work" {
  lost = [line(:duty, at(2, 1, 22), at(2, 2, 8)), line(:shift, at(2, 2, 8), at(2, 2, 9))]
  report = run(at(2, 1, 0), at(2, 3, 0), lost)
  expect report.samples[32 * 60].debt == 426
  expect report.spells == [
    Spell {
      start: at(2, 2, 8),
      end: at(2, 2, 9),
      slept_in_24h: 0,
      slept_in_48h: 8 * 60 + 9,
      debt: 426,
      lowest_alertness: report.samples[32 * 60].alertness,
      awake_by_home: 25 * 60 + 50,
    },
  ]
}

test "work that touches or overlaps is one spell, and a minute apart is two" {
  (rings, ends) = each((-60, [18]), (0, [18]), (1, [17, 18]))
  call = line(:call_out, at(2, 1, 17) + rings, at(2, 1, 18))
  found = spells_of([call, line(:shift, at(2, 1, 9), at(2, 1, 17))])
  expect found.map(spell => spell.end) == ends.map(hour => at(2, 1, hour))
}

test "a spell that began before the scenario isn't listed, even with no lead-in to show it" {
  (start, settings) = (at(2, 1, 0), Settings { lead_in: each(0, 1, 1440) })
  call = line(:call_out, start, start + 60)
  expect spells_of([line(:shift, start - 1, start + 60)], settings) == []
  expect spells_of([line(:shift, start - 60, start), call], settings) == []
  expect spells_of([line(:shift, start - 60, start - 1), call], settings).size == 1
  expect spells_of([line(:duty, start - 60, start), call], settings).size == 1
}

test "the sleep before a spell is known just when the run reaches back far enough" {
  (lead_in, known) =
    each((1439, (false, false)), (1440, (true, false)), (2879, (true, false)), (2880, (true, true)))

  spell = spells_of([line(:shift, at(2, 1, 0), at(2, 1, 1))], Settings { lead_in })[0]
  expect (spell.slept_in_24h is not none, spell.slept_in_48h is not none) == known
}

test "home is where the travel that runs straight on from a spell ends" {
  day = line(:shift, at(2, 1, 9), at(2, 1, 17), commuting(30))
  (sets_off, ends, home) = each<(Minute, Minute, Int?)>(
    (at(2, 1, 17, 30), at(2, 1, 19), at(2, 1, 19)),
    (at(2, 1, 17, 31), at(2, 1, 19), at(2, 1, 17, 30)),
    (at(2, 1, 17, 30), at(2, 2, 23, 59), at(2, 2, 23, 59)),
    (at(2, 1, 17, 30), at(2, 3, 0), none),
  )

  found = spells_of([day, line(:travel, sets_off, ends)])[0]
  expect found.awake_by_home == home.map(minute => minute - at(2, 1, 7, 10))
}

test "one minute of sleep restarts the time awake" {
  calls = [line(:call_out, at(2, 2, 1), at(2, 2, 2)), line(:call_out, at(2, 2, 2, 1), at(2, 2, 3))]
  expect spells_of(calls).map(spell => spell.awake_by_home) == [60, 59]
}

test "the time awake is unknown until the worker has slept" {
  days = [line(:shift, at(2, 1, 9), at(2, 1, 17)), line(:shift, at(2, 2, 9), at(2, 2, 17))]
  found = spells_of(days, Settings { lead_in: 0 })
  expect found.map(spell => spell.awake_by_home is none) == [true, false]
}
