# Reviews

## 2027-01-08, at 752ad5a
Two bugs, both on settings other than the defaults. None was found in the nap.

Tried, through the C caller and two throwaway callers:
- A separate model, on 3,000 drawn rosters in six zones, most around a change of the clocks, with naps, ties,
  overlaps and short lead-ins. The findings and the table all agreed. It left out the chart and `Check setting`.
- Runs of 4 to 21 nights with six lengths of nap, and the same roster with its period starting at each time of day.
- Under sanitizers: settings at and past their limits, repeated lines, odd line endings, a file cut short, both ends of
  the calendar, and clocks that change at midnight or by a whole day.
- Four threads with good and refused calls, 759,375 dates with extreme fields, 80 years of nights (27 s), and the
  commands under "Try it" in README.md.

Unless a case says otherwise, it has `zone Europe/London` and `period 2027-02-01T00:00 2027-02-03T00:00`.
"The night" is `shift 2027-02-01T22:00 2027-02-02T06:00 40 45 45 60`.

### Bugs
1. **With high adaptation, the hour at which the period starts moves the worker's routine by up to two hours.**
   - Input: the night and `set adaptation_percent 100`. Then the same with `period 2027-02-01T18:00 2027-02-03T18:00`.
   - Right answer: the same low alertness at work, within minutes. Both periods hold the whole of the only shift, and
     NOTES.md says that the start changes the routine by "about two minutes". At the default of 50, both give 5h58.
   - The program gave 7h21 and 5h30, with no `Check setting`. With no shift, the worker wakes on 2 February at 05:47 in
     one and 07:38 in the other. Over all starts, waking varies by 10 minutes at 80 percent, 35 at 90 and 126 at 100.
2. **A week's lead-in gives a debt to a worker who has had no commitments, with no warning.**
   - Input: `set lead_in 10080` and `shift 2027-02-01T00:00 2027-02-01T08:00 0 0 0 0`.
   - Right answer: a debt of 0h00, as with the default lead-in, or else a warning. README.md says that with no earlier
     commitments "the worker arrives well rested", and that `Check setting` warns if the settings alone leave a debt.
   - The program gave `Most debt brought to work` as 2h40, with no warning, so it reads as the roster's doing. It has
     gone by 09:00. It also happens with the default lead-in and `set debt_days 28`: 0h18, if the period and the shift
     start at 23:00. Both follow the formulas in NOTES.md, so the cure may need a rule changed.

### For the owner to decide
These follow the written rules, but could mislead a lawyer.
- **Naps can vanish without a word** (the open question in NOTES.md). Four nights from 19:00 to 07:00, with the night's
  margins and `nap_length` 90, have naps of 90, 45, 0 and 0 minutes.
- **A longer nap can make a roster look far worse.** With the night on four days running, low alertness at work is 0h00
  at `nap_length` 180, and 8h57 at 240. At 240 the first nap ends at 19:04, after only 149 minutes.
- **A short nap may not be on the chart.** With the night, one of 30 minutes has no `z`, though README.md says that a nap
  is `z` there. Even one of a minute takes `Awake by home` from 23h35 to 10h10, and the chart doesn't show why.
- **The 15 minutes that `Check setting` allows are too many at high adaptation.** With `adaptation_percent` 100,
  `low_point` 255 and no commitments, the worker sleeps from 00:46 to 08:57, and 7 minutes later the next day, unwarned.
- **Four hours on and four off, around the clock, has no quick returns.** Each gap counts as a split shift's break.
- **Two journeys at once don't clash,** such as 45 minutes home from work and an hour to a duty, both from 16:00.
- **Some slips in a file pass unnoticed.** Rosters in London and Tokyo are compared without a word. A shift mistyped into
  the lead-in is listed nowhere. A file that's cut inside its last number is accepted. If a comment ends in a lone
  carriage return, the shift after it is dropped.
