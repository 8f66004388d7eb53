# Reviews

## 2027-01-08, at 752ad5a
Two bugs, both on settings other than the defaults. None was found in the nap.

Tried, through the C caller and two throwaway callers:
- A separate model, on 3,000 drawn rosters in six zones, most around a change of the clocks, with naps, ties,
  overlaps and short lead-ins. The findings and the table all agreed. It left out the chart and `Check setting`.
- Runs of 4 to 21 nights with six lengths of nap, and the same roster with its period starting at each time of day.
- Under sanitizers: settings at and past their limits, repeated lines, odd line endings, a file cut short, both ends of
  the calendar, and clocks that change at midnight or by a whole day.
- Four threads with good and refused calls, 759,375 dates with extreme fields, 80 years of nights (27 s), and the
  commands under "Try it" in README.md.

Unless a case says otherwise, it has `zone Europe/London` and `period 2027-02-01T00:00 2027-02-03T00:00`.
"The night" is `shift 2027-02-01T22:00 2027-02-02T06:00 40 45 45 60`.

### Bugs
1. **With high adaptation, the hour at which the period starts moves the worker's routine by up to two hours.**
   - Input: the night and `set adaptation_percent 100`. Then the same with `period 2027-02-01T18:00 2027-02-03T18:00`.
   - Right answer: the same low alertness at work, within minutes. Both periods hold the whole of the only shift, and
     NOTES.md says that the start changes the routine by "about two minutes". At the default of 50, both give 5h58.
   - The program gave 7h21 and 5h30, with no `Check setting`. With no shift, the worker wakes on 2 February at 05:47 in
     one and 07:38 in the other. Over all starts, waking varies by 10 minutes at 80 percent, 35 at 90 and 126 at 100.
2. **A week's lead-in gives a debt to a worker who has had no commitments, with no warning.**
   - Input: `set lead_in 10080` and `shift 2027-02-01T00:00 2027-02-01T08:00 0 0 0 0`.
   - Right answer: a debt of 0h00, as with the default lead-in, or else a warning. README.md says that with no earlier
     commitments "the worker arrives well rested", and that `Check setting` warns if the settings alone leave a debt.
   - The program gave `Most debt brought to work` as 2h40, with no warning, so it reads as the roster's doing. It has
     gone by 09:00. It also happens with the default lead-in and `set debt_days 28`: 0h18, if the period and the shift
     start at 23:00. Both follow the formulas in NOTES.md, so the cure may need a rule changed.

### For the owner to decide
These follow the written rules, but could mislead a lawyer.
- **Naps can vanish without a word** (the open question in NOTES.md). Four nights from 19:00 to 07:00, with the night's
  margins and `nap_length` 90, have naps of 90, 45, 0 and 0 minutes.
- **A longer nap can make a roster look far worse.** With the night on four days running, low alertness at work is 0h00
  at `nap_length` 180, and 8h57 at 240. At 240 the first nap ends at 19:04, after only 149 minutes.
- **A short nap may not be on the chart.** With the night, one of 30 minutes has no `z`, though README.md says that a nap
  is `z` there. Even one of a minute takes `Awake by home` from 23h35 to 10h10, and the chart doesn't show why.
- **The 15 minutes that `Check setting` allows are too many at high adaptation.** With `adaptation_percent` 100,
  `low_point` 255 and no commitments, the worker sleeps from 00:46 to 08:57, and 7 minutes later the next day, unwarned.
- **Four hours on and four off, around the clock, has no quick returns.** Each gap counts as a split shift's break.
- **Two journeys at once don't clash,** such as 45 minutes home from work and an hour to a duty, both from 16:00.
- **Some slips in a file pass unnoticed.** Rosters in London and Tokyo are compared without a word. A shift mistyped into
  the lead-in is listed nowhere. A file that's cut inside its last number is accepted. If a comment ends in a lone
  carriage return, the shift after it is dropped.

## 2027-01-08, second review, at c743d6d
Three more bugs. The first is on the default settings, and reverses the result. The two above are still open.

Tried, through the C caller and a throwaway caller, where the first review didn't look:
- 1,584 standing patterns of nights and early starts that fill the lead-in, each with eight starts to its period. Then
  other lead-ins, one old call-out, and small changes to the commute and the start of the shift.
- The chart against the samples, around 1,853 changes of the clocks drawn from every zone. All agreed.
- `Check setting` against NOTES.md on 1,500 drawn settings. All agreed. Then whether its advice holds in the real run.
- Every zone, at drawn times from 1970 to 9997, against Python's 2025b database. Of 598, 17 differ: in Canada, Cuba
  and Morocco from 2026, and in Baja California before 1976. Ours is 2026f, and there was no copy to check those against.
- A year with 262,800 calls, with 100,000 copies of a shift, and with 365 overlapping duties. Each took 2 s or less.

Every case has `zone Europe/London`. The period and "the night" are as in the first review, unless a case says otherwise.

### Bugs
1. **On the defaults, the same five nights have 0h00 or 20h06 of low alertness at work, by when the period starts.**
   - Input: Monday to Friday from midnight to 08:00, with the four earlier weeks included as README.md asks. In bash:

         for day in 01-{04..08} 01-{11..15} 01-{18..22} 01-{25..29} 02-{01..05}; do
           echo "shift 2027-${day}T00:00 2027-${day}T08:00 40 45 45 60"
         done

     Compare `period 2027-02-01T00:00 2027-02-08T00:00` with `period 2027-01-30T00:00 2027-02-06T00:00`.
   - Right answer: about 20h06 in both. They hold the same five shifts, and NOTES.md says that the start changes the
     routine by "about two minutes". The first gives 20h07 with `set lead_in 50400`, which begins a week before any work.
   - The program gave 0h00 and 20h06, with no `Check setting` or `Not modeled`. Lowest alertness at work is 0.35 and 0.13,
     and `Longest awake by home` is 10h10 and 20h21. On 3 February, one worker goes to sleep at about 16:00 and the
     other at about 10:00. Starting the first period three hours earlier also gives 20h07.
   - A longer lead-in is no cure if the shifts go back as far: with them from 2 November, 84 days still gives 0h00.
     Over a week of hourly starts, weekdays from 03:00 to 11:00 give from 0h00 to 29h41, and from 23:00 to 07:00 with
     `nap_length` 90 give from 0h00 to 10h58. Those from 22:00 to 06:00, or 19:00 to 07:00, vary by 3 minutes at most.
2. **If the body clock can move only one way, the hour at which the period starts moves the routine by nearly an hour.**
   - Input: the night and `set max_delay_per_day 0`. Then the same with `period 2027-02-01T12:00 2027-02-03T12:00`.
   - Right answer: the same low alertness at work, within minutes, by the same line of NOTES.md.
   - The program gave 6h53 and 5h57, with no warning. With no shift, waking ranges from 06:15 to 07:11 by the start.
     With `max_advance_per_day` 0 instead, it's from 07:10 to 08:05. This is like the first review's bug 1, but at the
     default adaptation.
3. **`Check setting` can blame the settings for a debt that they don't cause.**
   - Input: `set debt_days 28`, `set sleep_need 485` and `set lead_in 80640`, with no commitments.
   - Right answer: no warning. This worker sleeps 489 minutes a day, and has no debt in any minute of the next year.
     README.md says that the warning "means that the settings cause debt by themselves", which can't be blamed on the roster.
   - The program printed `sleep_need leaves a debt of up to 1h37 with no commitments`. That follows the check as NOTES.md
     defines it, so the cure may need a rule changed.

### For the owner to decide
These follow the written rules, but could mislead a lawyer. The first two happen even with the same period.
- **One old call-out can make a roster look harmless for good.** Take weekdays from 01:00 to 09:00, from 11 January, with
  the night's margins. The week from 1 February has 23h06 of low alertness at work. Add
  `call_out 2027-01-11T11:00 2027-01-11T13:00 0 0 0 0`, and it has 0h00. With a lead-in that reaches the call, so does a
  week in January 2028.
- **A small change can tip a whole week.** Five 8-hour shifts from 02:20, with the night's margins, have 29h42 of low
  alertness at work. From 02:30 they have 0h00. In a fourth week of weekdays from 22:00 to 10:00, lengthening the commute
  from 75 to 90 minutes cuts it from 24h40 to 11h40.
- **The worker sleeps in any gap in a night.** Enter the night as 22:00 to 23:59 and 00:00 to 06:00, with no margins
  between. They sleep for that minute, and `Longest awake by home` falls from 23h35 to 16h49. A meal break does the like.
- **Some settings give no daily routine, and no warning.** With `rhythm_strength` 0.06, `fall_asleep_at` 0.55,
  `adaptation_percent` 0 and `sleep_need` 420, a worker with no commitments sleeps on a three-day cycle.
- **Overtime on a line of its own invents a clash.** Shifts from 08:00 to 16:00 and 16:00 to 18:00, each with the night's
  margins, show 1h30 as `Lost to clashes`, for journeys that nobody needed to make.
- **A period that starts during the night hides its time awake.** From midnight on 2 February, `Longest awake by home` is
  `-`, for nothing to measure, though the worker gets home in that period after 23h35 awake.
