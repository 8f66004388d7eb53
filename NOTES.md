# Notes

## Rules that must always hold
1. Every minute belongs to exactly one activity, including on nights when the clocks change.
2. The worker is never asleep during work, travel, a call-out or a fixed duty.
3. Sleep begins only when the model is sleepy enough, and lasts until the worker is rested or has to get up.
4. A call-out always breaks a period of continuous rest, however short it is.
5. The body clock never jumps. It moves no faster than the expert allows, even when the clocks change.
6. The periods, the debt and each spell's figures are exactly what the minutes show, and the last two count the
   lead-in. No period is left out, invented or cut in two, and an unknown is never guessed.
7. A time that the clocks skip or show twice is never guessed at.
8. A comparison never hides a setting that differs, or a commitment that wasn't modeled.
9. Adding or removing a call-out never changes the number of quick returns.
10. Two adjoining periods count each quick return, and each short gap around a call, once between them.
11. With `debt_effect` 0, the debt changes no other figure.
12. Only a night shift brings a nap, and only with `nap_length` over 0. Otherwise that setting changes no figure,
    and a call-out is never foreseen.
13. Unless `lead_in` is 0, a worker with no commitments and a steady daily routine keeps to it from the first minute,
    whatever hour that is. If it meets `sleep_need`, they have no debt and get no warning of one. A routine that moves
    because `usual_mid_sleep` is out of step isn't a steady one.
14. A spell never loses its only journey there, or home, without a clash being reported.

## Other rules that a user would notice
These are the ones that neither SPEC.md nor README.md gives.

### Commitments and clashes
- A commitment has to last at least a minute, so a shorter call is entered as one minute. A call-out starts when its
  work does, and the phone rings earlier by its `get_ready` and `travel_before`.
- Commitments that overlap aren't refused. Each minute goes to the most pressing activity, in the order call-out, work,
  travel, duty, getting ready, winding down. So the worker still gets ready for a duty that work then displaces.
- It isn't a clash to lose time for getting ready, winding down or a nap.
- Two commitments that ask the same of a minute count once and don't clash. If both lose it, each is listed as a clash,
  but the total lost counts it once.
- A spell goes by all the work that's given, even outside the period and its lead-in. That decides whether it began in
  the period, and which journeys it has no need of. Those are left out of each clash and the total, and move no minute.

### Rest and sleep
- Both senses of "continuous rest" are reported, since which one counts is a legal conclusion. Rest is the worker's own
  time, and time off is all the time between spells of work. So getting ready, winding down, duties and travel, even to
  a call-out, are time off but not rest.
- Periods are cut at the scenario's start and end, so one that touches either may really be longer.
- `resume_within` runs from the minute that a commitment ends a sleep or a nap, unless the worker is rested by then. It
  lapses once they have slept again and woken by themselves. At 0, a call at 02:00 may keep them up until the next evening.
- The time for a nap is in real minutes, and the worker lies down in whichever of them are free. `resume_at` is enough
  there whatever `resume_within` is, even after they have woken rested.
- As a minute begins, the debt is `debt_days` times `sleep_need`, less the sleep in that many days of 24 real hours just
  before it, and never under 0. Until the run has lasted that long, it goes by the whole days that it has lasted. So
  there's none on the run's first day, and it can step up as a day is added.

### The lead-in
- The routine that the worker comes to the lead-in with is where 365 days off leave them, if they begin awake with no
  pressure at a local midnight. The clocks stay as they are at the lead-in's start, so a change just before it isn't
  felt. One after it moves the routine, and can leave a debt for some days.
- A sleep that's under way as the lead-in begins goes on, or is cut short, like any other. All of its length pulls the
  body clock, but only its minutes in the run count in any figure.

### Times and limits
- Times are in the years 1 to 9998 by UTC, and in one zone for each scenario. The zone database is built in, and
  `zone_database_version` gives its edition.
- Before 1936, some clock changes cut a minute of the clocks in two. That one minute may be refused as skipped, or taken
  as shown only once.
- The caller refuses a roster that needs over 2 GB, or about 85 years.

### The caller's findings
- The chart has one row for each date, in real time. So when the clocks change, that row is longer or shorter, and the
  rest of it doesn't line up with the hours above.
- Under the chart, `Check setting` comes first, then `Not modeled`, the other findings and the spells.
- For a quick return, shifts that touch or overlap are one shift, and the hours are real ones, whatever the clocks do.
  Its travel includes any to a call-out that's in it.
- `Cut by a call` is a gap between two spells that doesn't have a shift at both ends. So a call in the middle of a split
  shift's break gives two. A shift is at an end even if a call-out overlaps it there.
- Both kinds of gap count in the period that has their last minute. They're listed at their full length, but with only
  the travel and sleep that are in that period. They go by all the work in the file, even what's `Not modeled`, so a
  period's file needs the shifts and call-outs on either side of it.
- A commitment is modeled if any minute of it, from getting ready to winding down, is in the period or its lead-in.
  `Not modeled` joins consecutive lines into ranges.

### The caller's figures
- `Awake by home` counts any journey that runs straight on from the spell, even one to a duty or to more work.
- Work or travel that ends just as the period does has reached its end. So such a spell has a `+`, and in either case
  `Awake by home` is unknown. The longest rest has a `+` if any rest of that length touches the period's start or end.
- Alertness is printed rounded down to hundredths. It can be under 0, and then -0.001 is `-0.01`.
- Of the table's four rows on work, all but `Lowest alertness at work` go by just the spells that are listed.
- `Longest awake by home` is a `?` alone if it has no known figure, but a count is always a figure, as in `0?`.
  `Work begun on short sleep` ends in `?` even if the spell whose 48 hours are unknown is short by its 24.
- A note straight under the table explains any `+`, and one on any `?` comes after it.

### The caller's settings and refusals
- If a roster file sets something twice, the later line wins. So ranges and the order of the thresholds are judged at
  the end of the file, and the refusal gives the last line that sets the setting, or any of the three thresholds with
  the order that they need. But a word that isn't a number of the right kind, such as a whole number under 0, is
  refused on any line.
- `Settings that differ` compares numbers. A setting that's left out has its default, and two different values are never
  printed alike.
- `usual_mid_sleep` is never changed for the expert. Its check takes the first of sleeps that tie, rounds the middle
  down, and goes the shorter way around the clock. There's no warning if there's no whole sleep, or
  `adaptation_percent` is 0.
- The `Check setting` on `sleep_need` comes second, and gives the greatest debt in the same two days, even if
  `adaptation_percent` or `debt_effect` is 0.
- The exit status is 2 with no arguments, and 1 for a refusal or output that can't be written. Otherwise it's 0, whatever
  the findings. If a later roster is refused, the earlier ones have been printed, but there's no table.
