# Notes

## Rules that must always hold
1. Every minute belongs to exactly one activity, including on nights when the clocks change.
2. The worker is never asleep during work, travel, a call-out or a fixed duty.
3. Sleep begins only when the model is sleepy enough, and lasts until the worker is rested or has to
   get up.
4. A call-out always breaks a period of continuous rest, however short it is.
5. The body clock never jumps. It moves no faster than the expert allows, even when the clocks change.
6. The reported periods are exactly what the minutes show: none is left out, invented or cut in two.
7. A time that the clocks skip or show twice is never guessed at.
8. A comparison never hides a setting that differs, or a commitment that wasn't modeled.
9. Adding or removing a call-out never changes the number of quick returns.
10. Two adjoining periods count each quick return, and each short gap around a call, once between them.
11. The debt and each spell's figures are exactly what the minutes show, lead-in included. An unknown is
    never guessed.
12. With `debt_effect` 0, the debt changes no other figure.
13. With `nap_length` 0, or with no night shift, there's no nap, and every figure is as in a model without naps.
14. A call-out is never foreseen: the worker takes no nap on account of one.
15. Unless `lead_in` is 0, a worker with no commitments and a steady daily routine keeps to it from the first
    minute, whatever hour that is. A routine that moves because `usual_mid_sleep` is out of step isn't a
    steady one.
16. If that routine meets `sleep_need`, they have no debt and get no warning of one.
17. A spell never loses its only journey there, or home, without a clash being reported.

## Other rules that a user would notice
- Commitments that overlap aren't refused. The most pressing activity gets the minute, and the clash is
  reported. The order is call-out, work, travel, duty, getting ready, winding down.
- Two commitments that ask the same of a minute, such as overlapping shifts or journeys, count once
  and don't clash. If both lose it, each is listed as a clash, but the total lost counts it once.
- The library knows no places, so two duties or two journeys at once are taken to be done together.
  A school run's journey during a commute is no clash.
- A journey to a shift or call-out loses nothing to work in its own spell, if a line that begins that spell has
  a journey there. Nor does a journey home, if a line that ends the spell has one. Spells go by all the work
  that's given, even outside the period. That holds for each clash and for the total, and moves no minute.
- It isn't a clash to lose time for getting ready or winding down.
- Clashes go minute by minute, so the worker still gets ready for a duty that work then displaces.
- Both senses of "continuous rest" are reported, since which one counts is a legal conclusion. Rest is
  the worker's own time, and time off is all the time between spells of work. A call-out breaks both.
- Getting ready and winding down aren't rest. They're time off, as travel and duties are, even the
  journey to a call-out.
- A call-out starts when its work does. The phone rings earlier by its `get_ready` and `travel_before`.
- Being on standby isn't an activity, and doesn't disturb sleep until a call comes.
- Apart from naps, the worker never plans ahead. They don't go to bed early for an early shift, and may
  doze off a few minutes before they have to be up.
- The time for a nap is the `nap_length` real minutes before the worker has to be up for a night shift. That's
  a shift, judged by itself, that starts from 18:00 to 01:59 on the local clock and lasts at least 6 real hours.
- Any commitment takes its minutes from a nap, even winding down. The nap isn't moved or made up, and that's
  no clash. The worker lies down in whatever minutes of it are free.
- In a nap's time, `resume_at` is enough to fall asleep, whatever `resume_within` is. A worker who's already
  asleep sleeps on until they're rested or needed. If they wake rested, they sleep again only at `resume_at`.
- A night shift that ends a nap has cut a sleep short, so the lower threshold applies as after any other.
- The lower threshold applies from the minute that a commitment ends a sleep, unless the worker is
  rested by then. It lapses once they have slept again and woken by themselves. Setting `resume_within`
  to 0 turns that off, and a call at 02:00 may then keep them up until the next evening.
- A commitment has to last at least a minute, so a shorter call is entered as one minute.
- The model first runs through a lead-in, of 28 days by default. Commitments count there too, but
  those before it or after the scenario's end don't affect the model, and only the scenario is reported.
  The exception is a night shift after the end whose nap begins before it.
- The routine that the worker comes to the lead-in with is where 365 days off leave them, if they begin awake
  with no pressure at a local midnight. Their body clock stays on local time through those days. The clocks stay
  as they are at the lead-in's start, so a change just before it isn't felt. One after it moves the routine, and
  can leave a debt for some days.
- A sleep that's under way as the lead-in begins goes on, or is cut short, like any other. All of its length
  pulls the body clock, but only its minutes in the run count in any figure.
- As a minute begins, the debt is `debt_days` times `sleep_need`, less the sleep in that many days of 24
  real hours just before it, and never under 0. Until the run has lasted that long, it goes by the whole
  days that it has lasted. So there's none on the run's first day, and it can step up as a day is added.
- A spell of work is listed only if its first minute is in the period. That goes by all the work that's
  given, so one that began earlier is left out even with no lead-in.
- `Awake by home` runs from the end of the last sleep, however short, to the first minute after the spell
  that isn't travel. Any journey that runs straight on counts, even one to a duty or to more work.
- Work or travel that ends just as the period does has reached its end. So such a spell has a `+`, and in
  either case `Awake by home` is unknown.
- Periods are cut at the scenario's start and end, so one that touches either may really be longer.
- Times are in the years 1 to 9998 by UTC, and in one zone for each scenario. The zone database is built
  in, and `zone_database_version` gives its edition.
- Before 1936, some clock changes cut a minute of the clocks in two. `to_minute` goes by a time's first
  second, so that one minute may be refused as skipped, or taken as shown only once.
- In the C caller, a quick return is under 11 hours from one shift's end to the next shift's start, unless
  it's a split shift's break. Shifts that touch or overlap are one shift. All of these are real hours,
  whatever the clocks do. A quick return's travel includes any to a call-out that's in it.
- `Cut by a call` is time off of under 11 hours between two spells of work, without a shift at both ends.
  So a call in the middle of a split shift's break gives two. A shift is at an end even if a call-out
  overlaps it there.
- Both kinds of gap count in the period that has their last minute. They're listed at their full length,
  but with only the travel and sleep that are in that period. They go by all the work in the file, even
  what's `Not modeled`, so a period's file needs the shifts and call-outs on either side of it.
- The chart has one row for each date, in real time. So when the clocks change, that row is longer or
  shorter, and the rest of it doesn't line up with the hours above.
- If a roster file sets something twice, the later line wins. So ranges and the order of the thresholds are
  judged at the end of the file, but a word that isn't a number of the right kind is refused on any line. For a
  whole number, that includes one under 0.
- A setting that's out of range is refused with the last line that sets it, its name and its range. Thresholds
  that are out of order are refused with the order needed, and the last line that sets any of the three.
- `Settings that differ`, under the table, has a row for each setting that isn't the same number in all
  the rosters. One that's left out has its default, and two different values are never printed alike.
  Settings are what `set` can change, so the zone and the period's dates aren't among them.
- `Not modeled` lists the lines of the commitments that have no minute, from getting ready to winding
  down, in the period or its lead-in. The time for a night shift's nap counts too, whether or not it's slept.
  Consecutive lines are joined into ranges.
- The longest rest has a `+` if any rest of that length touches the period's start or end. A note
  straight under the table says what that means, or a spell's `+`. The note on `?` comes after it.
- `usual_mid_sleep` is the expert's to set, and is never changed for them. To check it, the caller runs
  a roster's settings in UTC for two days from midnight, with no commitments, no adaptation and a 28-day
  lead-in. It takes the middle, rounded down, of the longest sleep that touches neither end, or the first
  if they tie. `Check setting` warns if that's over 15 minutes from `usual_mid_sleep`, the shorter way
  around the clock. There's no warning if there's no such sleep, or `adaptation_percent` is 0.
- If those two days have any debt, a second `Check setting` gives the greatest, even if
  `adaptation_percent` or `debt_effect` is 0.
- Under each roster's chart, `Check setting` comes first, then `Not modeled`, the other findings and the
  spells. Neither of the first two is a refusal, nor are settings that differ, and the exit status stays 0.
- Alertness is printed rounded down to hundredths. It can be under 0, and then -0.001 is `-0.01`.
- `Lowest alertness at work` covers all the period's work, even a spell that began earlier. The other three
  rows on spells go by those that are listed.
- A row that draws on an unknown figure ends in `?`. That stands alone if `Longest awake by home` has no
  known figure, but a count is always a figure, as in `0?`. Otherwise a greatest or lowest of nothing is `-`.
- `Work begun on short sleep` ends in `?` even if the spell whose 48 hours are unknown is short by its 24.
- The caller refuses to compare periods of different lengths, and any that needs over 2 GB, or about 85 years.
