# Notes

## Open questions about the spec
- **Which sleep model?** The spec names none. This is the two-process model, with a body clock that
  follows recent sleep at a limited rate. Its settings are the expert's to choose, and the defaults
  are only illustrations.
- **What if commitments overlap?** A disputed roster may well collide with a school run, so it isn't
  refused. The more pressing activity gets the minute, and the clash is reported.
- **What is "continuous rest"?** It may mean time that's the worker's own, or all the time between
  two spells of work. Which one counts is a legal conclusion, so both are reported, and a call-out
  breaks both.
- **Is a worker who is woken "sleepy enough" to go back to bed?** With one threshold, a call at 02:00
  would keep them up until the next evening, which overstates the harm. So a second, lower threshold
  applies for a while after a sleep is cut short. Setting `resume_within` to 0 turns that off.
- **Should `usual_mid_sleep` follow the other settings?** The expert has to keep it in step, or ordinary
  sleep pulls the body clock. Moving only `low_point` two hours later moves sleep by over four. The
  alternative is to work it out from a run with no commitments.
- **Should rosters with different settings be compared?** The caller does so without a word, which suits
  testing a setting, but hides a `set` line that one file lacks. It could refuse, or print the differences.
- **Should a commitment that's outside the run be refused?** It's ignored, so one file can serve many
  periods, but a shift with a mistyped year vanishes.
- **Do two duties, or two journeys, at once clash?** The library knows no places, so it takes them to be
  done together. A school run's journey during a commute is therefore no clash.
- **Should a rest that the period cuts be measured in full?** "Longest continuous rest" counts only
  what's in the period, and doesn't say when it was cut, as it is for both example rosters.
- **Is every short gap between work a quick return?** The caller counts the break in a split shift, and
  a phone call makes one quick return into two. It could count only gaps between working days.
- **Do rosters from before 1936 matter?** Some clock changes then cut a minute of the clocks in two.
  `to_minute` goes by a time's first second, so that one minute may be refused as skipped, or taken as
  shown only once. The alternative is to look at all 60 seconds.

## Rules that must always hold
1. Every minute belongs to exactly one activity, including on nights when the clocks change.
2. The worker is never asleep during work, travel, a call-out or a fixed duty.
3. Sleep begins only when the model is sleepy enough, and lasts until the worker is rested or has to
   get up.
4. A call-out always breaks a period of continuous rest, however short it is.
5. The body clock never jumps. It moves no faster than the expert allows, even when the clocks change.
6. The reported periods are exactly what the minutes show: none is left out, invented or cut in two.
7. A time that the clocks skip or show twice is never guessed at.

## Other rules that a user would notice
- Where commitments overlap, the order is call-out, work, travel, duty, getting ready, winding down.
- Two commitments that ask the same of a minute, such as overlapping shifts or journeys, count once
  and don't clash. If both lose it, each is listed as a clash, but the total lost counts it once.
- It isn't a clash to lose time for getting ready or winding down.
- Clashes go minute by minute, so the worker still gets ready for a duty that work then displaces.
- Getting ready and winding down aren't rest. They're time off, as travel and duties are, even the
  journey to a call-out.
- A call-out starts when its work does. The phone rings earlier by its `get_ready` and `travel_before`.
- Being on standby isn't an activity, and doesn't disturb sleep until a call comes.
- The worker never plans ahead. They don't go to bed early for an early shift, and may doze off a
  few minutes before they have to be up.
- The lower threshold applies from the minute that a commitment ends a sleep, unless the worker is
  rested by then. It lapses once they have slept again and woken by themselves.
- A commitment has to last at least a minute, so a shorter call is entered as one minute.
- The model first runs through a lead-in, of 28 days by default. Commitments count there too, but
  those before it or after the scenario's end have no effect, and only the scenario is reported.
- Sleep begins and ends on whole minutes, so the routine that the lead-in settles into can differ by
  about two minutes with the time that it starts. Give rosters the same start to compare them exactly.
- Periods are cut at the scenario's start and end, so one that touches either may really be longer.
- Times are in the years 1 to 9998 by UTC, and in one zone for each scenario. The zone database is built
  in, and `zone_database_version` gives its edition.
- The C caller counts under 11 hours between any two shifts or call-outs as a quick return. They're
  real hours, whatever the clocks do. A return counts in the period that has its last minute off. It's
  listed at its full length, but with only the travel and sleep that are in that period.
- Its chart has one row for each date, in real time. So when the clocks change, that row is longer or
  shorter, and the rest of it doesn't line up with the hours above.
- If a roster file sets something twice, the later line wins.
- The caller refuses to compare periods of different lengths, and any that needs over 2 GB, or about 85 years.
