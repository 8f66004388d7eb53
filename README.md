# Sleep Between the Shifts
This program shows what a work roster leaves room for in an ordinary life. You give it shifts, call-outs, travel,
family duties and an expert's settings. It steps an imagined worker's tiredness and body clock through them, a minute
at a time, and reports when they rest, when they sleep and when their alertness is low.

It's for comparing rosters, such as an agreed one and a disputed one. It says nothing about a real person, and draws
no legal conclusion. **Read [the limits](#limits-to-know-before-you-rely-on-a-comparison) before you rely on a
comparison.** The last sections say [what's proved](#whats-proved) and [what's only tested](#whats-only-tested).

The model is a library that's written in Stet, for C programs to call. It comes with one such program, `compare`.

## Compare two rosters
You need `stet` and a C compiler. Run these commands from the project's top to build `out/compare`.

    stet release shiftsleep.stet --lib c -o out
    cc -O2 -iquote out hosts/c/*.c out/*.c out/libshiftsleep.a -pthread -o out/compare

The next commands write two small roster files and compare them. One has two day shifts, and the other has a late shift
and then an early one. Each shift comes with 40 minutes to get ready, a journey of 45 each way and 60 to wind down.

```sh
cat > out/days.roster <<END
zone Europe/London
period 2027-02-01T00:00 2027-02-03T00:00
#     start            end               ready  there  back  wind down
shift 2027-02-01T08:00 2027-02-01T16:00  40     45     45    60
shift 2027-02-02T08:00 2027-02-02T16:00  40     45     45    60
END

cat > out/late_early.roster <<END
zone Europe/London
period 2027-02-01T00:00 2027-02-03T00:00
shift 2027-02-01T14:00 2027-02-01T22:00  40     45     45    60
shift 2027-02-02T06:00 2027-02-02T14:00  40     45     45    60
END

out/compare out/days.roster out/late_early.roster
```

They print this. The second roster has the same hours of work, but leaves under five hours of sleep between its shifts.

```text
Roster 1: out/days.roster

           00       03       06       09       12       15       18       21
2027-02-01 zzzzzzzzzzzzzzzzzzz++tttWWWWWWWWWWWWWWWWWWWWWWWWttt---..............zzzz
2027-02-02 zzzzzzzzzzzzzzzzzzz++tttWWWWWWWWWWWWWWWWWWWWWWWWttt---..............zzzz
z asleep  . free  + getting ready  - winding down  D duty  t travel  W work  C call-out

Work                  Length  Slept in 24h  in 48h    Debt  Lowest alertness  Awake by home
2027-02-01 08:00        8h00          7h34   15h43    0h00              0.65          10h10
2027-02-02 08:00        8h00          7h57   15h31    0h00              0.66          10h10

Roster 2: out/late_early.roster

           00       03       06       09       12       15       18       21
2027-02-01 zzzzzzzzzzzzzzzzzzzzz................++tttWWWWWWWWWWWWWWWWWWWWWWWWttt---
2027-02-02 zzzzzzzzzzzzz++tttWWWWWWWWWWWWWWWWWWWWWWWWttt---..............zzzzzzzzzz
z asleep  . free  + getting ready  - winding down  D duty  t travel  W work  C call-out

Quick return   2027-02-01 22:00  8h00 between shifts, with 1h30 of travel and 4h50 of sleep
Low alertness  2027-02-02 04:35  0h02, with 0h00 at work and 0h00 traveling
Work                  Length  Slept in 24h  in 48h    Debt  Lowest alertness  Awake by home
2027-02-01 14:00        8h00          8h09   16h18    0h00              0.40          15h35
2027-02-02 06:00        8h00          6h00   14h09    1h06              0.56          10h10

Roster                             1         2
Sleep                          15h53     15h28
Work and call-outs             16h00     16h00
Travel                          3h00      3h00
Duties                          0h00      0h00
Longest continuous rest        12h50    12h35+
Returns in under 11 hours          0         1
Short gaps around calls            0         0
Lost to clashes                 0h00      0h00
Low alertness                   0h00      0h02
  at work                       0h00      0h00
  while traveling               0h00      0h00
Most debt brought to work       0h00      1h06
Work begun on short sleep          0         0
Lowest alertness at work        0.65      0.40
Longest awake by home          10h10     15h35
+ cut by the period, so it may be longer

This is a model of an imagined worker, and says nothing about any real person.
```

For a longer example, with night calls and a school run, run `out/compare examples/agreed.roster examples/disputed.roster`.
It prints [examples/comparison.txt](examples/comparison.txt).

## Write a roster file
A roster file has these lines, and `#` begins a comment. Times are local, as in `2027-10-25T06:30`.
If the clocks show one twice, end it with `a` for the first or `b` for the second.

| Line | Meaning |
|-|-|
| `zone NAME` | This names an IANA time zone. It has to come before any time. |
| `period START END` | This is the time to report on. Rosters can be compared only if their periods are equally long. |
| `KIND START END READY THERE BACK WIND_DOWN` | This is a commitment, whose kind is `shift`, `call_out`, `duty` or `travel`. The four numbers are its margins, which are the minutes spent getting ready, traveling each way and winding down. |
| `set NAME VALUE` | This changes one of the settings in [model.stet](model.stet). One that's out of range is refused, with its line, name and range. |

Overtime, or a call-out that runs on from a shift, can have a line of its own with the usual journeys.

**Put the weeks before the period in the file too.** The model first runs through a lead-in, which is the 28 days
before the period unless you set `lead_in`, in minutes. Commitments count there as usual, but only the period is reported.

A roster can't say how the worker lived before the lead-in, so one rule does. They had only days off, no debt, and a body
clock on local time. They come to the lead-in settled in that routine, asleep or awake as the hour has it. Those days
are assumed, so they count in no figure, and never fill in an unknown one. With `lead_in` 0 there are no such days, and
the worker starts awake at `starting_pressure`, which has no effect otherwise.

## Read the result
Each roster gets a chart, its findings and its spells of work. A table then sets their totals side by side.

### The chart and the findings
A letter on the chart is 20 minutes, and shows the most pressing activity in them. These findings can follow it.

| Finding | Meaning |
|-|-|
| `Check setting` | Either `usual_mid_sleep` is over 15 minutes out of step with the other settings, or they leave a sleep debt even with no commitments. |
| `Not modeled` | The commitments on these lines miss the period and its lead-in, as one with a mistyped year would. |
| `Quick return` | There are under 11 hours between two shifts. If the two span 13 hours or less, from first start to last end, the gap is taken for a split shift's break, and isn't listed or counted. |
| `Cut by a call` | A call-out leaves under 11 hours off. The table counts these separately, as `Short gaps around calls`. |
| `Clash` | A commitment lost time to a more pressing one, as a school run does to a shift. |
| `Low alertness` | The worker is awake, and their alertness is under `low_alertness_below`. |

### Sleep debt
The debt is how far the worker's recent sleep falls short of what they need. By default they need 8 hours
a day (`sleep_need`), and the last 7 days count (`debt_days`). So someone who has slept 53 hours in the last
week, and not 56, has a debt of 3 hours. Debt makes them sleepier and less alert, so they fall asleep sooner
and sleep longer when the roster lets them. `debt_effect` says by how much, and at 0 the debt is only shown.

### Spells of work
A spell of work is made of shifts and call-outs, joined where they touch or overlap. Each that begins in the period
has a line under `Work`, with the sleep in the 24 and the 48 hours before it, the debt as it begins, and its lowest
alertness. `Awake by home` is the time from the end of the last sleep, however short, to the end of the spell
and of any travel that runs straight on from it.

The journey to a shift or call-out isn't a `Clash` where it falls inside its own spell, so long as the spell still
begins with a journey there. Nor is a journey home, so long as the spell still ends with one.

### The table
`Work begun on short sleep` counts the spells that are known to follow under 5 hours of sleep in 24, or under
12 in 48. If the rosters' settings aren't all the same, `Settings that differ` lists them under the table.

- A `+` after the longest rest or a spell's length means that the period cuts it, so it may be longer.
- A `?` is a figure that the period and its lead-in don't show, and it's never guessed. After a figure in the
  table, it means that the row draws on such an unknown, so the true figure may be greater.
- A `-` means that there was nothing to measure.

[NOTES.md](NOTES.md) has the finer rules for the findings and the figures.

## Add a nap before a night shift
By default the worker takes no planned naps, so they may get home from a first night shift after more than 23 hours
awake. Many night workers nap first. To show a roster both ways, copy it, add `set nap_length 90` to the copy, and
compare the two. The setting is in minutes, up to 240.

The worker then lies down for that long just before they have to be up for each night shift, ahead of any getting
ready and travel. For a shift at 22:00, with 40 minutes to get ready and 45 to get there, that's 19:05 to 20:35.

- **A night shift starts from 18:00 to 01:59** on the local clock, and lasts at least 6 real hours. Each `shift` line
  is judged by itself, so enter a night as one line.
- **Nothing else brings a nap.** A call-out is never foreseen, and duties and journeys bring none.
- **Lying down isn't always sleeping.** The worker drops off only if they're sleepy enough (`resume_at`), and wakes
  early if they're rested. One who's already asleep sleeps on until they're rested or needed.
- **Other commitments come first.** A school run or a call in that time takes its minutes from the nap, which isn't
  moved or made up.
- **A nap is sleep like any other.** It's part of the rest around it, counts in every figure on sleep, and pulls the
  body clock. It restarts `Awake by home`, and can shorten the next sleep. It's `z` on the chart only where it fills a
  whole letter.
- **Put the night after the period in the roster too.** Its nap counts if it falls in the period, as one in the
  lead-in does. A shift with any of its nap's time in either isn't listed as `Not modeled`.

## Limits to know before you rely on a comparison
**The program gives no warning of these, except where one is mentioned.** The examples are in London in 2027. Unless
one says otherwise, its shifts have margins of `40 45 45 60`, and "the night" is a shift from 22:00 to 06:00 on 1 February.

### Two things can reverse a comparison
These examples have 8-hour shifts from Monday to Friday. Each figure is the low alertness at work in the week from
1 February.

1. **A lead-in that begins partway through a run of shifts can change the answer.** Shifts from 02:00 that began on
   4 January give 0h00 with a lead-in of 21 days, and 25h50 with one of 35 (`set lead_in 50400`). So put the whole run
   in the file, and lengthen the lead-in until no earlier line is `Not modeled`. Then add a week (`debt_days`), since
   the debt counts only the whole days that were modeled. Here a lead-in of 28 days, which begins just two hours before
   the first shift, still gives 0h00.
2. **The worker can settle into morning or evening sleep,** and a small thing can decide which. One who sleeps straight
   after a night shift comes to the next one tired, and one who sleeps just before it comes fresh. So one old call-out,
   or ten minutes on a shift's start, can tip a whole week. Shifts from 01:00 that began on 11 January give 23h08. Add
   a call-out from 11:00 to 13:00 on that first day, with no margins, and they give 0h00. A first week of shifts from
   02:20 gives 29h42, and from 02:30 it gives 0h00.

To check a comparison for the second, look at where the `z`s fall between the shifts on each chart. If one worker
sleeps in the morning and the other in the evening, the difference may come from that alone. Then, whatever the charts
show, run copies of each roster with its shifts 10 and 30 minutes earlier and later, and with and without each call-out
or duty in the lead-in. If the sleep changes sides, or a figure jumps by hours, give both results, and don't rest the
comparison on either.

### A figure can understate a roster
- **The thresholds are rules of thumb, and not legal or medical tests.** That goes for a quick return's 11 hours, a
  split shift's 13, short sleep's 5 and 12, and the hours of a night shift.
- **Four hours on and four off, around the clock, has no quick returns,** since each gap counts as a split shift's break.
  Look at `Longest continuous rest` too.
- **The worker can sleep in any gap in a night, and even a minute restarts `Awake by home`.** Enter the night as 22:00
  to 23:59 and 00:00 to 06:00, with no margins between, and they sleep in that minute. The two spells show 16h49 and
  6h45, where the whole night shows 23h35, and there's no quick return. A meal break can do the same.
- **A period that starts during a spell leaves that spell out.** With the night, and a period from midnight on
  2 February, no spell is listed and `Longest awake by home` is `-`. `Lowest alertness at work` still covers it, at 0.09.
- **A short night drops out of the debt after `debt_days`,** whether or not it was made up. So does a long one. A debt
  that has gone doesn't show that the worker has recovered.
- **Any day with no commitments is taken for a day off.** Leave out the weeks before the period, and the worker arrives
  well rested.
- **Two journeys at once don't clash, and nor do two duties,** since the model knows no places. So 45 minutes home from
  work and an hour's journey to a duty, both from 16:00, lose nothing.

### A nap can mislead
- **A short nap may not be on the chart.** Before the night, one of 30 minutes leaves the day's row as it is with none,
  though `Slept in 24h` goes from 8h09 to 8h39. One of 40 has a single `z`. Even a nap of one minute takes
  `Awake by home` from 23h35 to 10h10, and the chart doesn't show why.
- **A nap may be shorter than `nap_length`, or not happen at all.** With `nap_length` 90 and four nights running from
  19:00 to 07:00, the worker naps before only the first two.
- **A longer nap can give worse figures.** With the night on four days running, the week's low alertness at work is 1h49
  with `nap_length` 150, 0h00 with 180, and 8h57 with 240. So try several lengths.

### The settings can move the worker's sleep by themselves
The defaults give a steady daily routine. To see whether other settings do, run them for a week with no commitments and
`set lead_in 1`. If the chart's rows differ, the date that the period starts can change the answer.

- **Some settings give no daily routine.** With `rhythm_strength` 0.06, `fall_asleep_at` 0.55, `adaptation_percent` 0
  and `sleep_need` 420, a worker with no commitments sleeps on a three-day cycle.
- **A routine that moves because `usual_mid_sleep` is out of step isn't a steady one.** The body clock stays on local
  time until the lead-in, and the worker's own sleep then pulls it for days or weeks. `Check setting` warns of that only
  beyond 15 minutes, and at high adaptation less is enough. With `adaptation_percent` 100 and `low_point` 255, sleep
  comes later all through a week with no commitments.
- **Such a routine can leave a few minutes of debt,** if the worker needs every minute of their usual sleep. With
  `sleep_need` 489, `adaptation_percent` 100 and `usual_mid_sleep` 196, they bring 0h05 to a first shift at noon on
  1 February. Even half a minute out of step sometimes leaves a minute or two.
- **A `Check setting` on `sleep_need` means that the settings cause debt by themselves.** That debt can't be blamed on
  the roster.

### Some slips in a file pass unnoticed
- **Rosters in different zones, or on different dates, are compared without a word.** `Settings that differ` covers only
  what `set` can change. The same day shift gives the same figures in London and in Tokyo.
- **A shift whose date is mistyped into the lead-in is listed nowhere,** though it still tires the worker.
- **A file that's cut short can still be accepted,** even inside its last number.
- **A comment that ends in a lone carriage return hides the line after it,** so a shift there is dropped.

### The model leaves things out
- **The default settings are illustrations,** and haven't been fitted to any data. Whether the model fits real sleep is
  a question for the expert.
- **It has no caffeine, light or noise,** and being on standby doesn't disturb sleep until a call comes.
- **The worker never plans ahead, except for the nap before a night shift.** They don't go to bed early for an early
  shift, and may doze off a few minutes before they have to be up.

## The model
It's the two-process model of sleep. The defaults are in brackets.
- **Pressure** rises toward 1 while awake and falls toward 0 while asleep, exponentially (time
  constants of 18.2 and 4.2 hours).
- **Sleepiness** is pressure plus a daily cosine (±0.12), which peaks at 04:00 on the body clock.
  Each hour of sleep debt adds to it (0.01).
- **Sleep** begins in a free minute when sleepiness reaches a threshold (0.65). It ends at a lower one
  (0.17), or when a commitment needs the worker up. For a while after that (4 hours), less is enough
  to go back to sleep (0.3). That's also enough in the time for a nap (none).
- **The body clock** heads for the wall clock's time, shifted by a share (half) of how far recent
  sleep has been from its usual time. It moves at a limited rate (90 minutes later or 60 earlier a day).
- **Alertness** is 1 less sleepiness and the grogginess of waking (up to 0.4, with a time constant of
  half an hour). It's low when the worker is awake and it's under a threshold (0.3).

One full sleep clears nearly all the pressure, so it's the debt that carries a run of short nights forward.

## Call it from your own C
The library returns a timeline, the periods of rest, time off and low alertness, the commitments that clash, and what
the worker brings to each spell of work. Start from [examples/one_night.c](examples/one_night.c), which these commands
build and run. out/shiftsleep.h describes every field.

    cc -O2 -iquote out examples/one_night.c out/*.c out/libshiftsleep.a -pthread -o out/one_night
    out/one_night

1. Find a zone with `shiftsleep_TimeZone_new`, and turn local times into minutes with `shiftsleep_TimeZone_to_minute`.
2. Change what you need in `shiftsleep_default_settings()`.
3. Call `shiftsleep_try_simulate`. Ranges are checked on every call, and a bad value stops it and
   loses what its heap holds, so give each report a heap of its own. Plain `shiftsleep_simulate` aborts instead.

**Keep `usual_mid_sleep` in step with the other settings.** The library doesn't check it, and a stale one
distorts a change: moving only `low_point` by two hours moves sleep by four, half of it during the lead-in. To find its value, run your
settings in UTC for two days from midnight, with no commitments, `adaptation_percent` 0 and a 28-day
lead-in. Take the middle of the longest sleep that touches neither end, in minutes after midnight.
`simulate_days_off` in [settings.c](hosts/c/settings.c) does that, and the caller warns if the setting
is over 15 minutes from it. Any `debt` in those two days' samples is caused by the settings alone.

In the report's `spells`, a figure that's unknown has `is_some` false. `shiftsleep_nap_before` gives the minutes
that are set aside for a nap before a commitment.

A report takes about 23 MB for each year of its lead-in and scenario, and a tenth of a second or so.
Sleep or commitments that change every few minutes take more. Set the heap's `limit` if people type the dates.

## What's proved
A proof covers every input, where a test tries only some. `stet prove` checks the proofs, which have three limits:
- **They cover the library's report, and not the printed comparison.** Reading a roster file, counting quick
  returns, and printing the chart and the table are done in C, and only tested.
- **They take the model's numbers as given.** Working out each minute's sleepiness and alertness is only tested,
  and so is the effect of the debt and the body clock on them.
- **They take the zone's offsets from UTC as given,** and rely on the claims of Stet's `zone` and `time` libraries.
  Finding the right zone for a name is only tested.

For every scenario, zone and choice of settings, when `simulate` returns a report:
- **Every minute has one activity.** The timeline runs from the scenario's first minute to its last, with no gap or
  overlap. The totals by activity (`minutes`), for the scenario and for each period, count each minute once.
- **Commitments are shown where they fall.** Work is exactly the minutes of shifts and call-outs, and every minute of
  a call-out is shown as one. Outside work, travel is exactly the minutes of journeys. Outside both, duty is exactly
  the minutes of duties.
- **No sleep or rest overlaps a commitment,** from getting ready to winding down. So a call-out always breaks rest.
  Every other minute is rest, and time off is exactly the minutes outside work.
- **A free worker falls asleep exactly when they're sleepy enough.** That's at `fall_asleep_at`. The lower `resume_at`
  is enough in the time for a nap, or if a commitment cut their last sleep short within `resume_within` minutes.
  They sleep until they're rested or needed. This holds in the lead-in too. A sleep that's under way as the lead-in
  begins is taken as given, and with `lead_in` 0 there's none.
- **The time for a nap** is exactly the `nap_length` minutes before the worker has to be up for a night shift, even
  one after the scenario's end. So there's none for a call-out, or with `nap_length` 0. That time isn't always slept.
- **The body clock never jumps.** From each minute of the report to the next, it moves no faster than the settings
  allow, even when the clocks change. That it moves at all, and which way, is only tested.
- **The periods of rest, time off and low alertness** cover exactly the scenario's minutes that qualify, and none is
  cut in two.
- **A spell never loses its only journey there, or home, without a clash.** If any journey loses a minute of the scenario,
  `clashes` shows its line losing travel. Only a line of work can be let off, and only for minutes of its own spell, where
  an earlier line has a journey there or a later one has a journey home. That it is let off then, and how many minutes
  each clash and the total give, are only tested.
- **Each minute's debt** is exactly the shortfall in the sleep before it, lead-in included.
- **The spells** are exactly the stretches of work that begin in the scenario, in order, and cut at its end. Each one's
  sleep in 24 and 48 hours, debt, lowest alertness and time awake by home are what the minutes show, lead-in included.
  A figure is unknown exactly when those minutes don't reach far enough, or have no sleep to count from.

`simulate` reports a failure exactly when the scenario or a commitment doesn't end after it starts.

**A local time is never guessed at.** In the years 1 to 9998, `to_minute` returns a minute only if the clocks show
that time. If they show it twice, it returns only the showing that was asked for. In the years 2 to 9997, it refuses
a real time only if the clocks skip it, or show it twice and no showing was chosen. Where an old offset has odd
seconds, it goes by the time's first second, and rounds up to a whole minute of UTC.
`to_wall_time` gives the time of day by the same offset that the model uses.

No index or integer in the library's own code goes out of range. The proofs are about calls that return,
so they don't say that a call has enough memory.

## What's checked at run time
The ranges of the values that C passes in, and the order of the three thresholds, are checked on every
call. So is the assumption that the body clock's target is a number, within a day of the wall clock, and
the assumption that each line of work is found in one of the spells that its journeys are judged by.

## What's only tested
`stet test --scripts` runs the tests. The library's are in the .tests files, and `compare` has a script for each subject
in test/.

- **A separate plain model checks the library's numbers.** It covers pressure, sleepiness, alertness and the body
  clock's lag, and the state in which the worker comes to the lead-in. It also covers telling getting ready from winding
  down, the scenario's total of low alertness, and the clashes and their total. That's done on random rosters, settings
  and lead-ins, across ten changes of the clocks in nine zones. Some are behind UTC or off it by part of an hour, and
  one crosses the date line.
- **Random rosters test what mustn't make a difference.** With `debt_effect` 0, the debt changes nothing else in the
  samples. With no night shift, `nap_length` changes nothing in the report. A call-out changes no sample before the
  phone rings.
- **Random settings, starts and lead-ins test how the worker starts.** One with no commitments keeps a steady routine
  from the first minute, and has no debt if it meets `sleep_need`. For routines other than the default one, that's
  tested with `adaptation_percent` 0. Once the lead-in begins three weeks before a run of shifts, a longer one changes
  nothing in the timeline.
- **A separate plain count checks `compare` on random rosters.** It covers the quick returns, the short gaps around
  calls, the commitments that weren't modeled, the longest rest, the total lost to clashes, and each spell's start and
  length. Those rosters also test that call-outs never change the quick returns, and that adjoining periods list each
  gap once.
- **Each setting is tested** to show when it differs, and to be accepted or refused by name at each end of its range.
- **The rest is tested on examples.** That's the chart, the two checks of the settings, the rest of a spell's line, the
  table's four rows on work, and the figures printed with naps. It's also the date and the showing that `to_wall_time`
  gives, the defaults, and the first example on this page.
