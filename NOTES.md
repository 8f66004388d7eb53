# Notes

## Open questions about the spec
- **Which sleep model?** The spec names none. This is the two-process model, with a body clock that
  follows recent sleep at a limited rate. Its settings are the expert's to choose, and the defaults
  are only illustrations.
- **What if commitments overlap?** A disputed roster may well collide with a school run, so it isn't
  refused. The more pressing activity gets the minute, and the clash is reported.
- **What is "continuous rest"?** It may mean time that's the worker's own, or all the time between
  two spells of work. Which one counts is a legal conclusion, so both are reported, and a call-out
  breaks both.
- **Is a worker who is woken "sleepy enough" to go back to bed?** With one threshold, a call at 02:00
  would keep them up until the next evening, which overstates the harm. So a second, lower threshold
  applies for a while after a sleep is cut short. Setting `resume_within` to 0 turns that off.

## Rules that must always hold
1. Every minute belongs to exactly one activity, including on nights when the clocks change.
2. The worker is never asleep during work, travel, a call-out or a fixed duty.
3. Sleep begins only when the model is sleepy enough, and lasts until the worker is rested or has to
   get up.
4. A call-out always breaks a period of continuous rest, however short it is.
5. The body clock never jumps. It moves no faster than the expert allows, even when the clocks change.
6. The reported periods are exactly what the minutes show: none is left out, invented or cut in two.
7. A time that the clocks skip or show twice is never guessed at.
