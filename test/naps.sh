#!/bin/sh
# Tests what the caller prints when the worker naps.
. test/support/caller.sh

# Runs the lines in $1 with naps of 90 minutes, from 1 February until $2 or for two days.
napping() { run "zone Europe/London\nperiod 2027-02-01T00:00 2027-${2:-02-03T00:00}\nset nap_length 90\n$1"; }

# Expects the lines in $1 to give this much sleep, and to print the same without naps.
as_without_naps() {
  napping "$1\nset nap_length 0"
  mv "$work/out" "$work/without"
  napping "$1"
  diff -u "$work/without" "$work/out"
  printed "^Sleep +$2$"
}

times='2027-02-01T22:00 2027-02-02T06:00 40 45 45 60'
night="shift $times"
after_a_nap='2027-02-01 22:00 8h00 9h39 17h48 0h00 0.23 10h10'

# A nap is on the chart, and in every figure on sleep and rest, by the local clocks.
for place in Europe/London America/New_York; do
  run "zone $place\nperiod 2027-02-01T00:00 2027-02-03T00:00\nset nap_length 90\n$night"
  spells "$after_a_nap"
  printed '^2027-02-01 z{21}\.{37}z{3}\+{2}t{3}W{6}$'
  printed '^Sleep +13h30$'
  printed '^  at work +2h41$'
  printed '^Longest continuous rest +20h35\+$'
done

# The same roster can be shown both ways.
cp "$work/roster" "$work/with_nap"
napping "$night\nset nap_length 0"
spells '2027-02-01 22:00 8h00 8h09 16h18 0h00 0.09 23h35'
printed '^Sleep +12h17$'
printed '^  at work +5h58$'
compare "$work/with_nap" "$work/roster"
differing 'nap_length 90 0'

# The longest nap is accepted.
napping "$night\nset nap_length 240"
printed '^Longest continuous rest +20h35\+$'

# A short nap counts in the figures, even if it doesn't fill a letter of the chart.
no_nap='^2027-02-01 z{21}\.{40}\+{2}t{3}W{6}$'
napping "$night\nset nap_length 0";   printed "$no_nap"
napping "$night\nset nap_length 1";   printed "$no_nap";  spells '2027-02-01 22:00 8h00 8h10 16h19 0h00 0.09 10h10'
napping "$night\nset nap_length 30";  printed "$no_nap";  spells '2027-02-01 22:00 8h00 8h39 16h48 0h00 0.14 10h10'
napping "$night\nset nap_length 40";  printed '^2027-02-01 z{21}\.{39}z\+{2}t{3}W{6}$'

# A longer nap can give worse figures.
four_nights=$(for day in 1 2 3 4; do echo "shift 2027-02-0${day}T22:00 2027-02-0$((day + 1))T06:00 40 45 45 60"; done)
napping "$four_nights\nset nap_length 150" 02-08T00:00;  printed '^  at work +1h49$'
napping "$four_nights\nset nap_length 180" 02-08T00:00;  printed '^  at work +0h00$'
napping "$four_nights\nset nap_length 240" 02-08T00:00;  printed '^  at work +8h57$'

# Of four long nights, only the first two have a nap. Without one, the time awake is over the 14h10 from getting up.
napping "$(for day in 1 2 3 4; do echo "shift 2027-02-0${day}T19:00 2027-02-0$((day + 1))T07:00 40 45 45 60"; done)" 02-08T00:00
printed '^2027-02-01 19:00 .* 14h10$';  printed '^2027-02-02 19:00 .* 14h10$'
printed '^2027-02-03 19:00 .* 18h07$';  printed '^2027-02-04 19:00 .* 17h16$'

# Only a shift brings a nap, and it makes no difference to a worker who's asleep already.
as_without_naps "call_out $times" 12h17
as_without_naps "duty $times" 12h17
as_without_naps 'shift 2027-02-02T01:30 2027-02-02T09:00 0 0 0 0' 16h45

# A nap counts if its shift comes after the period, or if it's in the lead-in.
napping "$night" 02-01T20:00;                    not_modeled;    printed '^Sleep +8h05$'
napping "$night\nset nap_length 0" 02-01T20:00;  not_modeled 4;  printed '^Sleep +7h10$'
run "zone Europe/London\nperiod 2027-02-01T21:00 2027-02-02T21:00\nset nap_length 90\n$night"
spells "$after_a_nap"
printed '^Sleep +4h21$'

# One minute of a nap's time is enough for its shift to be modeled, even if it isn't slept.
napping "$night" 02-01T19:05;  not_modeled 4
napping "$night" 02-01T19:06;  not_modeled
napping "$night\nduty 2027-02-01T19:00 2027-02-01T20:00 0 0 0 0" 02-01T19:06;  not_modeled

# What brings no nap is listed as before.
napping "call_out $times\nduty $times\ntravel $times
  shift 2027-02-01T22:00 2027-02-02T03:59 40 45 45 60
  shift 2027-02-02T02:00 2027-02-02T10:00 280 45 45 60" 02-01T20:00
not_modeled 4-8

# Each example has one nap, on 30 October.
for name in agreed disputed; do { cat "examples/$name.roster"; echo 'set nap_length 90'; } > "$work/$name"; done
compare "$work/agreed" "$work/disputed"
[ "$(grep -cE '^2027-10-30 [z.]{57}\.z{3}\+{2}t{3}W{6}$' "$work/out")" = 2 ]
printed '^Sleep +71h08 +69h22$'
printed '^  at work +3h52 +4h17$'
printed '^Longest awake by home +13h49 +16h43$'

# That nap is from 19:05 to 20:35.
for name in agreed disputed; do
  slept_by() {
    run "$(sed "s/^period.*/period 2027-10-25T00:00 2027-10-30T$1/" "$work/$name")"
    awk -F '[ h]+' '/^Sleep/ { print $2 * 60 + $3 }' "$work/out"
  }
  by_noon=$(slept_by 12:00)
  [ "$(slept_by 19:05) $(slept_by 20:35) $(slept_by 22:00)" = "$by_noon $((by_noon + 90)) $((by_noon + 90))" ]
done
