#!/bin/sh
# Runs the caller on about the largest roster that it takes.
. test/support/caller.sh

# Eighty years of nights and calls, which is about all that its memory limit allows. There are 22,080
# of each, and none is on a night when the clocks change.
awk 'BEGIN {
  print "zone Europe/London\nperiod 2000-01-01T00:00 2080-01-01T00:00"
  for (year = 2000; year < 2080; year++) for (month = 1; month <= 12; month++) for (day = 1; day <= 23; day++) {
    today = sprintf("%d-%02d-%02d", year, month, day)
    printf "shift %sT22:00 %d-%02d-%02dT06:00 40 45 45 60\n", today, year, month, day + 1
    printf "call_out %sT10:00 %sT10:05 0 0 0 0\n", today, today
  }
}' > "$work/long"

for nap_length in 0 240; do
  echo "set nap_length $nap_length" >> "$work/long"
  compare "$work/long"
  mv "$work/out" "$work/all"
  sed -n '/^Roster  /,$p' "$work/all" > "$work/out"
  printed "^Work and call-outs +$((22080 * 485 / 60))h00$"
  printed "^Travel +$((22080 * 90 / 60))h00$"
  printed '^Returns in under 11 hours +0$'
  printed "^Short gaps around calls +$((80 * 12 * 22))$"
done
