#!/bin/sh
# Tests the chart's rows, above all when the clocks change.
. test/support/caller.sh

# A day of 23 hours has 69 cells, and one that's only partly in the period keeps its place.
run "${zone}period 2027-03-27T12:00 2027-03-29T00:20"
printed '^2027-03-27 {37}[.z]{36}$'
printed '^2027-03-28 [.z]{69}$'
printed '^2027-03-29 [.z]$'

# These clocks went back from 00:01 to 23:01. The extra hour belongs to the day that had begun.
run "zone America/St_Johns\nperiod 2010-11-06T00:00 2010-11-08T00:00"
printed '^2010-11-06 [.z]{72}$'
printed '^2010-11-07 [.z]{75}$'

# However the clocks change, a year has one row for each date, in order, and three letters an hour.
while read -r place year dates hours; do
  whole_year="$year-01-01T00:00 $((year + 1))-01-01T00:00"
  run "zone $place\nperiod $whole_year\nshift $whole_year 0 0 0 0"
  sed '/^z asleep/q' "$work/out" | grep "^$year-" > "$work/rows"
  cut -c 1-10 "$work/rows" | sort -cu
  found="$(($(wc -l < "$work/rows"))) $(($(tr -cd W < "$work/rows" | wc -c)))"
  [ "$found" = "$dates $((hours * 3))" ] || { echo "$place has these rows and letters: $found"; exit 1; }
done <<END
Antarctica/Casey  2010 365 8763
America/Goose_Bay 1988 366 8784
America/St_Johns  2010 365 8760
America/Santiago  2024 366 8784
America/Havana    2024 366 8784
Antarctica/Troll  2024 366 8784
Pacific/Apia      2011 364 8736
Pacific/Kwajalein 1969 365 8783
END
