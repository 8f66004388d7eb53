#!/bin/sh
# Tests that the caller refuses a roster file with a mistake in it. ranges.sh does that for settings.
. test/support/caller.sh

october="${zone}period 2027-10-30T00:00 2027-11-01T00:00\n"
not_a_time='expected a time such as 2027-10-25T06:30'

# The zone and the period.
refused ''                                                   '' "there's no period"
refused 'zone Atlantis'                                      1  'unknown time zone'
refused 'zone \377'                                          1  'unknown time zone'
refused 'period 2027-10-30T00:00 2027-11-01T00:00'           1  'the zone has to come before any time'
refused "${zone}period 2027-10-30T00:00 2027-10-30T00:00"    '' 'the period has to end after it starts'
refused "${zone}period 2027-10-30T00:00 9027-10-30T00:00"    '' 'with its lead-in, the period is too long (Memory)'
refused "${october}zone UTC"                                 3  "there's already a zone"
refused "${october}period 2027-10-30T00:00 2027-11-02T00:00" 3  "there's already a period"

# The words of a line.
refused "${october}holiday"   3 'expected zone, period, set, shift, call_out, duty or travel'
refused "${october}\000shift" 3 "this isn't plain text"
refused "${october}shift 2027-10-30T09:00 2027-10-30T17:00 0 0 0"     3 'the line is too short'
refused "${october}shift 2027-10-30T09:00 2027-10-30T17:00 0 0 0 0 0" 3 'the line is too long'
refused "${october}shift 2027-10-30T09:00 2027-10-30T17:00 0 -5 0 0"  3 'expected a whole number from 0 to 5258439360 for a margin'

# A commitment's times.
refused "${october}shift 2027-10-30T09:00 2027-10-30T17:00Z 0 0 0 0"       3 "$not_a_time"
refused "${october}shift 2027-10-30T-0:30 2027-10-30T17:00 0 0 0 0"        3 "$not_a_time"
refused "${october}shift 2027-02-30T09:00 2027-10-30T17:00 0 0 0 0"        3 "there's no such date or time"
refused "${october}shift 2027-03-28T01:30 2027-03-28T09:00 0 0 0 0"        3 'the clocks skipped that time'
refused "${october}call_out 2027-10-31T01:30 2027-10-31T03:00 0 0 0 0"     3 'the clocks showed that time twice, so add a or b'
refused "${october}\ncall_out 2027-10-31T01:10b 2027-10-31T01:50a 0 0 0 0" 4 'it has to end after it starts'

# A time is refused if any one of its characters is missing, or is something that can't be there.
for place in $(seq 16); do
  for wrong in '' + - . : T x a; do
    time=$(echo 2027-10-30T10:30 | sed "s/./$wrong/$place")
    [ "$time" = 2027-10-30T10:30 ] || refused "${october}shift $time 2027-10-30T17:00 0 0 0 0" 3 "$not_a_time"
  done
done
