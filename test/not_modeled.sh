#!/bin/sh
# Tests which commitments are listed as `Not modeled`. naps.sh does that for a shift with a nap.
. test/support/caller.sh

# One minute of getting ready or winding down is enough to be modeled.
run "${february}set lead_in 0
  shift 2027-01-31T16:00 2027-02-01T00:00 0 0 0 0
  duty  2027-01-31T23:00 2027-02-01T00:00 0 0 0 1
  shift 2027-02-03T00:00 2027-02-03T08:00 0 0 0 0
  duty  2028-02-02T08:00 2028-02-02T09:00 0 0 0 0
  duty  2027-02-03T00:00 2027-02-03T01:00 1 0 0 0"
not_modeled '4, 6-7'
printed '^Longest continuous rest +47h58$'
notes

# The lead-in counts, as do journeys. By default it begins on 4 January.
run "${february}travel 2027-01-03T22:00 2027-01-03T23:00 0 0 30 30";    not_modeled 3
run "${february}travel 2027-01-03T22:00 2027-01-03T23:00 0 0 31 30";    not_modeled
run "${february}call_out 2027-02-03T01:00 2027-02-03T02:00 30 30 0 0";  not_modeled 3
run "${february}call_out 2027-02-03T01:00 2027-02-03T02:00 30 31 0 0";  not_modeled

# A range has only commitments in it.
mistyped='shift 2072-02-01T09:00 2072-02-01T17:00 0 0 0 0\n'
run "$february$mistyped$mistyped$mistyped# A comment.\n$mistyped\n$mistyped$mistyped";  not_modeled '3-5, 7, 9-10'
