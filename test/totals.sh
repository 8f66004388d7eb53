#!/bin/sh
# Tests the table's totals and its longest rest, with the clashes and the low alertness that they add up.
. test/support/caller.sh

october="${zone}period 2027-10-30T00:00 2027-11-01T00:00\n"

# Expects the last output to give these longest rests, and the note straight under the table only if one has a +.
longest_rest() {
  { echo "Longest continuous rest $*"; case $* in *+*) echo '+ cut by the period, so it may be longer' ;; esac; } > "$work/wanted"
  sed -n '/^Longest continuous/p; /^Longest awake/{ n; /./p; }' "$work/out" | tr -s ' ' | diff -u "$work/wanted" -
}

# Runs 1 and 2 February with a duty from $1 to $2, and another from $3 to $4.
two_duties() { run "$february$(line duty "$1" "$2")\n$(line duty "$3" "$4")"; }

# A call-out can span the change of clocks, and a setting reaches the model.
run "${october}call_out 2027-10-31T01:50a 2027-10-31T01:10b 0 0 0 0\nset low_alertness_below 1"
printed '^Work and call-outs +0h20$'
printed '^  at work +0h20$'

# Clashes add up, and low alertness is split by activity. With this setting, all of this day has it.
run "${zone}period 2027-06-01T09:00 2027-06-01T21:00\nset low_alertness_below 1\nset rhythm_strength 0
  $(line shift 06-01T09:00 06-01T15:00)
  $(line call_out 06-01T14:50 06-01T15:30)
  $(line travel 06-01T15:30 06-01T17:00)
  $(line duty 06-01T16:35 06-01T21:00)"
printed '^Clash +2027-06-01 09:00  line 5 loses 0h10, and 0h00 of its travel$'
printed '^Clash +2027-06-01 16:35  line 8 loses 0h25, and 0h00 of its travel$'
printed '^Lost to clashes +0h35$'
printed '^Low alertness +2027-06-01 09:00  12h00, with 6h30 at work and 1h30 traveling$'
printed '^Low alertness +12h00$'
printed '^  at work +6h30$'
printed '^  while traveling +1h30$'

# Overlapping duties count once, whether they're kept or lost.
duties="${october}$(line duty 10-30T08:00 10-30T09:00)\n$(line duty 10-30T08:15 10-30T09:15)"
run "$duties"
printed '^Duties +1h15$'
run "$duties\n$(line shift 10-30T06:00 10-30T14:00)"
printed '^Lost to clashes +1h15$'

# Two journeys at once don't clash.
run "${february}shift 2027-02-01T08:00 2027-02-01T16:00 40 45 45 60\nduty 2027-02-01T17:00 2027-02-01T18:00 0 60 0 0"
printed '^Travel +1h45$'
printed '^Lost to clashes +0h00$'

# Of rests that tie for longest, either may be the one that's cut. A shorter one doesn't matter.
two_duties 02-01T03:00 02-01T04:00 02-02T00:00 02-02T04:00;  longest_rest 20h00+
two_duties 02-01T03:00 02-01T04:00 02-02T00:00 02-02T04:01;  longest_rest 20h00
two_duties 02-01T20:00 02-02T00:00 02-02T20:00 02-02T21:00;  longest_rest 20h00+
two_duties 02-01T19:59 02-02T00:00 02-02T20:00 02-02T21:00;  longest_rest 20h00
two_duties 02-01T00:00 02-02T00:00 02-02T00:00 02-03T00:00;  longest_rest 0h00
run "$february";  longest_rest 48h00+

# One roster with a + is enough for the note, which comes before the settings.
last_day=$(line duty 11-02T23:00 11-03T00:00)
agreed_with "$last_day" 'set grogginess 0' "$last_day";  longest_rest 63h15 64h15+ 63h15
