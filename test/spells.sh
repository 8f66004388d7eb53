#!/bin/sh
# Tests each spell's line, the table's four rows on work, and the notes on + and ?.
. test/support/caller.sh

# Expects the last output's table to end with the four rows on work, and to have these figures in them.
work_rows() {
  sed '1,/^  while traveling/d; /^Longest awake/q' "$work/out" | tr -s ' ' > "$work/listed"
  printf '%s\n' "Most debt brought to work $1" "Work begun on short sleep $2" "Lowest alertness at work $3" \
    "Longest awake by home $4" | diff -u - "$work/listed"
}

# A late shift, a call in the night and an early shift.
run "${february}shift 2027-02-01T14:00 2027-02-01T22:00 40 45 45 60
  shift    2027-02-02T06:00 2027-02-02T14:00 40 45 45 60
  call_out 2027-02-02T02:00 2027-02-02T02:10 0 0 0 20"
spells '2027-02-01 14:00 8h00 8h09 16h18 0h00 0.40 15h35' \
  '2027-02-02 02:00 0h10 7h25 15h34 0h00 0.12 0h10' \
  '2027-02-02 06:00 8h00 5h30 13h39 1h36 0.53 10h10'
work_rows 1h36 0 0.12 15h35
printed '^Sleep +15h22$'
notes "$cut_note"

# A whole night is lost.
lost_night="$february$(line duty 02-01T22:00 02-02T08:00)\n$(line shift 02-02T08:00 02-02T09:00)"
run "$lost_night";                     spells '2027-02-02 08:00 1h00 0h00 8h09 7h06 0.10 25h50';  printed '^Sleep +11h59$'
run "$lost_night\nset debt_effect 0";  spells '2027-02-02 08:00 1h00 0h00 8h09 7h06 0.17 25h50';  printed '^Sleep +11h42$'
run "$lost_night\nset debt_days 1";    spells '2027-02-02 08:00 1h00 0h00 8h09 8h00 0.09 25h50'

# With no lead-in, what came before isn't guessed.
run "${february}set lead_in 0
  shift 2027-02-01T09:00 2027-02-01T17:00 0 0 0 0
  shift 2027-02-02T00:00 2027-02-02T08:00 0 0 30 0"
spells '2027-02-01 09:00 8h00 ? ? 0h00 0.39 ?' '2027-02-02 00:00 8h00 5h32 ? 2h28 0.31 8h30'
work_rows 2h28 '0?' 0.31 '8h30?'
notes "$cut_note" "$unknown_note"

# Work at both ends of the period, and a call-out that runs on from a shift.
run "${february}shift 2027-01-31T22:00 2027-02-01T06:00 40 45 45 60
  shift    2027-02-01T22:00 2027-02-02T06:00 40 45 0 0
  call_out 2027-02-02T06:00 2027-02-02T07:00 0 0 45 60
  shift    2027-02-02T22:00 2027-02-03T06:00 40 45 45 60"
spells '2027-02-01 22:00 9h00 5h03 13h12 2h03 0.07 18h57' '2027-02-02 22:00 2h00+ 5h27 10h30 4h45 0.40 ?'
work_rows 4h45 1 0.07 '18h57?'
printed '^Longest continuous rest +12h50$'
notes "$cut_note" "$unknown_note"

# The 24 and 48 hours are real ones when the clocks go back.
run "${zone}period 2027-10-31T00:00 2027-11-01T00:00\n$(line shift 10-31T06:00 10-31T14:00)"
spells '2027-10-31 06:00 8h00 8h09 16h18 0h00 0.41 8h00'

run "$february";  spells;  work_rows - 0 - -;  printed '^Sleep +16h18$'

# Sleep is short if it's under 5 hours in 24.
up_at() { run "$february$(line duty "$1" 02-02T09:00)\n$(line shift 02-02T09:00 02-02T17:00)"; }
up_at 02-02T04:01;  printed ' 8h00 +5h00 +13h09 +2h06 ';  printed '^Work begun on short sleep +0$'
up_at 02-02T04:00;  printed ' 8h00 +4h59 +13h08 +2h07 ';  printed '^Work begun on short sleep +1$'

# It's short too if it's under 12 hours in 48. Here the duties leave two nights from 00:00, of which the second is 6h00.
first_night_until() {
  run "$february$(line duty 01-31T06:00 02-01T00:00)\n$(line duty "$1" 02-02T00:00)\n$(line shift 02-02T06:00 02-02T14:00)"
}
first_night_until 02-01T06:00;  printed ' 8h00 +6h00 +12h00 ';  printed '^Work begun on short sleep +0$'
first_night_until 02-01T05:59;  printed ' 8h00 +6h00 +11h59 ';  printed '^Work begun on short sleep +1$'

# An unknown figure is never counted, and a row with no known figure is a ? alone.
run "${february}set lead_in 0\n$(line shift 02-01T09:00 02-01T17:00)";  work_rows 0h00 '0?' 0.39 '?'

# One unknown marks its own row and brings the note, even if every later figure is known.
run "${february}set lead_in 1440\n$(line shift 02-01T09:00 02-01T17:00)\n$(line shift 02-02T09:00 02-02T17:00)"
printed '^Work begun on short sleep +0\?$';  printed '^Longest awake by home +[0-9h]+$';  notes "$unknown_note"

# A spell that's known to be short is counted, even if its 48 hours are unknown.
run "${february}set lead_in 0\n$(line duty 02-01T00:00 02-02T00:00)\n$(line shift 02-02T00:00 02-02T01:00)"
printed '^Work begun on short sleep +1\?$'

# Work that began before the period isn't listed, but has the lowest alertness of its minutes in the period.
for kind in shift call_out; do
  run "${zone}period 2027-02-02T08:00 2027-02-03T00:00\n$(line "$kind" 02-01T22:00 02-02T09:00)"
  spells;  work_rows - 0 0.10 -
done

# One roster is enough for each note, and it's printed once.
last_day=$(line duty 11-02T23:00 11-03T00:00)
last_night=$(line shift 11-02T22:00 11-03T06:00)
agreed_with "$last_day" "$last_night" "$last_night" "$last_day";  notes "$cut_note" "$unknown_note"

# A spell that ends with the period has reached its end. So has the journey home from one that's a minute shorter.
last_shift() { run "$february$(line duty 02-01T00:00 02-01T01:00)\nshift 2027-02-02T20:00 $1 0 0 $2 0"; }
last_shift 2027-02-03T00:00 0;  printed ' 4h00\+ .* \?$';  notes "$cut_note" "$unknown_note"
last_shift 2027-02-02T23:59 1;  printed ' 3h59 .* \?$';    notes "$unknown_note"
last_shift 2027-02-02T23:59 0;  printed ' 3h59 .*[0-9]$';  notes

# Alertness is rounded down, even under 0. In a run's first minute it's 1 less the pressure and the rhythm.
while read -r pressure rhythm shown; do
  run "${february}set lead_in 0\nset low_point 0\nset starting_pressure $pressure\nset rhythm_strength $rhythm
    $(line shift 02-01T00:00 02-01T00:01)"
  spells "2027-02-01 00:00 0h01 ? ? 0h00 $shown ?"
done <<END
0     0     1.00
0.001 0     0.99
0     0.42  0.58
0.5   0     0.50
0.999 0     0.00
1     0     0.00
1     0.001 -0.01
1     0.25  -0.25
END

# This leaves an alertness of 0.58, which times 100 comes to just under 58.
run "${february}set lead_in 0\nset starting_pressure 0.42000000000000004\nset rhythm_strength 0
  $(line shift 02-01T00:00 02-01T00:01)"
spells '2027-02-01 00:00 0h01 ? ? 0h00 0.58 ?'

# The columns stay in line for the longest of figures.
run "${zone}period 2027-01-01T00:00 2029-01-01T00:00\nset sleep_need 1439\nset debt_days 28\nset debt_effect 1
  shift 2026-11-01T00:00 2027-01-01T00:00 0 0 0 0\nshift 2027-01-01T00:01 2029-01-01T00:00 0 0 0 1
  $(line duty 01-01T00:00 01-01T00:01)"
spells '2027-01-01 00:01 17543h59+ 0h00 0h00 671h32 -671.66 ?'

# The worker sleeps in the minute between two lines of a night, which restarts the time awake.
run "${february}shift 2027-02-01T22:00 2027-02-01T23:59 40 45 0 0\nshift 2027-02-02T00:00 2027-02-02T06:00 0 0 45 60"
printed '^2027-02-01 22:00 .* 16h49$';  printed '^2027-02-02 00:00 .* 6h45$';  printed '^Returns in under 11 hours +0$'

# A period that starts during a night shift doesn't show its time awake.
run "${zone}period 2027-02-02T00:00 2027-02-04T00:00\nshift 2027-02-01T22:00 2027-02-02T06:00 40 45 45 60"
spells;  work_rows - 0 0.09 -
