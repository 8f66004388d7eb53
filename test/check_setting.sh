#!/bin/sh
# Tests the two warnings under `Check setting`.
. test/support/caller.sh

# Runs 1 and 2 February with the settings that are given, each as its name and value. Debt has no effect unless they
# give it one.
with_settings() { run "$february$(printf 'set %s\n' 'debt_effect 0' "$@")"; }

# Expects the last output to warn that usual_mid_sleep is $1 and not $2, or without them not to warn.
warning() {
  sed -n '/^Check setting  usual_mid_sleep/p' "$work/out" > "$work/listed"
  if [ $# != 0 ]; then echo "Check setting  usual_mid_sleep is $1, but the other settings give $2"; fi | diff -u - "$work/listed"
}

# Expects the last output to have neither warning.
unwarned() { if grep '^Check setting' "$work/out"; then exit 1; fi; }

# Expects the last output's first roster to have exactly these findings.
findings() {
  sed '1,/^z asleep/d; /^Roster/,$d; /^$/d' "$work/out" > "$work/listed"
  for finding; do echo "$finding"; done | diff -u - "$work/listed"
}
owes() { echo "Check setting  sleep_need leaves a debt of up to $1 with no commitments"; }

# A stale usual_mid_sleep is warned of, but still used, so the worker sleeps from 03:01 to 11:10.
with_settings 'low_point 360';  warning 186 305
printed '^2027-02-01 \.{10}z{23}\.{39}$'
printed '^Sleep +16h18$'

# The check's own run has a debt, like any other.
run "${february}set low_point 360";  warning 186 305

# It may be 15 minutes out either way, even across midnight, and doesn't matter without adaptation.
for usual in 290 305 320; do with_settings 'low_point 360' "usual_mid_sleep $usual";  warning; done
for usual in 289 321; do with_settings 'low_point 360' "usual_mid_sleep $usual";  warning $usual 305; done
for usual in 5 10; do with_settings 'low_point 50' "usual_mid_sleep $usual";  warning; done
with_settings 'low_point 50' 'usual_mid_sleep 11';    warning 11 1435
with_settings 'low_point 59' 'usual_mid_sleep 1430';  warning
with_settings 'low_point 360' 'adaptation_percent 0';  warning

# Which sleep is taken. The minutes of each were worked out apart from the library.
with_settings 'pressure_rise 8' 'pressure_fall 2';                  warning 186 117   # The third, 1408 to 1706, is longest.
with_settings 'pressure_rise 9' 'rhythm_strength 0';                warning 186 627   # Three tie, from 458 to 797 on.
with_settings 'pressure_rise 9' 'pressure_fall 3' 'low_point 480';  warning 186 476   # A longer one touches the start.
with_settings 'pressure_rise 9' 'pressure_fall 3';                  warning 186 1206  # A longer one touches each end.
with_settings 'rhythm_strength 0' 'wake_at 0';         warning  # The worker never wakes.
with_settings 'rhythm_strength 0' 'fall_asleep_at 1';  warning  # They never sleep.

# Debt that the settings cause is warned of, with or without adaptation.
run "$february";                                                  findings
run "${february}set sleep_need 540";                              findings "$(owes 2h11)";  printed '^Sleep +17h22$'
run "${february}set sleep_need 540\nset adaptation_percent 0";    findings "$(owes 2h11)"
agreed_with 'set sleep_need 540' '';                              differing 'sleep_need 540 480'

# Undisturbed nights are 489 minutes long. Debt is warned of even if it has no effect, and after usual_mid_sleep.
with_settings 'sleep_need 489';                  findings
with_settings 'sleep_need 490' 'debt_days 1';    findings "$(owes 0h01)"
with_settings 'sleep_need 490' 'low_point 360'
findings 'Check setting  usual_mid_sleep is 186, but the other settings give 305' "$(owes 0h07)"

# A routine that meets the need isn't warned of, even if the debt looks back over all of the check's lead-in.
run "${february}set debt_days 28\nset sleep_need 485\nset lead_in 80640";  findings

# Debt is warned of even if there's no sleep to check usual_mid_sleep by.
with_settings 'rhythm_strength 0' 'fall_asleep_at 1' 'low_alertness_below 0';  findings "$(owes 56h00)"

# The roster's own zone, period, lead-in and commitments don't affect the check. Its findings come in this order.
run "zone Asia/Kathmandu\nperiod 2027-06-01T09:00 2027-06-02T09:00
  set low_point 360\nset lead_in 0\nset starting_pressure 1\nset debt_effect 0
  $(line call_out 06-01T09:00 06-01T10:00)
  $(line shift 06-01T14:00 06-01T22:00)
  $(line shift 06-02T06:00 06-02T14:00)
  $(line duty 06-02T08:00 06-02T09:00)
  $(line duty 07-02T08:00 07-02T09:00)"
warning 186 305
sed '1,/^z asleep/d; /^Roster/,$d; /^$/d; s/  .*//; s/^2027.*/Spell/' "$work/out" | uniq > "$work/listed"
printf '%s\n' 'Check setting' 'Not modeled' 'Quick return' 'Cut by a call' Clash 'Low alertness' Work Spell |
  diff -u - "$work/listed"

# These settings give no daily routine, and no warning. The chart's rows repeat every three days.
week="${zone}period 2027-02-01T00:00 2027-02-08T00:00\n"
run "${week}set rhythm_strength 0.06\nset fall_asleep_at 0.55\nset adaptation_percent 0\nset sleep_need 420"
unwarned
printed '^Sleep +55h20$'
for day in 1 4 7; do printed "^2027-02-0$day z{13}\.{44}z{15}$"; done
for day in 2 5; do printed "^2027-02-0$day z{4}\.{45}z{14}\.{9}$"; done
for day in 3 6; do printed "^2027-02-0$day \.{19}z{12}\.{35}z{6}$"; done

# At full adaptation, a usual_mid_sleep that's too close for a warning still makes sleep come later through the week.
run "${week}set adaptation_percent 100\nset low_point 255"
unwarned
printed '^Sleep +57h17$'
printed '^2027-02-01 \.{8}z{23}\.{41}$'
printed '^2027-02-07 \.{10}z{23}\.{39}$'

# That can leave a few minutes of debt, for a worker who needs every minute of their usual sleep.
run "${february}set adaptation_percent 100\nset usual_mid_sleep 196\nset sleep_need 489
  shift 2027-02-01T12:00 2027-02-01T20:00 40 45 45 60"
unwarned
printed '^Most debt brought to work +0h05$'
