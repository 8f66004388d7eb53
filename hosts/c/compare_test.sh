#!/bin/sh
# Tests the program at $1, from the package's folder.
set -eu

compare=$1
work=$(mktemp -d)
trap 'rm -rf "$work"' EXIT

"$compare" examples/agreed.roster examples/disputed.roster > "$work/out"
diff -u examples/comparison.txt "$work/out"

# Expects a roster of the lines in $1 to be refused, with a message that has $2 in it.
refused() {
  printf "$1\n" > "$work/bad"
  status=0
  "$compare" "$work/bad" > "$work/out" 2> "$work/error" || status=$?
  [ $status = 1 ] && [ ! -s "$work/out" ] && grep -qF "$2" "$work/error" && return
  echo "expected \"$2\", but got status $status and: $(cat "$work/error")"
  exit 1
}

zone='zone Europe/London\n'
head="${zone}period 2027-10-30T00:00 2027-11-01T00:00\n"
refused '' "there's no period"
refused 'zone Atlantis' 'bad:1: unknown time zone'
refused 'zone \377' 'bad:1: unknown time zone'
refused 'period 2027-10-30T00:00 2027-11-01T00:00' 'bad:1: the zone has to come before'
refused "${zone}period 2027-10-30T00:00 2027-10-30T00:00" 'the period has to end after'
refused "${zone}period 2027-10-30T00:00 9027-10-30T00:00" 'too long (Memory)'
refused "${head}zone UTC" "bad:3: there's already a zone"
refused "${head}period 2027-10-30T00:00 2027-11-02T00:00" "bad:3: there's already a period"
refused "${head}holiday" 'bad:3: expected zone, period'
refused "${head}\000shift" "bad:3: this isn't plain text"
refused "${head}shift 2027-10-30T09:00 2027-10-30T17:00 0 0 0" 'bad:3: the line is too short'
refused "${head}shift 2027-10-30T09:00 2027-10-30T17:00 0 0 0 0 0" 'bad:3: the line is too long'
refused "${head}shift 2027-10-30T09:00 2027-10-30T17:00 0 -5 0 0" 'bad:3: expected a whole number'
refused "${head}shift 2027-10-30T09:00 2027-10-30T17:00Z 0 0 0 0" 'bad:3: expected a time'
refused "${head}shift 2027-02-30T09:00 2027-10-30T17:00 0 0 0 0" "bad:3: there's no such date"
refused "${head}shift 2027-03-28T01:30 2027-03-28T09:00 0 0 0 0" 'bad:3: the clocks skipped'
refused "${head}call_out 2027-10-31T01:30 2027-10-31T03:00 0 0 0 0" 'bad:3: the clocks showed that time twice'
refused "${head}\ncall_out 2027-10-31T01:10b 2027-10-31T01:50a 0 0 0 0" 'bad:4: it has to end after'
refused "${head}set coffee 2" 'bad:3: unknown setting'
refused "${head}set wake_at low" 'bad:3: expected a number'
refused "${head}set wake_at 0.9" 'wake_at < resume_at'

# Expects the last output to have a line that matches $1.
printed() { grep -qE "$1" "$work/out" || { echo "expected /$1/ in:"; cat "$work/out"; exit 1; }; }

# A call-out can span the change of clocks, and a setting reaches the model.
printf "${head}call_out 2027-10-31T01:50a 2027-10-31T01:10b 0 0 0 0\nset low_alertness_below 1\n" > "$work/call"
"$compare" "$work/call" > "$work/out"
printed '^Work and call-outs +0h20$'
printed '^  at work +0h20$'

if "$compare" examples/agreed.roster "$work/call" > "$work/out" 2>&1; then exit 1; fi
printed "can't be compared"

# A day of 23 hours has 69 cells, and one that's only partly in the period keeps its place.
printf "${zone}period 2027-03-27T12:00 2027-03-29T00:20\n" > "$work/spring"
"$compare" "$work/spring" > "$work/out"
printed '^2027-03-27 {37}[.z]{36}$'
printed '^2027-03-28 [.z]{69}$'
printed '^2027-03-29 [.z]$'

# Eighty years of nights and calls, which is about all that its memory limit allows. There are 22,080
# of each, and none is on a night when the clocks change.
awk 'BEGIN {
  print "zone Europe/London\nperiod 2000-01-01T00:00 2080-01-01T00:00"
  for (year = 2000; year < 2080; year++) for (month = 1; month <= 12; month++) for (day = 1; day <= 23; day++) {
    today = sprintf("%d-%02d-%02d", year, month, day)
    printf "shift %sT22:00 %d-%02d-%02dT06:00 40 45 45 60\n", today, year, month, day + 1
    printf "call_out %sT10:00 %sT10:05 0 0 0 0\n", today, today
  }
}' > "$work/long"
"$compare" "$work/long" > "$work/all"
tail -n 13 "$work/all" > "$work/out"
printed "^Work and call-outs +$((22080 * 485 / 60))h00$"
printed "^Travel +$((22080 * 90 / 60))h00$"
