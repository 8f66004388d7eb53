#!/bin/sh
# Tests the quick returns and the short gaps around calls. drawn_rosters.sh checks them against a plain count.
. test/support/caller.sh

# Expects row $1 of the last output to count, and heading $2 to list, exactly the gaps that follow, each as its
# start and length.
gaps() {
  printed "^$1 +$(($# - 2))$"
  sed -En "s/^$2 +(.*) (between shifts|off),.*/\1/p" "$work/out" > "$work/listed"
  shift 2
  for expected; do echo "$expected"; done | diff -u - "$work/listed"
}
quick_returns() { gaps 'Returns in under 11 hours' 'Quick return' "$@"; }
cut_by_calls() { gaps 'Short gaps around calls' 'Cut by a call' "$@"; }

# Runs a roster with a shift that ends at $1, and a shift or another kind ($3) that starts at $2.
off_between() {
  run "${zone}period 2027-${1%T*}T00:00 2027-${2%T*}T23:00
    $(line shift "${1%T*}T00:00" "$1")
    $(line "${3:-shift}" "$2" "${2%T*}T23:00")"
}

# Runs a day with a shift in its middle, and commitments of kind $1 that end at $2 and start at $3.
day_between() {
  run "${zone}period 2027-06-02T00:00 2027-06-03T00:00
    $(line "$1" 06-01T16:00 "$2")
    $(line shift 06-02T08:00 06-02T15:00)
    $(line "$1" "$3" 06-03T08:00)"
}

# Runs 1 and 2 February with a shift from $1 to $2, another from $3 to $4, and any more lines in $5.
two_shifts() { run "$february$(line shift "$1" "$2")\n$(line shift "$3" "$4")\n${5:-}"; }

# A return is quick up to a minute short of 11 real hours, whatever the clocks say.
off_between 06-01T22:00 06-02T08:59;  quick_returns '2027-06-01 22:00  10h59'
off_between 06-01T22:00 06-02T09:00;  quick_returns
off_between 03-27T22:00 03-28T09:59;  quick_returns '2027-03-27 22:00  10h59'
off_between 03-27T22:00 03-28T10:00;  quick_returns
off_between 10-30T22:00 10-31T07:59;  quick_returns '2027-10-30 22:00  10h59'
off_between 10-30T22:00 10-31T08:00;  quick_returns
off_between 06-01T22:00 06-01T22:01 call_out;  quick_returns;  cut_by_calls '2027-06-01 22:00  0h01'
off_between 06-01T22:00 06-02T08:59 call_out;  quick_returns;  cut_by_calls '2027-06-01 22:00  10h59'
off_between 06-01T22:00 06-02T09:00 call_out;  quick_returns;  cut_by_calls

# A gap counts if all of it is in the period, even if the work on one side isn't.
day_between shift 06-02T00:00 06-03T00:00;     cut_by_calls;   quick_returns '2027-06-02 00:00  8h00' '2027-06-02 15:00  9h00'
day_between call_out 06-02T00:00 06-03T00:00;  quick_returns;  cut_by_calls '2027-06-02 00:00  8h00' '2027-06-02 15:00  9h00'
day_between duty 06-02T00:00 06-03T00:00;      quick_returns;  cut_by_calls

# One that crosses from one period to the next counts in the later one, at its full length.
day_between shift 06-01T23:59 06-03T00:01;  quick_returns '2027-06-01 23:59  8h01'
day_between call_out 06-01T23:59 06-03T00:01;  cut_by_calls '2027-06-01 23:59  8h01'
late_then_early='shift 2027-06-06T14:00 2027-06-06T22:00 40 45 45 60
  shift 2027-06-07T06:00 2027-06-07T14:00 40 45 45 60'
run "${zone}period 2027-05-31T00:00 2027-06-07T00:00\n$late_then_early";  quick_returns
run "${zone}period 2027-06-07T00:00 2027-06-14T00:00\n$late_then_early";  quick_returns '2027-06-06 22:00  8h00'
printed 'between shifts, with 0h45 of travel and 4h35 of sleep since the period began$'

# A phone call between a late shift and an early one leaves it one quick return.
run "${february}shift 2027-02-01T14:00 2027-02-01T22:00 40 45 45 60
  shift    2027-02-02T06:00 2027-02-02T14:00 40 45 45 60
  call_out 2027-02-02T02:00 2027-02-02T02:10 0 0 0 20"
quick_returns '2027-02-01 22:00  8h00'
cut_by_calls '2027-02-01 22:00  4h00' '2027-02-02 02:10  3h50'
printed '^Quick return   2027-02-01 22:00  8h00 between shifts, with 1h30 of travel and 4h20 of sleep$'
printed '^Cut by a call  2027-02-01 22:00  4h00 off, with 0h45 of travel and 2h15 of sleep$'
printed '^Cut by a call  2027-02-02 02:10  3h50 off, with 0h45 of travel and 2h05 of sleep$'

# A week of split shifts has none.
split_shift() { line shift "$1T07:00" "$1T11:00"; line shift "$1T15:00" "$1T20:00"; }
run "${zone}period 2027-02-01T00:00 2027-02-08T00:00\n$(for day in 1 2 3 4 5; do split_shift 02-0$day; done)"
quick_returns

# A split shift spans up to 13 hours.
two_shifts 02-01T07:00 02-01T11:00 02-01T15:00 02-01T20:00;  cut_by_calls;  quick_returns
two_shifts 02-01T07:00 02-01T11:00 02-01T15:00 02-01T20:01;  cut_by_calls;  quick_returns '2027-02-01 11:00  4h00'
two_shifts 02-01T06:00 02-01T14:00 02-01T22:00 02-02T06:00;  cut_by_calls;  quick_returns '2027-02-01 14:00  8h00'

# A shift that touches one of its parts makes that part longer, and a call-out doesn't.
two_shifts 02-01T07:00 02-01T11:00 02-01T15:00 02-01T20:00 "$(line shift 02-01T20:00 02-01T20:01)"
quick_returns '2027-02-01 11:00  4h00'
two_shifts 02-01T07:00 02-01T11:00 02-01T15:00 02-01T20:00 "$(line call_out 02-01T20:00 02-01T20:01)"
quick_returns

# A call-out may end with a shift, run on past it, or fill the whole gap.
call_until() { two_shifts 02-01T14:00 02-01T22:00 02-02T06:00 02-02T14:00 "$(line call_out 02-01T21:00 "$1")"; }
call_until 02-01T22:00;  quick_returns '2027-02-01 22:00  8h00';  cut_by_calls
call_until 02-01T22:01;  quick_returns '2027-02-01 22:00  8h00';  cut_by_calls '2027-02-01 22:01  7h59'
call_until 02-02T06:00;  quick_returns '2027-02-01 22:00  8h00';  cut_by_calls

# A time that the clocks show twice is printed with the letter that it was given.
off_between 10-31T01:30a 10-31T03:00;  quick_returns '2027-10-31 01:30a 2h30'
off_between 10-31T01:30b 10-31T03:00;  quick_returns '2027-10-31 01:30b 1h30'

# Neither a journey nor a duty ends time off. They're drawn and counted as themselves, by the local clocks.
run "zone America/St_Johns\nperiod 2027-06-01T00:00 2027-06-02T00:00
  $(line shift 06-01T00:00 06-01T09:00)
  $(line travel 06-01T09:00 06-01T10:00)
  $(line duty 06-01T10:00 06-01T12:00)
  $(line shift 06-01T12:00 06-02T00:00)"
quick_returns '2027-06-01 09:00  3h00'
printed '^2027-06-01 W{27}t{3}D{6}W{36}$'
printed '^Travel +1h00$'
printed '^Duties +2h00$'

# Four hours on and four off, around the clock, has no quick returns, since each gap is a split shift's break.
four_on_four_off() { line shift "$1T00:00" "$1T04:00"; line shift "$1T08:00" "$1T12:00"; line shift "$1T16:00" "$1T20:00"; }
run "$february$(four_on_four_off 02-01; four_on_four_off 02-02)"
quick_returns
printed '^Work and call-outs +24h00$'
printed '^Longest continuous rest +4h00\+$'
