#!/bin/sh
# Tests which settings and margins the caller accepts, at both ends of every range that the library has.
. test/support/caller.sh

one_day='zone UTC\nperiod 2027-02-01T00:00 2027-02-02T00:00\n'
out_of_order='wake_at must be under resume_at, which may be at most fall_asleep_at'
not_a_level='is out of range: it has to be a number from 0 to 1'
not_whole='is out of range: it has to be a whole number'

refused "${february}set coffee 2"          3 'unknown setting'
refused "${february}set wake_at low"       3 'expected a number from 0 to 1 for wake_at'
refused "${february}set wake_at 1.5"       3 "wake_at $not_a_level"
refused "${february}set wake_at 0.5"       3 "$out_of_order"
refused "${february}set wake_at 0.9"       3 "$out_of_order"
refused "${february}set sleep_need 1440"   3 "sleep_need $not_whole from 0 to 1439"
refused "${february}set debt_days 0"       3 "debt_days $not_whole from 1 to 28"
refused "${february}set debt_days 29"      3 "debt_days $not_whole from 1 to 28"
refused "${february}set debt_effect 1.01"  3 "debt_effect $not_a_level"
refused "${february}set debt_effect -0.01" 3 "debt_effect $not_a_level"
refused "${february}set nap_length 241"    3 "nap_length $not_whole from 0 to 240"
refused "${february}set nap_length -1"     3 'expected a whole number from 0 to 240 for nap_length'

# A later line can put a setting right, unless the earlier one couldn't be read.
run "${february}set nap_length 241\nset nap_length 90"
run "${february}set wake_at 0.5\nset resume_at 0.6"
refused "${february}set nap_length -1\nset nap_length 90" 3 'expected a whole number from 0 to 240 for nap_length'

# The settings and their ranges are taken from the library's header, so that none is missed or goes stale.
sed -n '/^  int64_t lead_in;/,/^} shiftsleep_Settings;/p' "$work/shiftsleep.h" |
  sed -En 's|^  [a-z0-9_]+ ([a-z_]+);  // [A-Za-z]+ where (.*)|\1 \2|p' > "$work/ranges"
[ $(wc -l < "$work/ranges") = 22 ]

whole() { range="a whole number from $1 to $2" inside="$1 $2" outside="$(seq 0 $(($1 - 1))) $(($2 + 1))"; }

while read -r name condition; do
  case $condition in
    '0.0 <= it <= 1.0')
      range='a number from 0 to 1' inside='0 -0 1' outside='-5e-324 1.0000000000000002 inf nan' ;;
    'it > 0.0, it.is_finite()')
      range='a finite number over 0' inside='5e-324 1.7976931348623157e308' outside='0 -1 1e309 nan' ;;
    '0 <= it <= minutes_in_calendar') whole 0 5258439360 ;;
    '0 <= it < 1440') whole 0 1439 ;;
    '0 <= it <= 100') whole 0 100 ;;
    '1 <= it <= 28') whole 1 28 ;;
    '0 <= it <= 240') whole 0 240 ;;
    *) echo "$name has a new range: $condition"; exit 1 ;;
  esac

  # It's the last line to set it that counts, wherever that is.
  for value in $outside; do
    refused "${one_day}set $name 1\nset $name $value\n# A comment." 4 "$name is out of range: it has to be $range"
  done

  case $range in *whole*)
    for value in -1 9223372036854775808; do refused "${one_day}set $name $value" 3 "expected $range for $name"; done
  esac

  for value in $inside; do
    case "$name $value" in
      'wake_at '* | 'resume_at '* | 'fall_asleep_at '*) ;;  # These are tried together, below.
      'lead_in 5258439360') refused "${one_day}set $name $value" '' 'with its lead-in, the period is too long (Memory)' ;;
      *) run "${one_day}set $name ${outside##* }\nset $name $value" ;;
    esac
  done
done < "$work/ranges"

# The three thresholds have to be in order, whichever is set last.
for wake in 0 0.5 1; do for resume in 0 0.5 1; do for fall in 0 0.5 1; do
  w="set wake_at $wake\n" r="set resume_at $resume\n" f="set fall_asleep_at $fall\n"
  for lines in "$w$r$f" "$r$f$w" "$f$w$r"; do
    if awk "BEGIN { exit !($wake < $resume && $resume <= $fall) }"; then
      run "$one_day$lines"
    else
      refused "$one_day${lines}set grogginess 0" 5 "$out_of_order"
    fi
  done
done; done; done

# A commitment's four margins have a range too.
for margins in 'N 0 0 0' '0 N 0 0' '0 0 N 0' '0 0 0 N'; do
  shift_with() { echo "shift 2027-02-01T09:00 2027-02-01T17:00 $margins" | sed "s/N/$1/"; }
  run "$one_day$(shift_with 5258439360)"
  refused "$one_day$(shift_with 5258439361)" 3 "a margin $not_whole from 0 to 5258439360"
done
