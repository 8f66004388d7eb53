#!/bin/sh
# Tests the caller at both ends of every range that the library has.
. test/support/caller.sh
cd "$work"

# Expects a roster with the lines in $1, from its line 3, to be refused with exactly the message in $2, or without
# one to be accepted.
answers() {
  printf "zone UTC\nperiod 2027-02-01T00:00 2027-02-02T00:00\n$1\n" > roster
  status=0
  ./compare roster > out 2> error || status=$?
  [ "$status $(cat error)" = "$(($# - 1)) ${2:+roster:$2}" ] && return
  echo "with \"$1\", expected \"${2:-}\", but got status $status and: $(cat error)"
  exit 1
}

# The settings and their ranges are taken from the library's header, so that none is missed or goes stale.
sed -n '/^  int64_t lead_in;/,/^} shiftsleep_Settings;/p' shiftsleep.h |
  sed -En 's|^  [a-z0-9_]+ ([a-z_]+);  // [A-Za-z]+ where (.*)|\1 \2|p' > ranges
[ $(wc -l < ranges) = 22 ]

whole() { range="a whole number from $1 to $2" inside="$1 $2" outside="$(seq 0 $(($1 - 1))) $(($2 + 1))"; }

while read -r name condition; do
  case $condition in
    '0.0 <= it <= 1.0')
      range='a number from 0 to 1' inside='0 -0 1' outside='-5e-324 1.0000000000000002 inf nan' ;;
    'it > 0.0, it.is_finite()')
      range='a finite number over 0' inside='5e-324 1.7976931348623157e308' outside='0 -1 1e309 nan' ;;
    '0 <= it <= minutes_in_calendar') whole 0 5258439360 ;;
    '0 <= it < 1440') whole 0 1439 ;;
    '0 <= it <= 100') whole 0 100 ;;
    '1 <= it <= 28') whole 1 28 ;;
    '0 <= it <= 240') whole 0 240 ;;
    *) echo "$name has a new range: $condition"; exit 1 ;;
  esac

  # It's the last line to set it that counts, wherever that is.
  for value in $outside; do
    answers "set $name 1\nset $name $value\n# A comment." "4: $name is out of range: it has to be $range"
  done

  case $range in *whole*)
    for value in -1 9223372036854775808; do answers "set $name $value" "3: expected $range for $name"; done
  esac

  for value in $inside; do
    case "$name $value" in
      'wake_at '* | 'resume_at '* | 'fall_asleep_at '*) ;;  # These are tried together, below.
      'lead_in 5258439360') answers "set $name $value" ' with its lead-in, the period is too long (Memory)' ;;
      *) answers "set $name ${outside##* }\nset $name $value" ;;
    esac
  done
done < ranges

out_of_order='wake_at must be under resume_at, which may be at most fall_asleep_at'
for wake in 0 0.5 1; do for resume in 0 0.5 1; do for fall in 0 0.5 1; do
  w="set wake_at $wake\n" r="set resume_at $resume\n" f="set fall_asleep_at $fall\n"
  for lines in "$w$r$f" "$r$f$w" "$f$w$r"; do
    if awk "BEGIN { exit !($wake < $resume && $resume <= $fall) }"; then
      answers "$lines"
    else
      answers "${lines}set grogginess 0" "5: $out_of_order"
    fi
  done
done; done; done

# A commitment's four margins have a range too.
for margins in 'N 0 0 0' '0 N 0 0' '0 0 N 0' '0 0 0 N'; do
  shift_with() { echo "shift 2027-02-01T09:00 2027-02-01T17:00 $margins" | sed "s/N/$1/"; }
  answers "$(shift_with 5258439360)"
  answers "$(shift_with 5258439361)" '3: a margin is out of range: it has to be a whole number from 0 to 5258439360'
done
