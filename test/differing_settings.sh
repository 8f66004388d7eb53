#!/bin/sh
# Tests the rows under `Settings that differ`.
. test/support/caller.sh

# Settings are compared as numbers, and one that's left out has its default.
agreed_with '' 'set low_alertness_below 0.4\nset wake_at 0.170';  differing 'low_alertness_below 0.3 0.4'
agreed_with '' 'set low_point 0240\nset wake_at 17e-2';           differing
agreed_with 'set grogginess 0' 'set grogginess -0';               differing
agreed_with 'set grogginess 0.1';                                 differing
agreed_with '' 'set grogginess 0.1\nset grogginess 0.4';          differing

# A row has every roster's value, whichever of them differs.
agreed_with '' 'set grogginess -0' 'set pressure_rise 20';  differing 'pressure_rise 18.2 18.2 20' 'grogginess 0.4 0 0.4'

# Values that differ look different, however close they are.
for close in 0.3000001 0.3000000000000001 0.30000000000000004; do
  agreed_with '' "set low_alertness_below $close";  differing "low_alertness_below 0.3 $close"
done
agreed_with 'set sleep_memory 5258439359' 'set sleep_memory 5258439360';  differing 'sleep_memory 5258439359 5258439360'

# None of the library's settings is hidden.
sed -En 's/^  ([a-z_]+): [A-Za-z]+ = (.*),$/\1 \2/p' model.stet > "$work/defaults"
[ $(wc -l < "$work/defaults") = 22 ]
while read -r name default; do
  case $default in
    *.*) changed=${default}1 ;;
    *) default=$(($default)) changed=$((default + 1)) ;;
  esac
  agreed_with '' "set $name $changed";  differing "$name $default $changed"
done < "$work/defaults"
