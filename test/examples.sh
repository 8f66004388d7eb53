#!/bin/sh
# Tests what the examples print.
. test/support/caller.sh

compile examples/one_night.c -o "$work/one_night"
"$work/one_night" > "$work/rests"
printf '240 minutes of rest, 179 asleep\n310 minutes of rest, 289 asleep\n' | diff -u - "$work/rests"

compare examples/agreed.roster examples/disputed.roster
diff -u examples/comparison.txt "$work/out"

# With debt_effect 0, the examples still have every line that they had before there was any debt, in order.
mkdir "$work/examples"
for file in examples/*.roster; do { cat "$file"; echo 'set debt_effect 0'; } > "$work/$file"; done
(cd "$work"; compare examples/agreed.roster examples/disputed.roster)
if diff test/without_debt.txt "$work/out" | grep '^<'; then exit 1; fi
