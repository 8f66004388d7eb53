#!/bin/sh
# Tests what the examples print. After a change that's meant to alter that, run `test/examples.sh --renew` to write
# the two saved outputs again, and read their diff. The output that README.md shows has to be pasted in by hand.
. test/support/caller.sh

option=${1:-}

# Expects the last output to be what's saved in the file $1.
as_saved_in() {
  if [ "$option" = --renew ]; then cp "$work/out" "$1"; fi
  diff -u "$1" "$work/out"
}

# Compares the two example rosters, under their own names, with the line in $1 added to each.
examples_with() {
  mkdir -p "$work/examples"
  for file in examples/agreed.roster examples/disputed.roster; do { cat "$file"; echo "$1"; } > "$work/$file"; done
  (cd "$work"; compare examples/agreed.roster examples/disputed.roster)
}

# Prints the block of README.md that's fenced as language $1.
readme_block() { sed -n "/^\`\`\`$1$/,/^\`\`\`$/p" README.md | sed '1d; $d'; }

# README.md's first example runs as it's shown.
mkdir -p "$work/readme/out"
cp "$work/compare" "$work/readme/out"
readme_block sh | (cd "$work/readme"; sh -eu) > "$work/out"
printed '^Quick return '
readme_block text | diff -u - "$work/out"

compile examples/one_night.c -o "$work/one_night"
"$work/one_night" > "$work/rests"
printf '240 minutes of rest, 179 asleep\n310 minutes of rest, 289 asleep\n' | diff -u - "$work/rests"

compare examples/agreed.roster examples/disputed.roster
as_saved_in examples/comparison.txt

examples_with 'set debt_effect 0'
as_saved_in test/debt_effect_0.txt

# With debt_effect 0, everything but the debt itself is as it is for a worker who can have none. Renewing doesn't
# excuse that.
without_debt() { awk '/^Most debt/ { next } /^2027-..-.. ..:/ { $6 = "" } { print }' "$work/out"; }
without_debt > "$work/with_no_effect"
examples_with 'set sleep_need 0'
without_debt | diff -u "$work/with_no_effect" -
