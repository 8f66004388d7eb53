#!/bin/sh
# Tests the caller on drawn rosters, against a plain count and against itself.
. test/support/caller.sh

mostly_shifts='shift shift shift call_out'

# Draws a roster from seed $1, with the kinds in $2, and what a plain count expects of it.
draw() {
  drawn="seed $1 of $2"
  awk -v seed="$1" -v mix="$2" -v roster="$work/roster" -f test/support/plain_figures.awk > "$work/expected"
}

# Expects what was found for the drawn roster to be what was expected.
agrees() { diff -u "$work/expected" "$work/found" || { echo "with $drawn:"; cat "$work/roster"; exit 1; }; }

# Edits the drawn roster by the sed script $1, and prints the start and length of the findings that match $2.
findings_after() {
  sed "$1" "$work/roster" > "$work/edited"
  compare "$work/edited"
  sed -En "s/,.*//; /^($2)/p" "$work/out"
}

# Prints the gaps of both kinds that the drawn roster has in the period from $1 to $2.
gaps_in() { findings_after "s/^period.*/period $1 $2/" 'Quick return|Cut by'; }

# Drawn rosters have the figures that a plain count gives, wherever the period cuts them.
for mix in 'duty travel shift call_out' "$mostly_shifts"; do
  for seed in $(seq 300); do
    draw "$seed" "$mix"
    compare "$work/roster"
    grep -E '^(Not modeled|Quick return|Cut by|Longest continuous|Returns|Short gaps|Lost|2027-06-.. ..:)' "$work/out" |
      tr -s ' ' | sed -E 's/ and [0-9h]* of sleep.*//; s/^(2027[^ ]* [^ ]* [^ ]*) .*/\1/' > "$work/found"
    agrees
  done
done

for seed in $(seq 100); do
  draw "$seed" "$mostly_shifts"

  # Call-outs make no difference to the quick returns.
  findings_after '/^call_out/d' 'Quick return|Returns' > "$work/expected"
  findings_after '' 'Quick return|Returns' > "$work/found"
  agrees

  # The drawn period and those on either side of it list each gap once between them.
  set -- $(grep '^period' "$work/roster")
  gaps_in 2027-06-01T00:00 2027-06-05T00:00 > "$work/expected"
  { gaps_in 2027-06-01T00:00 "$2"; gaps_in "$2" "$3"; gaps_in "$3" 2027-06-05T00:00; } > "$work/found"
  sort -o "$work/expected" "$work/expected"
  sort -o "$work/found" "$work/found"
  agrees
done
