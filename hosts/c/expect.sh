# Helpers for the scripts that test the caller, whose path is in $compare. They keep their files in $work.

# Runs the program on a roster of the lines in $1.
run() {
  printf "$1\n" > "$work/roster"
  "$compare" "$work/roster" > "$work/out"
}

# Expects the last output to have a line that matches $1.
printed() { grep -qE "$1" "$work/out" || { echo "expected /$1/ in:"; cat "$work/out"; exit 1; }; }

# Expects the last output to list exactly these rows of settings, and to have no heading if there are none.
differing() {
  sed -n '/^Settings that differ$/,/^$/p' "$work/out" | tr -s ' ' > "$work/listed"
  if [ $# != 0 ]; then printf '%s\n' 'Settings that differ' "$@" ''; fi | diff -u - "$work/listed"
}

# Expects the last output to list exactly the lines in $1 as not modeled, or to have no such finding.
not_modeled() {
  sed -n '/^Not modeled/p' "$work/out" > "$work/listed"
  for lines; do echo "Not modeled    outside the period and lead-in: line $lines"; done | diff -u - "$work/listed"
}

# Expects the last output to list exactly these spells, in aligned columns, and to have no heading if there are none.
spells() {
  sed -En '/^(Work  |[0-9-]{10} [0-9]{2}:)/p' "$work/out" > "$work/listed"
  heading='Work Length Slept in 24h in 48h Debt Lowest alertness Awake by home'
  if [ $# != 0 ]; then printf '%s\n' "$heading" "$@"; fi > "$work/wanted"
  tr -s ' ' < "$work/listed" | diff -u "$work/wanted" -
  awk 'NR == 1 { width = length($0) } length($0) != width { print "out of line: " $0; exit 1 }' "$work/listed"
}
