# Builds the caller as $work/compare, and has what its scripts share. A helper that only one script uses is in that script.
. test/support/build.sh

compile hosts/c/*.c -o "$work/compare"

zone='zone Europe/London\n'
february="${zone}period 2027-02-01T00:00 2027-02-03T00:00\n"

# Prints a line for a commitment of kind $1, from $2 to $3 in 2027, with no margins.
line() { echo "$1 2027-$2 2027-$3 0 0 0 0"; }

# Runs the caller on these files. It leaves its output in $work/out, its messages in $work/error and its exit status
# in $status.
try_compare() {
  status=0
  "$work/compare" "$@" > "$work/out" 2> "$work/error" || status=$?
}

# Expects the last run to have ended with status $1 and exactly the message in $2.
ended_with() {
  [ "$status $(cat "$work/error")" = "$1 $2" ] && return
  echo "expected status $1 and \"$2\", but got status $status and: $(cat "$work/error")" >&2
  if [ -f "$work/roster" ]; then echo 'The last roster was:'; cat "$work/roster"; fi >&2
  exit 1
}

# Runs the caller on these files, and expects it to accept them.
compare() { try_compare "$@"; ended_with 0 ''; }

# Runs the caller on a roster of the lines in $1, and expects it to accept them.
run() {
  printf "$1\n" > "$work/roster"
  compare "$work/roster"
}

# Expects a roster of the lines in $1 to be refused with exactly the message in $3, and nothing else to be printed.
# The message is about line $2, or about the whole file if that's empty.
refused() {
  printf "$1\n" > "$work/roster"
  try_compare "$work/roster"
  ended_with 1 "$work/roster${2:+:$2}: $3"
  diff -u /dev/null "$work/out"
}

# Compares copies of the agreed example, one for each argument, with that argument's lines added.
agreed_with() {
  rm -f "$work"/copy*
  copies=0
  for added; do
    copies=$((copies + 1))
    { cat examples/agreed.roster; printf "$added\n"; } > "$work/copy$copies"
  done
  compare "$work"/copy*
}

# Expects the last output to have a line that matches $1.
printed() { grep -qE "$1" "$work/out" || { echo "expected /$1/ in:"; cat "$work/out"; exit 1; }; }

# Expects the last output to list exactly these rows of settings, and to have no heading if there are none.
differing() {
  sed -n '/^Settings that differ$/,/^$/p' "$work/out" | tr -s ' ' > "$work/listed"
  if [ $# != 0 ]; then printf '%s\n' 'Settings that differ' "$@" ''; fi | diff -u - "$work/listed"
}

# Expects the last output to list exactly the lines in $1 as not modeled, or to have no such finding.
not_modeled() {
  sed -n '/^Not modeled/p' "$work/out" > "$work/listed"
  for lines; do echo "Not modeled    outside the period and lead-in: line $lines"; done | diff -u - "$work/listed"
}

# Expects the last output to list exactly these spells, in aligned columns, and to have no heading if there are none.
spells() {
  sed -En '/^(Work  |[0-9-]{10} [0-9]{2}:)/p' "$work/out" > "$work/listed"
  heading='Work Length Slept in 24h in 48h Debt Lowest alertness Awake by home'
  if [ $# != 0 ]; then printf '%s\n' "$heading" "$@"; fi > "$work/wanted"
  tr -s ' ' < "$work/listed" | diff -u "$work/wanted" -
  awk 'NR == 1 { width = length($0) } length($0) != width { print "out of line: " $0; exit 1 }' "$work/listed"
}

# Expects exactly these notes straight under the last output's table.
cut_note='+ cut by the period, so it may be longer'
unknown_note='? not known from the period and its lead-in'
notes() {
  sed '1,/^Longest awake/d; /^$/,$d' "$work/out" > "$work/listed"
  for note; do echo "$note"; done | diff -u - "$work/listed"
}
