#!/bin/sh
# Tests what the caller does with its arguments, and how it ends.
. test/support/caller.sh

printf "${february}shift 2027-02-01T08:00 2027-02-01T16:00 40 45 45 60\n" > "$work/day"
printf "${february}holiday\n" > "$work/holiday"

try_compare;                 ended_with 2 'usage: compare ROSTER...'
try_compare missing.roster;  ended_with 1 'missing.roster: No such file or directory'

# Output that can't be written is a failure.
status=0
"$work/compare" "$work/day" >&- 2> "$work/error" || status=$?
ended_with 1 ''

# If a later roster is refused, the earlier ones have been printed, but there's no table.
compare "$work/day"
sed '/^Roster  /,$d' "$work/out" > "$work/before_table"
try_compare "$work/day" "$work/holiday"
ended_with 1 "$work/holiday:3: expected zone, period, set, shift, call_out, duty or travel"
printed '^2027-02-01 z+\+{2}t{3}W{24}t{3}'
spells '2027-02-01 08:00 8h00 7h34 15h43 0h00 0.65 10h10'
diff -u "$work/before_table" "$work/out"

# Periods of different lengths aren't compared, whichever is the longer.
other_length="its period isn't as long as the first roster's, so their totals can't be compared"
try_compare examples/agreed.roster "$work/day";  ended_with 1 "$work/day: $other_length"
try_compare "$work/day" examples/agreed.roster;  ended_with 1 "examples/agreed.roster: $other_length"

# Rosters in different zones are compared, and nothing says that the zones differ.
compare "$work/day" "$work/day"
mv "$work/out" "$work/same_zone"
sed 's|Europe/London|Asia/Tokyo|' "$work/day" > "$work/other"
compare "$work/day" "$work/other"
printed '^Sleep +16h02 +16h02$'
differing
sed "s|$work/other|$work/day|" "$work/out" | diff -u "$work/same_zone" -
