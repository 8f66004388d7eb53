#!/bin/sh
# Builds the library for C, and runs the C programs' tests. It runs in the package's folder.
set -eu

. hosts/c/build.sh

compile hosts/c/api_test.c -o "$work/api_test"
"$work/api_test"

compile hosts/c/roster_file_test.c hosts/c/roster_file.c -o "$work/roster_file_test"
"$work/roster_file_test" "$work/roster"

compile hosts/c/compare.c hosts/c/roster_file.c -o "$work/compare"
hosts/c/compare_test.sh "$work/compare"

compile examples/one_night.c -o "$work/one_night"
"$work/one_night" > "$work/rests"
printf '240 minutes of rest, 179 asleep\n310 minutes of rest, 289 asleep\n' | diff -u - "$work/rests"
