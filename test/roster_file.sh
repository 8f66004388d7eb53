#!/bin/sh
# Runs roster_file.c, which tests that each word of a roster file reaches its own field.
. test/support/build.sh

compile -iquote hosts/c test/roster_file.c hosts/c/roster_file.c -o "$work/roster_file"
"$work/roster_file" "$work/roster"
