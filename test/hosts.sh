#!/bin/sh
# Builds the library for C, and runs the C programs' tests. It runs in the package's folder.
set -eu

work=$(mktemp -d)
trap 'rm -rf "$work"' EXIT

stet build --lib c shiftsleep.stet -o "$work"

compile() {
  cc -O2 -Wall -Wextra -Werror -iquote "$work" "$1" \
    "$work/shiftsleep_rt.c" "$work/shiftsleep_try.c" "$work/libshiftsleep.a" -pthread -o "$work/$2"
}

compile hosts/c/api_test.c api_test
"$work/api_test"
