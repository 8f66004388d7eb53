# Builds the library for C in $work, a folder that goes when the script that reads this one ends.

work=$(mktemp -d)
trap 'rm -rf "$work"' EXIT

stet build --lib c shiftsleep.stet -o "$work"

compile() {
  cc -O2 -Wall -Wextra -Werror -iquote "$work" "$@" \
    "$work/shiftsleep_rt.c" "$work/shiftsleep_try.c" "$work/libshiftsleep.a" -pthread
}
