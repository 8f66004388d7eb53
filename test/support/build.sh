# Builds the library for C in $work, a folder that goes when the script that reads this one ends. Like
# every script in test/, that one has to run in the package's folder.
set -eu

work=$(mktemp -d)
trap 'rm -rf "$work"' EXIT

stet build --lib c shiftsleep.stet -o "$work"

# Compiles a C program and links it with the library. The arguments go to cc.
compile() {
  cc -O2 -Wall -Wextra -Werror -iquote "$work" "$@" \
    "$work/shiftsleep_rt.c" "$work/shiftsleep_try.c" "$work/libshiftsleep.a" -pthread
}
