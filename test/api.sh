#!/bin/sh
# Runs api.c, which tests what crosses between C and the library.
. test/support/build.sh

compile test/api.c -o "$work/api"
"$work/api"
