#!/bin/sh
# A folder as standard input counts as quitting, and the reason goes to standard error.
set -e

"$PROGRAM" < . > output 2> errors

grep -q -e '^-- The curb' output
grep -qx '0 guesses: 0 hits, 0 misses, 0 maybes.' output
test "$(grep -c "it's a folder" errors)" = 1
