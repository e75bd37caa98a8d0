#!/bin/sh
# One whole ride in the built program, with a dealt character.
set -e

printf '%s\n' 3 'Home, to feed the cat' y y y n m y n y n y m y n y y y '' | "$PROGRAM" > output

tr -s ' \n' ' ' < output | grep -q 'You have a cat\.'
grep -q '^The last light turns green' output
test "$(grep -c '^Light [0-9]*: HIT$' output)" = 10
test "$(grep -c '^Light [0-9]*: MISS$' output)" = 4
test "$(grep -c '^Light [0-9]*: MAYBE$' output)" = 2
grep -qx '16 guesses: 10 hits, 4 misses, 2 maybes.' output
grep -q '^His favorite was right for [0-5] of 5' output
