#!/bin/sh
# I can ask to hear a remark again as often as I like, and it's still one guess.
set -e

{ printf '1\nmy dog\nm\nm\n'; yes 'pardon' | head -n 100000; echo yes; } > input
timeout 60 "$PROGRAM" < input > output

test "$(grep -c '^Cabbie: Somebody hears you' output)" = 100001
grep -qx '4 guesses: 1 hit, 0 misses, 2 maybes, 1 unanswered.' output
