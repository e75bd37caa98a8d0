#!/bin/sh
# A pasted wall of deaths still gets a fortune and an account.
set -e
. "$(dirname "$0")/long_answer"

answer_with "my kids died,"
answer_with "made Tom up"

# So do a great many names, and then a great many lines that name nobody.
{
  printf '1\n'
  seq 20000 | sed 's/.*/my son Tom&,/' | tr '\n' ' '
  echo
  yes 'he died' | head -n 20000
  echo yes
} > input
timeout 60 "$PROGRAM" < input > output
grep -qx '2 guesses: 1 hit, 0 misses, 0 maybes, 1 unanswered.' output
test "$(grep -c Tom output)" = 0
