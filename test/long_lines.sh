#!/bin/sh
# A pasted wall of text, or bytes that aren't text at all, still get a fortune and an account.
set -e

answer_with() {
  { printf '1\nhome\nyes, '; yes "$1" | head -n 100000 | tr '\n' ' '; printf '\n'; } > input
  timeout 60 "$PROGRAM" < input > output
  grep -q -e '^-- The curb' output
  grep -qx '2 guesses: 1 hit, 0 misses, 0 maybes, 1 unanswered.' output
}

answer_with 'dog'
answer_with 'so,'
answer_with 'um'
answer_with "$(printf '\377\033')"
answer_with 'a family'
answer_with 'actually I no'
answer_with "not married I'm single retired"
answer_with "a mum and"
answer_with "no car, kids? just kidding,"
answer_with "sold my dog or wife: none,"
answer_with "my son Tom not-Tim"

# He reads to the very end of one, too.
{ printf '1\nmy cat, my dog. '; yes 'Home.' | head -n 100000 | tr '\n' ' '; echo 'I have no cat'; } > input
timeout 60 "$PROGRAM" < input > output
tr -s ' \n' ' ' < output | grep -q 'one more thing\. Somebody hears you .* You have a dog\.'
