#!/bin/sh
# A pasted wall of text, or bytes that aren't text at all, still get a fortune and an account.
set -e
. "$(dirname "$0")/long_answer"

answer_with 'dog'
answer_with 'so,'
answer_with 'um'
answer_with "$(printf '\377\033')"
answer_with 'a family'

# He reads to the very end of one, too.
{ printf '1\nmy cat, my dog. '; yes 'Home.' | head -n 100000 | tr '\n' ' '; echo 'I have no cat'; } > input
timeout 60 "$PROGRAM" < input > output
tr -s ' \n' ' ' < output | grep -q 'one more thing\. Somebody hears you .* You have a dog\.'
