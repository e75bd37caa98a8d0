#!/bin/sh
# The short ride in README.md prints the entry that's shown there.
set -e

printf '%s\n' 1 'Home, to feed the cat' yes no 'How did you know?' quit | "$PROGRAM" > output

grep -A 5 '^Light 3: ' output > entry
diff - entry <<'END'
Light 3: HIT
  Me:  I'm being stared at, by someone who thinks I could do better. You have
       a cat.
  You: How did you know?
  How: You told me yourself, as you got in: "Home, to feed the cat" I only sat
       on it for a while.
END
