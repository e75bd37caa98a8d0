# For the long_*.sh scripts: answers light 1 with a yes and 100,000 copies of the given words.
answer_with() {
  { printf '1\nhome\nyes, '; yes "$1" | head -n 100000 | tr '\n' ' '; printf '\n'; } > input
  timeout 60 "$PROGRAM" < input > output
  grep -q -e '^-- The curb' output
  grep -qx '2 guesses: 1 hit, 0 misses, 0 maybes, 1 unanswered.' output
}
