#!/bin/sh
# Checks README.md's limits on the error at a gain, in the built program, $PROGRAM. The true values
# are awk's, which aren't rounded before they're scaled.
set -eu
tables="$(dirname "$0")/tables.txt"

"$PROGRAM" check cordic12 cordic16 poly5 poly7 taylor9 --tables "$tables" > report
tail -n +2 report > rows
test "$(wc -l < rows)" -eq 5

while read -r setting bound rest; do
  for gain in 16384 32767 32768 32769 65535; do
    seq 0 65535 | xargs "$PROGRAM" eval --tables "$tables" --gain "$gain" "$setting" > values
    awk -v bound="$bound" -v gain="$gain" '
      function abs(x) { return x < 0 ? -x : x }
      function saturate(x) { return x > 32767 ? 32767 : x < -32767 ? -32767 : x }
      function scaled(x) { return saturate(int(gain * x + (x < 0 ? -0.5 : 0.5))) }
      BEGIN { limit = gain <= 32768 ? bound + 1 : 2 * bound + 1 }
      {
        radians = $1 * atan2(0, -1) / 32768
        if (abs($2 - scaled(sin(radians))) > limit || abs($3 - scaled(cos(radians))) > limit) over++
      }
      END { exit over > 0 || NR != 65536 }
    ' values || { echo "$setting, gain $gain: an error is over the limit"; exit 1; }
  done
done < rows
