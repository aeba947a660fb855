#!/bin/sh
# Times every setting in the built program, $PROGRAM.
set -eu

"$PROGRAM" time > times
cat times
test "$(wc -l < times)" -eq 20

# If the compiler had dropped the work, or a row had timed the wrong kernel, cordic16 would take
# about as long as the cheap settings. It takes some four times as long, so 1.5 allows for noise.
awk '
  NR > 1 { time[$1] = $3; if ($3 <= 0) is_wrong = 1 }
  END {
    split("cordic1 poly3 poly5 poly7", cheap)
    for (i in cheap) if (!(cheap[i] in time) || time["cordic16"] <= 1.5 * time[cheap[i]]) is_wrong = 1
    exit is_wrong
  }
' times
