#!/bin/sh
# Times every setting in the built program, $PROGRAM.
set -eu

"$PROGRAM" time > times
cat times
test "$(wc -l < times)" -eq $((1 + 19))  # The header, and the built-in settings.

# If the compiler had dropped the work, or a row had timed the wrong kernel, cordic16 would take
# about as long as the cheap settings. It takes some four times as long, so 1.5 allows for noise.
awk '
  NR > 1 { time[$1] = $3; if ($3 <= 0) is_wrong = 1 }
  END {
    split("cordic1 poly3 poly5 poly7", cheap)
    for (i in cheap) if (!(cheap[i] in time) || time["cordic16"] <= 1.5 * time[cheap[i]]) is_wrong = 1
    exit is_wrong
  }
' times

# The pick is the row with the least time among those within the budget. Here the fastest isn't
# within it, and the best of the rest is neither first nor last. Noise can't fail this, since the
# answer is worked out from the rows that were printed.
"$PROGRAM" time cordic16 poly3 poly7 cordic14 --budget 4 > pick
cat pick
awk '
  NF == 3 && $2 <= 4 { time[$1 ","] = $3; if (least == "" || $3 < least) least = $3 }
  /^cheapest within 4 ULP: / { is_right = ($5 in time) && time[$5] == least && $7 == least }
  END { exit !is_right }
' pick

# A table's time leaves out measuring its bound. A call that measured it would take milliseconds.
"$PROGRAM" time cordic16 line taylor5 --tables "$(dirname "$0")/tables.txt" > tables
cat tables
awk '
  NR > 1 { bound[$1] = $2; time[$1] = $3 }
  END {
    exit !(bound["taylor5"] == 104 && time["line"] > 0 && time["taylor5"] < time["cordic16"])
  }
' tables

# Copies of a table take the same time, wherever they're listed. This one's sum changes sign, so its
# time depends on how well the processor guesses. Taking the middle of five runs allows for noise.
for name in a b c d e; do echo "$name -0.5 0.7 -0.1 0.15"; done > copies
for run in 1 2 3 4 5; do
  "$PROGRAM" time a b c d e --tables copies > places
  awk '{ time[$1] = $3 } END { print time["e"] / time["a"] }' places
done > ratios
cat ratios
sort -n ratios | awk 'NR == 3 { is_right = 0.95 < $1 && $1 < 1.05 } END { exit !is_right }'
