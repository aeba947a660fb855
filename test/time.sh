#!/bin/sh
# Times every setting in the built program, $PROGRAM.
set -eu

"$PROGRAM" time > times
cat times
test "$(wc -l < times)" -eq 20

# If the compiler had dropped the work, 16 iterations would take no longer than one.
awk '
  NR > 1 { time[$1] = $3; if ($3 <= 0) has_zero = 1 }
  END { exit has_zero || time["cordic16"] <= time["cordic1"] }
' times
