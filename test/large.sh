#!/bin/sh
# Gives the built program, $PROGRAM, a large tables file. Measuring all its tables would take
# minutes, so this also shows that a command measures only those that it needs.
set -eu

awk 'BEGIN {
  for (i = 1; i <= 100000; i++) printf "t%d %d/65536 -0.5\n", i, i
  printf "long 0.00000762939453124"
  for (i = 0; i < 100000; i++) printf "9"
  print ""
}' > tables

timeout 60 "$PROGRAM" constants --tables tables > constants
test "$(wc -l < constants)" -eq $((19 + 100001))  # The built-in settings, and the tables.
test "$(tail -n 2 constants | xargs)" = "t100000 100000 -32768 long 0"
timeout 60 "$PROGRAM" check t98304 --tables tables | grep -q '^t98304  *656 .* ok$'

echo 't1 1' >> tables
code=0
"$PROGRAM" eval poly7 0 --tables tables > output 2> message || code=$?
test "$code" -eq 2
test ! -s output
grep -q 'line 100002: ' message
