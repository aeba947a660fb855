#!/bin/sh
# Runs every angle through the built program, $PROGRAM, at every setting. It works out the worst
# errors again with awk's sine and cosine, and compares them with what `check` reports.
set -eu
tables="$(dirname "$0")/tables.txt"

"$PROGRAM" check --tables "$tables" > report
tail -n +2 report > rows
test "$(wc -l < rows)" -eq $((19 + 6))  # The built-in settings, and the tables in tables.txt.

while read -r setting bound sin_error sin_angle cos_error cos_angle result; do
  seq 0 65535 | xargs "$PROGRAM" eval --tables "$tables" "$setting" > values
  found=$(awk '
    function abs(x) { return x < 0 ? -x : x }
    function rounded(x) { return int(32768 * x + (x < 0 ? -0.5 : 0.5)) }
    {
      radians = $1 * atan2(0, -1) / 32768
      error = abs($2 - rounded(sin(radians)))
      if (error > sin_error) { sin_error = error; sin_angle = $1 }
      error = abs($3 - rounded(cos(radians)))
      if (error > cos_error) { cos_error = error; cos_angle = $1 }
      if (abs($2) > 32767 || abs($3) > 32767) out_of_range++
    }
    END { print NR, out_of_range + 0, sin_error, sin_angle, cos_error, cos_angle }
  ' values)

  reported="65536 0 $sin_error $sin_angle $cos_error $cos_angle"
  if [ "$found" != "$reported" ]; then
    echo "$setting: expected $reported, but awk found $found"
    exit 1
  fi

  test "$sin_error" -le "$bound"
  test "$cos_error" -le "$bound"
  test "$sin_error" -eq "$bound" || test "$cos_error" -eq "$bound"
  test "$result" = ok
done < rows
