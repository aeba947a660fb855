#!/bin/sh
# Ports both kernels to awk, from README.md's steps and the output of `constants`, and compares the
# port with the built program, $PROGRAM, at every angle of every setting.
set -eu
tables="$(dirname "$0")/tables.txt"

"$PROGRAM" constants --tables "$tables" > constants
test "$(wc -l < constants)" -eq $((19 + 6))  # The built-in settings, and the tables in tables.txt.

# Compares $setting at the given gain, or with no --gain if that's empty.
compare() {
  gain=$1
  seq 0 65535 | xargs "$PROGRAM" eval --tables "$tables" ${gain:+--gain "$gain"} "$setting" > values
  awk -v setting="$setting" -v integers="$integers" -v gain="$gain" '
    function abs(a) { return a < 0 ? -a : a }
    function sign(a) { return a < 0 ? -1 : 1 }
    function shift(a, n,  q) { q = int(a / 2 ^ n); return q * 2 ^ n > a ? q - 1 : q }
    function saturate(a) { return a > 32767 ? 32767 : a < -32767 ? -32767 : a }
    function signed(a) { if (a < -2 ^ 31 || a >= 2 ^ 31) exit 1; return a }
    function unsigned(a) { if (a >= 2 ^ 32) exit 1; return a }

    function cordic(offset,  x, y, remaining, i, dx, dy) {
      x = k[1]; y = 0; remaining = offset * 65536
      for (i = 0; i < count - 1; i++) {
        dx = shift(y, i); dy = shift(x, i)
        if (remaining >= 0) { x -= dx; y += dy; remaining -= k[i + 2] }
        else { x += dx; y -= dy; remaining += k[i + 2] }
        signed(x); signed(y); signed(remaining)
      }
      s = saturate(shift(y + 8192, 14))
      c = saturate(shift(x + 8192, 14))
    }

    function sine(a,  square, sum, i) {
      square = shift(a * a, 12)
      sum = k[count]
      for (i = count - 1; i >= 1; i--) {
        sum = k[i] + sign(sum) * shift(unsigned(square * abs(sum)), 16)
      }
      return saturate(sign(sum) * shift(unsigned(abs(sum) * a + 16384), 15))
    }

    function scaled(v) {
      return gain == "" ? v : saturate(sign(v) * shift(signed(abs(v) * gain + 16384), 15))
    }

    function show(angle, a, b) { printf "%d %d %d\n", angle, scaled(a), scaled(b) }

    BEGIN {
      count = split(integers, k)
      for (angle = 0; angle < 65536; angle++) {
        quadrant = shift(angle, 14); offset = angle % 16384
        if (setting ~ /^cordic/) cordic(offset)
        else { s = sine(offset); c = sine(16384 - offset) }

        if (quadrant == 0) show(angle, s, c)
        if (quadrant == 1) show(angle, c, -s)
        if (quadrant == 2) show(angle, -s, -c)
        if (quadrant == 3) show(angle, -c, s)
      }
    }
  ' > ported || { echo "$setting: a value didn't fit in 32 bits"; exit 1; }

  cmp values ported || { echo "$setting, gain ${gain:-none}: the port differs"; exit 1; }
}

while read -r setting integers; do
  compare ""

  # One setting of each kind also gets a gain that gives many exact halves, and one that saturates.
  case $setting in
    cordic16 | poly7 | lowest) compare 16384; compare 65535 ;;
  esac
done < constants
