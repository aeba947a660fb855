# Fixed-Point Sine Kernels

Computes sine and cosine in 32-bit integers, by CORDIC or by a minimax polynomial. It reports each
setting's worst error and its time, so that you can pick the cheapest one that's accurate enough.

An angle is from 0 to 65535, in 65,536ths of a turn. A result is Q1.15, in 32,768ths, and saturates
at -32767 and 32767. Errors are in units in the last place (ULP), against the rounded true value.

| Setting | Kernel | Stated bound, in ULP |
|-|-|-|
| `cordic1` to `cordic8` | CORDIC with that many iterations | 23170, 12808, 7846, 4070, 2025, 1022, 511, 255 |
| `cordic9` to `cordic16` | The same | 128, 64, 32, 16, 8, 4, 2, 1 |
| `poly3`, `poly5`, `poly7` | The minimax polynomial of that degree | 148, 3, 1 |

## Running it
Build it with `stet build -o tmp/sine`. `eval` prints each angle with its sine and cosine.

    $ tmp/sine eval poly7 0 5461 16384
    0 0 32767
    5461 16383 28379
    16384 32767 0

`check` compares all 65,536 angles with a double-precision reference, and prints the worst errors
and the first angles that have them.

    $ tmp/sine check cordic12 poly5
    setting   bound  sin error    at  cos error     at  result
    cordic12     16         16     2         16  13574  ok
    poly5         3          3  2717          3    792  ok

`time` times one call, which gives both a sine and a cosine. With `--budget`, it also names the
fastest setting whose bound is at most that.

    $ tmp/sine time poly3 poly5 cordic8 cordic14 --budget 4
    setting   bound  ns per call
    poly3       148         5.68
    poly5         3         6.94
    cordic8     255        16.16
    cordic14      4        27.95
    cheapest within 4 ULP: poly5, at 6.94 ns per call

The times are those of the machine that runs the command. A chip with a slow multiplier, or none,
may rank the settings differently, since CORDIC only shifts and adds.

If you name no settings, `check` and `time` cover them all. The exit code is 1 if a setting is over
its bound or none meets the budget, and 2 for a wrong command line.

## What's proved
For every angle and setting:
- The kernels never allocate, free, overflow, panic or loop forever.
- Their results are from -32767 to 32767. The step that narrows a result to 16 bits saturates, and
  doesn't wrap.
- Adding half a turn exactly negates the polynomial's sine and cosine.
- The unrolled CORDIC gives the same result as the plain loop. The two share their tables, their
  starting vector and their final rounding, which only the tests show to be right.

And given the times, the setting that's picked has a stated bound within the budget, and no faster
one does. One is picked whenever any qualifies.

## What's tested
- The error bounds, on every angle at every setting. Each is the exact worst error. A script checks
  the built program's output again with awk's sine and cosine.
- That CORDIC's tables follow their formulas, and that the polynomials' coefficients are minimax
  ones rounded to Q16.
- The command line, the printed tables and the timing.
