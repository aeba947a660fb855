# Fixed-Point Sine Kernels

Computes sine and cosine in 32-bit integers, by CORDIC, by a minimax polynomial or by a polynomial
of your own. It reports each setting's worst error and its time, so that you can pick the cheapest
one that's accurate enough, and it prints the constants that you need to port it.

An angle is from 0 to 65535, in 65,536ths of a turn. A result is Q1.15, in 32,768ths, and saturates
at -32767 and 32767. Errors are in units in the last place (ULP), against the rounded true value.
That isn't saturated, so 32767 for the sine of a quarter turn is an error of 1.

| Setting | Kernel | Stated bound, in ULP |
|-|-|-|
| `cordic1` to `cordic8` | CORDIC with that many iterations | 23170, 12808, 7846, 4070, 2025, 1022, 511, 255 |
| `cordic9` to `cordic16` | The same | 128, 64, 32, 16, 8, 4, 2, 1 |
| `poly3`, `poly5`, `poly7` | The minimax polynomial of that degree | 148, 3, 1 |

Exact zeros and a wave that never dips aren't promised. Within their bounds, `cordic16` gives -1 for
the sine of 0, and both polynomials and CORDIC may step backward where the true sine rises. CORDIC's
step can be larger than its bound: from angle 65535 to 0, `cordic12`'s sine goes from 10 to -10.

## Running it
Build it with `stet build -o tmp/sine`. `eval` prints each angle with its sine and cosine.

    $ tmp/sine eval poly7 0 5461 16384
    0 0 32767
    5461 16383 28379
    16384 32767 0

`--gain G` turns the wave up or down, for any setting. G is a whole number of 32,768ths, from 0 to
65535, so 16384 halves the wave and 32768 leaves it as it is. The sine and the cosine are each
multiplied by G / 32768, and rounded to the nearest whole number, with halves away from zero. They
still saturate, so a gain over 32768 can flatten the wave's peaks.

    $ tmp/sine eval poly7 8192 --gain 9830
    8192 6951 6951
    $ tmp/sine eval poly7 8192 16384 --gain 37837
    8192 26755 26755
    16384 32767 0

Only `eval` takes a gain. Bounds, times and constants are those of the wave at full scale.

A gain can add to the error, which is then measured against the true value times the gain, rounded
and then saturated. Up to a gain of 32768, the error is at most the setting's bound plus 1. Above
that, it's at most twice the bound plus 1. So `eval cordic16 634 --gain 32767` gives a sine of 1992
where the true value is 1990.48, which is 2 ULP off against a bound of 1.

`check` compares all 65,536 angles with a double-precision reference, and prints the worst errors
and the first angles that have them.

    $ tmp/sine check cordic12 poly5
    setting   bound  sin error    at  cos error     at  result
    cordic12     16         16     2         16  13574  ok
    poly5         3          3  2717          3    792  ok

`time` times one call, which gives both a sine and a cosine. With `--budget`, it also names the
fastest setting whose bound is at most that.

    $ tmp/sine time poly3 poly5 cordic8 cordic14 --budget 4
    setting   bound  ns per call
    poly3       148         5.44
    poly5         3         6.43
    cordic8     255        14.30
    cordic14      4        24.35
    cheapest within 4 ULP: poly5, at 6.43 ns per call

The times are the best that the machine running the command achieved, so they leave out waiting for
other programs. Apart from noise, a setting's time doesn't depend on its place in the list, or on
which others are there. A chip with a slow multiplier, or none, may rank the settings differently,
since CORDIC only shifts and adds.

`constants` prints each setting's name and the integers that it computes with, for a port.

    $ tmp/sine constants cordic3 poly7
    cordic3 329408954 536870912 316933406 167458907
    poly7 102943 -42329 5206 -284

If `--gain` or `--budget` is given more than once, the last counts, but every value has to be valid.
A second `--tables` is refused. So is a setting that isn't known, and the message names the first.

If you name no settings, `check`, `time` and `constants` cover them all. The exit code is 1 if a
setting is over its bound or none meets the budget, and 2 for a wrong command line or tables file.
Otherwise it's 101 if the output couldn't be written, or 141 if its pipe was closed.

## Your own tables
Every command accepts `--tables FILE`. Each line of the file has a name and then one to five
coefficients, of x, x³, x⁵, x⁷ and x⁹, where x runs from 0 to 1 over a quarter turn.

    $ cat tables.txt
    taylor5 1.5707963 -0.6459641 0.0796926  # From a textbook.
    $ tmp/sine check taylor5 poly5 --tables tables.txt
    setting  bound  sin error     at  cos error   at  result
    taylor5    104        104  15545        104  834  ok
    poly5        3          3   2717          3  792  ok

- Spaces or tabs separate the words, `#` starts a comment, and blank lines are skipped.
- A line ends at a line feed, and Windows line endings work. A carriage return that isn't directly
  followed by a line feed makes its line wrong, even in a comment.
- A name is an ASCII letter, and then any such letters, digits, `-` or `_`. Case matters. It can't
  be a built-in setting's name, or an earlier line's.
- A coefficient has an optional sign, and is a decimal (`1`, `0.5`, `1.6e-4`, `1.6E-4`) or a whole
  number over a positive one (`-21167/32768`). It's rounded to the nearest 65,536th, with halves
  away from zero.
- After rounding, the first one's magnitude has to be under 2, and the magnitudes of the others have
  to add up to less than 1. Any mix of signs is allowed.

The first line that breaks any of this stops the command, even if its table isn't used.

A table's name is a setting. If you name no settings, the file's come after the built-in ones, in
its order. A table's stated bound is measured: it's the worst error in sine or cosine over all
angles.

A table's time leaves out reading and measuring it. But its coefficients aren't compiled in, as the
built-in ones are, so a copy of a minimax polynomial takes up to about half as long again as the
original. A table whose `sum` (see below) changes sign within a quadrant is slower still.

## Porting a setting
These steps and a line of `constants` give just what `eval` does. `a >> n` is a / 2ⁿ rounded down,
even if a is negative, so -5 >> 1 is -3. To saturate is to clamp to the range -32767 to 32767.

Both kernels split the angle into `quadrant = angle >> 14` and `offset = angle & 16383`. They work
out `s` and `c`, the offset's sine and cosine, and then return these:

| Quadrant | 0 | 1 | 2 | 3 |
|-|-|-|-|-|
| Sine | s | c | -s | -c |
| Cosine | c | -s | -c | s |

**CORDIC.** The first constant is the starting `length`, in 2²⁹ths. The other n are `step[0]` to
`step[n - 1]`, in 2³²nds of a turn. Every value fits a signed 32-bit integer.

    x = length, y = 0, remaining = offset * 65536
    for i = 0, 1, ... n - 1:
        dx = y >> i
        dy = x >> i
        if remaining >= 0:  x -= dx, y += dy, remaining -= step[i]
        else:               x += dx, y -= dy, remaining += step[i]
    s = saturate((y + 8192) >> 14)
    c = saturate((x + 8192) >> 14)

**Polynomial.** The n constants are `k[0]` to `k[n - 1]`, the coefficients of x, x³ and so on, in
65,536ths. `s` is `sine(offset)` and `c` is `sine(16384 - offset)`, where `sine(a)` is:

    square = (a * a) >> 12
    sum = k[n - 1]
    for i = n - 2, n - 3, ... 0:    (not at all if n is 1)
        sum = k[i] + sign(sum) * ((square * abs(sum)) >> 16)
    return saturate(sign(sum) * ((abs(sum) * a + 16384) >> 15))

`sign(sum)` is -1 if the sum is negative, and otherwise 1. The two products with `abs(sum)` can
overflow a signed 32-bit integer, so do them and their shifts in an unsigned one. Every other value
fits a signed one.

**Gain.** For `--gain G`, replace the sine and the cosine, each as `v`, with this. Every value fits
a signed 32-bit integer.

    saturate(sign(v) * ((abs(v) * G + 16384) >> 15))

## What's proved
**The kernels,** at every angle and setting, including any table that can be accepted:
- The sine and cosine are within the stated bound of the reference, and a table's bound is exactly
  its worst error. The reference is Stet's double-precision sine and cosine, rounded. That those are
  the true values is only tested.
- They're just what the steps for a port give, from the setting's constants. So a table with a
  built-in polynomial's coefficients gives that polynomial's results.
- They're from -32767 to 32767. A value past either end saturates, and doesn't wrap.
- Adding half a turn exactly negates a polynomial's sine and cosine.
- The unrolled CORDIC gives the same result as the plain loop.

**The gain,** for every G:
- Each result is multiplied by G / 32768, rounded to the nearest with halves away from zero, and
  saturated. That's just what the step for a port gives.
- A gain of 32768 changes nothing, and a gain of 0 gives 0. Raising the gain never moves a result
  closer to zero.
- At every angle and setting, the error is at most the bound plus 1 up to a gain of 32768, and twice
  the bound plus 1 above that. That holds for any true value within half a unit of the reference.
- Adding half a turn still exactly negates a polynomial's sine and cosine.

The kernels and the gain never overflow, panic or loop forever, and the compiler checks that they
never allocate or free.

**Your tables:**
- No table outside the limits above is accepted.
- A coefficient is rounded to the nearest 65,536th, with halves away from zero. The rounding refuses
  it just when its denominator is 0 or its magnitude comes to 2 or more. Decimals under a millionth,
  or of 10 or more, take a shortcut to 0 or a refusal, which is only tested.

**The commands,** once the command line has been read and the settings have been found:
- `eval` prints a line for each angle, in order, with the setting's sine and cosine at the gain.
- The last `--gain` or `--budget` is the one that's used, and no `--gain` means 32768.
- `check`, `time` and `constants` are each given the named settings, or all of them if you name
  none.
- `check` finds each setting's worst errors, and the first angles that have them. It exits with 0
  just when each setting is within its bound. A table always is, since its bound is measured.
- `time` makes its rows and its pick from the same times. The call that it times gives the setting's
  sine and cosine.
- The pick's stated bound is within your budget, and so is its error at every angle. No setting
  whose bound is within the budget was timed as faster, and a tie goes to the first one listed. One
  is picked whenever any qualifies, and the exit code is 1 just when none does.

**Where the proofs stop.** These are only tested:
- Reading the command line, including refusing a second `--tables` or any wrong value.
- The rest of reading a tables file, including turning a coefficient's text into a number, and
  accepting every good line.
- That a setting's name finds the right kernel and coefficients, and the order of the settings when
  you name none.
- That a port's values fit in 32 bits. The proofs use a copy of the steps for a port, in
  src/porting.stet, whose integers have no limit.
- Measuring a call's time, and putting it in the right row.
- All printing but `eval`'s lines, including the constants, and that `eval` prints nothing else.
- That the program doesn't panic outside the kernels and the gain.

## What's tested
- The error bounds again, on the built program's output for every angle, against awk's sine and
  cosine. That covers every built-in setting and six tables, two of them at the limits.
- The limits on the error at a gain, in the same way, for five settings at five gains.
- That a port to awk, made from the steps above and the printed constants, matches `eval` at every
  angle of those settings, and that its coordinates and products fit in 32 bits. For three of them,
  it also matches at gains of 16384 and 65535.
- That each built-in bound is the exact worst error, so that a budget never rules out a setting that
  would have met it, and that the first table above lists those bounds.
- Reading a tables file: each way that a line can be wrong, mixed line endings, exact halves,
  numbers of thousands of digits, and a file of 100,000 tables.
- That CORDIC's tables follow their formulas, and that the polynomials' coefficients are minimax
  ones rounded to Q16.
- That the kernels and the gain use no floats, by a search of their source.
- The timing. With a kernel that takes a known time on a fake clock, each row gets its own setting's
  time for one call, even if up to 64 other programs take turns at the processor, or if the
  processor gets faster at runs of angles that it has seen. On the real clock, a script checks that
  `cordic16` is well behind the cheap settings, that a table's time leaves out measuring it, that
  the first and last of five copies of a table are within 5%, and that the pick agrees with the
  printed times. No test checks how accurate a real time is.
- The command line and the printed tables, including that times are in nanoseconds and what `check`
  says of a setting that's over its bound. That also covers which gains and commands are refused,
  repeated options, and that the first unknown setting is named.
