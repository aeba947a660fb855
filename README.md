# Fixed-Point Sine Kernels

This command is for firmware authors who need sine and cosine on a chip with no floating-point unit.
It computes them in 32-bit integers, by CORDIC, by a minimax polynomial or by a polynomial of your
own, which is called a table. Each choice of method and accuracy is a setting. You say how much
error you can accept, and it finds the fastest setting that's accurate enough, and prints the
constants that you need to port it.

## From an error budget to constants
Suppose that a result may be off by 4 units in the last place (ULP), which is 4/32768. Build the
program with `stet build -o tmp/sine`, and give `time` some settings and that budget. If you name
no settings, it tries them all.

    $ tmp/sine time poly3 poly5 cordic8 cordic14 --budget 4
    setting   bound  ns per call
    poly3       148         5.44
    poly5         3         6.43
    cordic8     255        14.30
    cordic14      4        24.35
    cheapest within 4 ULP: poly5, at 6.43 ns per call

A setting's bound is its worst error at any angle, and its time is that of one call, which gives
both a sine and a cosine. The pick is the fastest setting whose bound is at most the budget, or the
first one listed if there's a tie. Your times will differ from these, and from run to run.

Then ask `constants` for the integers that the setting computes with, and put them into the steps
under [Porting a setting](#porting-a-setting).

    $ tmp/sine constants poly5
    poly5 102912 -42082 4709

The times are the best that the machine running the command achieved, so they leave out waiting for
other programs. Apart from noise, a setting's time doesn't depend on its place in the list, or on
which others are there. A chip with a slow multiplier, or none, may rank the settings differently,
since CORDIC only shifts and adds.

## Settings and their errors
An angle is from 0 to 65535, in 65,536ths of a turn. A result is Q1.15, in 32,768ths, and saturates
at -32767 and 32767. Errors are in ULP, against the rounded true value. That isn't saturated, so
32767 for the sine of a quarter turn is an error of 1.

| Setting | Kernel | Stated bound, in ULP |
|-|-|-|
| `cordic1` to `cordic8` | CORDIC with that many iterations | 23170, 12808, 7846, 4070, 2025, 1022, 511, 255 |
| `cordic9` to `cordic16` | The same | 128, 64, 32, 16, 8, 4, 2, 1 |
| `poly3`, `poly5`, `poly7` | The minimax polynomial of that degree | 148, 3, 1 |

Exact zeros and a wave that never dips aren't promised. Within their bounds, `cordic16` gives -1 for
the sine of 0, and both polynomials and CORDIC may step backward where the true sine rises. CORDIC's
step can be larger than its bound: from angle 65535 to 0, `cordic12`'s sine goes from 10 to -10.

## The other commands
`check` compares all 65,536 angles with a double-precision reference, and prints the worst errors
and the first angles that have them.

    $ tmp/sine check cordic12 poly5
    setting   bound  sin error    at  cos error     at  result
    cordic12     16         16     2         16  13574  ok
    poly5         3          3  2717          3    792  ok

`eval` prints each angle with its sine and cosine, which you can compare with your port's.

    $ tmp/sine eval poly7 0 5461 16384
    0 0 32767
    5461 16383 28379
    16384 32767 0

`--gain G` turns the wave up or down, for any setting. G is a whole number of 32,768ths, from 0 to
65535, so 16384 halves the wave and 32768 leaves it as it is. The sine and the cosine are each
multiplied by G / 32768, and rounded to the nearest whole number, with halves away from zero. They
still saturate, so a gain over 32768 can flatten the wave's peaks.

    $ tmp/sine eval poly7 8192 --gain 9830
    8192 6951 6951
    $ tmp/sine eval poly7 8192 16384 --gain 37837
    8192 26755 26755
    16384 32767 0

Only `eval` takes a gain. Bounds, times and constants are those of the wave at full scale.

A gain can add to the error, which is then measured against the true value times the gain, rounded
and then saturated. Up to a gain of 32768, the error is at most the setting's bound plus 1. Above
that, it's at most twice the bound plus 1. So `eval cordic16 634 --gain 32767` gives a sine of 1992
where the true value is 1990.48, which is 2 ULP off against a bound of 1.

## Options and exit codes
If `--gain` or `--budget` is given more than once, the last counts, but every value has to be valid.
A second `--tables` is refused. So is a setting that isn't known, and the message names the first.

If you name no settings, `check`, `time` and `constants` cover them all. The exit code is 1 if a
setting is over its bound or none meets the budget, and 2 for a wrong command line or tables file.
Otherwise it's 101 if the output couldn't be written, or 141 if its pipe was closed.

## Your own tables
Every command accepts `--tables FILE`. Each line of the file is a table: a name and then one to five
coefficients, of x, x³, x⁵, x⁷ and x⁹, where x runs from 0 to 1 over a quarter turn.

    $ echo 'taylor5 1.5707963 -0.6459641 0.0796926  # From a textbook.' > tmp/tables.txt
    $ tmp/sine check taylor5 poly5 --tables tmp/tables.txt
    setting  bound  sin error     at  cos error   at  result
    taylor5    104        104  15545        104  834  ok
    poly5        3          3   2717          3  792  ok

- Spaces or tabs separate the words, `#` starts a comment, and blank lines are skipped.
- A line ends at a line feed, and Windows line endings work. A carriage return that isn't directly
  followed by a line feed makes its line wrong, even in a comment.
- A name is an ASCII letter, and then any such letters, digits, `-` or `_`. Case matters. It can't
  be a built-in setting's name, or an earlier line's.
- A coefficient has an optional sign, and is a decimal (`1`, `0.5`, `1.6e-4`, `1.6E-4`) or a whole
  number over a positive one (`-21167/32768`). It's rounded to the nearest 65,536th, with halves
  away from zero.
- After rounding, the first one's magnitude has to be under 2, and the magnitudes of the others have
  to add up to less than 1. Any mix of signs is allowed.

The first line that breaks any of this stops the command, even if its table isn't used.

A table's name is a setting. If you name no settings, the file's come after the built-in ones, in
its order. A table's stated bound is measured: it's the worst error in sine or cosine over all
angles.

A table's time leaves out reading and measuring it. But its coefficients aren't compiled in, as the
built-in ones are, so a copy of a minimax polynomial takes up to about half as long again as the
original. A table whose `sum` (see below) changes sign within a quadrant is slower still.

## Porting a setting
These steps and a line of `constants` give just what `eval` does. `a >> n` is a / 2ⁿ rounded down,
even if a is negative, so -5 >> 1 is -3. To saturate is to clamp to the range -32767 to 32767.

Both kernels split the angle into `quadrant = angle >> 14` and `offset = angle & 16383`. They work
out `s` and `c`, the offset's sine and cosine, and then return these:

| Quadrant | 0 | 1 | 2 | 3 |
|-|-|-|-|-|
| Sine | s | c | -s | -c |
| Cosine | c | -s | -c | s |

**CORDIC.** The first constant is the starting `length`, in 2²⁹ths. The other n are `step[0]` to
`step[n - 1]`, in 2³²nds of a turn. Every value fits a signed 32-bit integer.

    x = length, y = 0, remaining = offset * 65536
    for i = 0, 1, ... n - 1:
        dx = y >> i
        dy = x >> i
        if remaining >= 0:  x -= dx, y += dy, remaining -= step[i]
        else:               x += dx, y -= dy, remaining += step[i]
    s = saturate((y + 8192) >> 14)
    c = saturate((x + 8192) >> 14)

**Polynomial.** The n constants are `k[0]` to `k[n - 1]`, the coefficients of x, x³ and so on, in
65,536ths. `s` is `sine(offset)` and `c` is `sine(16384 - offset)`, where `sine(a)` is:

    square = (a * a) >> 12
    sum = k[n - 1]
    for i = n - 2, n - 3, ... 0:    (not at all if n is 1)
        sum = k[i] + sign(sum) * ((square * abs(sum)) >> 16)
    return saturate(sign(sum) * ((abs(sum) * a + 16384) >> 15))

`sign(sum)` is -1 if the sum is negative, and otherwise 1. The two products with `abs(sum)` can
overflow a signed 32-bit integer, so do them and their shifts in an unsigned one. Every other value
fits a signed one.

**Gain.** For `--gain G`, replace the sine and the cosine, each as `v`, with this. Every value fits
a signed 32-bit integer.

    saturate(sign(v) * ((abs(v) * G + 16384) >> 15))

## What's proved
These hold at every angle, gain and setting, including any table that can be accepted. The proofs
measure errors against a reference, which is Stet's double-precision sine and cosine, rounded.

- **Errors.** A setting's stated bound is exactly its worst error at full scale, and `check` finds
  the worst errors and the first angles that have them. The limits on the error at a gain hold for
  any true value within half a unit of the reference.
- **Results.** They're just what the steps for a port give from the setting's constants, so they
  saturate at -32767 and 32767, and never wrap. Half a turn exactly negates a polynomial's results,
  and the unrolled CORDIC equals the plain loop.
- **The gain.** It rounds as described above. A gain of 32768, or none, changes nothing, and 0 gives
  0. Raising it never moves a result closer to zero.
- **Interrupt handlers.** The kernels and the gain never overflow, panic or loop forever, and the
  compiler checks that they never allocate or free.
- **The pick.** It's within your budget at every angle. No setting that meets the budget was timed
  as faster, and a tie goes to the first. It comes from the same times as the rows, and the call
  that's timed gives the setting's results. There's a pick whenever any setting meets the budget,
  and otherwise `time` exits with 1.
- **Tables.** None outside the limits on its coefficients is accepted. The step that rounds a
  coefficient follows the rule above, and refuses it just when its denominator is 0 or its magnitude
  comes to 2 or more.
- **The commands.** Once the command line has been read and its names have been found, a command
  gets the named settings, or all of them, and the last gain or budget. `eval` prints each angle's
  line, in order. `check` exits with 0 just when each setting is within its bound, as a table always
  is, since its bound is measured.

## What's only tested
- **The true values.** The reference could be wrong, so scripts work the errors out again with awk's
  sine and cosine, at every angle. They cover every built-in setting and six tables at full scale,
  and five settings at five gains.
- **A real port.** The proofs use a copy of the steps, in src/porting.stet, whose integers have no
  limit. A port to awk checks that its coordinates and products fit in 32 bits, and that it matches
  `eval` at every angle of the same 25 settings, three of them at two gains as well. A search of the
  source checks that the kernels and the gain use no floats.
- **The built-in constants.** Tests check that CORDIC's follow their formulas, that the polynomials'
  are minimax ones, and that this page lists the right bounds.
- **The times.** On a fake clock, each row gets its own setting's time, even on a processor that's
  shared or that learns the angles. On the real clock, a script only compares times with each other
  and with the pick. No test checks how accurate a real time is.
- **The input.** Tests cover reading the command line and a tables file of up to 100,000 tables,
  what's accepted and refused, which setting a name finds, and the order of the settings. They also
  cover turning a coefficient's text into a number, and the shortcut around the rounding, which
  gives 0 for a decimal under a millionth and refuses one of 10 or more.
- **The output.** All printing but `eval`'s lines is only tested, including the constants, and so is
  that `eval` prints nothing else, and that nothing outside the kernels and the gain panics.

To run the proofs and the tests, use `stet prove` and `stet test --scripts`.
