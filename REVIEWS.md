# Reviews

## 2027-01-07, at 3acd800
No bug found.

### What was tried, on the built program
- The 16 given cases.
- A port to Python, from README.md's steps and `constants`. It matched `eval` at every angle and
  seven gains, for the 19 built-in settings and 30 random tables, most of them at the limits. Its
  worst errors and their angles matched `check`.
- 50,000 coefficients at or near an exact half, in each notation, against exact fractions. Also
  malformed ones, huge exponents, and numbers of 4 million digits (1 s).
- Tables files with odd line endings, encodings and names, cut short, reached through a link or a
  pipe, and with a million tables (2 s). `constants` piped back in as a tables file is refused.
- Odd, repeated and misplaced options, a full disk and a closed pipe.
- `time` in different orders, with repeated names, with 1,200 tables, and beside 12 busy programs on
  4 cores. Times moved by up to a fifth between runs, but the built-in settings kept their ranking.

### For the owner to decide
None of these breaks a stated rule.
1. **A tables file whose lines end in a bare CR can be skipped with no warning.** Given
   `# mine<CR>taylor5 1.5707963 -0.6459641 0.0796926<CR>`, `check --tables` lists only the built-in
   settings, and exits 0, since the whole file is one comment. With no comment, it's refused.
2. **A gain over 32768 clips with no warning.** At `--gain 37837`, a third of `poly7`'s sines are
   ±32767. That follows the spec's range, and is an open question in NOTES.md.
3. **The pick can pass over a table that would be cheaper once ported.** With a copy of `poly5` as
   `c5`, `time c5 poly7 --budget 3` picks `poly7` (8 ns against 10), though `poly5` itself takes 7.
   README.md warns of this and the last ticket accepts it, but the output gives no hint.
4. **`check` says `ok` of every table,** since its bound is whatever was measured. `bad -1.5` gets a
   bound of 65535, `ok` and exit 0. So a script can't use that exit code to catch a mistyped table,
   or a file that's cut off in the middle of a coefficient.
5. **`time` prints nothing until it has timed every setting,** at about 0.2 s each, even those that
   miss the budget. For 1,200 tables that took 4 minutes, where `check` takes 1 s for 400.
6. **A wrong gain is accepted if a good one follows,** as in `--gain 70000 --gain 5`. NOTES.md says
   so. The ticket says both that the last counts and that a wrong one is refused.

## 2027-01-07, at c4ac63e
No bug found. This review looked where the one above didn't.

### What was tried, on the built program
- A port to C, with overflow checks and a `long double` reference. It matched every figure of
  `check` for the built-in settings and 5,000 random tables, in a release build too. For 100 of the
  tables, `time` showed the same bound, met a budget of just that, and missed one of 1 less.
- Builds from before the tables and before the gain. They give the same answers at every angle of
  every built-in setting, and `time` gives them times within 3% of today's.
- A Remez fit of my own, which rounds to the three built-in polynomials' coefficients.
- Tables named like commands or built-in settings (`help`, `check`, `cordic17`), 22 odd file names,
  a CR LF at each likely boundary between reads, and a file that arrives a byte at a time.
- A pipe that stalls for two minutes, going in or out, closed standard streams, and signals while
  reading, checking and timing. Nothing was lost without a failing exit code.
- Angles and gains written in other ways, such as `0x10`, `010`, `1e3` and `1,000`.
- Whether a setting's time depends on the others in the run (point 1). Of the close pair `poly7` and
  `poly5`, the faster was picked in all of 200 runs.

### For the owner to decide
None of these breaks a stated rule.
1. **A table whose `sum` changes sign is timed as faster when it follows similar ones,** by up to a
   tenth, so the order can decide the pick. With `a`, `b` and `c` all `-0.5 0.7 -0.1 0.15`,
   `time a b c` gives about 16.7, 15.7 and 14.9 ns, and `time c b a` gives the same times in the
   same positions. At `--budget 40000`, `time c cordic9` picks `cordic9`, but `time a b c cordic9`
   picks `c`, in 10 runs of 10 each. For accurate tables, such as three close to
   `1.5703 -0.6421 0.0719 0.0003 -0.0004`, the last gains only 1 to 3%, but it was picked in all of
   20 runs. Two copies of `poly7`, whose sum keeps its sign, got the same time.
2. **A second `--tables` drops the first file with no warning.** `check --tables a --tables b` lists
   only b's tables and exits 0, even if a doesn't exist. NOTES.md says that the last counts, but
   someone who means to compare two files gets a report, or a pick, that leaves one out.
3. **A gain can take a result past the setting's bound, even when it turns the wave down.**
   `eval cordic16 634 --gain 32767` gives a sine of 1992, where the true value at that gain is
   1990.48: 2 ULP off, against a bound of 1. `eval poly5 2365 --gain 65535` is 5 off, against 3.
   README.md says that bounds are for full scale, but not how much a gain can add.
4. **CORDIC's wave can jump backward by more than its bound as it crosses zero.** From angle 65535
   to 0, `cordic12`'s sine goes from 10 to -10, against a bound of 16, and `cordic4`'s goes from
   1559 to -1559. README.md doesn't promise a wave that never dips, but it names only the
   polynomials for that, and the built-in ones dip by just 1.
5. **An unknown setting isn't named in the message.** `check poly3 tayler5 poly5 --tables FILE` only
   says what SETTINGS has to be, so in a long list the user has to find the typo.
