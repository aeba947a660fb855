# Reviews

## 2027-01-07, at 3acd800
No bug found.

### What was tried, on the built program
- The 16 given cases.
- A port to Python, from README.md's steps and `constants`. It matched `eval` at every angle and
  seven gains, for the 19 built-in settings and 30 random tables, most of them at the limits. Its
  worst errors and their angles matched `check`.
- 50,000 coefficients at or near an exact half, in each notation, against exact fractions. Also
  malformed ones, huge exponents, and numbers of 4 million digits (1 s).
- Tables files with odd line endings, encodings and names, cut short, reached through a link or a
  pipe, and with a million tables (2 s). `constants` piped back in as a tables file is refused.
- Odd, repeated and misplaced options, a full disk and a closed pipe.
- `time` in different orders, with repeated names, with 1,200 tables, and beside 12 busy programs on
  4 cores. Times moved by up to a fifth between runs, but the built-in settings kept their ranking.

### For the owner to decide
None of these breaks a stated rule.
1. **A tables file whose lines end in a bare CR can be skipped with no warning.** Given
   `# mine<CR>taylor5 1.5707963 -0.6459641 0.0796926<CR>`, `check --tables` lists only the built-in
   settings, and exits 0, since the whole file is one comment. With no comment, it's refused.
2. **A gain over 32768 clips with no warning.** At `--gain 37837`, a third of `poly7`'s sines are
   ±32767. That follows the spec's range, and is an open question in NOTES.md.
3. **The pick can pass over a table that would be cheaper once ported.** With a copy of `poly5` as
   `c5`, `time c5 poly7 --budget 3` picks `poly7` (8 ns against 10), though `poly5` itself takes 7.
   README.md warns of this and the last ticket accepts it, but the output gives no hint.
4. **`check` says `ok` of every table,** since its bound is whatever was measured. `bad -1.5` gets a
   bound of 65535, `ok` and exit 0. So a script can't use that exit code to catch a mistyped table,
   or a file that's cut off in the middle of a coefficient.
5. **`time` prints nothing until it has timed every setting,** at about 0.2 s each, even those that
   miss the budget. For 1,200 tables that took 4 minutes, where `check` takes 1 s for 400.
6. **A wrong gain is accepted if a good one follows,** as in `--gain 70000 --gain 5`. NOTES.md says
   so. The ticket says both that the last counts and that a wrong one is refused.
