# Notes

## Open questions about the spec
- **Is the "rounded true value" saturated too?** Q1.15 scales by 32768, so the sine of a quarter
  turn rounds to 32768, which no kernel may return. We compare with 32768 and count the unit that
  saturating loses, so no setting has a bound under 1. The bounds hold under the other reading too.
- **May the user supply a coefficient table?** We take "chosen" to mean chosen among built-in
  tables, since a setting has to come with a stated bound.

## Rules that must always hold
1. At every angle, my sine and cosine are within the setting's stated bound of the rounded true
   values.
2. I never get a value outside -32767 to 32767. A value past either end saturates, and doesn't wrap.
3. Adding half a turn to my angle exactly negates the polynomial's sine and cosine.
4. The unrolled CORDIC gives me just what the plain iteration would, at every angle.
5. I can call a kernel from an interrupt handler: it never allocates, frees, panics or hangs.
6. The setting that I'm told to pick meets my error budget, and none that does was timed as faster.
7. The kernels need no floating-point unit.

## Other rules
- CORDIC takes at most 16 iterations, since those already reach the least possible bound.
- A setting's time is that of its fastest round, so that other programs don't add to it. Each round
  takes the next 4,096 angles of a fixed, shuffled order. Each angle is a call of its own, and its
  time includes a nanosecond or two for the timing loop.
- Of equally fast settings that meet the budget, the first one listed is picked. Times are compared
  in picoseconds, before they're rounded for printing.
- A budget of 0 is accepted, and no setting meets it.
- A setting that's named twice gets two equal rows. If `--budget` is given twice, the last counts.
