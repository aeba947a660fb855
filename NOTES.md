# Notes

## Open questions about the spec
- **Does 1% count as noise in rule 13?** On the machine that we tried, `cordic9` is timed about 1%
  faster beside a very cheap setting such as `poly7`, in either order, while repeated runs differ by
  3% or more. We count that as noise. Timing the settings one after another removes it, but then
  copies of a table often differ by over 3% within a run, which would harm the pick more.
- **Should other line breaks in a comment be refused, as a lone carriage return is?** Some editors
  start a new line at a form feed, U+0085 or U+2028. Only a line feed ends a line here, so a table
  after one of those in a comment is part of the comment. We allow them, since a comment may be in
  any encoding, and their bytes are ordinary text in some.

## Rules that must always hold
1. At every angle, my sine and cosine at full scale are within the setting's stated bound of the
   rounded true values, which aren't saturated.
2. I never get a value outside -32767 to 32767, at any gain. A value past either end saturates, and
   doesn't wrap.
3. Adding half a turn to my angle exactly negates a polynomial's sine and cosine, at any gain.
4. The unrolled CORDIC gives me just what the plain iteration would, at every angle.
5. I can call a kernel from an interrupt handler: it never allocates, frees, panics or hangs.
6. The setting that I'm told to pick meets my error budget at every angle, and none that does was
   timed as faster.
7. The kernels need no floating-point unit, and their arithmetic fits in 32 bits.
8. Every table of mine that's accepted keeps all of these rules, as a built-in polynomial does.
9. The constants that are printed are the ones that the setting computes with. A port that I make
   from them and README.md matches `eval` bit for bit, at any gain.
10. With a gain of 32768, or with none, I get just the kernel's own sine and cosine.
11. With a gain of 0, every sine and cosine is 0.
12. Raising the gain never moves a result closer to zero.
13. Apart from noise, a setting gets the same time wherever I list it, and whatever I list with it.
14. Every table that I supply is either available as a setting, or the command is refused.
15. At any gain, my error is at most the setting's bound plus 1 up to a gain of 32768, and twice the
    bound plus 1 above that. It's measured against the true value times the gain, rounded and then
    saturated.

## Other rules
- CORDIC takes at most 16 iterations, since those already reach the least possible bound.
- A setting's time is that of its fastest round, so that other programs don't add to it. Each round
  takes the next 4,096 angles of a fixed, shuffled list, in a new order for each setting. Each angle
  is a call of its own, and its time includes a nanosecond or two for the timing loop.
- Of equally fast settings that meet the budget, the first one listed is picked. Times are compared
  in picoseconds, before they're rounded for printing.
- A budget of 0 is accepted, and no setting meets it.
- A setting that's named twice gets two equal rows.
- A decimal needs digits on only one side of its point, so `.5` and `1.` are coefficients.
- A coefficient is rounded from its exact value, however many digits it or its exponent has. A
  fraction's only sign is at its front.
- Zeros at the end of a table are kept, so they're printed and timed.
- A tables file may be empty, or begin with a UTF-8 byte-order mark. A comment may be in any
  encoding that extends ASCII, and needs no space before its `#`.
- A lone carriage return is reported ahead of anything else that's wrong with its line.
- A fault in the tables file is reported ahead of a setting that isn't known.
