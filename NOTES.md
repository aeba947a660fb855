# Notes

## Open questions about the spec
- **Are `.5` and `1.` decimals?** The ticket's examples all have digits on both sides of the point.
  We accept these too, since C does and they can only mean one thing.
- **Should a table be timed as if it were compiled in?** We time it as it runs here, with its
  coefficients and their signs read from memory. So a copy of a built-in table is timed as slower
  than the original, though a port of either would be the same code.

## Rules that must always hold
1. At every angle, my sine and cosine are within the setting's stated bound of the rounded true
   values, which aren't saturated.
2. I never get a value outside -32767 to 32767. A value past either end saturates, and doesn't wrap.
3. Adding half a turn to my angle exactly negates a polynomial's sine and cosine.
4. The unrolled CORDIC gives me just what the plain iteration would, at every angle.
5. I can call a kernel from an interrupt handler: it never allocates, frees, panics or hangs.
6. The setting that I'm told to pick meets my error budget at every angle, and none that does was
   timed as faster.
7. The kernels need no floating-point unit, and their arithmetic fits in 32 bits.
8. Every table of mine that's accepted keeps all of these rules, as a built-in polynomial does.
9. The constants that are printed are the ones that the setting computes with. A port that I make
   from them and README.md matches `eval` bit for bit.

## Other rules
- CORDIC takes at most 16 iterations, since those already reach the least possible bound.
- A setting's time is that of its fastest round, so that other programs don't add to it. Each round
  takes the next 4,096 angles of a fixed, shuffled order. Each angle is a call of its own, and its
  time includes a nanosecond or two for the timing loop.
- Of equally fast settings that meet the budget, the first one listed is picked. Times are compared
  in picoseconds, before they're rounded for printing.
- A budget of 0 is accepted, and no setting meets it.
- A setting that's named twice gets two equal rows. If `--budget` or `--tables` is given twice, the
  last counts.
- A coefficient is rounded from its exact value, however many digits it or its exponent has. A
  fraction's only sign is at its front.
- Zeros at the end of a table are kept, so they're printed and timed.
- A tables file may be empty, or begin with a UTF-8 byte-order mark. A comment may be in any
  encoding that extends ASCII, and needs no space before its `#`.
- A fault in the tables file is reported ahead of a setting that isn't known.
