# Notes

## Rules that must always hold
1. At every angle, my sine and cosine are within the setting's stated bound of the rounded true
   values, which aren't saturated. With a gain, the limit is the bound plus 1 up to a gain of 32768,
   and twice the bound plus 1 above that, against the true value times the gain, rounded and then
   saturated.
2. I never get a value outside -32767 to 32767, at any gain. A value past either end saturates, and
   doesn't wrap.
3. Adding half a turn to my angle exactly negates a polynomial's sine and cosine, at any gain.
4. The unrolled CORDIC gives me just what the plain iteration would, at every angle.
5. I can call a kernel from an interrupt handler, on a chip with no floating-point unit. Its
   arithmetic fits in 32-bit integers, and it never allocates, frees, panics or hangs.
6. The setting that I'm told to pick meets my error budget at every angle, and none that does was
   timed as faster.
7. Apart from noise, a setting gets the same time wherever I list it, and whatever I list with it.
   A difference of about 1% counts as noise.
8. Every table that I supply becomes a setting that keeps all of these rules, or else the command is
   refused.
9. The constants that are printed are the ones that the setting computes with. A port that I make
   from them and README.md matches `eval` bit for bit, at any gain.
10. A gain of 0 gives me only zeros, and a gain of 32768, or none, gives me just the kernel's own
    sine and cosine. Raising the gain never moves a result closer to zero.

## Other rules
- A setting's time is that of its fastest round. Each round takes the next 4,096 angles of a fixed,
  shuffled list, in a new order for each setting. Each angle is a call of its own, and its time
  includes a nanosecond or two for the timing loop.
- The pick compares times in picoseconds, before they're rounded for printing.
- A budget of 0 is accepted, and no setting meets it.
- A setting that's named twice gets two equal rows.
- A decimal needs digits on only one side of its point, so `.5` and `1.` are coefficients.
- A coefficient is rounded from its exact value, however many digits it or its exponent has. A
  fraction's only sign is at its front.
- Zeros at the end of a table are kept, so they're printed and timed.
- A tables file may be empty, or begin with a UTF-8 byte-order mark.
- A comment may be in any encoding that extends ASCII, and needs no space before its `#`. A form
  feed, U+0085 or U+2028 doesn't end it.
- A lone carriage return is reported ahead of anything else that's wrong with its line.
- A fault in the tables file is reported ahead of a setting that isn't known.
