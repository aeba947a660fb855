# Fixed-Point Sine Kernels

Computes Q1.15 sines and cosines with no floating point. SPEC.md says what it's for.
