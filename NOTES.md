# Notes

## Open questions about the spec
- **What if the integer version misses the target, but doesn't overflow?** The spec refuses only an
  overflow, and forbids raising the degree for this. So it's returned, with its own error and with
  `meets_target` false.
- **What if a degree can meet the target, but its coefficients miss it once they're rounded to
  F64?** That degree may not be passed over, and the answer would be wrong, so the call is refused.
  Only the nearest floats are tried, though others may do. `x => x * x` on
  `even_grid(1e4, 1e4 + 1.0, 101)` is refused at `:absolute(1e-8)`, which `[0, 0, 1]` meets. The
  cosine on 0 to `pi / 2.0` is refused at `:relative(0.001)`, and even at 0.5. The alternatives are
  to search nearby floats, whose peaks would no longer match, or to return exact fractions.
- **What if rounding to F64 leaves the target met, but spoils the peaks or `evaluate`?** The fit is
  returned, with the errors that it really has. `x => (x * pi).sin()` on 2000 to 2001, at
  `:absolute(0.02)`, has peaks that are all positive, and a `float_error` of 0.056. The
  alternatives are to report the peaks from before the rounding, and to refuse a `float_error` that
  is above the target.
- **What is the relative error where the function is 0?** It has none, so the call is refused, and
  the refusal names the input.

## Rules that must always hold
1. The error that I'm told is the true maximum over my grid. No input does worse, and one does that
   badly.
2. The polynomial that I'm given meets my target at every input of my grid.
3. No polynomial of a lower degree would have done. A degree is passed over only when alternating
   errors, all larger than my target, show that it can't meet it.
4. The peaks alternate in sign and match in size, but for the rounding of the coefficients to F64.
5. The integer version's error comes from the very integers that my device will compute.
6. I never get an integer version that overflows on my grid.

## Other rules
- If several inputs share the largest error, `worst_input` is the lowest.
- The function is called once for each item of the grid, in the order given, until one is refused.
- A degree's error in `ruled_out` is the first level that was found above the target, so that
  degree's best error may be larger still.
- A grid with only degree + 1 different inputs is passed through, and they're all listed as peaks.
  Where the best error is 0, or as small as the coefficients' rounding, the peaks needn't alternate.
- A `Format` with more than 126 fraction bits, or whose input has more than 2 * word_bits - 2, is the
  caller's mistake, and panics. So does an `even_grid` of fewer than two inputs.
