# Notes

## Open questions about the spec
None.

## Rules that must always hold
1. The error that I'm told, for a fit, an integer version, a routine or a piece, is the true maximum
   over its inputs of my grid. No input does worse, and one does that badly. For all but a fit, it
   comes from the very integers that my device will compute.
2. A fit or a routine that I'm given meets my target at every input of my grid. A routine does so in
   the very integers that my device computes.
3. No polynomial of a lower degree would have done, for a fit or for any piece. A degree is passed
   over only when alternating errors, all larger than my target, show that it can't meet it.
4. The peaks alternate in sign and match in size, but for the rounding of the coefficients to F64.
5. No integer version or routine that I'm given overflows on my grid. A routine also gives an output
   at every word between my inputs, unless the word's distance from its piece's middle doesn't fit
   in a word.
6. A routine never gives an output outside my limits, at any input word. With no limits, its output
   is never held: it's just what its arithmetic gives.
7. An even grid whose ends are opposites is exactly symmetric, and the middle of an odd count is 0.

## Other rules
- The function is called once for each item of the grid, in the order given, until one is refused.
- If several inputs share the largest error, `worst_input` is the lowest.
- A degree's error in `ruled_out` is the first level that was found above the target, so that
  degree's best error may be larger still.
- A grid with only degree + 1 different inputs is passed through, and they're all listed as peaks.
- Where the best error is 0, or as small as the coefficients' rounding, the peaks needn't alternate.
  A fit that meets the target is still returned, with the errors that it really has.
- A `Format` with more than 126 fraction bits, or whose input has more than 2 * word_bits - 2, is the
  caller's mistake, and panics. So does an `even_grid` of fewer than two inputs.
- Between opposite ends, an `even_grid`'s input is exactly in its place wherever a float can be.
- A piece that spans over a million words, not all of them inputs, may get a longer shift or a cut
  where a total stays within its roundings of a word's end, even if it never quite overflows.
- Moving the grid and the function by a whole number of input words changes only the positions in a
  routine. Even the errors in its evidence stay the same.
- A piece's integers are rounded straight from its exact best polynomial, and never pass through
  F64, so a routine is never `lost_in_rounding`.
- A piece of degree 0 is the output word that's nearest to its constant, with no shift. If the
  constant is beyond a word's range, that's the word at the end of the range.
- No shift is longer than 2 * word_bits - 2, so a term that's tiny beside the next, or beside an
  output's step, may keep fewer bits than would fit. A shift to the left is shorter than a word.
- A routine's refusals come in this order: the target, a lowest and then a highest output that
  doesn't fit in a word, a lowest that's above the highest, the grid, the lowest input that doesn't
  fit or isn't a word, the lowest input that no output word serves, the lowest input that no word
  within my limits serves, and the number of pieces. An input whose nearest word doesn't fit counts
  as not fitting. A `max_pieces` of 0 is always too few.
