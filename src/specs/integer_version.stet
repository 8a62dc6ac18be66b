// The terms that `approximate`'s claims use for an integer version. Nothing here is ever run.

part of minimax

// No input does worse than `worst_input`, `error` is the size of its error, rounded up, and
// `meets_target` is true exactly if every input's error is within the target.
spec fn Target.has_true_fixed_error(
  self,
  fixed: IntegerVersion,
  function: fn(F64) -> F64,
  grid: [F64],
) -> Bool {
  opaque

  if not is_in(grid, fixed.worst_input) { return false }
  largest = @fixed_error(fixed, function, fixed.worst_input).abs()
  rounds_outward_to(largest, fixed.error)
    and (every x in grid { @fixed_error(fixed, function, x).is_within(largest) })
    and fixed.meets_target
      == every x in grid { @fixed_error(fixed, function, x).is_within(exact(@size())) }
}

// The exact error of what a device outputs for x.
spec fn Target.fixed_error(
  self,
  fixed: IntegerVersion,
  function: fn(F64) -> F64,
  x: F64,
) -> Fraction {
  @kind().error(output_at(fixed.format, fixed.coefficients, x), exact(function(x)))
}

spec fn is_true_overflow(reason: Refusal, words: [Int], format: Format, grid: [F64]) -> Bool {
  reason is :coefficient_overflow(k) and k < words.size and not format.holds(words[k])
    or any x in grid { is_overflow_at(x, reason, words, format) }
}
