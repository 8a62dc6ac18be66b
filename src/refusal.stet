// Why the package gave no answer. A bare F64 is the input at fault. A Size is the power of x, or
// the number of pieces that were allowed. An Int is the output limit at fault.
pub type Refusal =
  | empty_grid
  | input_not_finite(F64)
  | value_not_finite(F64)
  | two_values(F64)
  | relative_to_zero(F64)
  | bad_target
  | needs_higher_degree(Miss)
  | lost_in_rounding(Miss)
  | coefficient_overflow(Size)
  | input_overflow(F64)
  | arithmetic_overflow(F64)
  | input_not_a_word(F64)
  | output_too_coarse(F64)
  | output_overflow(F64)
  | needs_more_pieces(Size)
  | limit_overflow(Int)
  | limits_crossed
  | limits_miss_target(F64)

// A degree, and an error of that degree's that is too large.
pub data Miss { degree: Size, error: F64 }

pub Refusal is Shown {
  fn text(self) -> Text {
    match self {
      :empty_grid => "the grid has no inputs"
      :input_not_finite(x) => "the grid holds {x}, which isn't a finite number"
      :value_not_finite(x) => "the function isn't finite at {x}"
      :two_values(x) => "the grid repeats {x}, and the function has two values there"
      :relative_to_zero(x) => "the function is 0 at {x}, where an error can't be relative"
      :bad_target => "the target has to be a finite number that isn't negative"
      :needs_higher_degree(miss) =>
        "every degree up to the max_degree of {miss.degree} has an error of at least {miss.error}"
      :lost_in_rounding(miss) =>
        "degree {miss.degree} meets the target, but its error is {miss.error} with F64 coefficients"
      :coefficient_overflow(power) => "the coefficient of x^{power} doesn't fit in a word"
      :input_overflow(x) => "the input {x} doesn't fit in a word"
      :arithmetic_overflow(x) => "the integer version overflows at {x}"
      :input_not_a_word(x) => "the input {x} isn't exactly an input word: "
        + "round it to one, or give the input more fraction bits"
      :output_too_coarse(x) => "no output word is within the target at {x}: "
        + "give the output more fraction bits, or loosen the target"
      :output_overflow(x) => "the function is too large for an output word at {x}: "
        + "give the output fewer fraction bits, use a wider word, or loosen the target"
      :needs_more_pieces(allowed) => "the routine needs more pieces than the {allowed} allowed: "
        + "raise max_pieces, or loosen the target"
      :limit_overflow(word) => "the output limit {word} doesn't fit in a word: "
        + "give one that does, leave it out, or use a wider word"
      :limits_crossed =>
        "the lowest output is above the highest: " + "lower lowest_output, or raise highest_output"
      :limits_miss_target(x) => "no output between the limits is within the target at {x}: "
        + "widen the limits, loosen the target, or keep the function between them"
    }
  }
}
