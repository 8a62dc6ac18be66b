// Why the package gave no answer. Where a case holds a bare F64, that's the input at fault.
pub type Refusal =
  | empty_grid
  | input_not_finite(F64)
  | value_not_finite(F64)
  | two_values(F64)
  | relative_to_zero(F64)

pub Refusal is Shown {
  fn text(self) -> Text {
    match self {
      :empty_grid => "the grid has no inputs"
      :input_not_finite(x) => "the grid holds {x}, which isn't a finite number"
      :value_not_finite(x) => "the function isn't finite at {x}"
      :two_values(x) => "the grid repeats {x}, and the function has two values there"
      :relative_to_zero(x) => "the function is 0 at {x}, where an error can't be relative"
    }
  }
}
