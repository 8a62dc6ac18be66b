// Keeps the largest of the errors that it's shown.

import ./fraction { Fraction }
import ./ratio { Ratio }

// The size of the largest error, and the first input that had it.
pub data Worst { input: F64, size: Ratio }

// The first input stays the worst if every error is 0.
pub fn Worst.new(first_input: F64) -> Worst { Worst { input: first_input, size: Ratio.zero() } }

pub fn Worst.include(edit self, input: F64, error: Ratio) {
  spec size_before = (old @size).value()

  claim error.value().is_within(@size.value())
  claim identical(self, old self)
    or identical(@input, input) and error.value().reaches(@size.value())
  claim every earlier: Fraction {
    if earlier.is_within(size_before) { earlier.is_within(@size.value()) }
  }

  size = error.abs()
  if size.exceeds(@size) { self = Worst { input, size } }
}
