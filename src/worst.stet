// Keeps the largest of the errors that it's shown.

part proofs/worst

import ./float { exact, rounds_outward_to }
import ./fraction { Fraction, equals_have_one_size, order_is_transitive }
import ./ratio { Ratio }
import ./samples { Sample, Samples, Tolerance }

// The size of the largest error, and the first input that had it.
pub data Worst { input: F64, size: Ratio }

// The first input stays the worst if every error is 0.
pub fn Worst.new(first_input: F64) -> Worst { Worst { input: first_input, size: Ratio.zero() } }

pub fn Worst.include(edit self, input: F64, error: Ratio) {
  spec size_before = (old @size).value()

  claim error.value().is_within(@size.value())
  claim identical(self, old self)
    or identical(@input, input) and error.value().reaches(@size.value())
  claim every earlier: Fraction {
    if earlier.is_within(size_before) { earlier.is_within(@size.value()) }
  }

  size = error.abs()
  if size.exceeds(@size) { self = Worst { input, size } }
}

// No sample's error is larger than the worst, and the sample that it names has that error.
pub spec fn Worst.is_largest(self, samples: Samples, error_at: fn(Sample) -> Fraction) -> Bool {
  all_within(samples, @size.value(), error_at) and any sample in samples.all {
    identical(sample.input, @input) and error_at(sample).reaches(@size.value())
  }
}

pub spec fn all_within(samples: Samples, size: Fraction, error_at: fn(Sample) -> Fraction) -> Bool {
  every sample in samples.all { error_at(sample).is_within(size) }
}

// No sample does worse than the one at this input, and `error` is its error's size, rounded up.
pub spec fn is_true_error(
  samples: Samples,
  input: F64,
  error: F64,
  error_at: fn(Sample) -> Fraction,
) -> Bool {
  any worst in samples.all {
    identical(worst.input, input)
      and rounds_outward_to(error_at(worst).abs(), error)
      and all_within(samples, error_at(worst).abs(), error_at)
  }
}
