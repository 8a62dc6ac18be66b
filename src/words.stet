// Checks that a format's words can stand for a grid's inputs and values, and measures outputs.

import big { Integer }
import ./fixed_point { Format }
import ./ratio { Ratio, power_of_two }
import ./refusal { Refusal }
import ./samples { Limit, Sample, Samples }
import ./scaling { nearest_output }
import ./worst { Worst }

// Returns the word that each sample's input is, with no rounding.
pub fn input_words(samples: Samples, format: Format) -> List<Int> fails Refusal {
  var words = List<Int>()
  for sample in samples.all {
    word = format.encode_input(sample.input) else fail :input_overflow(sample.input)
    x = sample.point.x.shl(format.input_fraction_bits)
    if x.compare(Integer.from_int(word).shl(samples.input_places)) != 0 {
      fail :input_not_a_word(sample.input)
    }

    words.push(word)
  }

  words
}

// Refuses the lowest input at which no output word is within the limit.
pub fn check_outputs(samples: Samples, format: Format, limit: Limit) fails Refusal {
  for sample in samples.all {
    value = Ratio {
      numerator: sample.point.y.shl(format.fraction_bits),
      denominator: power_of_two(samples.value_places),
    }

    error = output_error(nearest_output(value, format), sample, samples, format)
    if not error.abs().exceeds_float(limit) { continue }
    if format.encode_value(sample.value) is none { fail :output_overflow(sample.input) }
    fail :output_too_coarse(sample.input)
  }
}

// The first of the output words is for the sample at `from`.
pub fn largest_error(outputs: [Int], from: Size, samples: Samples, format: Format) -> Worst {
  require outputs.size > 0, from + outputs.size <= samples.all.size

  var worst = Worst(samples.all[from].input)
  for i, output in outputs {
    sample = samples.all[from + i]
    worst.include(sample.input, output_error(output, sample, samples, format))
  }

  worst
}

fn output_error(output: Int, sample: Sample, samples: Samples, format: Format) -> Ratio {
  estimate = Ratio {
    numerator: Integer.from_int(output),
    denominator: power_of_two(format.fraction_bits),
  }

  sample.point.error_of(samples.to_point_units(estimate))
}
