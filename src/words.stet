// Checks that a format's words can stand for a grid's inputs and values, and measures outputs.

part proofs/words

import big { Integer, power }
import ./fixed_point { Format, word_for }
import ./float { exact, is_scaled }
import ./ratio { Ratio, power_of_two }
import ./refusal { Refusal }
import ./samples { Limit, Sample, Samples }
import ./scaling { nearest_output }
import ./worst { Worst }

// Returns the word that each sample's input is, with no rounding.
pub fn input_words(samples: Samples, format: Format) -> List<Int> fails Refusal {
  claim if succeeds { are_words(result, samples, format) }
  claim if fails reason {
    any sample in samples.all { is_bad_input(sample.input, reason, format) }
  }

  var words = List<Int>()
  for at, sample in samples.all {
    invariant words.size == at and every i, word in words {
      word == word_of(format, samples.all[i].input) and is_word(format, samples.all[i].input)
    }

    word = format.encode_input(sample.input) else fail :input_overflow(sample.input)
    x = sample.point.x.shl(format.input_fraction_bits)
    proof same_in_a_points_units(samples, sample, word, format.input_fraction_bits)
    if x.compare(Integer.from_int(word).shl(samples.input_places)) != 0 {
      fail :input_not_a_word(sample.input)
    }

    words.push(word)
  }

  prove every j in 0..words.size {
    every i in 0..j { words[i] < words[j] }
  } by {
    words_rise(format, samples.all[i].input, samples.all[j].input)
  }

  words
}

// Refuses the lowest input at which no output word is within the limit.
pub fn check_outputs(samples: Samples, format: Format, limit: Limit) fails Refusal {
  for sample in samples.all {
    value = Ratio {
      numerator: sample.point.y.shl(format.fraction_bits),
      denominator: power_of_two(samples.value_places),
    }

    error = output_error(nearest_output(value, format), sample, samples, format)
    if not error.abs().exceeds_float(limit) { continue }
    if format.encode_value(sample.value) is none { fail :output_overflow(sample.input) }
    fail :output_too_coarse(sample.input)
  }
}

// The first of the output words is for the sample at `from`.
pub fn largest_error(outputs: [Int], from: Size, samples: Samples, format: Format) -> Worst {
  require outputs.size > 0, from + outputs.size <= samples.all.size

  var worst = Worst(samples.all[from].input)
  for i, output in outputs {
    sample = samples.all[from + i]
    worst.include(sample.input, output_error(output, sample, samples, format))
  }

  worst
}

fn output_error(output: Int, sample: Sample, samples: Samples, format: Format) -> Ratio {
  estimate = Ratio {
    numerator: Integer.from_int(output),
    denominator: power_of_two(format.fraction_bits),
  }

  sample.point.error_of(samples.to_point_units(estimate))
}

// The input word that's nearest to x, whether or not it fits.
pub spec fn word_of(format: Format, x: F64) -> Int { word_for(x, format.input_fraction_bits) }

// Whether x is exactly what some input word stands for.
pub spec fn is_word(format: Format, x: F64) -> Bool {
  format.holds(word_of(format, x)) and is_scaled(word_of(format, x), x, format.input_fraction_bits)
}

// These are the samples' inputs as words, and they rise.
pub spec fn are_words(words: [Int], samples: Samples, format: Format) -> Bool {
  words.size == samples.all.size
    and (every i, sample in samples.all {
      words[i] == word_of(format, sample.input) and is_word(format, sample.input)
    })
    and every j in 0..words.size {
      every i in 0..j { words[i] < words[j] }
    }
}

// Whether this refusal names x, and says truly why it isn't an input word.
pub spec fn is_bad_input(x: F64, reason: Refusal, format: Format) -> Bool {
  match reason {
    :input_overflow(named) => identical(named, x) and not format.holds(word_of(format, x))
    :input_not_a_word(named) =>
      identical(named, x) and format.holds(word_of(format, x)) and not is_word(format, x)
    else => false
  }
}
