// Turns a grid's inputs into words, and refuses one that isn't exactly a word.

part proofs/input_words

import big { Integer, power }
import ./fixed_point { Format, word_for }
import ./float { is_scaled }
import ./refusal { Refusal }
import ./samples { Sample, Samples }

// Returns the word that each sample's input is, with no rounding.
pub fn input_words(samples: Samples, format: Format) -> List<Int> fails Refusal {
  claim if succeeds { are_words(result, samples, format) }
  claim if fails reason {
    any sample in samples.all { is_bad_input(sample.input, reason, format) }
  }

  var words = List<Int>()
  for at, sample in samples.all {
    invariant words.size == at and every i, word in words {
      word == word_of(format, samples.all[i].input) and is_word(format, samples.all[i].input)
    }

    word = format.encode_input(sample.input) else fail :input_overflow(sample.input)
    x = sample.point.x.shl(format.input_fraction_bits)
    proof same_in_a_points_units(samples, sample, word, format.input_fraction_bits)
    if x.compare(Integer.from_int(word).shl(samples.input_places)) != 0 {
      fail :input_not_a_word(sample.input)
    }

    words.push(word)
  }

  prove every j in 0..words.size {
    every i in 0..j { words[i] < words[j] }
  } by {
    words_rise(format, samples.all[i].input, samples.all[j].input)
  }

  words
}

// The input word that's nearest to x, whether or not it fits.
pub spec fn word_of(format: Format, x: F64) -> Int { word_for(x, format.input_fraction_bits) }

// Whether x is exactly what some input word stands for.
pub spec fn is_word(format: Format, x: F64) -> Bool {
  format.holds(word_of(format, x)) and is_scaled(word_of(format, x), x, format.input_fraction_bits)
}

// These are the samples' inputs as words, and they rise.
pub spec fn are_words(words: [Int], samples: Samples, format: Format) -> Bool {
  words.size == samples.all.size
    and (every i, sample in samples.all {
      words[i] == word_of(format, sample.input) and is_word(format, sample.input)
    })
    and every j in 0..words.size {
      every i in 0..j { words[i] < words[j] }
    }
}

// Whether this refusal names x, and says truly why it isn't an input word.
pub spec fn is_bad_input(x: F64, reason: Refusal, format: Format) -> Bool {
  match reason {
    :input_overflow(named) => identical(named, x) and not format.holds(word_of(format, x))
    :input_not_a_word(named) =>
      identical(named, x) and format.holds(word_of(format, x)) and not is_word(format, x)
    else => false
  }
}
